// Which invitation wins. Every invitation carries its own rank, so all listeners put them in the
// same order, however much each knows. That shared order is what breaks a circle.
import json { Json }
import ./evidence { Session }
import ./town { End, Name, Pipe }

pub data Invitation {
  session: Session,
  demotions: Size = 0,  // One for each of the pipe's setbacks in a row, after the first.
  is_suspicious: Bool,  // An earlier session heard a leak, which none has confirmed.
  days_overdue: Size,
  row: Size,  // The pipe's position in the map.
  host: End,  // The end that sends it.
}

pub Invitation is Json

// The row and the host only break ties. The host does so when two ends invite each other at once.
pub fn Invitation.outranks(self, other: Invitation) -> Bool {
  if @demotions != other.demotions { return @demotions < other.demotions }
  if @is_suspicious != other.is_suspicious { return @is_suspicious }
  if @days_overdue != other.days_overdue { return @days_overdue > other.days_overdue }
  if @row != other.row { return @row < other.row }
  @host is :from and other.host is :to
}

// There's no need to invite a neighbor to a pipe that it has already offered, unless the offer
// ranks it too low. Each end counts only its own lapses, so the two can differ.
pub fn Invitation.replaces(self, own: Invitation) -> Bool {
  @row == own.row and @demotions <= own.demotions
}

pub fn best(candidates: [Invitation]) -> Invitation? {
  claim (result is none) == candidates.is_empty()
  claim if result is some(chosen) {
    candidates.has(chosen) and every other in candidates { not other.outranks(chosen) }
  }

  // However urgent it is, a pipe that keeps failing never goes before one that has failed less.
  claim if result is some(chosen) {
    every other in candidates { chosen.demotions <= other.demotions }
  }

  // Apart from that, suspicious pipes come first, and then the most overdue.
  claim if result is some(chosen) {
    every other in candidates {
      if other.demotions == chosen.demotions {
        (if other.is_suspicious { chosen.is_suspicious })
          and (if other.is_suspicious == chosen.is_suspicious {
            other.days_overdue <= chosen.days_overdue
          })
      }
    }
  }

  var leader = try candidates.first()
  for candidate in candidates {
    if candidate.outranks(leader) { leader = candidate }
  }

  leader
}

// Returns the offer that a listener should accept, if any. `own` is the invitation that it has out,
// or is about to send, and which it gives up to accept.
pub fn pick(own: Invitation?, offers: [Invitation]) -> Invitation? {
  claim (result is not none) == any offer in offers {
    if own is some(mine) { offer.outranks(mine) }
  }

  claim if result is some(chosen) {
    offers.has(chosen) and every other in offers { not other.outranks(chosen) }
  }

  offer = try best(offers)
  if own is some(mine) and not offer.outranks(mine) { none } else { offer }
}

// Two different listeners never send from the same end of the same pipe.
spec fn have_different_hosts(a: Invitation, b: Invitation) -> Bool {
  a.row != b.row or a.host != b.host
}

spec fn next(at: Int, size: Int) -> Int {
  if at + 1 == size { 0 } else { at + 1 }
}

// In a circle of any size, where listener i has `sent[i]` out to the next one, somebody accepts.
pub proof fn a_circle_never_waits(sent: [Invitation], offers: [List<Invitation>]) {
  require sent.size >= 2, offers.size == sent.size
  require have_different_hosts(sent[0], sent[sent.size - 1])
  require every at in 0..sent.size { offers[next(at, sent.size)].has(sent[at]) }

  claim any at in 0..sent.size { pick(sent[at], offers[at]) is not none }

  // If nobody accepted, rank could never fall on the way around. The last invitation would then
  // outrank the first, and so the first listener would accept it after all.
  if every at in 0..sent.size { pick(sent[at], offers[at]) is none } {
    rank_never_falls(sent, sent.size - 1)
  }
}

proof fn rank_never_falls(sent: [Invitation], last: Int) {
  require 0 <= last < sent.size
  require every at in 1..sent.size { not sent[at - 1].outranks(sent[at]) }

  claim not sent[0].outranks(sent[last])

  if last > 0 { rank_never_falls(sent, last - 1) }
}

// Nor does everyone give way at once. The best invitation of all stays out, and its guest picks it.
pub proof fn the_best_invitation_is_taken(
  top: Invitation,
  hosts_offers: [Invitation],
  guests_own: Invitation?,
  guests_offers: [Invitation],
) {
  require guests_offers.has(top)
  require every other in hosts_offers { top.outranks(other) }
  require every other in guests_offers { other == top or top.outranks(other) }
  require if guests_own is some(other) { top.outranks(other) }

  claim pick(top, hosts_offers) is none
  claim pick(guests_own, guests_offers) == top
}

// It names a pipe on the map, with that pipe's rank, and the end of it where this listener is.
pub spec fn is_sent_by(invitation: Invitation, name: Name, pipes: [Pipe]) -> Bool {
  pipes.get(invitation.row) is some(pipe)
    and pipe.listener_at(invitation.host) == name
    and pipe.name == invitation.session.pipe
    and pipe.days_overdue == invitation.days_overdue
}

// What `listener.run` proves of any listeners: `hosts[i]` has just `sent[i]` out.
spec fn are_out(sent: [Invitation], hosts: [Name], pipes: [Pipe]) -> Bool {
  hosts.size == sent.size
    and (every at in 0..sent.size { is_sent_by(sent[at], hosts[at], pipes) })
    and every later in 0..hosts.size {
      every earlier in 0..later { hosts[earlier] != hosts[later] }
    }
}

// Real listeners' invitations meet the circle's requirement, on any map.
pub proof fn a_circle_of_listeners_never_waits(
  pipes: [Pipe],
  hosts: [Name],
  sent: [Invitation],
  offers: [List<Invitation>],
) {
  require are_out(sent, hosts, pipes), sent.size >= 2, offers.size == sent.size
  require every at in 0..sent.size { offers[next(at, sent.size)].has(sent[at]) }

  claim any at in 0..sent.size { pick(sent[at], offers[at]) is not none }

  a_circle_never_waits(sent, offers)
}

// They never tie either, so there always is a best invitation of all.
pub proof fn one_invitation_outranks_the_rest(pipes: [Pipe], hosts: [Name], sent: [Invitation]) {
  require are_out(sent, hosts, pipes), not sent.is_empty()

  claim best(sent) is some(top) and every other in sent { other == top or top.outranks(other) }
}
