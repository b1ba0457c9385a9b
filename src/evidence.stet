// What the recordings show: first for one session, and then for a pipe.
import json { Json }
import ./sound { Finding, Leak, Samples }
import ./town { End, Name }

// A pipe's sessions are numbered from 1.
pub data Session { pipe: Name, number: Int, starts: Moment }

// A listener saves one of these only if it listened to the whole session.
pub data Recording { session: Session, end: End, samples: Samples }

pub Recording is Json { is_saved = true }

// A session that was begun. It has no finding unless both ends finished it.
pub data Attempt { number: Int, finding: Finding? }

pub fn judge(pipe: Name, number: Int, from: Recording?, to: Recording?) -> Attempt {
  claim result.number == number

  // A result counts when, and only when, both ends finished this same session.
  claim (result.finding is not none)
    == (from is some(first)
      and to is some(second)
      and first.end is :from
      and second.end is :to
      and first.session == second.session
      and first.session.pipe == pipe
      and first.session.number == number)

  // It comes from comparing one end's recording with the other's.
  claim if result.finding is some(finding) and from is some(first) and to is some(second) {
    finding == sound.correlate(first.samples, second.samples)
  }

  (some(first), some(second)) = (from, to) else return Attempt { number, finding: none }
  if not (first.is_of(pipe, number, :from) and second.is_of(pipe, number, :to))
      or first.session.starts != second.session.starts {
    return Attempt { number, finding: none }
  }

  Attempt { number, finding: sound.correlate(first.samples, second.samples) }
}

fn Recording.is_of(self, pipe: Name, number: Int, end: End) -> Bool {
  @session.pipe == pipe and @session.number == number and @end == end
}

// Whether the session told nothing about the pipe, so that it has to be repeated.
pub fn Attempt.is_wasted(self) -> Bool { @finding is none | some(:traffic) }

// The same session, with any leak's place measured from the pipe's other end.
pub fn Attempt.flipped(self) -> Attempt {
  some(:leak(leak)) = @finding else return self
  Attempt { ..self, finding: :leak(Leak { ..leak, place: 100 - leak.place }) }
}

pub data Sighting { session: Int, leak: Leak }

pub type Standing =
  | suspect(first: Sighting, second: Sighting)
  | unconfirmed(latest: Sighting)
  | clear
  | unheard

pub fn Standing.needs_listening(self) -> Bool { self is :unconfirmed(_) | :unheard }

// How far apart two sessions may place the same leak, in percent of the pipe.
const place_tolerance = 2

spec fn confirms(one: Attempt, other: Attempt) -> Bool {
  one.number != other.number
    and one.finding is some(:leak(a))
    and other.finding is some(:leak(b))
    and -2 <= a.place - b.place <= 2
}

pub spec fn two_agree(attempts: [Attempt]) -> Bool {
  any one in attempts {
    any other in attempts { confirms(one, other) }
  }
}

spec fn is_from(sighting: Sighting, attempt: Attempt) -> Bool {
  attempt.number == sighting.session
    and attempt.finding is some(:leak(leak))
    and leak == sighting.leak
}

spec fn was_heard(sighting: Sighting, attempts: [Attempt]) -> Bool {
  any attempt in attempts { is_from(sighting, attempt) }
}

// The sessions at these two positions agree, and no pair before them does.
spec fn is_first_pair(attempts: [Attempt], one: Int, other: Int) -> Bool {
  0 <= one < attempts.size
    and 0 <= other < attempts.size
    and confirms(attempts[one], attempts[other])
    and (every at in 0..other { not confirms(attempts[one], attempts[at]) })
    and every before in 0..one {
      every at in 0..attempts.size { not confirms(attempts[before], attempts[at]) }
    }
}

pub fn standing(attempts: [Attempt]) -> Standing {
  // A pipe is suspect when, and only when, two separate sessions heard a leak at the same place.
  claim (result is :suspect(_, _)) == two_agree(attempts)

  // The two sightings that it gives are what two such sessions heard.
  claim if result is :suspect(first, second) {
    was_heard(first, attempts)
      and was_heard(second, attempts)
      and first.session != second.session
      and -2 <= first.leak.place - second.leak.place <= 2
  }

  claim if result is :unconfirmed(latest) { was_heard(latest, attempts) }

  // They're from the first pair that agrees, or else from the latest session that heard a leak.
  claim if result is :suspect(first, second) {
    any one in 0..attempts.size {
      any other in 0..attempts.size {
        is_first_pair(attempts, one, other)
          and is_from(first, attempts[one])
          and is_from(second, attempts[other])
      }
    }
  }

  claim if result is :unconfirmed(latest) {
    any at in 0..attempts.size {
      is_from(latest, attempts[at])
        and every later in at + 1..attempts.size { attempts[later].finding is not some(:leak(_)) }
    }
  }

  // A pipe is unheard when, and only when, every session was broken off or spoiled.
  claim (result is :unheard)
    == every attempt in attempts { attempt.finding is not some(:leak(_) | :quiet) }

  // Nobody is told that a pipe is clear unless it sounded quiet, and twice if it ever sounded
  // leaky.
  claim if result is :clear {
    any attempt in attempts { attempt.finding is some(:quiet) }
  }

  claim if result is :clear and (any attempt in attempts { attempt.finding is some(:leak(_)) }) {
    attempts.count(attempt => attempt.finding is some(:quiet)) >= 2
  }

  // That's also all that it takes, unless the pipe is suspect.
  claim if result is :unconfirmed(_) {
    attempts.count(attempt => attempt.finding is some(:quiet)) < 2
  }

  for one_at, one in attempts {
    invariant every before in 0..one_at {
      every at in 0..attempts.size { not confirms(attempts[before], attempts[at]) }
    }

    first = one.sighting() else continue
    for other in attempts {
      if other.sighting() is some(second) and first.agrees_with(second) {
        return :suspect(first, second)
      }
    }
  }

  quiet_count = attempts.count(attempt => attempt.finding is some(:quiet))
  match attempts.filter_map(attempt => attempt.sighting()).last() {
    some(latest) => if quiet_count >= 2 { :clear } else { :unconfirmed(latest) }
    none => if quiet_count >= 1 { :clear } else { :unheard }
  }
}

// The session was quiet, or heard a leak more than 2% from both of the two that agreed.
pub spec fn disagrees(attempt: Attempt, first: Sighting, second: Sighting) -> Bool {
  match attempt.finding {
    some(:quiet) => true
    some(:leak(leak)) =>
      not (-2 <= leak.place - first.leak.place <= 2 or -2 <= leak.place - second.leak.place <= 2)
    some(:traffic) | none => false
  }
}

// Counts the sessions that disagree with a suspect pipe, given the two that made it suspect.
pub fn count_disagreeing(attempts: [Attempt], first: Sighting, second: Sighting) -> Size {
  claim result == attempts.count(attempt => disagrees(attempt, first, second))

  attempts.count(attempt => match attempt.sighting() {
    some(other) => not other.is_near(first) and not other.is_near(second)
    none => attempt.finding is some(:quiet)
  })
}

fn Attempt.sighting(self) -> Sighting? {
  if @finding is some(:leak(leak)) { Sighting { session: @number, leak } } else { none }
}

fn Sighting.agrees_with(self, other: Sighting) -> Bool {
  @session != other.session and @is_near(other)
}

fn Sighting.is_near(self, other: Sighting) -> Bool {
  (@leak.place - other.leak.place).abs() <= place_tolerance
}

// It's the same sound at the same spot in the ground, measured from opposite ends.
spec fn is_same_spot(one: Leak, other: Leak) -> Bool {
  one.strength == other.strength and one.place + other.place == 100
}

// They're the same sessions, but for the end that places are measured from.
pub spec fn are_mirrored(ones: [Attempt], others: [Attempt]) -> Bool {
  ones.size == others.size and every at in 0..ones.size {
    ones[at].number == others[at].number and match (ones[at].finding, others[at].finding) {
      (some(:leak(a)), some(:leak(b))) => is_same_spot(a, b)
      (a, b) => a == b
    }
  }
}

spec fn Sighting.mirrors(self, other: Sighting) -> Bool {
  @session == other.session and is_same_spot(@leak, other.leak)
}

// It's the same verdict, from the same sessions.
pub spec fn Standing.mirrors(self, other: Standing) -> Bool {
  match (self, other) {
    (:suspect(a, b), :suspect(c, d)) => a.mirrors(c) and b.mirrors(d)
    (:unconfirmed(a), :unconfirmed(b)) => a.mirrors(b)
    (:clear, :clear) | (:unheard, :unheard) => true
    else => false
  }
}

// Which end a pipe is measured from makes no difference to how it's judged.
pub proof fn mirroring_keeps_standing(ones: [Attempt], others: [Attempt]) {
  claim if are_mirrored(ones, others) { standing(ones).mirrors(standing(others)) }
}
