// One listener's view of one of its pipes.
import ./evidence { Attempt, Session }
import ./invitations { Invitation }
import ./night { Night }
import ./pipe_folder { PipeFolder }
import ./plan { Plan }
import ./town { End, Name }

pub type Link {
  pub readonly folder: PipeFolder,
  pub readonly row: Size,
  pub readonly end: End,
  pub readonly is_settled: Bool = false,
  last_try: MonotonicTime? = none,  // When its latest session ended, or invitation lapsed.
  lapses: List<Int> = [],           // The session number in each of its invitations that lapsed.
}
  claim every method except [wish] { @is_settled == old @is_settled }

// It's the end of a pipe on the map where this listener is, with that pipe's folder.
pub spec fn Link.belongs_to(self, name: Name, plan: Plan) -> Bool {
  plan.pipes.get(@row) is some(pipe) and pipe == @folder.pipe and pipe.listener_at(@end) == name
}

pub spec fn has_every_pipe(links: [Link], name: Name, plan: Plan) -> Bool {
  every row, pipe in plan.pipes {
    if pipe.from == name or pipe.to == name {
      any own in links { own.row == row }
    }
  }
}

// Returns the pipes that end at this listener.
pub fn links_of(tonight: Night, name: Name) -> List<Link> {
  claim every own in result { own.belongs_to(name, tonight.plan) and not own.is_settled }
  claim every row, pipe in tonight.plan.pipes {
    if pipe.from == name or pipe.to == name {
      any own in result { own.row == row }
    }
  }

  var links = List<Link>()
  for row, pipe in tonight.plan.pipes {
    for end in End.all {
      if pipe.listener_at(end) == name {
        links.push(Link { folder: tonight.folder_of(pipe), row, end })
      }
    }
  }

  links
}

pub fn Link.neighbor(self) -> Name { @folder.pipe.listener_at(@end.other()) }

// It ends by morning, and it starts at most a notice after a time that the clock has already shown.
pub spec fn is_timely(session: Session, plan: Plan) -> Bool {
  session.starts + plan.session_length <= plan.morning
    and any Clock.now returned now { session.starts <= now + plan.notice() }
}

// Returns the invitation that this end would send now, or none if it shouldn't send one.
pub fn Link.wish(edit self, tonight: Night) -> Invitation? {
  claim if succeeds and result is some(wish) { is_timely(wish.session, tonight.plan) }
  claim @row == old @row and @end == old @end and @folder.pipe == old @folder.pipe
  claim if succeeds and result is some(wish) {
    wish.row == @row
      and wish.host == @end
      and wish.session.pipe == @folder.pipe.name
      and wish.days_overdue == @folder.pipe.days_overdue
  }

  // It's marked suspicious when, and only when, the pipe has an unconfirmed leak.
  claim if succeeds and result is some(wish) {
    last evidence.standing returned standing and wish.is_suspicious == (standing is :unconfirmed(_))
  }

  // It gives up on a pipe only if that's suspect or clear, by recordings that outlast a power cut.
  claim if @is_settled and not old @is_settled {
    (last PipeFolder.attempts(listed) returned found and listed.pipe == @folder.pipe)
      and (last evidence.standing(found) returned standing and standing is :suspect(_, _) | :clear)
      and (last PipeFolder.sync(synced) returned _ and synced.pipe == @folder.pipe)
  }

  if @is_settled { return none }

  // A neighbor saves its recording before it blanks its card, so the card is read first. While it's
  // still saving, the session looks unfinished, but the pipe's rest keeps it from being repeated.
  starts = Clock.now() + tonight.plan.notice()
  is_neighbor_free = tonight.is_free_for(@neighbor(), starts)
  attempts = @folder.attempts()
  standing = evidence.standing(attempts)
  if not standing.needs_listening() {
    @folder.sync()
    @is_settled = true
    return none
  }

  if not is_neighbor_free or not tonight.plan.has_time_for(starts) { return none }
  setbacks = @setbacks_in_a_row(attempts)
  if @is_resting(tonight.plan.session_length * setbacks) { return none }

  // A stray file can have the last number that there is.
  number = try (attempts.last()?.number else 0).checked_add(1)
  Invitation {
    session: Session { pipe: @folder.pipe.name, number, starts },
    demotions: max(setbacks - 1, 0),
    is_suspicious: standing is :unconfirmed(_),
    days_overdue: @folder.pipe.days_overdue,
    row: @row,
    host: @end,
  }
}

// Counts the wasted sessions and lapsed invitations since the pipe was last heard.
fn Link.setbacks_in_a_row(self, attempts: [Attempt]) -> Int {
  last_useful = attempts.last_where(attempt => not attempt.is_wasted())?.number else 0
  attempts.count(attempt => attempt.number > last_useful)
    + @lapses.count(number => number > last_useful)
}

// Demotion only decides between neighbors that are free now. Rests that keep growing also leave
// gaps, in which two listeners that are out of step can meet.
fn Link.is_resting(self, rest: Duration) -> Bool {
  @last_try is some(last_try) and Clock.monotonic() < last_try + rest
}

pub fn Link.note_session(edit self) { @last_try = Clock.monotonic() }

pub fn Link.note_lapse(edit self, session_number: Int) {
  @last_try = Clock.monotonic()
  @lapses.push(session_number)
}

// Returns the neighbor's invitations that are still open.
pub fn Link.offers(self, plan: Plan) -> List<Invitation> {
  claim if succeeds {
    every offer in result { is_timely(offer.session, plan) and @is_from_neighbor(offer) }
  }

  // Unless the pipe is settled, it leaves out none that a neighbor with the same clock could send.
  claim if succeeds and not @is_settled {
    (last PipeFolder.invitations_from(folder, host) returned posted)
      and (last Clock.now returned now)
      and folder.pipe == @folder.pipe
      and host != @end
      and every offer in posted {
        starts = offer.session.starts
        if @is_from_neighbor(offer)
            and now < starts <= now + plan.notice()
            and starts + plan.session_length <= plan.morning {
          result.has(offer)
        }
      }
  }

  if @is_settled { return [] }
  posted = @folder.invitations_from(@end.other())
  now = Clock.now()
  posted.filter(offer => @is_open(offer, plan, now))
}

spec fn Link.is_from_neighbor(self, offer: Invitation) -> Bool {
  offer.row == @row and offer.session.pipe == @folder.pipe.name and offer.host != @end
}

fn Link.is_open(self, offer: Invitation, plan: Plan, now: Moment) -> Bool {
  // Only a damaged invitation names another pipe or end than the one whose file it's in.
  if (offer.row, offer.host) != (@row, @end.other()) or offer.session.pipe != @folder.pipe.name {
    return false
  }

  // An invitation is further off than its notice if the clock has been set back since it went out.
  // A restarted listener wouldn't sit out long enough for that one.
  starts = offer.session.starts
  now < starts <= now + plan.notice() and plan.has_time_for(starts)
}
