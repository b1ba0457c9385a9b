// One listener's view of one of its pipes.
import ./agenda { Wish }
import ./bad_recording { Warned }
import ./cards { Card }
import ./evidence { Attempt, Session }
import ./invitations { Invitation }
import ./night { Night }
import ./pipe_folder { PipeFolder, Sessions }
import ./plan { Plan }
import ./town { End, Name }

pub type Link {
  pub readonly folder: PipeFolder,
  pub readonly row: Size,
  pub readonly end: End,
  pub readonly is_settled: Bool = false,
  last_try: MonotonicTime? = none,  // When its latest session ended, or invitation lapsed.
  lapses: List<Int> = [],           // The session number in each of its invitations that lapsed.
  warned: Warned = Warned.new(),
}
  claim every method except [catch_up] { @is_settled == old @is_settled }

// It's the end of a pipe on the map where this listener is, with that pipe's folder.
pub spec fn Link.belongs_to(self, name: Name, plan: Plan) -> Bool {
  plan.pipes.get(@row) is some(pipe)
    and pipe == @folder.pipe
    and pipe.listener_at(@end) == name
    and @folder.past == plan.past_of(pipe.name)
}

pub spec fn has_every_pipe(links: [Link], name: Name, plan: Plan) -> Bool {
  every row, pipe in plan.pipes {
    if pipe.from == name or pipe.to == name {
      any own in links { own.row == row }
    }
  }
}

// Returns the pipes that end at this listener.
pub fn links_of(tonight: Night, name: Name) -> List<Link> {
  from tonight
  claim every own in result { own.belongs_to(name, tonight.plan) and not own.is_settled }
  claim has_every_pipe(result, name, tonight.plan)

  var links = List<Link>()
  for row, pipe in tonight.plan.pipes {
    for end in End.all {
      if pipe.listener_at(end) == name {
        links.push(Link { folder: tonight.folder_of(pipe), row, end })
      }
    }
  }

  links
}

pub fn Link.neighbor(self) -> Name { @folder.pipe.listener_at(@end.other()) }

// It ends by morning, and it starts at most a notice after a time that the clock has already shown.
pub spec fn is_timely(session: Session, plan: Plan) -> Bool {
  session.starts + plan.session_length <= plan.morning
    and any Clock.now returned now { session.starts <= now + plan.notice() }
}

// It's less than a notice before a time that the clock has shown, or at most two and a session
// after.
spec fn is_near(until: Moment, plan: Plan) -> Bool {
  any Clock.now returned now {
    starts = now + plan.notice()
    starts - plan.notice() * 2 < until <= starts + plan.notice() + plan.session_length
  }
}

// What a listener found when it looked at one of its pipes.
pub type News {
  pub readonly starts: Moment,  // When a session would start, if the invitation went out now.
  pub readonly neighbors_card: Card?,
  pub readonly attempts: List<Attempt>,
  pub readonly is_suspicious: Bool,
}
  claim every at in 1..@attempts.size { @attempts[at - 1].number < @attempts[at].number }

// Reads the neighbor's card and the pipe's sessions. If the pipe needs no more, it settles it for
// the rest of the night, and returns none.
pub fn Link.catch_up(edit self, tonight: Night) -> News? {
  claim @row == old @row and @end == old @end and @folder.pipe == old @folder.pipe
  claim @folder.past == old @folder.past

  // The news is what it has just read from the clock, the card and the pipe's folder.
  claim if succeeds and result is some(news) {
    (any Clock.now returned now { news.starts == now + tonight.plan.notice() })
      and (last cards.read(_, name, _) returned card)
      and (name == @neighbor() and card == news.neighbors_card)
      and (last PipeFolder.read_sessions returned found and found.attempts == news.attempts)
  }

  // Any session on that card isn't long over, or far from its end.
  claim if succeeds and result is some(news) and news.neighbors_card is some(:in_session(ends, _)) {
    is_near(ends, tonight.plan)
  }

  // It's marked suspicious when, and only when, the pipe has an unconfirmed leak.
  claim if succeeds and result is some(news) {
    last evidence.standing returned standing and news.is_suspicious == (standing is :unconfirmed(_))
  }

  // It gives up on a pipe only if that's suspect or clear, by recordings that outlast a power cut.
  claim if @is_settled and not old @is_settled {
    (last PipeFolder.read_sessions(listed) returned found and listed.pipe == @folder.pipe)
      and (last evidence.standing(found.attempts) returned standing
        and standing is :suspect(_, _) | :clear)
      and (last PipeFolder.sync(synced) returned _ and synced.pipe == @folder.pipe)
  }

  if @is_settled { return none }

  // A neighbor saves its recording before it changes its card, so the card is read first. While
  // it's still saving, the session looks unfinished, but the pipe's rest keeps off a repeat.
  starts = Clock.now() + tonight.plan.notice()
  neighbors_card = cards.read(tonight, @neighbor(), starts)
  Sessions { attempts, bad_recordings } = @folder.read_sessions()
  for bad in bad_recordings { @warned.warn_once(bad) }

  standing = evidence.standing(attempts)
  if not standing.needs_listening() {
    @folder.sync()
    @is_settled = true
    return none
  }

  News { starts, neighbors_card, attempts, is_suspicious: standing is :unconfirmed(_) }
}

// Returns the session that it would like to have on this pipe, or none if it can't have one soon.
pub fn Link.wish(self, news: News, plan: Plan) -> Wish? {
  claim never uses files

  // It's for this end of this pipe, starts when the news says, and ends by morning.
  claim if result is some(Wish { invitation, .. }) {
    invitation.row == @row
      and invitation.host == @end
      and invitation.session.pipe == @folder.pipe.name
      and invitation.days_overdue == @folder.pipe.days_overdue
      and invitation.is_suspicious == news.is_suspicious
      and invitation.session.starts == news.starts
      and news.starts + plan.session_length <= plan.morning
  }

  // Its number is above any that the pipe has used, tonight or on an earlier night.
  claim if result is some(Wish { invitation, .. }) {
    (if @folder.past.highest_number is some(highest) { invitation.session.number > highest })
      and every attempt in news.attempts { invitation.session.number > attempt.number }
  }

  // It's worth waiting only for a neighbor that's in a session, and so isn't waiting itself, and
  // that may come to this pipe next.
  claim if result is some(wish) and wish.worth_waiting_until is some(until) {
    news.neighbors_card is some(:in_session(ends, next_rows))
      and ends == until
      and next_rows.has(@row)
  }

  if not plan.has_time_for(news.starts) { return none }
  setbacks = @setbacks_in_a_row(news.attempts)
  rest = plan.session_length * setbacks

  // A rest that would outlast another session is too long for the neighbor to wait for.
  if @is_resting(rest - plan.session_length) { return none }

  invitation = try @next_invitation(news, setbacks)
  card = news.neighbors_card else return Wish { invitation }
  if @is_resting(rest) { return Wish { invitation } }
  Wish {
    invitation,
    is_in_reach: true,
    can_be_sent: card.is_free_for(@row, news.starts, plan),
    worth_waiting_until: card.worth_waiting_until(@row, plan),
  }
}

// Returns none if there's no next number, as when a stray file has the last one that there is.
fn Link.next_invitation(self, news: News, setbacks: Int) -> Invitation? {
  number = try (@folder.past.highest_with(news.attempts) else 0).checked_add(1)
  Invitation {
    session: Session { pipe: @folder.pipe.name, number, starts: news.starts },
    demotions: max(setbacks - 1, 0),
    is_suspicious: news.is_suspicious,
    days_overdue: @folder.pipe.days_overdue,
    row: @row,
    host: @end,
  }
}

// Counts tonight's wasted sessions and lapsed invitations since the pipe was last heard.
fn Link.setbacks_in_a_row(self, attempts: [Attempt]) -> Int {
  last_useful = attempts.last_where(attempt => not attempt.is_wasted())?.number else 0
  tonights = attempts.filter(attempt => @folder.past.leaves_free(attempt.number))
  tonights.count(attempt => attempt.number > last_useful)
    + @lapses.count(number => number > last_useful)
}

// Demotion only decides between pipes that can be heard soon. Rests that keep growing also leave
// gaps, in which two listeners that are out of step can meet.
fn Link.is_resting(self, rest: Duration) -> Bool {
  @last_try is some(last_try) and Clock.monotonic() < last_try + rest
}

pub fn Link.note_session(edit self) { @last_try = Clock.monotonic() }

pub fn Link.note_lapse(edit self, session_number: Int) {
  @last_try = Clock.monotonic()
  @lapses.push(session_number)
}

// Returns the neighbor's invitations that are still open.
pub fn Link.offers(self, plan: Plan) -> List<Invitation> {
  claim if succeeds {
    every offer in result { is_timely(offer.session, plan) and @is_from_neighbor(offer) }
  }

  // Unless the pipe is settled, it leaves out none that a neighbor with the same clock could send.
  claim if succeeds and not @is_settled {
    (last PipeFolder.invitations_from(folder, host) returned posted)
      and (last Clock.now returned now)
      and folder.pipe == @folder.pipe
      and host != @end
      and every offer in posted {
        starts = offer.session.starts
        if @is_from_neighbor(offer)
            and now < starts <= now + plan.notice()
            and starts + plan.session_length <= plan.morning {
          result.has(offer)
        }
      }
  }

  if @is_settled { return [] }
  posted = @folder.invitations_from(@end.other())
  now = Clock.now()
  posted.filter(offer => @is_open(offer, plan, now))
}

spec fn Link.is_from_neighbor(self, offer: Invitation) -> Bool {
  offer.row == @row and offer.session.pipe == @folder.pipe.name and offer.host != @end
}

fn Link.is_open(self, offer: Invitation, plan: Plan, now: Moment) -> Bool {
  // Only a damaged invitation names another pipe or end than the one whose file it's in.
  if (offer.row, offer.host) != (@row, @end.other()) or offer.session.pipe != @folder.pipe.name {
    return false
  }

  // An invitation is further off than its notice if the clock has been set back since it went out.
  // A restarted listener wouldn't sit out long enough for that one.
  starts = offer.session.starts
  now < starts <= now + plan.notice() and plan.has_time_for(starts)
}
