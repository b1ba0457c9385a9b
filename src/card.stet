// What a listener tells its neighbors, so that they know whether to invite it or wait for it.
import json { Json }
import ./plan { Plan }

// `next_rows` are the pipes that may be its most urgent when it's next free.
pub type Card =
  | free
  | in_session(until: Moment, next_rows: List<Size>)
  | standing_idle(until: Moment, next_rows: List<Size>)  // Until a neighbor's session ends.

pub Card is Json

// Whether to count on the card, for a session that starts a notice from now. A listener that's a
// whole notice late may be frozen, and no time is far ahead unless the clock has been set back.
pub fn Card.is_current(self, starts: Moment, plan: Plan) -> Bool {
  match self {
    :free => true
    :in_session(until, _) | :standing_idle(until, _) =>
      starts - plan.notice() * 2 < until <= starts + plan.notice() + plan.session_length
  }
}

// Whether the listener could accept a session on this pipe that starts then.
pub fn Card.is_free_for(self, row: Size, starts: Moment, plan: Plan) -> Bool {
  match self {
    :free => true
    :in_session(until, _) => until <= starts - plan.poll_interval()
    :standing_idle(_, next_rows) => next_rows.has(row)
  }
}

// Returns when the listener's session ends, if it may come to this pipe next and in time.
pub fn Card.worth_waiting_until(self, row: Size, plan: Plan) -> Moment? {
  :in_session(until, next_rows) = self else return none
  if next_rows.has(row) and plan.has_time_for(until + plan.notice()) { until } else { none }
}
