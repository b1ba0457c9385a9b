// A listener's card is the file in which it tells its neighbors what it's doing, so that they know
// whether to invite it or wait for it.
import error
import json { Json }
import ./held_file { HeldFile }
import ./invitations { Invitation }
import ./night { Night }
import ./plan { Plan }
import ./town { Name }

// `next_rows` are the pipes that may be its most urgent when it's next free.
pub type Card =
  | free
  | in_session(until: Moment, next_rows: List<Size>)
  | standing_idle(until: Moment, next_rows: List<Size>)  // Until a neighbor's session ends.

pub Card is Json

// Whether to count on the card, for a session that starts a notice from now. A listener that's a
// whole notice late may be frozen, and no time is far ahead unless the clock has been set back.
fn Card.is_current(self, starts: Moment, plan: Plan) -> Bool {
  match self {
    :free => true
    :in_session(until, _) | :standing_idle(until, _) =>
      starts - plan.notice() * 2 < until <= starts + plan.notice() + plan.session_length
  }
}

// Whether the listener could accept a session on this pipe that starts then.
pub fn Card.is_free_for(self, row: Size, starts: Moment, plan: Plan) -> Bool {
  match self {
    :free => true
    :in_session(until, _) => until <= starts - plan.poll_interval()
    :standing_idle(_, next_rows) => next_rows.has(row)
  }
}

// Returns when the listener's session ends, if it may come to this pipe next and in time.
pub fn Card.worth_waiting_until(self, row: Size, plan: Plan) -> Moment? {
  :in_session(until, next_rows) = self else return none
  if next_rows.has(row) and plan.has_time_for(until + plan.notice()) { until } else { none }
}

pub fn post(tonight: Night, name: Name, card: Card = :free) -> HeldFile {
  held_file.post(tonight.listeners_folder(), file_name(name), json.encode(card))
}

// A card stays after its listener has gone, though nobody holds it then.
pub fn exists(tonight: Night, name: Name) -> Bool {
  tonight.listeners_folder().exists(file_name(name))
}

// Neighbors can't see a listener whose card is gone. It doesn't post another, which could get in
// the way of whoever is deleting the night.
pub fn check_in_place(tonight: Night, name: Name, card_file: HeldFile) {
  listeners = tonight.listeners_folder()
  if not card_file.is_at(listeners, file_name(name)) {
    fail error.other(
      "{listeners.name_of(file_name(name))} was deleted or replaced, so {name} stops"
    )
  }
}

// Returns none if the listener can't be counted on for a session that starts a notice from now.
pub fn read(tonight: Night, name: Name, starts: Moment) -> Card? {
  message = try held_file.read(tonight.listeners_folder(), file_name(name))
  card = json.decode<Card>(message) catch _ { return none }
  if card.is_current(starts, tonight.plan) { card } else { none }
}

// Whether the guest's card shows that it could accept this invitation.
pub fn could_accept(tonight: Night, guest: Name, invitation: Invitation) -> Bool {
  (row, starts) = (invitation.row, invitation.session.starts)
  read(tonight, guest, starts) is some(card) and card.is_free_for(row, starts, tonight.plan)
}

fn file_name(name: Name) -> Text { "{name}.free" }
