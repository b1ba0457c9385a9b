// What a pipe brings with it from earlier nights. It's copied into tonight's plan, so that nothing
// depends on an earlier night's folder. Its leaks' places are measured from tonight's `from`.
import json { Json }
import ./evidence { Attempt }

pub type NightsAgo = Int where it >= 1

pub data Past {
  attempts: List<Attempt> = [],  // The sessions that it hasn't forgotten, in order.
  highest_number: Int? = none,  // Of all its sessions, forgotten or not.
  last_heard: NightsAgo? = none,  // When the latest of `attempts` that wasn't wasted was held.
  figure_on_map: Size? = none,  // What tonight's map said, where the plan has the days as counted.
} where is_in_order(attempts, highest_number), "a pipe's earlier sessions are out of order"

pub Past is Json

fn is_in_order(attempts: [Attempt], highest_number: Int?) -> Bool {
  (every at in 1..attempts.size { attempts[at - 1].number < attempts[at].number })
    and attempts.all(attempt => highest_number is some(highest) and attempt.number <= highest)
}

// Every strength is from 0 to 100, and the pipe wasn't last heard before night 1.
pub fn Past.is_intact(self, night_number: Int) -> Bool {
  if @last_heard is some(nights_ago) and nights_ago >= night_number { return false }
  @attempts.all(attempt => match attempt.finding {
    some(:leak(leak)) => 0 <= leak.strength <= 100
    some(:quiet | :traffic) | none => true
  })
}

// Whether a session with this number can be one of tonight's.
pub fn Past.leaves_free(self, number: Int) -> Bool {
  if @highest_number is some(highest) { number > highest } else { true }
}

// The highest number that the pipe has ever used, given all the sessions that it has now.
pub fn Past.highest_with(self, attempts: [Attempt]) -> Int? {
  if attempts.last() is some(latest) and @leaves_free(latest.number) {
    latest.number
  } else {
    @highest_number
  }
}

// Returns 0 if the pipe was heard tonight, and none if it's unheard.
pub fn Past.nights_since_heard(self, attempts: [Attempt]) -> Int? {
  latest = try attempts.last_where(attempt => not attempt.is_wasted())
  if @leaves_free(latest.number) { 0 } else { @last_heard }
}
