// Listening takes real time, even though the readings are made up.
import tasks

const parts = 4

// Waits until the session ends, and returns whether this process was there for all of it. It checks
// in at the start and after each quarter, and has missed the session if it's ever a quarter off, as
// when it was frozen or the clock was set. So two ends that both return true did listen at once.
pub fn listen_through(starts: Moment, length: Duration) -> Bool {
  claim if result {
    every quarter in 0..=4 { checked_in(starts + length * quarter / 4, length / 4) }
  }

  part_length = length / parts
  for part in 0..=parts {
    due = starts + length * part / parts

    // No honest wait is this long, and a clock that was set back mustn't hold the listener for
    // hours.
    if due - Clock.now() > length { return false }
    if tasks.sleep(due - Clock.now()) is not :woke { return false }
    if (Clock.now() - due).abs() >= part_length { return false }
  }

  true
}

// The clock was read at a time that's less than `margin` from `due`.
spec fn checked_in(due: Moment, margin: Duration) -> Bool {
  any Clock.now returned now { -margin < now - due < margin }
}
