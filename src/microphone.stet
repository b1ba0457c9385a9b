// Listening takes real time, even though the readings are made up.
import tasks

// A pause makes a gap between two check-ins that's at least as long, and longer by at most the time
// between them. With this many, pauses of under a fifth in all can't reach either limit.
const check_ins_per_session = 20

// The two clocks run together, unless the wall clock is set.
data CheckIn { wall: Moment, steady: MonotonicTime }

fn check_in() -> CheckIn { CheckIn { wall: Clock.now(), steady: Clock.monotonic() } }

// Waits until the session ends, and returns whether this process was there for it. It wasn't if it
// was stopped for too much of it, or the clock was set by a quarter of a session.
pub fn listen_through(starts: Moment, length: Duration) -> Bool {
  // It was awake at some time in every third of the session, wherever that third begins.
  claim if result {
    every from: Moment {
      if begins_a_third(from, starts, length) { was_awake(from, length / 3) }
    }
  }

  (ends, first) = (starts + length, check_in())

  // No honest wait is this long, and a clock that was set back mustn't hold the listener for hours.
  if starts - first.wall > length { return false }

  var last = first, gaps: List<Duration> = [first.wall - starts]
  while last.wall < ends {
    invariant if every gap in gaps { gap < length / 3 } {
      every from: Moment {
        if begins_a_third(from, starts, length) and from < last.wall { was_awake(from, length / 3) }
      }
    }

    due = if last.wall < starts { starts } else { last.wall + length / check_ins_per_session }
    if tasks.sleep(min(due, ends) - last.wall) is not :woke { return false }

    next = check_in()
    clock_set_by = (next.wall - first.wall) - (next.steady - first.steady)
    if clock_set_by.abs() >= length / 4 { return false }

    // Setting the clock back mustn't hide a pause. Time outside the session doesn't count.
    passed = max(next.wall - last.wall, next.steady - last.steady)
    gaps.push(passed - max(starts - last.wall, 0s) - max(next.wall - ends, 0s))
    last = next
  }

  not is_too_much_missed(gaps, length)
}

fn is_too_much_missed(gaps: [Duration], length: Duration) -> Bool {
  var missed = 0s
  for gap in gaps {
    if gap >= length / 3 { return true }
    if gap >= length / 10 { missed += gap }
  }

  missed >= length / 2
}

// At least a third of the session is still to come.
spec fn begins_a_third(from: Moment, starts: Moment, length: Duration) -> Bool {
  starts <= from < starts + length and (starts + length) - from >= length / 3
}

// The clock was read after `from`, and less than `time` later.
spec fn was_awake(from: Moment, time: Duration) -> Bool {
  any Clock.now returned now { 0s < now - from < time }
}
