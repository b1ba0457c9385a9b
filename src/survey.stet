// How a survey goes on from one night to the next.
import ./evidence { Attempt }
import ./history { History }
import ./past { Past }
import ./town { Name, Pipe }

pub type NightCount = Int where it >= 0, "must be 0 or more"

// Which pipes forget their sessions: those that are mended, and clear ones that were last heard
// more than `keep` nights ago.
pub data Forgetting { keep: NightCount, mended: Set<Text> }

// Returns each pipe on the map as it stands before the new night's first session.
pub fn go_on(map: [Pipe], earlier: [History], forgetting: Forgetting) -> List<History> {
  // A pipe goes on from the one with its name and listeners. If there's none, it has no past.
  claim result.size == map.size and every at, pipe in map {
    if any history in earlier { is_same(history.pipe, pipe) } {
      any history in earlier {
        is_same(history.pipe, pipe) and result[at] == carry_over(pipe, history, forgetting)
      }
    } else {
      result[at].pipe == pipe and result[at].attempts.is_empty() and result[at].past == Past {}
    }
  }

  by_identity = Map.of(earlier, history => (identity(history.pipe), history))
  map.map(pipe => match by_identity.get(identity(pipe)) {
    some(history) => carry_over(pipe, history, forgetting)
    none => History { pipe, attempts: [] }
  })
}

// Returns the suspect and unconfirmed pipes that don't carry over.
pub fn leaks_left_behind(map: [Pipe], earlier: [History]) -> List<History> {
  claim every history in result { earlier.has(history) }
  claim every history in earlier {
    result.has(history)
      == (has_leak(history) and not any pipe in map { is_same(history.pipe, pipe) })
  }

  on_map = Set.of(map.map(pipe => identity(pipe)))
  earlier.filter(
    history => not on_map.has(identity(history.pipe))
      and evidence.standing(history.attempts) is :suspect(_, _) | :unconfirmed(_)
  )
}

// Two nights' maps have the same pipe only if its name and listeners match, in either order.
fn identity(pipe: Pipe) -> (Name, Name, Name) {
  if pipe.from < pipe.to {
    (pipe.name, pipe.from, pipe.to)
  } else {
    (pipe.name, pipe.to, pipe.from)
  }
}

spec fn is_same(one: Pipe, other: Pipe) -> Bool {
  one.name == other.name
    and ((one.from == other.from and one.to == other.to)
      or (one.from == other.to and one.to == other.from))
}

spec fn has_leak(history: History) -> Bool {
  evidence.standing(history.attempts) is :suspect(_, _) | :unconfirmed(_)
}

// It's clear, and by the next night it will have last been heard more than `keep` nights ago.
spec fn falls_due(history: History, keep: Int) -> Bool {
  evidence.standing(history.attempts) is :clear
    and history.past.nights_since_heard(history.attempts) is some(nights)
    and nights >= keep
}

fn carry_over(pipe: Pipe, earlier: History, forgetting: Forgetting) -> History {
  claim result.pipe == Pipe { ..pipe, days_overdue: result.pipe.days_overdue }

  // It keeps every session, unless it's mended or due, and then it keeps none. A flip changes only
  // the end that a leak's place is measured from.
  claim result.attempts == result.past.attempts
  claim if forgetting.mended.has(pipe.name) or falls_due(earlier, forgetting.keep) {
    result.attempts.is_empty()
  } else if pipe.from == earlier.pipe.from {
    result.attempts == earlier.attempts
  } else {
    evidence.are_mirrored(result.attempts, earlier.attempts)
  }

  // However old it is, a leak is never dropped from the report unless its pipe was mended.
  claim if has_leak(earlier) and not forgetting.mended.has(pipe.name) {
    if pipe.from == earlier.pipe.from {
      evidence.standing(result.attempts) == evidence.standing(earlier.attempts)
    } else {
      evidence.standing(result.attempts).mirrors(evidence.standing(earlier.attempts))
    }
  }

  // No number that it has ever used is free again, whatever it has forgotten.
  claim every number: Int {
    if not earlier.past.leaves_free(number) { not result.past.leaves_free(number) }
  }

  claim if earlier.attempts.last() is some(latest) { not result.past.leaves_free(latest.number) }

  // A figure that has changed on the map stands. Otherwise it counts on, from 0 if it's due.
  claim result.past.figure_on_map == pipe.days_overdue
  claim result.pipe.days_overdue
    == if pipe.days_overdue != (earlier.past.figure_on_map else earlier.pipe.days_overdue) {
      pipe.days_overdue
    } else if falls_due(earlier, forgetting.keep) {
      0
    } else {
      min(earlier.pipe.days_overdue + 1, Size.largest())
    }

  last_heard = earlier.past.nights_since_heard(earlier.attempts).map(nights => nights + 1)
  is_due = evidence.standing(earlier.attempts) is :clear
    and last_heard is some(nights)
    and nights > forgetting.keep

  earlier_figure = earlier.past.figure_on_map else earlier.pipe.days_overdue
  days_overdue = if pipe.days_overdue != earlier_figure {
    pipe.days_overdue
  } else if is_due {
    0
  } else {
    earlier.pipe.days_overdue.plus_capped(1)  // No map can give a larger figure than the cap.
  }

  highest_number = earlier.past.highest_with(earlier.attempts)
  past = if is_due or forgetting.mended.has(pipe.name) {
    Past { highest_number, figure_on_map: pipe.days_overdue }
  } else {
    attempts = measured_from(pipe.from, earlier)
    proof evidence.mirroring_keeps_standing(attempts, earlier.attempts)
    Past { attempts, highest_number, last_heard, figure_on_map: pipe.days_overdue }
  }

  History { pipe: Pipe { ..pipe, days_overdue }, attempts: past.attempts, past }
}

// Tonight's sessions will measure places from this listener, so the earlier ones have to as well.
fn measured_from(listener: Name, earlier: History) -> List<Attempt> {
  if listener == earlier.pipe.from { return earlier.attempts }
  earlier.attempts.map(attempt => attempt.flipped())
}
