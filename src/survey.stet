// How a survey goes on from one night to the next.
import ./evidence
import ./past { Past }
import ./report { History }
import ./town { Name, Pipe }

pub type NightCount = Int where it >= 0, "must be 0 or more"

// Which pipes forget their sessions: those that are mended, and clear ones that were last heard
// more than `keep` nights ago.
pub data Forgetting { keep: NightCount, mended: Set<Text> }

// Returns each pipe on the map as it stands before the new night's first session.
pub fn go_on(map: [Pipe], earlier: [History], forgetting: Forgetting) -> List<History> {
  by_identity = Map.of(earlier, history => (identity(history.pipe), history))
  map.map(pipe => match by_identity.get(identity(pipe)) {
    some(history) => carry_over(pipe, history, forgetting)
    none => History { pipe, attempts: [] }
  })
}

// Returns the suspect and unconfirmed pipes that don't carry over.
pub fn leaks_left_behind(map: [Pipe], earlier: [History]) -> List<History> {
  on_map = Set.of(map.map(pipe => identity(pipe)))
  earlier.filter(
    history => not on_map.has(identity(history.pipe))
      and evidence.standing(history.attempts) is :suspect(_, _) | :unconfirmed(_)
  )
}

// Two nights' maps have the same pipe only if all of these match.
fn identity(pipe: Pipe) -> (Name, Name, Name) { (pipe.name, pipe.from, pipe.to) }

fn carry_over(pipe: Pipe, earlier: History, forgetting: Forgetting) -> History {
  last_heard = earlier.past.nights_since_heard(earlier.attempts).map(nights => nights + 1)
  is_due = evidence.standing(earlier.attempts) is :clear
    and last_heard is some(nights)
    and nights > forgetting.keep

  earlier_figure = earlier.past.figure_on_map else earlier.pipe.days_overdue
  days_overdue = if pipe.days_overdue != earlier_figure {
    pipe.days_overdue
  } else if is_due {
    0
  } else {
    earlier.pipe.days_overdue.plus_capped(1)  // No map can give a larger figure than the cap.
  }

  highest_number = earlier.past.highest_with(earlier.attempts)
  past = if is_due or forgetting.mended.has(pipe.name) {
    Past { highest_number, figure_on_map: pipe.days_overdue }
  } else {
    Past {
      attempts: earlier.attempts,
      highest_number,
      last_heard,
      figure_on_map: pipe.days_overdue,
    }
  }

  History { pipe: Pipe { ..pipe, days_overdue }, attempts: past.attempts, past }
}
