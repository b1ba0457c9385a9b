// How a survey goes on from one night to the next.
import ./past { Past }
import ./report { History }
import ./town { Name, Pipe }

// Returns each pipe on the map as it stands before the new night's first session.
pub fn go_on(map: [Pipe], earlier: [History]) -> List<History> {
  by_identity = Map.of(earlier, history => (identity(history.pipe), history))
  map.map(pipe => match by_identity.get(identity(pipe)) {
    some(history) => carry_over(pipe, history)
    none => History { pipe, attempts: [] }
  })
}

// Two nights' maps have the same pipe only if all of these match.
fn identity(pipe: Pipe) -> (Name, Name, Name) { (pipe.name, pipe.from, pipe.to) }

fn carry_over(pipe: Pipe, earlier: History) -> History {
  earlier_figure = earlier.past.figure_on_map else earlier.pipe.days_overdue
  days_overdue = if pipe.days_overdue != earlier_figure {
    pipe.days_overdue
  } else {
    earlier.pipe.days_overdue.plus_capped(1)  // No map can give a larger figure than the cap.
  }

  past = Past {
    attempts: earlier.attempts,
    highest_number: earlier.past.highest_with(earlier.attempts),
    last_heard: earlier.past.nights_since_heard(earlier.attempts).map(nights => nights + 1),
    figure_on_map: pipe.days_overdue,
  }

  History { pipe: Pipe { ..pipe, days_overdue }, attempts: past.attempts, past }
}
