// Pipes, maps and recordings that many tests make up.
import ./evidence { Recording, Session }
import ./sound
import ./town { End, Percent, Pipe }

pub const header = "pipe,from,to,days_overdue,leak_at,leak_size,traffic,taps\n"

pub const watertight = Pipe { name: "high", from: "mill", to: "inn", days_overdue: 0 }

// The rows for the smallest circle of listeners. Only ab leaks.
pub const triangle = "ab,a,b,0,40,5,0,0\nbc,b,c,0,,,0,0\nca,c,a,0,,,0,0"

// The rows for a pipe that ends up suspect, one that ends up clear, and one that stays unheard.
pub const three_kinds = "leaky,a,b,0,40,5,0,0\nquiet,c,d,0,,,0,0\nnoisy,e,f,9,,,100,0"

pub type FewDays = Int where 0 <= it <= 2  // So that pipes often tie.

// What one end would save, in a night with the usual seed.
pub fn recording(pipe: Pipe, session: Session, end: End) -> Recording {
  Recording { session, end, samples: sound.make_up(pipe, end, 1, session.number) }
}

// How a session goes. With `as_mapped`, the pipe's own row decides.
pub type Outcome = as_mapped | unfinished | spoiled | leak_at(Percent)

// What a session leaves behind, with the `from` end's first.
pub fn recordings(pipe: Pipe, number: Int, starts: Moment, outcome: Outcome) -> List<Recording> {
  heard = match outcome {
    :as_mapped | :unfinished => pipe
    :spoiled => Pipe { ..pipe, traffic: 100 }
    :leak_at(place) => Pipe { ..pipe, leak_at: place, leak_size: 5 }
  }

  session = Session { pipe: pipe.name, number, starts }
  ends = End.all.filter(end => end is :from or outcome is not :unfinished)
  ends.map(end => recording(heard, session, end))
}
