// The map of a town: its pipes, and the listeners at their ends.
import csv
import json { Json }

// Names become parts of file names, where dots separate them and 255 bytes is the limit.
pub type Name = Text
  where is_name(it), "must be 1 to 200 letters, digits, - or _, and not begin with -"

pub type Percent = Int where 0 <= it <= 100
pub type LeakSize = Int where 1 <= it <= 9

const name_characters = ascii_set_where(c => c is 'a'..='z' | 'A'..='Z' | '0'..='9' | '-' | '_')

fn is_name(text: Str) -> Bool {
  1 <= text.size <= 200 and text[0] != '-' and text.bytes.all(byte => name_characters.has(byte))
}

// One row of the map. The last four fields are only for making up the readings.
pub data Pipe {
  name: Name,
  from: Name,
  to: Name,
  days_overdue: Size,
  leak_at: Percent? = none,  // How far along the pipe its leak is, starting at `from`.
  leak_size: LeakSize? = none,
  traffic: Percent = 0,  // The chance that traffic spoils a session.
  taps: Percent = 0,     // The chance that a tap runs during a session, and sounds like a leak.
}
  where from != to, "a pipe needs a different listener at each end",
    (leak_at is none) == (leak_size is none), "a leak needs both leak_at and leak_size"

pub Pipe is csv.Csv { name as "pipe" }
pub Pipe is Json

pub type End = from | to

pub fn End.other(self) -> End {
  if self is :from { :to } else { :from }
}

pub fn Pipe.listener_at(self, end: End) -> Name {
  match end {
    :from => @from
    :to => @to
  }
}

pub type Pipes = List<Pipe> where repeated_name(it) is none, "two pipes have the same name"

fn repeated_name(pipes: [Pipe]) -> Text? {
  claim (result is none) == every later in 0..pipes.size {
    every earlier in 0..later { pipes[earlier].name != pipes[later].name }
  }

  var seen = Set<Text>()
  for pipe in pipes {
    if not seen.add(pipe.name) { return pipe.name }
  }

  none
}

pub data RepeatedPipe { name: Text }

RepeatedPipe is Shown {
  fn text(self) -> LogLine { "two pipes are named {@name}" }
}

pub fn parse_map(text: Str) -> Pipes {
  pipes = csv.decode<Pipe>(text, ',')
  if repeated_name(pipes) is some(name) { fail RepeatedPipe { name } }
  pipes
}

// Lists each listener once, in the order in which the map first names them.
pub fn listeners(pipes: [Pipe]) -> List<Name> {
  claim every pipe in pipes { result.has(pipe.from) and result.has(pipe.to) }

  var names = Set<Name>()
  for pipe in pipes {
    for end in End.all { names.add(pipe.listener_at(end)) }
  }

  names.keys()
}
