// A pipe's folder, which only the listeners at its two ends write to.
//
//     3.session           session 3 was agreed
//     3.mill.recording    mill listened to all of it
import io
import json
import ./evidence { Attempt, Recording }
import ./town { End, Pipe }

pub type PipeFolder {
  path: Path,
  pub readonly pipe: Pipe,
  // The sessions that have both of their recordings, which never change again.
  judged: Map<Int, Attempt> = Map(),
}

pub fn PipeFolder.new(path: Path, pipe: Pipe) -> PipeFolder { PipeFolder { path, pipe } }

// Returns every session that has begun, in order.
pub fn PipeFolder.attempts(edit self) -> List<Attempt> {
  names = Set.of(@list())
  numbers = Set.of(names.filter_map(name => session_number_in(name))).keys().sorted()
  numbers.map(number => {
    if End.all.all(end => names.has(@recording_name(number, end))) {
      @judge(number)
    } else {
      Attempt { number, finding: none }
    }
  })
}

// The folder is missing until one of its listeners has started.
fn PipeFolder.list(self) -> List<Text> {
  io.list_names(@path) catch io.Error { reason: :missing, .. } { [] }
}

fn session_number_in(name: Str) -> Int? {
  match name.split('.').list() {
    [number, "session"] | [number, _, "recording"] => number.to_int()
    else => none
  }
}

fn PipeFolder.recording_name(self, number: Int, end: End) -> Text {
  "{number}.{@pipe.listener_at(end)}.recording"
}

fn PipeFolder.judge(edit self, number: Int) -> Attempt {
  if @judged.get(number) is some(known) { return known }
  (from, to) = (@read_recording(number, :from), @read_recording(number, :to))
  attempt = evidence.judge(@pipe.name, number, from, to)
  @judged[number] = attempt
  attempt
}

// A damaged recording costs one session, which is then repeated, and not the whole night.
fn PipeFolder.read_recording(self, number: Int, end: End) -> Recording? {
  path: Path = "{@path}/{@recording_name(number, end)}"
  contents = io.read(path)
  json.decode_saved<Recording>(contents) catch e {
    Log.line("{path.display()} is damaged, so its session doesn't count: {e}")
    none
  }
}
