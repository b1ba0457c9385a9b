// The command line of `pairs`.
import cli
import error
import io
import system
import ./crew
import ./duty
import ./evidence
import ./history { History }
import ./listener
import ./night { Night, ImpossibleFigure }
import ./pipe_folder { PipeFolder }
import ./plan { Plan, SessionLength }
import ./report
import ./survey { Forgetting, NightCount }
import ./town { Name, Pipes }

// Finds water leaks, with listeners that pair off through lock files.
type Command =
  | plan(map: cli.File, folder: cli.File, PlanOptions)  // set up a night in an empty folder
  | run(folder: cli.File)                               // start every listener, and then report
  | listen(folder: cli.File, name: Name)                // be one of the listeners
  | report(folder: cli.File)                            // list the suspect and unheard pipes

data PlanOptions {
  night_length: NightLength = 1m,  // how long from now until morning
  session_length: SessionLength = 1s,  // how long each session lasts
  seed: Int = 1,  // chooses the made-up readings
  after: cli.File?,  // go on from the night in this folder
  keep: NightCount?,  // hear a clear pipe again after more than N nights (7 by default)
  mended: List<Text>,  // forget this pipe's sessions
}
  where after is not none or (keep is none and mended.is_empty()),
    "--keep and --mended need --after"

const usual_keep = 7

type NightLength = Duration where it > 0s, "must be more than 0s"

Command is cli.Cli

PlanOptions is cli.Cli {
  night_length as "--night DURATION"
  session_length as "--session DURATION"
  after as "--after EARLIER"
  keep as "--keep N"
  mended as "--mended PIPE"
}

fn plan_night(map: Path, folder: Path, options: PlanOptions) {
  text = io.read_text(map)
  pipes = town.parse_map(text) catch e { fail error.other("{map.display()}: {e}") }
  match options.after {
    some(earlier) => plan_next_night(pipes, folder, open_earlier(earlier.path()), options)
    none => set_up(folder, first_plan(pipes, options))
  }
}

fn first_plan(pipes: Pipes, options: PlanOptions) -> Plan {
  morning = Clock.now() + options.night_length
  Plan { pipes, morning, session_length: options.session_length, seed: options.seed }
}

fn set_up(folder: Path, plan: Plan) {
  proved require plan.is_intact()

  night.create(folder, plan)
  pipe_count = plan.pipes.size.with_noun("pipe", "pipes")
  Console.print("Planned {pipe_count} for {town.listeners(plan.pipes).size} listeners.")
}

fn open_earlier(folder: Path) -> Night {
  night.open_to_read(folder) catch e {
    fail error.other("can't go on from {folder.display()}: {e}")
  }
}

// Even after morning, a listener that was frozen may have a session to save.
fn refuse_if_running(earlier: Night) {
  claim if succeeds { found_none_running(earlier) }

  for name in town.listeners(earlier.plan.pipes) {
    if duty.is_taken(earlier, name) {
      folder = earlier.folder.path
      fail error.other("can't go on from {folder.display()}: {name} is still listening")
    }
  }
}

fn plan_next_night(map: Pipes, folder: Path, earlier: Night, options: PlanOptions) {
  // What's saved for each pipe is just what `go_on` gave it, from what was read of the earlier
  // night.
  claim before night.create(_, plan) {
    (last read_histories(source) returned before
        and source.folder.path.display() == earlier.folder.path.display())
      and (last survey.go_on(map, before, _) returned histories)
      and plan.pipes.size == histories.size
      and every at, history in histories {
        plan.pipes[at] == history.pipe and plan.past_of(history.pipe.name) == history.past
      }
  }

  // It found none of the earlier night's listeners running, before it read that night or afterward.
  claim before read_histories(_) { found_none_running(earlier) }
  claim before night.create(_, _) {
    after read_histories returned _ { found_none_running(earlier) }
  }

  // It could read every recording that it tried to, so no session is given up that may yet count.
  claim before night.create(_, _) { io.Folder.read never failed }

  // Apart from creating the new night, it only reads, and tries the listeners' locks.
  claim never uses files except [files.read, io.File.lock, night.create]

  if io.is_within(folder, earlier.folder.path) {
    fail error.other("the new night's folder has to be outside {earlier.folder.path.display()}")
  }

  unknown = options.mended.filter(name => not map.any(pipe => pipe.name == name))
  if not unknown.is_empty() {
    fail error.other("mended, but not on the map: {unknown.join(", ")}")
  }

  night_number = earlier.plan.night_number.checked_add(1) else fail error.other(
    "{earlier.folder.path.display()} is damaged: no night can have its number"
  )
  forgetting = Forgetting { keep: options.keep else usual_keep, mended: Set.of(options.mended) }
  refuse_if_running(earlier)
  before = read_histories(earlier)
  refuse_if_running(earlier)  // One may have started while a large night was being read.
  histories = survey.go_on(map, before, forgetting)
  pipes = histories.map(history => history.pipe)
  pasts = Map.of(histories, history => (history.pipe.name, history.past))
  next = Plan { ..first_plan(pipes, options), night_number, pasts }

  // If the earlier night's number is under 1, its own sessions were heard before night 1.
  if not next.is_intact() {
    fail ImpossibleFigure { name: earlier.folder.path.display() }
  }

  set_up(folder, next)
  Console.print("Night {night_number}: {report.summarize(histories)}.")
  for history in survey.leaks_left_behind(map, before) { warn_left_behind(history) }
}

spec fn found_none_running(earlier: Night) -> Bool {
  every name in town.listeners(earlier.plan.pipes) {
    any duty.is_taken(asked, who) returned false {
      asked.folder.id == earlier.folder.id and who == name
    }
  }
}

fn warn_left_behind(history: History) {
  standing = if evidence.standing(history.attempts) is :suspect(_, _) {
    "suspect"
  } else {
    "unconfirmed"
  }

  (name, from, to) = (history.pipe.name, history.pipe.from, history.pipe.to)
  io.print_error("pairs: {standing} pipe {name}, from {from} to {to}, is left behind")
}

// Unlike a report, this refuses a recording that can't be read, since it might be readable later.
fn read_histories(earlier: Night) -> List<History> {
  earlier.plan.pipes.map(pipe => {
    (history, bad_recordings) = History.read(earlier, pipe)
    for bad in bad_recordings {
      if bad is :unreadable(_, cause) { fail cause }
      bad.warn()
    }

    history
  })
}

fn print_report(tonight: Night) {
  // The report is of the plan's pipes, each with the sessions that were found in its own folder.
  claim before report.write(histories) {
    histories.size == tonight.plan.pipes.size and every at, history in histories {
      history.pipe == tonight.plan.pipes[at]
        and any PipeFolder.read_sessions(folder) returned found {
          folder.pipe == history.pipe
            and folder.past == tonight.plan.past_of(history.pipe.name)
            and found.attempts == history.attempts
        }
    }
  }

  claim before io.write_stdout(printed) {
    last report.write returned text and printed == text.bytes
  }

  claim if succeeds { io.write_stdout returned _ }

  histories = tonight.plan.pipes.map(pipe => {
    (history, bad_recordings) = History.read(tonight, pipe)
    for bad in bad_recordings { bad.warn() }
    history
  })

  io.write_stdout(report.write(histories))
}

fn run_night(tonight: Night) {
  all_succeeded = crew.run(tonight)
  print_report(tonight)
  if not all_succeeded { fail error.other("not every listener finished its night") }
}

fn perform(command: Command) {
  match command {
    :plan(map, folder, options) => plan_night(map.path(), folder.path(), options)
    :run(folder) => run_night(night.open_to_read(folder.path()))
    :listen(folder, name) => listener.run(night.open_to_listen(folder.path()), name)
    :report(folder) => print_report(night.open_to_read(folder.path()))
  }
}

// std/cli would keep just the last one, and if it were a List, the help would say that it can be
// repeated. An option's value can't pass for it, since one that starts with a dash has to be
// joined.
fn is_after_repeated() -> Bool {
  words = Env.args()
  options = words[..(words.find_where(word => word == "--") else words.size)]
  options.count(word => word == "--after" or word.starts_with("--after=")) > 1
}

fn main() -> u8 {
  command = cli.read<Command>("pairs") catch e { return cli.report(e) }
  if is_after_repeated() {
    return cli.report(cli.invalid("pairs", "--after can only be given once"))
  }

  perform(command) catch e { return io.report(1, "pairs: {system.unquoted_line("{e}")}") }
  0
}
