// The command line of `pairs`.
import cli
import error
import io
import system
import ./crew
import ./evidence
import ./history { History }
import ./listener
import ./night { Night }
import ./plan { Plan, SessionLength, Settings }
import ./report
import ./survey { NightCount, Request }
import ./town { Name }

// Finds water leaks, with listeners that pair off through lock files.
type Command =
  | plan(map: cli.File, folder: cli.File, PlanOptions)  // set up a night in an empty folder
  | run(folder: cli.File)                               // start every listener, and then report
  | listen(folder: cli.File, name: Name)                // be one of the listeners
  | report(folder: cli.File)                            // list the suspect and unheard pipes

data PlanOptions {
  night_length: NightLength = 1m,  // how long from now until morning
  session_length: SessionLength = 1s,  // how long each session lasts
  seed: Int = 1,  // chooses the made-up readings
  after: cli.File?,  // go on from the night in this folder
  keep: NightCount?,  // hear a clear pipe again after more than N nights (7 by default)
  mended: List<Text>,  // forget this pipe's sessions
}
  where after is not none or (keep is none and mended.is_empty()),
    "--keep and --mended need --after"

const usual_keep = 7

type NightLength = Duration where it > 0s, "must be more than 0s"

Command is cli.Cli

PlanOptions is cli.Cli {
  night_length as "--night DURATION"
  session_length as "--session DURATION"
  after as "--after EARLIER"
  keep as "--keep N"
  mended as "--mended PIPE"
}

fn plan_night(map: Path, folder: Path, options: PlanOptions) {
  text = io.read_text(map)
  pipes = town.parse_map(text) catch e { fail error.other("{map.display()}: {e}") }
  settings = Settings {
    night_length: options.night_length,
    session_length: options.session_length,
    seed: options.seed,
  }

  match options.after {
    none => {
      first = Plan.starting_now(pipes, settings)
      night.create(folder, first)
      announce(first)
    }
    some(earlier) => {
      keep = options.keep else usual_keep
      request = Request { map: pipes, settings, keep, mended: options.mended }
      next = survey.go_on(survey.open_earlier(earlier.path()), folder, request)
      announce(next.plan)
      Console.print("Night {next.plan.night_number}: {report.summarize(next.histories)}.")
      for history in next.left_behind { warn_left_behind(history) }
    }
  }
}

fn announce(planned: Plan) {
  pipe_count = planned.pipes.size.with_noun("pipe", "pipes")
  Console.print("Planned {pipe_count} for {town.listeners(planned.pipes).size} listeners.")
}

fn warn_left_behind(history: History) {
  standing = if evidence.standing(history.attempts) is :suspect(_, _) {
    "suspect"
  } else {
    "unconfirmed"
  }

  (name, from, to) = (history.pipe.name, history.pipe.from, history.pipe.to)
  io.print_error("pairs: {standing} pipe {name}, from {from} to {to}, is left behind")
}

fn run_night(tonight: Night) {
  all_succeeded = crew.run(tonight)
  report.print(tonight)
  if not all_succeeded { fail error.other("not every listener finished its night") }
}

fn perform(command: Command) {
  match command {
    :plan(map, folder, options) => plan_night(map.path(), folder.path(), options)
    :run(folder) => run_night(night.open_to_read(folder.path()))
    :listen(folder, name) => listener.run(night.open_to_listen(folder.path()), name)
    :report(folder) => report.print(night.open_to_read(folder.path()))
  }
}

// std/cli would keep just the last one, and if it were a List, the help would say that it can be
// repeated. An option's value can't pass for it, since one that starts with a dash has to be
// joined.
fn is_after_repeated() -> Bool {
  words = Env.args()
  options = words[..(words.find_where(word => word == "--") else words.size)]
  options.count(word => word == "--after" or word.starts_with("--after=")) > 1
}

fn main() -> u8 {
  command = cli.read<Command>("pairs") catch e { return cli.report(e) }
  if is_after_repeated() {
    return cli.report(cli.invalid("pairs", "--after can only be given once"))
  }

  perform(command) catch e { return io.report(1, "pairs: {system.unquoted_line("{e}")}") }
  0
}
