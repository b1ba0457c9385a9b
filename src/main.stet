// The command line of `pairs`.
import cli
import error
import io
import system
import ./crew
import ./listener
import ./night { Night }
import ./pipe_folder { PipeFolder }
import ./plan { Plan, SessionLength }
import ./report
import ./town { Name }

// Finds water leaks, with listeners that pair off through lock files.
type Command =
  | plan(map: cli.File, folder: cli.File, PlanOptions)  // set up a night in an empty folder
  | run(folder: cli.File)                               // start every listener, and then report
  | listen(folder: cli.File, name: Name)                // be one of the listeners
  | report(folder: cli.File)                            // list the suspect and unheard pipes

data PlanOptions {
  night: NightLength = 1m,      // how long from now until morning
  session: SessionLength = 1s,  // how long each session lasts
  seed: Int = 1,                // chooses the made-up readings
}

type NightLength = Duration where it > 0s, "must be more than 0s"

Command is cli.Cli

PlanOptions is cli.Cli {
  night as "--night DURATION"
  session as "--session DURATION"
}

fn plan_night(map: Path, folder: Path, options: PlanOptions) {
  text = io.read_text(map)
  pipes = town.parse_map(text) catch e { fail error.other("{map.display()}: {e}") }
  morning = Clock.now() + options.night
  night.create(folder, Plan { pipes, morning, session_length: options.session, seed: options.seed })
  pipe_count = pipes.size.with_noun("pipe", "pipes")
  Console.print("Planned {pipe_count} for {town.listeners(pipes).size} listeners.")
}

fn print_report(tonight: Night) {
  // The report is of the plan's pipes, each with the sessions that were found in its own folder.
  claim before report.write(histories) {
    histories.size == tonight.plan.pipes.size and every at, history in histories {
      history.pipe == tonight.plan.pipes[at]
        and any PipeFolder.attempts(folder) returned found {
          folder.pipe == history.pipe and found == history.attempts
        }
    }
  }

  claim before io.write_stdout(printed) {
    last report.write returned text and printed == text.bytes
  }

  claim if succeeds { io.write_stdout returned _ }

  histories = tonight.plan.pipes.map(pipe => {
    var folder = tonight.folder_of(pipe)
    report.History { pipe, attempts: folder.attempts() }
  })

  io.write_stdout(report.write(histories))
}

fn run_night(tonight: Night) {
  all_succeeded = crew.run(tonight)
  print_report(tonight)
  if not all_succeeded { fail error.other("not every listener finished its night") }
}

fn perform(command: Command) {
  match command {
    :plan(map, folder, options) => plan_night(map.path(), folder.path(), options)
    :run(folder) => run_night(night.open(folder.path()))
    :listen(folder, name) => listener.run(night.open(folder.path()), name)
    :report(folder) => print_report(night.open(folder.path()))
  }
}

fn main() -> u8 {
  command = cli.read<Command>("pairs") catch e { return cli.report(e) }
  perform(command) catch e { return io.report(1, "pairs: {system.unquoted_line("{e}")}") }
  0
}
