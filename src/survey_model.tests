// Follows one pipe through drawn nights, and compares the real main with a plain model.
import json
import server/scenarios { read_file, run_command, write_file }
import ./evidence { Attempt }
import ./history { History }
import ./made_up { Outcome, header }
import ./plan { Plan }
import ./report
import ./scene { with_map, write_recordings }
import ./sound { Leak }
import ./town { Pipe }

with scenarios

// A leak is near listener a, or far from it, whichever way round the map has the pipe.
type Event = unfinished | spoiled | quiet | near_leak | far_leak
type Few = Int where 0 <= it <= 2
type Events = List<Event> where it.size <= 3
type OneInEight = Int where 0 <= it < 8

data Step { figure: Few, keep: Few, change: OneInEight, flips: Bool, events: Events }

fn Step.is_mended(self) -> Bool { @change == 6 }
fn Step.changes_listener(self) -> Bool { @change == 7 }

type Steps = List<Step> where it.size <= 6

data Held { night: Int, from: Text, event: Event, attempt: Attempt }

fn Held.as_seen_from(self, listener: Str) -> Attempt {
  match @attempt.finding {
    some(:leak(leak)) if listener != @from => Attempt {
      ..@attempt,
      finding: :leak(Leak { ..leak, place: 100 - leak.place }),
    }
    else => @attempt
  }
}

data Model {
  pipe: Pipe = Pipe { name: "ab", from: "a", to: "b", days_overdue: 0 },
  figure: Int = 0,
  night: Int = 1,
  next_number: Int = 1,
  held: List<Held> = [],
}

fn Model.last_heard(self) -> Int? {
  @held.last_where(session => session.event is not :unfinished | :spoiled)?.night
}

fn Model.section(self) -> Text {
  near = @held.count(session => session.event is :near_leak)
  far = @held.count(session => session.event is :far_leak)
  quiet = @held.count(session => session.event is :quiet)
  if near >= 2 or far >= 2 { return "suspect" }
  if near + far > 0 and quiet < 2 { return "unconfirmed" }
  if quiet > 0 { "clear" } else { "unheard" }
}

fn Model.go_on(edit self, step: Step) {
  @night += 1
  if step.flips { @pipe = Pipe { ..@pipe, from: @pipe.to, to: @pipe.from } }
  if step.changes_listener() {
    other = "b{@night}"
    (from, to) = if @pipe.from == "a" { ("a", other[..]) } else { (other[..], "a") }
    pipe = Pipe { name: "ab", from, to, days_overdue: step.figure }
    self = Model { pipe, figure: step.figure, night: @night }
    return
  }

  @pipe.days_overdue += 1
  if @section() == "clear" and @last_heard() is some(heard) and @night - heard > step.keep {
    @held = []
    @pipe.days_overdue = 0
  }

  if step.is_mended() { @held = [] }
  if step.figure != @figure { @pipe.days_overdue = step.figure }
  @figure = step.figure
}

// Writes the files that two listeners would leave.
fn Model.hold(edit self, event: Event) {
  (near, far) = if @pipe.from == "a" { (10, 90) } else { (90, 10) }
  outcome: Outcome = match event {
    :unfinished => :unfinished
    :spoiled => :spoiled
    :quiet => :as_mapped
    :near_leak => :leak_at(near)
    :far_leak => :leak_at(far)
  }

  number = @next_number
  recordings = made_up.recordings(@pipe, number, Clock.now(), outcome)
  write_recordings("n{@night}", @pipe, recordings)
  finding = if recordings is [from, to] { sound.correlate(from.samples, to.samples) } else { none }
  @held.push(Held { night: @night, from: @pipe.from, event, attempt: Attempt { number, finding } })
  @next_number += 1
}

// It's the report of a single night with the same sessions, but for the last column.
fn Model.check_report(self) {
  history = History {
    pipe: @pipe,
    attempts: @held.map(session => session.as_seen_from(@pipe.from)),
  }

  age = match @night - (@last_heard() else @night) {
    0 => ""
    1 => "  heard 1 night ago"
    nights => "  heard {nights} nights ago"
  }

  expected = report.write([history]).lines().map(line => {
    if line.starts_with("  ab") { "{line}{age}\n" } else { "{line}\n" }
  })

  expect run_command("report n{@night}").stdout == expected.join("")
}

fn Model.plan_next_night(edit self, step: Step) {
  is_left_behind = step.changes_listener() and @section() is "suspect" | "unconfirmed"
  @go_on(step)
  write_file("map.csv", header + "ab,{@pipe.from},{@pipe.to},{step.figure},,,0,0")
  options = "--keep {step.keep}" + if step.is_mended() { " --mended ab" } else { "" }
  outcome = run_command("plan map.csv n{@night} --after n{@night - 1} {options}")
  counts = ["suspect", "unconfirmed", "unheard", "clear"].map(section => {
    if section == @section() { "1 {section}" } else { "0 {section}" }
  })

  expect outcome.stdout == "Planned 1 pipe for 2 listeners.\nNight {@night}: {counts.join(", ")}.\n"
  expect outcome.stderr.contains("pipe ab") == is_left_behind

  saved = read_file("n{@night}/plan.json") else panic("nothing was planned")
  expect (json.decode<Plan>(saved).past_of("ab").highest_number else 0) + 1 == @next_number
}

test "every night of a survey is reported as the model says" (steps: Steps) {
  with_map("ab,a,b,0,,,0,0", () => {
    _ = run_command("plan map.csv n1")
    var model = Model {}
    for step in steps {
      for event in step.events { model.hold(event) }
      model.check_report()
      model.plan_next_night(step)
      model.check_report()
    }
  })
}
