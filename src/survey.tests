// Surveys of several nights, with the real main on a simulated machine.
import server/scenarios {
  CommandResult, check_all_or_nothing, read_file, remove_file, run_command, start_command, wait,
  write_file,
}
import ./made_up { header }
import ./scene {
  expect_all_to_finish, files_in, listed_as, output_of, refusal, sessions, start_listeners,
  with_map, with_night,
}

with scenarios

// Runs a scene after a first night with this map, which is in first/.
fn after_a_night(rows: Str, scene: fn()) {
  with_map(rows, () => {
    _ = output_of("plan map.csv first --night 10s")
    _ = output_of("run first")
    scene()
  })
}

const three_kinds = "leaky,a,b,0,40,5,0,0\nsound,c,d,0,,,0,0\nnoisy,e,f,9,,,100,0"

test "settled pipes get no more sessions, and the counts go on across nights" {
  after_a_night(three_kinds, () => {
    expect output_of("report first").contains("noisy  9 days overdue  3 sessions spoiled")
    expect run_command("plan map.csv night --after first --night 10s") == CommandResult {
      stdout: "Planned 3 pipes for 6 listeners.\n"
        + "Night 2: 1 suspect, 0 unconfirmed, 1 unheard, 1 clear.\n",
    }

    outcome = run_command("run night")
    expect outcome.stdout.contains("noisy  10 days overdue  6 sessions spoiled")
    expect outcome.stderr.lines().all(line => line.contains("of noisy"))
    expect listed_as("Suspect") == ["leaky"] and listed_as("Clear") == ["sound"]
  })
}

test "a disputed pipe counts as suspect" {
  after_a_night("tap9,c,d,9,,,0,90", () => {
    expect output_of("plan map.csv night --after first")
      .ends_with("Night 2: 1 suspect, 0 unconfirmed, 0 unheard, 0 clear.\n")
    expect listed_as("Suspect but disputed") == ["tap9"]
  })
}

test "a pipe is new unless its name and both of its listeners are the same" {
  after_a_night("ab,a,b,5,,,0,0", () => {
    row = each("ba,a,b", "ba,b,a", "ab,a,c", "ab,c,a", "ab,c,b", "ab,b,c")
    write_file("map.csv", header + row + ",5,,,0,0")
    _ = output_of("plan map.csv night --after first")
    expect output_of("report night").contains("  5 days overdue  no session was held")
  })
}

test "pipes carry over without a word however often they flip, and a leak stays where it is" {
  flipped = "leaky,b,a,0,60,5,0,0\nsound,d,c,0,,,0,0\nnoisy,f,e,9,,,100,0"
  after_a_night(three_kinds, () => {
    // The sessions heard it at 39% and 40%, and their average is rounded down from either end.
    expect output_of("report first").contains("39% of the way from a to b  sessions 1 and 2\n")
    nights = [
      (flipped, "60% of the way from b to a"),
      (flipped, "60% of the way from b to a"),
      (three_kinds, "39% of the way from a to b"),
      (flipped, "60% of the way from b to a"),
    ]

    for at, (rows, place) in nights {
      (night, earlier) = (at + 2, if at == 0 { "first" } else { "n{at + 1}" })
      write_file("map.csv", header + rows)
      expect run_command("plan map.csv n{night} --after {earlier}") == CommandResult {
        stdout: "Planned 3 pipes for 6 listeners.\n"
          + "Night {night}: 1 suspect, 0 unconfirmed, 1 unheard, 1 clear.\n",
      }

      report = output_of("report n{night}")
      expect report.contains("{place}  sessions 1 and 2  heard {night - 1} night")
      expect report.contains("noisy  {night + 8} days overdue  3 sessions spoiled")
    }
  })
}

test "after a flip, a session confirms a leak at the same spot, and not one at the same figure" {
  (leak_at, ending) = each(
    (80, "80% of the way from b to a  sessions 1 and 2"),
    (20, "20% of the way from b to a  sessions 2 and 3  1 session disagreed"),
  )

  with_map("ab,a,b,0,20,5,0,0", () => {
    _ = output_of("plan map.csv first --night 2s")
    expect output_of("run first").contains("% of the way from a to b  session 1\n")
    write_file("map.csv", header + "ab,b,a,0,{leak_at},5,0,0")
    _ = output_of("plan map.csv night --after first")
    expect output_of("run night").contains("{ending}\n")
  })
}

// Plans a night for each of these figures on the map, and returns the days that each reports.
fn days_overdue_for(figures: [Int]) -> List<Int> {
  var days = List<Int>()
  with_map("", () => {
    for at, figure in figures {
      write_file("map.csv", header + "ab,a,b,{figure},,,0,0")
      _ = output_of("plan map.csv n{at}" + if at == 0 { "" } else { " --after n{at - 1}" })
      days.append(
        output_of("report n{at}").replace(",", "").words().filter_map(word => word.to_int())
      )
    }
  })

  days
}

const largest = 1 << 56

// A pipe is a day more overdue each night, unless its figure has changed since the night before.
test days_overdue_for {
  [5, 5, 5]          => [5, 6, 7]
  [5, 20, 20]        => [5, 20, 21]
  [5, 5, 6, 6]       => [5, 6, 6, 7]
  [5, 0, 5]          => [5, 0, 5]
  [largest, largest] => [largest, largest]
}

test "options aren't inherited" {
  with_map("ab,a,b,0,,,0,0", () => {
    _ = output_of("plan map.csv first --night 1ms --session 3s --seed 8")
    _ = output_of("plan map.csv night --after first")
    expect read_file("night/plan.json")?.contains(`"session_length":1000,"seed":1,`) == true
    expect output_of("run night").contains("Clear:\n  ab")
  })
}

test "nothing is planned after what isn't a night" {
  with_map("ab,a,b,0,,,0,0", () => {
    write_file("notes/readme", "")
    write_file("damaged/plan.json", "\{")
    earlier = each("lost", "notes", "damaged", "map.csv")
    outcome = run_command("plan map.csv night --after {earlier}")
    expect outcome.exit_code == 1 and outcome.stdout == ""
    expect outcome.stderr.starts_with("pairs: can't go on from ")
    expect outcome.stderr.contains("{earlier}/plan.json")
    expect read_file("night/plan.json") is none
  })
}

test "each step is one night, whatever the date" {
  after_a_night("ab,a,b,0,,,0,0", () => {
    wait(each(0s, 100h))
    _ = output_of("plan map.csv second --after first")
    _ = output_of("plan map.csv third --after second")
    expect output_of("report second").ends_with("Clear:\n  ab  heard 1 night ago\n")
    expect output_of("report third").ends_with("Clear:\n  ab  heard 2 nights ago\n")
  })
}

// Plans this many more nights, in which nobody listens, and returns the last one's report.
fn report_after(nights: Int, options: Str) -> Text {
  for at in 1..=nights {
    earlier = if at == 1 { "first" } else { "n{at - 1}" }
    _ = output_of("plan map.csv n{at} --after {earlier} {options}")
  }

  output_of("report n{nights}")
}

test "a clear pipe falls due once it was last heard more than --keep nights ago" {
  (options, keep) = each(("", 7), ("--keep 1", 1), ("--keep 2", 2))
  (later, ending) = each(
    (0, "Clear:\n  ab  heard {keep.with_noun("night", "nights")} ago\n"),
    (1, "ab  0 days overdue  no session was held\n\nClear: none\n"),
    (2, "ab  1 day overdue  no session was held\n\nClear: none\n"),
  )

  after_a_night("ab,a,b,50,,,0,0", () => {
    expect report_after(keep + later, options).ends_with(ending)
  })
}

test "only clear pipes fall due, and a figure that has just changed stands" {
  after_a_night(three_kinds, () => {
    write_file("map.csv", header + three_kinds.replace("sound,c,d,0", "sound,c,d,4"))
    _ = output_of("plan map.csv night --after first --keep 0")
    expect listed_as("Suspect") == ["leaky"]
    report = output_of("report night")
    expect report.contains("noisy  10 days overdue  3 sessions spoiled by traffic\n")
    expect report.contains("sound  4 days overdue   no session was held\n")
  })
}

test "mended pipes forget their sessions for good, whatever they showed" {
  after_a_night(three_kinds, () => {
    _ = output_of("plan map.csv second --after first --mended leaky --mended sound --mended noisy")
    _ = output_of("plan map.csv night --after second")
    expect output_of("report night").contains("""
      Unheard, most overdue first:
        noisy  11 days overdue  no session was held
        leaky  2 days overdue   no session was held
        sound  2 days overdue   no session was held
      """)

    expect output_of("run night").contains("from a to b  sessions 3 and 4\n")
  })
}

test "nothing is planned if a mended pipe isn't on the map, even if it was the night before" {
  after_a_night(three_kinds, () => {
    write_file("map.csv", header + "sound,c,d,0,,,0,0")
    outcome =
      run_command("plan map.csv night --after first --mended leaky --mended sound --mended a/b")
    expect outcome.exit_code == 1 and outcome.stdout == ""
    expect outcome.stderr == "pairs: mended, but not on the map: \"leaky, a/b\"\n"
    expect read_file("night/plan.json") is none
  })
}

test "--keep and --mended need --after, and --keep is 0 or more" {
  after_a_night("ab,a,b,0,,,0,0", () => {
    options = each("--keep 7", "--mended ab", "--after first --keep -1", "--after first --keep x")
    expect run_command("plan map.csv night {options}").exit_code == 2
    expect read_file("night/plan.json") is none
  })
}

test "a second --after is a wrong command line, even with the same folder" {
  with_map("ab,a,b,0,,,0,0", () => {
    for folder in ["north", "south"] { _ = output_of("plan map.csv {folder}") }
    outcome = run_command("plan map.csv night --after north --after {each("south", "north")}")
    expect outcome.exit_code == 2 and outcome.stdout == ""
    expect outcome.stderr.contains("--after can only be given once")
    expect read_file("night/plan.json") is none
  })
}

test "a folder that's named --after isn't taken for a second one" {
  with_map("ab,a,b,0,,,0,0", () => {
    _ = output_of("plan map.csv north")
    expect output_of("plan --after north -- map.csv --after").contains("Night 2")
  })
}

table Option   | words: Str {
  after        | "--after north"
  joined_after | "--after=south"
  seed         | "--seed 2"
  session      | "--session 2s"
  night        | "--night 9s"
  keep         | "--keep 1"
  mended       | "--mended ab"
}

type Options = List<Option> where it.size <= 6

test "in any order, every option but --after can be repeated" (options: Options) {
  with_map("ab,a,b,0,,,0,0", () => {
    for folder in ["north", "south"] { _ = output_of("plan map.csv {folder}") }
    is_right = match options.count(option => option is :after | :joined_after) {
      0 => not options.any(option => option is :keep | :mended)
      1 => true
      else => false
    }

    outcome = run_command("plan map.csv night {options.map(option => option.words).join(" ")}")
    expect outcome.exit_code == if is_right { 0 } else { 2 }
    expect (read_file("night/plan.json") is not none) == is_right
  })
}

test "each suspect or unconfirmed pipe that's left behind is named, and no other" {
  leaky_pipes = "kept,g,h,0,40,5,0,0\nflipped,k,l,0,40,5,0,0\nmoved,i,j,0,40,5,0,0"
  with_map("{three_kinds}\n{leaky_pipes}", () => {
    (length, standing) = each(("10s", "suspect"), ("2s", "unconfirmed"))
    _ = output_of("plan map.csv first --night {length}")
    _ = output_of("run first")
    write_file(
      "map.csv",
      header + "kept,g,h,0,40,5,0,0\nflipped,l,k,0,60,5,0,0\nmoved,j,m,0,40,5,0,0",
    )
    outcome = run_command("plan map.csv night --after first")
    expect outcome.exit_code == 0 and outcome.stderr == """
      pairs: {standing} pipe leaky, from a to b, is left behind
      pairs: {standing} pipe moved, from i to j, is left behind

      """
  })
}

test "nothing is planned while a listener runs, even frozen or sitting out" {
  with_night("ab,a,b,0,,,0,0", 1m, () => {
    var listener = start_listeners(["b"])[0]
    wait(1s)
    match each("waiting", "frozen", "restarted") {
      "frozen" => listener.signal(:stop)
      "restarted" => {
        listener.signal(:kill)
        listener = start_listeners(["b"])[0]
        wait(500ms)
      }
      else => {}
    }

    expect run_command("plan map.csv next --after night")
      == refusal("can't go on from night: b is still listening")

    expect read_file("next/plan.json") is none
    listener.signal(:kill)
    _ = output_of("plan map.csv next --after night")
  })
}

test "a session that a frozen listener saves after morning isn't lost" {
  with_map("ab,a,b,0,40,5,0,0", () => {
    _ = output_of("plan map.csv night --night 6500ms --session 2s")
    morning = Clock.now() + 6500ms
    listeners = start_listeners(["a", "b"])
    wait(5s)
    wait(sessions()[1].starts + 1850ms - Clock.now())
    listeners[1].signal(:stop)
    wait(morning + 100ms - Clock.now())
    expect run_command("plan map.csv next --after night")
      == refusal("can't go on from night: b is still listening")

    expect read_file("next/plan.json") is none
    listeners[1].signal(:cont)
    expect_all_to_finish(listeners)
    expect output_of("plan map.csv next --after night").contains("Night 2: 1 suspect,")
  })
}

type TenthsAroundFreeze = Int where 1 <= it <= 50

test "whenever a listener is frozen and a night is planned, no session is left out of it" (
  tenths_to_freeze: TenthsAroundFreeze,
  tenths_to_plan: TenthsAroundFreeze,
  is_lock_removed: Bool,
) {
  with_night("ab,a,b,0,40,5,0,0", 3300ms, () => {
    listeners = start_listeners(["a", "b"])
    wait(100ms * tenths_to_freeze)
    listeners[1].signal(:stop)
    if is_lock_removed { remove_file("night/listeners/b.lock") }
    wait(100ms * tenths_to_plan)
    is_running = listeners.any(listener => listener.exit_code() is none)
    outcome = run_command("plan map.csv next --after night")
    listeners[1].signal(:cont)
    expect_all_to_finish(listeners)

    // Once they have all gone, there's nothing more to carry over.
    settled = run_command("plan map.csv later --after night")
    if is_running {
      expect outcome.exit_code == 1 and read_file("next/plan.json") is none
    } else {
      expect outcome == settled and output_of("report next") == output_of("report later")
    }
  })
}

test "listeners that start while their night is being read aren't refused" {
  with_night("ab,a,b,0,,,0,0", 1m, () => {
    simulate(only: [], () => {
      planner = start_command("plan map.csv next --after night")
      expect_all_to_finish(start_listeners(["a", "b"]))
      exit_code = planner.wait_for_exit(1m)
      expect exit_code == if planner.stderr().contains("is still listening") { 1 } else { 0 }
    })
  })
}

test "the earlier night is left unchanged, whether or not it was run" {
  with_map(three_kinds, () => {
    _ = output_of("plan map.csv first --night 10s")
    if each(false, true) { _ = output_of("run first") }
    before = files_in("first")
    _ = output_of("plan map.csv night --after first --keep 0 --mended leaky")
    _ = output_of("run night")
    expect not before.is_empty() and files_in("first") == before
  })
}

test "the new night can't be in the earlier one's folder" {
  after_a_night("ab,a,b,0,,,0,0", () => {
    before = files_in("first")
    folder = each("first", "first/next", "./first/pipes/next")
    expect run_command("plan map.csv {folder} --after first")
      == refusal("the new night's folder has to be outside first")

    expect files_in("first") == before
  })
}

test "running or deleting the earlier night afterward changes nothing in the new one" {
  with_map(three_kinds, () => {
    _ = output_of("plan map.csv first --night 1m")
    expect_all_to_finish([start_command("listen first a"), start_command("listen first b")])
    _ = output_of("plan map.csv night --after first")
    planned = output_of("report night")
    expect listed_as("Suspect") == ["leaky"] and listed_as("Unheard") == ["noisy", "sound"]

    _ = output_of("run first")
    expect output_of("report night") == planned
    for (path, _) in files_in("first") { remove_file(path) }
    expect run_command("report first").exit_code == 1 and output_of("report night") == planned
  })
}

test "whatever fails during plan, there's the whole new night or none" {
  with_map("leaky,a,b,0,40,5,0,0\nsound,c,d,0,,,0,0", () => {
    _ = output_of("plan map.csv first --night 10s")
    _ = output_of("run first")
    check_all_or_nothing(
      "plan map.csv night --after first",
      reads: ["report night", "report first"],
      ignored_files: ["night/plan.json"],
    )
  })
}
