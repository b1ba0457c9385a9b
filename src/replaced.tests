// A running night whose folder is deleted, moved or replaced. The path `tonight` always leads to
// the latest night.
import file_details
import io
import sim
import server/scenarios { HostProcess, main_host, run_command, start_command, wait, write_file }
import ./made_up { header }
import ./scene { files_in, with_map }

with scenarios

const watertight_town = "p,a,b,1,,,0,0"
const leaky_town = "q,a,b,9,,,0,0\np,a,b,1,50,9,0,0"

// Each of these makes room for a new night at `tonight`. The old one is then in old/, or is gone.
table Replacement | keeps_folder: Bool {
  deleted         | false
  emptied         | false
  moved           | true
  moved_out       | false  // The folder stays, and what's in it is moved.
  relinked        | true
}

fn plan_old_night(how: Replacement) {
  folder = if how is :relinked { "old" } else { "tonight" }
  expect run_command("plan map.csv {folder} --session 2s").exit_code == 0
  if how is :relinked {
    main_host().run_function(() => file_details.make_symlink("old", "tonight"))
  }
}

fn replace_night(how: Replacement, rows: Str) {
  main_host().run_function(() => match how {
    :deleted => io.remove_tree("tonight")
    :emptied => for name in io.list_names("tonight") { io.remove_tree("tonight/{name}") }
    :moved => io.rename("tonight", "old")
    :moved_out => {
      io.make_folders("old")
      for name in io.list_names("tonight") { io.rename("tonight/{name}", "old/{name}") }
    }
    :relinked => {
      io.make_folders("new")
      io.remove("tonight")
      file_details.make_symlink("new", "tonight")
    }
  })

  write_file("map.csv", header + rows)
  expect run_command("plan map.csv tonight --session 2s").exit_code == 0
}

// It finishes its own night if it still has that, and otherwise says why not and reports nothing.
fn expect_own_ending(old_run: HostProcess, how: Replacement) {
  exit_code = old_run.wait_for_exit(2m)
  if how.keeps_folder {
    expect exit_code == 0 and old_run.stdout().ends_with("Clear:\n  p\n")
    expect old_run.stdout() == run_command("report old").stdout
  } else {
    expect exit_code == 1 and old_run.stdout() == ""
    expect old_run.stderr().contains("was deleted or replaced")
  }
}

test "a leaking pipe isn't called clear by the sessions of the night that was replaced" {
  how = each(Replacement.all)
  with_map(watertight_town, () => {
    plan_old_night(how)
    old_run = start_command("run tonight")
    wait(1500ms)
    replace_night(how, leaky_town)
    outcome = run_command("run tonight")
    expect outcome.stdout.contains("% of the way from a to b  sessions 1 and 2\n")
    expect outcome.exit_code == 0 and outcome.stdout.ends_with("Clear:\n  q\n")
    expect_own_ending(old_run, how)
  })
}

type TenthsIntoNight = Int where 1 <= it <= 29  // The old night's one session ends after 3 seconds.

test "however and whenever a night is replaced, the new one goes as if there had been no other" (
  how: Replacement,
  tenths_in: TenthsIntoNight,
  has_same_map: Bool,
) {
  rows = if has_same_map { watertight_town } else { leaky_town }
  with_map(watertight_town, () => {
    plan_old_night(how)
    old_run = start_command("run tonight")
    wait(100ms * tenths_in)
    replace_night(how, rows)
    outcome = run_command("run tonight")
    expect_own_ending(old_run, how)

    _ = run_command("plan map.csv alone --session 2s")
    alone = run_command("run alone")
    expect outcome.exit_code == 0 and outcome.stdout == alone.stdout
    expect outcome.stderr.lines().sorted() == alone.stderr.lines().sorted()
  })
}

fn is_untouched(folder: Str) -> Bool {
  files_in(folder).map(((path, _)) => path) == ["{folder}/plan.json"]
}

test "whichever file a listener is about to use when its night is replaced, it spares the new one" {
  (how, operation) = (each(Replacement.emptied, Replacement.relinked), each(1..=400))
  with_map(watertight_town, () => {
    plan_old_night(how)
    first = start_command("listen tonight a")
    wait(1s)
    second = start_command("listen tonight b")
    wait(1ms)
    (_, replaced) = sim.pause_at_file_operation(
      operation,
      1m,
      () => [first.wait_for_exit(2m), second.wait_for_exit(2m)],
      _ => replace_night(how, watertight_town),
    )

    if operation == 400 { expect replaced is none }  // So no operation was left out.
    if replaced is not none {
      expect is_untouched(if how is :relinked { "new" } else { "tonight" })
    }
  })
}

test "a listener that `run` starts late doesn't join the night that has taken its place" {
  with_map(watertight_town, () => {
    plan_old_night(:relinked)
    dying = start_command("listen tonight a")
    wait(1s)
    old_run = start_command("run tonight")
    wait(100ms)
    replace_night(:relinked, watertight_town)
    dying.signal(:kill)
    wait(100ms)
    expect run_command("run tonight").exit_code == 0
    expect old_run.wait_for_exit(2m) == 1 and old_run.stderr().contains("was deleted or replaced")
    expect old_run.stdout() == run_command("report old").stdout
  })
}

test "wherever `run` is when its night is replaced, it and all its listeners keep to one night" {
  operation = each(1..=80)
  with_map(watertight_town, () => {
    plan_old_night(:relinked)
    (outcome, _) = sim.pause_at_file_operation(
      operation,
      1m,
      () => run_command("run tonight"),
      _ => replace_night(:relinked, leaky_town),
    )

    // It's the new night's run if it hadn't yet opened the old one.
    (own, other) = if outcome.stdout.contains("  q") { ("new", "old") } else { ("old", "new") }
    expect outcome.stdout == run_command("report {own}").stdout and is_untouched(other)
    if operation == 80 { expect own == "old" and outcome.exit_code == 0 }  // They had all started.
  })
}
