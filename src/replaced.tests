// A running night whose folder is deleted, moved or replaced. The path `tonight` always leads to
// the latest night.
import file_details
import io
import server/scenarios { HostProcess, main_host, run_command, start_command, wait, write_file }
import ./scene { header, with_map }

with scenarios

const sound_town = "p,a,b,1,,,0,0"
const leaky_town = "q,a,b,9,,,0,0\np,a,b,1,50,9,0,0"

// Each of these makes room for a new night at `tonight`. The old one is then in old/, or is gone.
table Mishap | keeps_folder: Bool {
  deleted    | false
  moved      | true
  relinked   | true
}

fn plan_old_night(mishap: Mishap) {
  folder = if mishap is :relinked { "old" } else { "tonight" }
  expect run_command("plan map.csv {folder} --session 2s").exit_code == 0
  if mishap is :relinked {
    main_host().run_function(() => file_details.make_symlink("old", "tonight"))
  }
}

fn replace_night(mishap: Mishap, rows: Str) {
  main_host().run_function(() => match mishap {
    :deleted => io.remove_tree("tonight")
    :moved => io.rename("tonight", "old")
    :relinked => {
      io.make_folders("new")
      io.remove("tonight")
      file_details.make_symlink("new", "tonight")
    }
  })

  write_file("map.csv", header + rows)
  expect run_command("plan map.csv tonight --session 2s").exit_code == 0
}

// It finishes its own night if it still has that, and otherwise says why not and reports nothing.
fn expect_own_ending(old_run: HostProcess, mishap: Mishap) {
  exit_code = old_run.wait_for_exit(2m)
  if mishap.keeps_folder {
    expect exit_code == 0 and old_run.stdout().ends_with("Clear:\n  p\n")
    expect old_run.stdout() == run_command("report old").stdout
  } else {
    expect exit_code == 1 and old_run.stdout() == ""
    expect old_run.stderr().contains("was deleted or replaced")
  }
}

test "a leaking pipe isn't called clear by the sessions of the night that was replaced" {
  mishap = each(Mishap.all)
  with_map(sound_town, () => {
    plan_old_night(mishap)
    old_run = start_command("run tonight")
    wait(1500ms)
    replace_night(mishap, leaky_town)
    outcome = run_command("run tonight")
    expect outcome.stdout.contains("% of the way from a to b  sessions 1 and 2\n")
    expect outcome.exit_code == 0 and outcome.stdout.ends_with("Clear:\n  q\n")
    expect_own_ending(old_run, mishap)
  })
}
