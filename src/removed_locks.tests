// A running night whose listeners' files are removed. `with_night` checks after each of these that
// no listener was in two sessions at once.
import server/scenarios { remove_file, run_command, start_command, wait }
import ./scene { listed_as, with_night }

with scenarios

const triangle = "ab,a,b,0,40,5,0,0\nbc,b,c,0,40,5,0,0\nca,c,a,0,,,0,0"

test "a second `run` is refused even if the lock files were removed, and the first carries on" {
  with_night(triangle, 1m, () => {
    first = start_command("run night")
    wait(1s)
    for name in ["a", "b", "c"] { remove_file("night/listeners/{name}.lock") }
    second = run_command("run night")
    expect second.exit_code == 1 and second.stderr.count("is already listening") == 3
    expect first.wait_for_exit(2m) == 0
    expect listed_as("Suspect").sorted() == ["ab", "bc"] and listed_as("Clear") == ["ca"]
  })
}
