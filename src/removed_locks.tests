// A running night whose listeners' files are removed. `with_night` checks after each of these that
// no listener was in two sessions at once.
import io
import server/scenarios { main_host, remove_file, run_command, start_command, wait }
import ./scene { listed_as, start_listeners, with_night }

with scenarios

const two_leaks = "ab,a,b,0,40,5,0,0\nbc,b,c,0,40,5,0,0\nca,c,a,0,,,0,0"

test "a second `run` is refused even if the lock files were removed, and the first carries on" {
  with_night(two_leaks, 1m, () => {
    first = start_command("run night")
    wait(1s)
    for name in ["a", "b", "c"] { remove_file("night/listeners/{name}.lock") }
    second = run_command("run night")
    expect second.exit_code == 1 and second.stderr.count("is already listening") == 3
    expect first.wait_for_exit(2m) == 0
    expect listed_as("Suspect").sorted() == ["ab", "bc"] and listed_as("Clear") == ["ca"]
  })
}

type Loss = lock(Who) | card(Who) | all_locks_and_cards | listeners_folder | plan_is_copied
type Who = a | b | c

fn suffer(loss: Loss) {
  main_host().run_function(() => match loss {
    :lock(who) => io.remove("night/listeners/{who.name}.lock")
    :card(who) => io.remove("night/listeners/{who.name}.free")
    :all_locks_and_cards => for who in Who.all {
      for suffix in ["lock", "free"] { io.remove("night/listeners/{who.name}.{suffix}") }
    }
    :listeners_folder => io.remove_tree("night/listeners")
    :plan_is_copied => io.save("night/plan.json", io.read("night/plan.json"))
  })
}

type Losses = List<Loss> where 1 <= it.size <= 3
type TenthsAroundLoss = Int where 1 <= it <= 30

test "whatever files a listener loses, it has one session at a time, and finishes or says why not" (
  losses: Losses,
  tenths_in: TenthsAroundLoss,
  frozen: Who?,
  tenths_frozen: TenthsAroundLoss,
) {
  with_night(two_leaks, 2m, () => {
    firsts = start_listeners(["a", "b", "c"])
    wait(100ms * tenths_in)
    if frozen is some(who) { firsts[Int(who)].signal(:stop) }
    for loss in losses { suffer(loss) }
    seconds = start_listeners(["a", "b", "c"])
    wait(100ms * tenths_frozen)
    if frozen is some(who) { firsts[Int(who)].signal(:cont) }

    // Any that has stopped is started again, so there's no reason for one to be left waiting.
    wait(2s)
    thirds = start_listeners(["a", "b", "c"])
    for process in firsts + seconds + thirds {
      expect process.wait_for_exit(1m) == if process.stderr().contains("pairs: ") { 1 } else { 0 }
    }

    expect listed_as("Suspect").sorted() == ["ab", "bc"] and listed_as("Clear") == ["ca"]
  })
}

test "listeners that have lost their cards don't wait all night for each other" {
  with_night("ab,a,b,0,,,100,0", 1m, () => {
    listeners = start_listeners(["a", "b"])
    wait(2s)  // The pipe is resting after its first session.
    suffer(:all_locks_and_cards)
    for process in listeners {
      expect process.wait_for_exit(1s) == 1 and process.stderr().contains(".free")
    }
  })
}
