import clock { FakeClock }
import system { FakeDisk }
import ./made_up { watertight }
import ./plan { Plan }

with Fs, Disk, FileInfo, FileControl = FakeDisk.new(), Clock = FakeClock.new()

fn new_night() -> Night {
  morning = Clock.now() + 1h
  night.create("night", Plan { pipes: [watertight], morning, session_length: 1s, seed: 1 })
  night.open_to_listen("night")
}

test "a listener is on duty for as long as it holds its lock" {
  tonight = new_night()
  expect not is_taken(tonight, "mill")
  duty = begin(tonight, "mill")
  expect is_taken(tonight, "mill") and not is_taken(tonight, "inn")
  _ = take duty
  expect not is_taken(tonight, "mill")
}

test "a look at a listener's lock isn't taken for a second copy, however long it lasts" {
  tonight = new_night()
  _ = begin(tonight, "mill")
  _ = tasks.map_index(2, task => {
    if task == 0 {
      _look = io.lock("night/listeners/mill.lock", 0s, shared: true)
      _ = tasks.sleep(1m)
    } else {
      _ = tasks.sleep(1s)
      _duty = begin(tonight, "mill")
      expect is_taken(tonight, "mill")
    }
  })
}
