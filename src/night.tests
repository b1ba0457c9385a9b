import clock { FakeClock }
import system { FakeDisk }
import ./made_up { watertight }

with Fs, Disk, FileInfo, FileControl = FakeDisk.new(), Clock = FakeClock.new()

fn new_night() -> Night {
  morning = Clock.now() + 1h
  create("night", Plan { pipes: [watertight], morning, session_length: 1s, seed: 1 })
  open_to_edit("night")
}

test "a listener is on duty for as long as it holds its lock" {
  tonight = new_night()
  expect not tonight.is_on_duty("mill")
  duty = tonight.go_on_duty("mill")
  expect tonight.is_on_duty("mill") and not tonight.is_on_duty("inn")
  _ = take duty
  expect not tonight.is_on_duty("mill")
}

test "a look at a listener's lock isn't taken for a second copy, however long it lasts" {
  tonight = new_night()
  _ = tonight.go_on_duty("mill")
  _ = tasks.map_index(2, task => {
    if task == 0 {
      _look = io.lock("night/listeners/mill.lock", 0s, shared: true)
      _ = tasks.sleep(1m)
    } else {
      _ = tasks.sleep(1s)
      _duty = tonight.go_on_duty("mill")
      expect tonight.is_on_duty("mill")
    }
  })
}
