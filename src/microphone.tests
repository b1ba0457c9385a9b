import clock { FakeClock }

with Clock = FakeClock.new()

test "an undisturbed listener is there until the session ends" {
  length = each(100ms, 1s, 1h)
  starts = Clock.now() + length / 2
  expect listen_through(starts, length)
  expect 0s <= Clock.now() - (starts + length) < 5ms
}

test "the clock may be set by just under a quarter of a session, but not by a whole quarter" {
  starts = Clock.now() + 2s
  (quarter, direction) = (each(0..=4), each(1, -1))
  (off, is_heard) = each((999ms, true), (1s, false))
  Clock.jump_after(2s + 1s * quarter - 10ms, off * direction)
  expect listen_through(starts, 4s) == is_heard
}

test "a listener that comes a third late has missed the session" {
  expect listen_through(Clock.now() - 999ms, 3s)
  expect not listen_through(Clock.now() - 1s, 3s)
}

test "a session that's further off than its own length isn't waited for" {
  began = Clock.now()
  expect not listen_through(began + 4001ms, 4s)
  expect Clock.now() == began
}
