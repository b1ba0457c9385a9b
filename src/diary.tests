fn session_at(starts: Duration) -> Session {
  Session { pipe: "high", number: 1, starts: Moment.epoch() + starts }
}

test "sessions may touch, in either order, but not overlap" {
  var diary = Diary.new(10s)
  expect diary.book(session_at(20s))
  expect not diary.book(session_at(each(11s, 20s, 29s)))
  expect diary.book(session_at(30s)) and diary.book(session_at(10s))
}

test "a cancellation makes room" {
  var diary = Diary.new(10s)
  expect diary.book(session_at(20s))
  diary.cancel(session_at(20s))
  expect diary.book(session_at(25s))
}
