fn invitation(row: Size, days_overdue: Size = 0, is_suspicious: Bool = false) -> Invitation {
  session = Session { pipe: "high", number: 1, starts: Moment.epoch() }
  Invitation { session, is_suspicious, days_overdue, row, host: :from }
}

test "a suspicious pipe comes before an overdue one, and that before the rest" {
  (plain, overdue, suspicious) = (invitation(0), invitation(1, 90), invitation(2, 0, true))
  expect best([plain, overdue, suspicious]) == suspicious
  expect best([plain, overdue]) == overdue
  expect best([]) is none
}

test "a listener gives up its own invitation only for a better one" {
  (plain, overdue) = (invitation(0), invitation(1, 90))
  expect pick(none, [plain]) == plain
  expect pick(plain, [overdue]) == overdue
  expect pick(overdue, [plain]) is none
}

test "when two ends invite each other, exactly one gives way" {
  from = invitation(0)
  to = Invitation { ..from, host: :to }
  expect pick(from, [to]) is none and pick(to, [from]) == from
}
