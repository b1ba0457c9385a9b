import ./made_up { header }

fn problem_in(rows: Str) -> Text {
  _ = parse_map(header + rows) catch e { return "{e}" }
  "none"
}

test "a map gives pipes and listeners" {
  pipes = parse_map(header + "high,mill,inn,30,40,5,10,20\nlow,inn,quay,0,,,0,0\n")
  expect pipes[1] == Pipe { name: "low", from: "inn", to: "quay", days_overdue: 0 }
  expect pipes[0].leak_at == 40 and pipes[0].leak_size == 5
  expect pipes[0].traffic == 10 and pipes[0].taps == 20
  expect listeners(pipes) == ["mill", "inn", "quay"]
}

test "a mistake in a map is explained" {
  expect problem_in("a,x,x,0,,,0,0").contains("a different listener at each end")
  expect problem_in("a,x,y,0,40,,0,0").contains("both leak_at and leak_size")
  expect problem_in("a,x,y,0,,,0,0\na,y,z,0,,,0,0") == "two pipes are named a"
  expect problem_in("a,x,y,0,101,5,0,0").contains("leak_at")
  expect problem_in("a,x,y,-1,,,0,0").contains("days_overdue")
}

test "a name can't be mistaken for a path or an option" {
  name = each("", "..", "a/b", "a.b", "-a", "a b")
  expect problem_in("a,{name},y,0,,,0,0").contains("must be 1 to 200 letters")
}
