// Plans that were damaged after they were saved.
import server/scenarios { read_file, run_command, start_command, wait, write_file }
import ./scene { files_in, refusal, with_map }

with scenarios

const mill_lane = "mill-lane,mill,church,120,62,7,0,0"

// A plan whose one pipe was found suspect on an earlier night. It's written out, since a Plan can't
// hold every figure that damage can leave.
const plan_template = `
  {
    "pipes": [{
      "name": "mill-lane", "from": "mill", "to": "church", "days_overdue": 121,
      "leak_at": 62, "leak_size": 7, "traffic": 0, "taps": 0
    }],
    "morning": "2020-01-08T05:00:00Z", "session_length": 500, "seed": 1,
    "night_number": NIGHT_NUMBER,
    "pasts": {"mill-lane": {
      "attempts": [
        {"number": 1, "finding": {"leak": {"place": 61, "strength": FIRST}}},
        {"number": 2, "finding": {"leak": {"place": 63, "strength": SECOND}}}
      ],
      "highest_number": 2, "last_heard": LAST_HEARD, "figure_on_map": 120
    }}
  }
  `

fn saved_plan(first: Int, second: Int, last_heard: Int, night_number: Int) -> Text {
  plan_template
    .replace("FIRST", "{first}")
    .replace("SECOND", "{second}")
    .replace("LAST_HEARD", "{last_heard}")
    .replace("NIGHT_NUMBER", "{night_number}")
}

const commands: List<Text> = [
  "report night",
  "run night",
  "listen night mill",
  "plan map.csv next --after night",
]

fn expect_damage(plan: Str) {
  with_map(mill_lane, () => {
    write_file("night/plan.json", plan)
    for command in commands {
      outcome = run_command(command)
      expect outcome.exit_code == 1 and outcome.stdout == "" and outcome.stderr.contains("damaged")
      expect files_in("night").size == 1 and files_in("next").is_empty()
    }
  })
}

const largest = Int.max_value()

test "every command refuses a plan with the largest strength or last_heard" {
  expect_damage(each(saved_plan(largest, largest, 1, 2), saved_plan(80, 82, largest, 2)))
}

test "no night can go on from one with the largest number" {
  with_map(mill_lane, () => {
    write_file("last/plan.json", saved_plan(80, 82, 1, largest))
    expect run_command("plan map.csv next --after last")
      == refusal(`"last" is damaged: no night can have its number`)
    expect files_in("next").is_empty()
  })
}

test "a strength of 100 that was heard on night 1 is possible" {
  with_map(mill_lane, () => {
    write_file("night/plan.json", saved_plan(100, 100, 2, 3))
    expect run_command("report night").stdout.contains(
      "mill-lane  strength 100  62% of the way from mill to church  sessions 1 and 2  heard 2 nights ago"
    )

    expect run_command("plan map.csv next --after night").stdout.contains("Night 4: 1 suspect")
  })
}

type Figure = near_zero(Offset) | near_100(Offset) | smallest | largest
type Offset = Int where -2 <= it <= 4

fn Figure.value(self) -> Int {
  match self {
    :near_zero(offset) => offset
    :near_100(offset) => 100 + offset
    :smallest => Int.min_value()
    :largest => largest
  }
}

test "a plan is damaged exactly when a strength or the night that a pipe was heard is impossible" (
  first: Figure,
  second: Figure,
  last_heard: Figure,
  night_number: Figure,
) {
  (ago, night) = (last_heard.value(), night_number.value())
  (one, other, nights_ago, number) =
    each((first.value(), second.value(), 1, 2), (80, 82, ago, night))

  plan = saved_plan(one, other, nights_ago, number)
  if 0 <= one <= 100
      and 0 <= other <= 100
      and nights_ago >= 1
      and i128(number) - i128(nights_ago) >= 1 {
    with_map(mill_lane, () => {
      write_file("night/plan.json", plan)
      expect run_command("report night").exit_code == 0
    })
  } else {
    expect_damage(plan)
  }
}

// A first night is the one to renumber, since it has no earlier sessions to give the damage away.
test "whichever figure in a plan is extreme, no command crashes or plans a night and then fails" {
  key = each(
    "days_overdue",
    "leak_at",
    "leak_size",
    "traffic",
    "taps",
    "session_length",
    "seed",
    "night_number",
    "number",
    "place",
    "strength",
    "highest_number",
    "last_heard",
    "figure_on_map",
  )

  figure = each(Int.min_value(), -1, 0, largest - 1, largest)
  with_map("{mill_lane}\nlane,a,b,0,,,0,0", () => {
    _ = run_command("plan map.csv first")
    for name in ["mill", "church"] { _ = start_command("listen first {name}") }
    wait(10s)
    _ = run_command(
      "plan map.csv night " + if key == "night_number" { "" } else { "--after first" }
    )
    _ = run_command("run night")
    plan = read_file("night/plan.json") else panic("nothing was planned")
    pieces = plan.split_text("\"{key}\":").list()
    expect pieces.size > 1
    rest = pieces[1..].map(piece => "\"{key}\":{figure}{piece[piece.skip(0, digits)..]}")
    write_file("night/plan.json", pieces[0] + rest.join(""))

    for command in commands {
      outcome = run_command(command)
      expect outcome.exit_code == if outcome.stderr.contains("damaged") { 1 } else { 0 }
      expect files_in("next").is_empty()
        == (outcome.exit_code == 1 or not command.starts_with("plan"))
    }
  })
}

const digits = ascii_set("0123456789")
