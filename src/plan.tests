// Plans that were damaged after they were saved.
import server/scenarios { run_command, write_file }
import ./scene { files_in, with_map }

with scenarios

const mill_lane = "mill-lane,mill,church,120,62,7,0,0"

// A plan whose one pipe was found suspect on an earlier night.
fn saved_plan(first: Int, second: Int, last_heard: Int, night_number: Int) -> Text {
  pipe = `{"name":"mill-lane","from":"mill","to":"church","days_overdue":121,`
    + `"leak_at":62,"leak_size":7,"traffic":0,"taps":0}`
  attempts = `{"number":1,"finding":{"leak":{"place":61,"strength":`
    + "{first}"
    + `}}},`
    + `{"number":2,"finding":{"leak":{"place":63,"strength":`
    + "{second}"
    + `}}}`
  `{"pipes":[`
    + pipe
    + `],"morning":"2020-01-08T05:00:00Z","session_length":500,"seed":1,`
    + `"night_number":`
    + "{night_number}"
    + `,"pasts":{"mill-lane":{"attempts":[`
    + attempts
    + `],"highest_number":2,"last_heard":`
    + "{last_heard}"
    + `,"figure_on_map":120}}}`
}

const commands: List<Text> = [
  "report night",
  "run night",
  "listen night mill",
  "plan map.csv next --after night",
]

fn expect_damage(plan: Str) {
  with_map(mill_lane, () => {
    write_file("night/plan.json", plan)
    for command in commands {
      outcome = run_command(command)
      expect outcome.exit_code == 1 and outcome.stdout == "" and outcome.stderr.contains("damaged")
      expect files_in("night").size == 1 and files_in("next").is_empty()
    }
  })
}

const largest = Int.max_value()

test "every command refuses a plan with the largest strength or last_heard" {
  expect_damage(each(saved_plan(largest, largest, 1, 2), saved_plan(80, 82, largest, 2)))
}

test "a strength of 100 that was heard on night 1 is sound" {
  with_map(mill_lane, () => {
    write_file("night/plan.json", saved_plan(100, 100, 2, 3))
    expect run_command("report night").stdout.contains(
      "mill-lane  strength 100  62% of the way from mill to church  sessions 1 and 2  heard 2 nights ago"
    )

    expect run_command("plan map.csv next --after night").stdout.contains("Night 4: 1 suspect")
  })
}
