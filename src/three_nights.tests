// A survey of three nights, the first of which was planned before there was an --after.
import json
import server/scenarios { read_file, run_command, write_file }
import ./made_up { header }
import ./plan { Plan }
import ./scene { output_of, refusal, with_map, write_recordings }

with scenarios

const mondays_plan = `{"pipes":[`
  + `{"name":"ab","from":"a","to":"b","days_overdue":30,"leak_at":40,"leak_size":5,"traffic":0,"taps":0},`
  + `{"name":"bc","from":"b","to":"c","days_overdue":20,"leak_at":70,"leak_size":8,"traffic":0,"taps":0},`
  + `{"name":"cd","from":"c","to":"d","days_overdue":10,"traffic":0,"taps":0},`
  + `{"name":"de","from":"d","to":"e","days_overdue":50,"traffic":100,"taps":0},`
  + `{"name":"ef","from":"e","to":"f","days_overdue":60,"traffic":0,"taps":0},`
  + `{"name":"gh","from":"g","to":"h","days_overdue":5,"traffic":0,"taps":0}`
  + `],"morning":"2020-01-06T05:27:50.307745Z","session_length":300,"seed":1}`

const tuesdays_map = """
  ab,a,b,30,40,5,0,0
  bc,b,c,20,70,8,0,0
  cd,c,d,10,,,0,0
  de,d,e,70,,,0,0
  ef,e,f,60,,,0,0
  gh,g,h,5,,,0,0
  """

// ab has a new leak, and gh's ends are swapped.
const wednesdays_map = """
  ab,a,b,30,15,3,0,0
  bc,b,c,20,70,8,0,0
  cd,c,d,10,,,0,0
  de,d,e,70,,,0,0
  ef,e,f,60,,,0,0
  gh,h,g,5,,,0,0
  """

fn write_monday() {
  write_file("mon/plan.json", mondays_plan)
  plan = json.decode<Plan>(mondays_plan)
  session_counts = [2, 1, 1, 2, 0, 1]
  for row, pipe in plan.pipes {
    for number in 1..=session_counts[row] {
      starts = plan.morning - 4s + 1s * number
      write_recordings("mon", pipe, made_up.recordings(pipe, number, starts, :as_mapped))
    }
  }
}

fn check_tuesday() {
  write_file("tue.csv", header + tuesdays_map)
  expect output_of("plan tue.csv tue --after mon --session 500ms") == """
    Planned 6 pipes for 8 listeners.
    Night 2: 1 suspect, 1 unconfirmed, 2 unheard, 2 clear.

    """

  expect output_of("report tue") == """
    Suspect, strongest first:
      ab  strength 73  40% of the way from a to b  sessions 1 and 2  heard 1 night ago

    Unconfirmed, strongest first:
      bc  strength 82  71% of the way from b to c  session 1  heard 1 night ago

    Unheard, most overdue first:
      de  70 days overdue  2 sessions spoiled by traffic
      ef  61 days overdue  no session was held

    Clear:
      cd  heard 1 night ago
      gh  heard 1 night ago

    """

  expect output_of("run tue") == """
    Suspect, strongest first:
      bc  strength 82  71% of the way from b to c  sessions 1 and 2
      ab  strength 73  40% of the way from a to b  sessions 1 and 2  heard 1 night ago

    Unconfirmed, strongest first: none

    Unheard, most overdue first: none

    Clear:
      cd  heard 1 night ago
      de
      ef
      gh  heard 1 night ago

    """
}

fn check_wednesday() {
  write_file("wed.csv", header + wednesdays_map)
  expect output_of("plan wed.csv wed --after tue --keep 1 --mended ab --session 500ms") == """
    Planned 6 pipes for 8 listeners.
    Night 3: 1 suspect, 0 unconfirmed, 3 unheard, 2 clear.

    """

  expect output_of("report wed") == """
    Suspect, strongest first:
      bc  strength 82  71% of the way from b to c  sessions 1 and 2  heard 1 night ago

    Unconfirmed, strongest first: none

    Unheard, most overdue first:
      ab  32 days overdue  no session was held
      cd  0 days overdue   no session was held
      gh  0 days overdue   no session was held

    Clear:
      de  heard 1 night ago
      ef  heard 1 night ago

    """

  expect output_of("run wed") == """
    Suspect, strongest first:
      bc  strength 82  71% of the way from b to c  sessions 1 and 2  heard 1 night ago
      ab  strength 65  14% of the way from a to b  sessions 3 and 4

    Unconfirmed, strongest first: none

    Unheard, most overdue first: none

    Clear:
      cd
      de  heard 1 night ago
      ef  heard 1 night ago
      gh

    """
}

test "a survey goes on from a night that an older release planned" {
  with_map("", () => {
    write_monday()
    check_tuesday()
    check_wednesday()

    expect run_command("plan wed.csv thu --after wed --mended bc --mended nosuch")
      == refusal("mended, but not on the map: nosuch")
    wrong = run_command("plan wed.csv fri --keep 3")
    expect wrong.exit_code == 2 and wrong.stdout == ""
    expect read_file("thu/plan.json") is none and read_file("fri/plan.json") is none
  })
}
