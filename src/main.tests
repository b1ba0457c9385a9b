// These tests run the real main on a simulated machine.
import json
import server/scenarios { CommandResult, read_file, run_command, wait, write_file }
import ./evidence { Recording }
import ./made_up { watertight }
import ./scene { listed_as, refusal, start_listeners, with_map, with_night }
import ./sound

with scenarios

test "a night is planned once, in a folder of its own" {
  with_map("high,mill,inn,0,,,0,0", () => {
    expect run_command("plan map.csv night")
      == CommandResult { stdout: "Planned 1 pipe for 2 listeners.\n" }
    expect run_command("plan map.csv night")
      == refusal(`"night" isn't empty, and each night needs a folder of its own`)

    write_file("used/notes", "")
    expect run_command("plan map.csv used").exit_code == 1
    expect read_file("used/plan.json") is none
  })
}

test "a bad map or setting plans nothing" {
  with_map("a,x,y,0,,,0,0\na,y,z,0,,,0,0", () => {
    expect run_command("plan map.csv night") == refusal(`"map.csv": two pipes are named a`)
    expect run_command("plan lost.csv night") == refusal(`"lost.csv": no such file or folder`)
    expect run_command("plan map.csv night --session 99ms").exit_code == 2
    expect run_command("plan map.csv night --night 0s").exit_code == 2
    expect read_file("night/plan.json") is none
  })
}

test "a report needs a plan that can be read" {
  with_map("", () => {
    expect run_command("report night") == refusal(`"night/plan.json": no such file or folder`)
    write_file("night/plan.json", "\{")
    expect run_command("report night").stderr.contains("is damaged")
  })
}

test "before anyone listens, every pipe is unheard" {
  with_map("high,mill,inn,3,,,0,0", () => {
    _ = run_command("plan map.csv night")
    expect run_command("report night").stdout == """
      Suspect, strongest first: none

      Unconfirmed, strongest first: none

      Unheard, most overdue first:
        high  3 days overdue  no session was held

      Clear: none

      """
  })
}

test "run starts every listener, and then reports" {
  with_night("high,mill,inn,0,40,5,0,0\nlow,inn,quay,0,,,0,0", 1m, () => {
    outcome = run_command("run night")
    expect outcome.exit_code == 0 and outcome.stdout == run_command("report night").stdout
    expect listed_as("Suspect") == ["high"] and listed_as("Clear") == ["low"]
  })
}

fn report_after_a_night(rows: Str) -> Text {
  var printed = ""
  with_map(rows, () => {
    _ = run_command("plan map.csv night --night 9s --session 500ms")
    outcome = run_command("run night")
    expect outcome.exit_code == 0
    printed = outcome.stdout
  })

  printed
}

test "taps that coincide are listed as disputed, after a weaker leak that isn't" {
  rows = "tap26,a,b,9,,,0,90\ntap9,c,d,9,,,0,90\ntap14,e,f,9,,,0,90\nmix9,g,h,9,70,1,30,40"
  expect report_after_a_night(rows) == """
    Suspect, strongest first:
      mix9  strength 48  71% of the way from g to h  sessions 2 and 3

    Suspect but disputed, strongest first:
      tap9   strength 69  69% of the way from c to d  sessions 1 and 3  1 session disagreed
      tap14  strength 69  16% of the way from e to f  sessions 2 and 4  2 sessions disagreed
      tap26  strength 68  30% of the way from a to b  sessions 2 and 4  2 sessions disagreed

    Unconfirmed, strongest first: none

    Unheard, most overdue first: none

    Clear: none

    """
}

test "sessions that were spoiled don't dispute a leak" {
  rows = "mix11,a,b,9,70,1,30,40\nsound,c,d,1,,,0,0"
  expect report_after_a_night(rows) == """
    Suspect, strongest first:
      mix11  strength 48  69% of the way from a to b  sessions 1 and 5

    Unconfirmed, strongest first: none

    Unheard, most overdue first: none

    Clear:
      sound

    """
}

test "a real leak is disputed too if a tap drowned it out, and gets no more sessions" {
  rows = "mix1,a,b,9,70,1,30,40"
  expect report_after_a_night(rows) == """
    Suspect, strongest first: none

    Suspect but disputed, strongest first:
      mix1  strength 49  69% of the way from a to b  sessions 1 and 3  1 session disagreed

    Unconfirmed, strongest first: none

    Unheard, most overdue first: none

    Clear: none

    """
}

test "run still reports if a listener fails, and says which" {
  with_night("high,mill,inn,0,,,0,0", 1m, () => {
    _ = start_listeners(["mill"])
    wait(1s)
    outcome = run_command("run night")
    expect outcome.exit_code == 1 and outcome.stderr.contains("pairs: mill failed with exit code 1")
    expect outcome.stdout.contains("Clear:\n  high")
  })
}

test "a night that's run again after morning is reported at once, however long its sessions are" {
  with_map("high,mill,inn,0,,,0,0", () => {
    _ = run_command("plan map.csv night --night 2m --session 1m")
    first = run_command("run night")
    wait(1m)
    began = Clock.now()
    expect run_command("run night") == CommandResult { stdout: first.stdout }
    expect Clock.now() - began < 1s and listed_as("Clear") == ["high"]
  })
}

test "a night's seed chooses its readings" {
  with_map("high,mill,inn,0,,,0,0", () => {
    seed = each(1, 2)
    _ = run_command("plan map.csv night --seed {seed}")
    _ = run_command("run night")
    saved = read_file("night/pipes/high/1.mill.recording") else panic("mill recorded nothing")
    samples = json.decode<Recording>(saved).samples
    expect samples == sound.make_up(watertight, :from, seed, 1)
    expect samples != sound.make_up(watertight, :from, seed + 1, 1)
  })
}

test "a map with no pipes has an empty report" {
  with_night("", 1m, () => {
    outcome = run_command("run night")
    expect outcome.exit_code == 0 and outcome.stdout.count(": none\n") == 4
  })
}
