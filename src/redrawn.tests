// A survey of four nights, on a map that's redrawn for each of them.
import server/scenarios { CommandResult, run_command, write_file }
import ./made_up { header }
import ./scene { output_of, with_map }

with scenarios

const mondays_map = """
  mill-lane,mill,church,120,62,7,0,0
  church-street,church,market,30,,,0,0
  market-row,market,mill,45,,,0,0
  """

const tuesdays_map = """
  mill-lane,church,mill,120,38,7,0,0
  church-street,market,church,30,,,0,0
  market-row,school,market,45,,,0,0
  farm-track,farm,bridge,10,,,0,0
  """

const wednesdays_map = """
  mill-lane,church,mill,120,20,4,0,0
  church-street,church,market,30,,,0,0
  market-row,market,school,45,,,0,0
  farm-track,bridge,farm,200,,,0,0
  """

const thursdays_map = """
  mill-lane,mill,bridge,120,,,0,0
  church-street,market,church,30,,,0,0
  market-row,school,market,45,,,0,0
  farm-track,bridge,farm,200,,,0,0
  """

fn check_monday() {
  write_file("mon.csv", header + mondays_map)
  expect output_of("plan mon.csv mon --session 500ms") == "Planned 3 pipes for 3 listeners.\n"

  expect output_of("run mon") == """
    Suspect, strongest first:
      mill-lane  strength 81  61% of the way from mill to church  sessions 1 and 2

    Unconfirmed, strongest first: none

    Unheard, most overdue first: none

    Clear:
      church-street
      market-row

    """
}

fn check_tuesday() {
  write_file("tue.csv", header + tuesdays_map)
  expect output_of("plan tue.csv tue --after mon") == """
    Planned 4 pipes for 6 listeners.
    Night 2: 1 suspect, 0 unconfirmed, 2 unheard, 1 clear.

    """
}

fn check_wednesday() {
  write_file("wed.csv", header + wednesdays_map)
  expect output_of("plan wed.csv wed --after tue --mended mill-lane --session 500ms") == """
    Planned 4 pipes for 6 listeners.
    Night 3: 0 suspect, 0 unconfirmed, 3 unheard, 1 clear.

    """

  expect output_of("report wed") == """
    Suspect, strongest first: none

    Unconfirmed, strongest first: none

    Unheard, most overdue first:
      farm-track  200 days overdue  no session was held
      mill-lane   122 days overdue  no session was held
      market-row  46 days overdue   no session was held

    Clear:
      church-street  heard 2 nights ago

    """

  expect output_of("run wed") == """
    Suspect, strongest first:
      mill-lane  strength 71  20% of the way from church to mill  sessions 3 and 4

    Unconfirmed, strongest first: none

    Unheard, most overdue first: none

    Clear:
      church-street  heard 2 nights ago
      market-row
      farm-track

    """
}

fn check_thursday() {
  write_file("thu.csv", header + thursdays_map)
  expect run_command("plan thu.csv thu --after wed --keep 2") == CommandResult {
    stdout: "Planned 4 pipes for 6 listeners.\n"
      + "Night 4: 0 suspect, 0 unconfirmed, 2 unheard, 2 clear.\n",
    stderr: "pairs: suspect pipe mill-lane, from church to mill, is left behind\n",
  }

  expect output_of("report thu") == """
    Suspect, strongest first: none

    Unconfirmed, strongest first: none

    Unheard, most overdue first:
      mill-lane      120 days overdue  no session was held
      church-street  0 days overdue    no session was held

    Clear:
      market-row  heard 1 night ago
      farm-track  heard 1 night ago

    """
}

test "pipes carry over as their rows flip, until a listener changes" {
  with_map("", () => {
    check_monday()
    check_tuesday()
    check_wednesday()
    check_thursday()
  })
}
