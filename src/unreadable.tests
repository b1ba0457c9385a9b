// Nights with a recording that can't be read.
import server/scenarios { read_file, remove_file, run_command, write_file }
import ./scene { with_map }

with scenarios

const town = """
  mill-lane,mill,church,120,62,7,0,0
  church-street,church,market,30,,,0,0
  market-row,market,mill,45,,,0,0
  """

test "a folder in place of a recording costs one session, and stops only plan --after" {
  with_map(town, () => {
    _ = run_command("plan map.csv mon --session 500ms")
    _ = run_command("run mon")
    remove_file("mon/pipes/church-street/1.church.recording")
    write_file("mon/pipes/church-street/1.church.recording/stray.txt", "left here by mistake\n")
    leaks = """
      Suspect, strongest first:
        mill-lane  strength 81  61% of the way from mill to church  sessions 1 and 2

      Unconfirmed, strongest first: none


      """

    reported = run_command("report mon")
    expect reported.exit_code == 0 and reported.stdout == leaks + """
      Unheard, most overdue first:
        church-street  30 days overdue  1 session unfinished

      Clear:
        market-row

      """

    planned = run_command("plan map.csv tue --after mon")
    expect planned.exit_code == 1 and planned.stdout == "" and read_file("tue/plan.json") is none

    ran = run_command("run mon")
    expect ran.exit_code == 0 and ran.stdout == leaks + """
      Unheard, most overdue first: none

      Clear:
        church-street
        market-row

      """

    for outcome in [reported, planned, ran] { expect outcome.stderr.contains("1.church.recording") }
  })
}
