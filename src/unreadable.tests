// Nights with a recording that can't be read.
import file_details
import io
import server/scenarios {
  main_host, read_file, remove_file, run_command, start_command, wait, write_file,
}
import ./scene { with_map }

with scenarios

const town = """
  mill-lane,mill,church,120,62,7,0,0
  church-street,church,market,30,,,0,0
  market-row,market,mill,45,,,0,0
  """

test "a folder in place of a recording costs one session, and stops only plan --after" {
  with_map(town, () => {
    _ = run_command("plan map.csv mon --session 500ms")
    _ = run_command("run mon")
    remove_file("mon/pipes/church-street/1.church.recording")
    write_file("mon/pipes/church-street/1.church.recording/stray.txt", "left here by mistake\n")
    leaks = """
      Suspect, strongest first:
        mill-lane  strength 81  61% of the way from mill to church  sessions 1 and 2

      Unconfirmed, strongest first: none


      """

    reported = run_command("report mon")
    expect reported.exit_code == 0 and reported.stdout == leaks + """
      Unheard, most overdue first:
        church-street  30 days overdue  1 session unfinished

      Clear:
        market-row

      """

    planned = run_command("plan map.csv tue --after mon")
    expect planned.exit_code == 1 and planned.stdout == "" and read_file("tue/plan.json") is none

    ran = run_command("run mon")
    expect ran.exit_code == 0 and ran.stdout == leaks + """
      Unheard, most overdue first: none

      Clear:
        church-street
        market-row

      """

    for outcome in [reported, planned, ran] { expect outcome.stderr.contains("1.church.recording") }
  })
}

type Obstacle = folder | denied | broken_link | named_pipe

fn obstruct(path: Path, obstacle: Obstacle) {
  main_host().run_function(() => {
    io.remove(path)
    match obstacle {
      :folder => io.make_folders(path)
      :denied => {
        io.save(path, "")
        file_details.chmod(path, 0)
      }
      :broken_link => file_details.make_symlink("nowhere", path)
      :named_pipe => file_details.make_pipe(path, 0o600)
    }
  })
}

table Victim  | pipe: Str       | file: Str {
  first_leak  | "mill-lane"     | "1.mill.recording"
  its_partner | "mill-lane"     | "1.church.recording"
  second_leak | "mill-lane"     | "2.church.recording"
  quiet       | "church-street" | "1.market.recording"
}

type Obstructions = List<(Victim, Obstacle)> where 1 <= it.size <= 3

test "a night goes the same whether recordings can't be read or are damaged, but for --after" (
  obstructions: Obstructions,
) {
  with_map(town, () => {
    for night in ["unreadable", "damaged"] {
      _ = run_command("plan map.csv {night}")
      _ = run_command("run {night}")
    }

    for (victim, obstacle) in obstructions {
      obstruct("unreadable/pipes/{victim.pipe}/{victim.file}", obstacle)
      write_file("damaged/pipes/{victim.pipe}/{victim.file}", "\{")
    }

    // Each is named once by the report, and once by each of its pipe's two listeners.
    for (command, mentions) in [("report", 1), ("run", 3)] {
      outcome = run_command("{command} unreadable")
      expect outcome.exit_code == 0 and outcome.stdout == run_command("{command} damaged").stdout
      for (victim, _) in obstructions {
        expect outcome.stderr.count("{victim.pipe}/{victim.file}") == mentions
      }
    }

    expect run_command("plan map.csv next --after unreadable").exit_code == 1
    expect read_file("next/plan.json") is none
    expect run_command("plan map.csv next --after damaged").exit_code == 0
  })
}

test "something that takes a recording's place during its session costs only that session" {
  with_map("ab,a,b,0,,,0,0", () => {
    _ = run_command("plan map.csv night")
    night = start_command("run night")
    wait(1s)
    obstruct("night/pipes/ab/1.a.recording", each(Obstacle.all))
    expect night.wait_for_exit(1m) == 0 and night.stdout().ends_with("Clear:\n  ab\n")
  })
}
