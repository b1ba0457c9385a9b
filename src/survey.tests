// What carries over from one night to the next, and what's left behind.
import server/scenarios { CommandResult, run_command, wait, write_file }
import ./made_up { header, three_kinds }
import ./scene { after_a_night, listed_as, output_of, with_map }

with scenarios

test "settled pipes get no more sessions, and the counts go on across nights" {
  after_a_night(three_kinds, () => {
    expect output_of("report first").contains("noisy  9 days overdue  3 sessions spoiled")
    expect run_command("plan map.csv night --after first --night 10s") == CommandResult {
      stdout: "Planned 3 pipes for 6 listeners.\n"
        + "Night 2: 1 suspect, 0 unconfirmed, 1 unheard, 1 clear.\n",
    }

    outcome = run_command("run night")
    expect outcome.stdout.contains("noisy  10 days overdue  6 sessions spoiled")
    expect outcome.stderr.lines().all(line => line.contains("of noisy"))
    expect listed_as("Suspect") == ["leaky"] and listed_as("Clear") == ["quiet"]
  })
}

test "a disputed pipe counts as suspect" {
  after_a_night("tap9,c,d,9,,,0,90", () => {
    expect output_of("plan map.csv night --after first")
      .ends_with("Night 2: 1 suspect, 0 unconfirmed, 0 unheard, 0 clear.\n")
    expect listed_as("Suspect but disputed") == ["tap9"]
  })
}

test "a pipe is new unless its name and both of its listeners are the same" {
  after_a_night("ab,a,b,5,,,0,0", () => {
    row = each("ba,a,b", "ba,b,a", "ab,a,c", "ab,c,a", "ab,c,b", "ab,b,c")
    write_file("map.csv", header + row + ",5,,,0,0")
    _ = output_of("plan map.csv night --after first")
    expect output_of("report night").contains("  5 days overdue  no session was held")
  })
}

test "pipes carry over without a word however often they flip, and a leak stays where it is" {
  flipped = "leaky,b,a,0,60,5,0,0\nquiet,d,c,0,,,0,0\nnoisy,f,e,9,,,100,0"
  after_a_night(three_kinds, () => {
    // The sessions heard it at 39% and 40%, and their average is rounded down from either end.
    expect output_of("report first").contains("39% of the way from a to b  sessions 1 and 2\n")
    nights = [
      (flipped, "60% of the way from b to a"),
      (flipped, "60% of the way from b to a"),
      (three_kinds, "39% of the way from a to b"),
      (flipped, "60% of the way from b to a"),
    ]

    for at, (rows, place) in nights {
      (night, earlier) = (at + 2, if at == 0 { "first" } else { "n{at + 1}" })
      write_file("map.csv", header + rows)
      expect run_command("plan map.csv n{night} --after {earlier}") == CommandResult {
        stdout: "Planned 3 pipes for 6 listeners.\n"
          + "Night {night}: 1 suspect, 0 unconfirmed, 1 unheard, 1 clear.\n",
      }

      report = output_of("report n{night}")
      expect report.contains("{place}  sessions 1 and 2  heard {night - 1} night")
      expect report.contains("noisy  {night + 8} days overdue  3 sessions spoiled")
    }
  })
}

test "after a flip, a session confirms a leak at the same spot, and not one at the same figure" {
  (leak_at, ending) = each(
    (80, "80% of the way from b to a  sessions 1 and 2"),
    (20, "20% of the way from b to a  sessions 2 and 3  1 session disagreed"),
  )

  with_map("ab,a,b,0,20,5,0,0", () => {
    _ = output_of("plan map.csv first --night 2s")
    expect output_of("run first").contains("% of the way from a to b  session 1\n")
    write_file("map.csv", header + "ab,b,a,0,{leak_at},5,0,0")
    _ = output_of("plan map.csv night --after first")
    expect output_of("run night").contains("{ending}\n")
  })
}

// Plans a night for each of these figures on the map, and returns the days that each reports.
fn days_overdue_for(figures: [Int]) -> List<Int> {
  var days = List<Int>()
  with_map("", () => {
    for at, figure in figures {
      write_file("map.csv", header + "ab,a,b,{figure},,,0,0")
      _ = output_of("plan map.csv n{at}" + if at == 0 { "" } else { " --after n{at - 1}" })
      days.append(
        output_of("report n{at}").replace(",", "").words().filter_map(word => word.to_int())
      )
    }
  })

  days
}

const largest = 1 << 56

// A pipe is a day more overdue each night, unless its figure has changed since the night before.
test days_overdue_for {
  [5, 5, 5]          => [5, 6, 7]
  [5, 20, 20]        => [5, 20, 21]
  [5, 5, 6, 6]       => [5, 6, 6, 7]
  [5, 0, 5]          => [5, 0, 5]
  [largest, largest] => [largest, largest]
}

test "each step is one night, whatever the date" {
  after_a_night("ab,a,b,0,,,0,0", () => {
    wait(each(0s, 100h))
    _ = output_of("plan map.csv second --after first")
    _ = output_of("plan map.csv third --after second")
    expect output_of("report second").ends_with("Clear:\n  ab  heard 1 night ago\n")
    expect output_of("report third").ends_with("Clear:\n  ab  heard 2 nights ago\n")
  })
}

test "each suspect or unconfirmed pipe that's left behind is named, and no other" {
  leaky_pipes = "kept,g,h,0,40,5,0,0\nflipped,k,l,0,40,5,0,0\nmoved,i,j,0,40,5,0,0"
  with_map("{three_kinds}\n{leaky_pipes}", () => {
    (length, standing) = each(("10s", "suspect"), ("2s", "unconfirmed"))
    _ = output_of("plan map.csv first --night {length}")
    _ = output_of("run first")
    write_file(
      "map.csv",
      header + "kept,g,h,0,40,5,0,0\nflipped,l,k,0,60,5,0,0\nmoved,j,m,0,40,5,0,0",
    )
    outcome = run_command("plan map.csv night --after first")
    expect outcome.exit_code == 0 and outcome.stderr == """
      pairs: {standing} pipe leaky, from a to b, is left behind
      pairs: {standing} pipe moved, from i to j, is left behind

      """
  })
}
