// When a pipe forgets its earlier sessions: once it falls due by --keep, or is --mended.
import server/scenarios { read_file, run_command, write_file }
import ./made_up { header, three_kinds }
import ./scene { after_a_night, listed_as, output_of }

with scenarios

// Plans this many more nights, in which nobody listens, and returns the last one's report.
fn report_after(nights: Int, options: Str) -> Text {
  for at in 1..=nights {
    earlier = if at == 1 { "first" } else { "n{at - 1}" }
    _ = output_of("plan map.csv n{at} --after {earlier} {options}")
  }

  output_of("report n{nights}")
}

test "a clear pipe falls due once it was last heard more than --keep nights ago" {
  (options, keep) = each(("", 7), ("--keep 1", 1), ("--keep 2", 2))
  (later, ending) = each(
    (0, "Clear:\n  ab  heard {keep.with_noun("night", "nights")} ago\n"),
    (1, "ab  0 days overdue  no session was held\n\nClear: none\n"),
    (2, "ab  1 day overdue  no session was held\n\nClear: none\n"),
  )

  after_a_night("ab,a,b,50,,,0,0", () => {
    expect report_after(keep + later, options).ends_with(ending)
  })
}

test "only clear pipes fall due, and a figure that has just changed stands" {
  after_a_night(three_kinds, () => {
    write_file("map.csv", header + three_kinds.replace("quiet,c,d,0", "quiet,c,d,4"))
    _ = output_of("plan map.csv night --after first --keep 0")
    expect listed_as("Suspect") == ["leaky"]
    report = output_of("report night")
    expect report.contains("noisy  10 days overdue  3 sessions spoiled by traffic\n")
    expect report.contains("quiet  4 days overdue   no session was held\n")
  })
}

test "mended pipes forget their sessions for good, whatever they showed" {
  after_a_night(three_kinds, () => {
    _ = output_of("plan map.csv second --after first --mended leaky --mended quiet --mended noisy")
    _ = output_of("plan map.csv night --after second")
    expect output_of("report night").contains("""
      Unheard, most overdue first:
        noisy  11 days overdue  no session was held
        leaky  2 days overdue   no session was held
        quiet  2 days overdue   no session was held
      """)

    expect output_of("run night").contains("from a to b  sessions 3 and 4\n")
  })
}

test "nothing is planned if a mended pipe isn't on the map, even if it was the night before" {
  after_a_night(three_kinds, () => {
    write_file("map.csv", header + "quiet,c,d,0,,,0,0")
    outcome =
      run_command("plan map.csv night --after first --mended leaky --mended quiet --mended a/b")
    expect outcome.exit_code == 1 and outcome.stdout == ""
    expect outcome.stderr == "pairs: mended, but not on the map: \"leaky, a/b\"\n"
    expect read_file("night/plan.json") is none
  })
}
