// What `plan --after` needs of the two nights' folders, and how it leaves them.
import server/scenarios {
  check_all_or_nothing, read_file, remove_file, run_command, start_command, write_file,
}
import ./made_up { three_kinds }
import ./scene {
  after_a_night, expect_all_to_finish, files_in, listed_as, output_of, refusal, with_map,
}

with scenarios

test "nothing is planned after what isn't a night" {
  with_map("ab,a,b,0,,,0,0", () => {
    write_file("notes/readme", "")
    write_file("damaged/plan.json", "\{")
    earlier = each("lost", "notes", "damaged", "map.csv")
    outcome = run_command("plan map.csv night --after {earlier}")
    expect outcome.exit_code == 1 and outcome.stdout == ""
    expect outcome.stderr.starts_with("pairs: can't go on from ")
    expect outcome.stderr.contains("{earlier}/plan.json")
    expect read_file("night/plan.json") is none
  })
}

test "the earlier night is left unchanged, whether or not it was run" {
  with_map(three_kinds, () => {
    _ = output_of("plan map.csv first --night 10s")
    if each(false, true) { _ = output_of("run first") }
    before = files_in("first")
    _ = output_of("plan map.csv night --after first --keep 0 --mended leaky")
    _ = output_of("run night")
    expect not before.is_empty() and files_in("first") == before
  })
}

test "the new night can't be in the earlier one's folder" {
  after_a_night("ab,a,b,0,,,0,0", () => {
    before = files_in("first")
    folder = each("first", "first/next", "./first/pipes/next")
    expect run_command("plan map.csv {folder} --after first")
      == refusal("the new night's folder has to be outside first")

    expect files_in("first") == before
  })
}

test "running or deleting the earlier night afterward changes nothing in the new one" {
  with_map(three_kinds, () => {
    _ = output_of("plan map.csv first --night 1m")
    expect_all_to_finish([start_command("listen first a"), start_command("listen first b")])
    _ = output_of("plan map.csv night --after first")
    planned = output_of("report night")
    expect listed_as("Suspect") == ["leaky"] and listed_as("Unheard") == ["noisy", "quiet"]

    _ = output_of("run first")
    expect output_of("report night") == planned
    for (path, _) in files_in("first") { remove_file(path) }
    expect run_command("report first").exit_code == 1 and output_of("report night") == planned
  })
}

test "whatever fails during plan, there's the whole new night or none" {
  with_map("leaky,a,b,0,40,5,0,0\nquiet,c,d,0,,,0,0", () => {
    _ = output_of("plan map.csv first --night 10s")
    _ = output_of("run first")
    check_all_or_nothing(
      "plan map.csv night --after first",
      reads: ["report night", "report first"],
      ignored_files: ["night/plan.json"],
    )
  })
}
