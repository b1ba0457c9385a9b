// How `plan` reads the options for going on from a night.
import server/scenarios { read_file, run_command }
import ./scene { after_a_night, output_of, with_map }

with scenarios

test "options aren't inherited" {
  with_map("ab,a,b,0,,,0,0", () => {
    _ = output_of("plan map.csv first --night 1ms --session 3s --seed 8")
    _ = output_of("plan map.csv night --after first")
    expect read_file("night/plan.json")?.contains(`"session_length":1000,"seed":1,`) == true
    expect output_of("run night").contains("Clear:\n  ab")
  })
}

test "--keep and --mended need --after, and --keep is 0 or more" {
  after_a_night("ab,a,b,0,,,0,0", () => {
    options = each("--keep 7", "--mended ab", "--after first --keep -1", "--after first --keep x")
    expect run_command("plan map.csv night {options}").exit_code == 2
    expect read_file("night/plan.json") is none
  })
}

test "a second --after is a wrong command line, even with the same folder" {
  with_map("ab,a,b,0,,,0,0", () => {
    for folder in ["north", "south"] { _ = output_of("plan map.csv {folder}") }
    outcome = run_command("plan map.csv night --after north --after {each("south", "north")}")
    expect outcome.exit_code == 2 and outcome.stdout == ""
    expect outcome.stderr.contains("--after can only be given once")
    expect read_file("night/plan.json") is none
  })
}

test "a folder that's named --after isn't taken for a second one" {
  with_map("ab,a,b,0,,,0,0", () => {
    _ = output_of("plan map.csv north")
    expect output_of("plan --after north -- map.csv --after").contains("Night 2")
  })
}

table Option   | words: Str {
  after        | "--after north"
  joined_after | "--after=south"
  seed         | "--seed 2"
  session      | "--session 2s"
  night        | "--night 9s"
  keep         | "--keep 1"
  mended       | "--mended ab"
}

type Options = List<Option> where it.size <= 6

test "in any order, every option but --after can be repeated" (options: Options) {
  with_map("ab,a,b,0,,,0,0", () => {
    for folder in ["north", "south"] { _ = output_of("plan map.csv {folder}") }
    is_right = match options.count(option => option is :after | :joined_after) {
      0 => not options.any(option => option is :keep | :mended)
      1 => true
      else => false
    }

    outcome = run_command("plan map.csv night {options.map(option => option.words).join(" ")}")
    expect outcome.exit_code == if is_right { 0 } else { 2 }
    expect (read_file("night/plan.json") is not none) == is_right
  })
}
