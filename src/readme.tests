// The commands that README.md shows print just what it says.
import server/scenarios { write_file }
import ./scene { output_of, with_map }

with scenarios

const readme: Str = embed "../README.md"
const village: Str = embed "../examples/village.csv"

test "README.md's examples run as shown" {
  with_map("", () => {
    write_file("examples/village.csv", village)
    examples = readme.split_text("    $ tmp/pairs ").list()[1..]
    expect examples.size == 4
    for example in examples {
      lines = example.lines()
      (command, _) = lines[0].cut_text(" 2>")
      shown = lines[1..].split_where(line => not line.is_empty() and not line.starts_with(" "))[0]
      expected = shown.map(line => line.trim_prefix("    ")).join("\n")
      expect output_of(command) == "{expected.trim_end()}\n"
    }
  })
}
