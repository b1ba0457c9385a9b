// What standing idle costs a large town.
import server/scenarios { run_command }
import ./junctions { Street }
import ./scene { files_ending_in, with_map }

with scenarios

// The days overdue are scattered, so that many pipes are the most urgent at both of their ends.
fn grid(street: Street) -> Text {
  var rows = "", count = 0
  for y in 0..12 {
    for x in 0..12 {
      for (to_x, to_y) in [(x + 1, y), (x, y + 1)] {
        if to_x == 12 or to_y == 12 { continue }
        rows.add("p{count},n{x}_{y},n{to_x}_{to_y},{count * count * 31 % 367},{street.readings}\n")
        count += 1
      }
    }
  }

  rows
}

test "a 12 by 12 grid holds four fifths of the sessions that it would if nobody stood idle" {
  set_time_limit(120s)

  // The counts were measured with a build whose listeners never stood idle.
  (street, without_idling) = each((Street.quiet, 254), (Street.leaky, 261), (Street.noisy, 271))
  with_map(grid(street), () => {
    _ = run_command("plan map.csv night --night 7s")
    expect run_command("run night").exit_code == 0
    expect files_ending_in(".session").size * 5 >= without_idling * 4
  })
}
