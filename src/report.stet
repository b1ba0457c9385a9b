// The morning's report.
import io
import unicode { Align }
import ./evidence { Attempt, Sighting }
import ./history { History }
import ./night { Night }
import ./pipe_folder { PipeFolder }
import ./town { Name, Pipe }

table Heading | title: Str {
  suspect     | "Suspect, strongest first"
  disputed    | "Suspect but disputed, strongest first"
  unconfirmed | "Unconfirmed, strongest first"
  unheard     | "Unheard, most overdue first"
  clear       | "Clear"
}

// The highest rank comes first, and ties keep the map's order.
data Row { pipe: Name, heading: Heading, rank: Int, details: List<Text> }

pub fn print(tonight: Night) {
  // The report is of the plan's pipes, each with the sessions that were found in its own folder.
  claim before write(histories) {
    histories.size == tonight.plan.pipes.size and every at, history in histories {
      history.pipe == tonight.plan.pipes[at]
        and any PipeFolder.read_sessions(folder) returned found {
          folder.pipe == history.pipe
            and folder.past == tonight.plan.past_of(history.pipe.name)
            and found.attempts == history.attempts
        }
    }
  }

  claim before io.write_stdout(printed) { last write returned text and printed == text.bytes }

  claim if succeeds { io.write_stdout returned _ }

  histories = tonight.plan.pipes.map(pipe => {
    (history, bad_recordings) = History.read(tonight, pipe)
    for bad in bad_recordings { bad.warn() }
    history
  })

  io.write_stdout(write(histories))
}

pub fn write(histories: [History]) -> Text {
  proved require has_no_repeats(histories)

  // It's the sections in order, each under its own heading. The disputed one is left out if empty.
  claim result
    == if rows_under(:disputed, histories).is_empty() {
      [
        section(:suspect, rows_under(:suspect, histories)),
        section(:unconfirmed, rows_under(:unconfirmed, histories)),
        section(:unheard, rows_under(:unheard, histories)),
        section(:clear, rows_under(:clear, histories)),
      ].join("\n")
    } else {
      [
        section(:suspect, rows_under(:suspect, histories)),
        section(:disputed, rows_under(:disputed, histories)),
        section(:unconfirmed, rows_under(:unconfirmed, histories)),
        section(:unheard, rows_under(:unheard, histories)),
        section(:clear, rows_under(:clear, histories)),
      ].join("\n")
    }

  var sections = List<Text>()
  for heading in Heading.all {
    rows = rows_under(heading, histories)
    if heading is :disputed and rows.is_empty() { continue }
    sections.push(section(heading, rows))
  }

  sections.join("\n")
}

// Counts the pipes in each section. Disputed ones count as suspect.
pub fn summarize(histories: [History]) -> Text {
  headings = histories.map(history => row_for(history).heading)
  suspect = headings.count(heading => heading is :suspect | :disputed)
  unconfirmed = headings.count(heading => heading is :unconfirmed)
  unheard = headings.count(heading => heading is :unheard)
  clear = headings.count(heading => heading is :clear)
  "{suspect} suspect, {unconfirmed} unconfirmed, {unheard} unheard, {clear} clear"
}

spec fn has_no_repeats(histories: [History]) -> Bool {
  every later in 0..histories.size {
    every earlier in 0..later { histories[earlier].pipe.name != histories[later].pipe.name }
  }
}

// Where a pipe belongs, from its sessions alone.
spec fn heading_for(attempts: [Attempt]) -> Heading {
  quiet_count = attempts.count(attempt => attempt.finding is some(:quiet))
  if evidence.two_agree(attempts) {
    if is_disputed(attempts) { :disputed } else { :suspect }
  } else if any attempt in attempts { attempt.finding is some(:leak(_)) } {
    if quiet_count >= 2 { :clear } else { :unconfirmed }
  } else {
    if quiet_count >= 1 { :clear } else { :unheard }
  }
}

spec fn is_disputed(attempts: [Attempt]) -> Bool {
  evidence.standing(attempts) is :suspect(first, second)
    and any attempt in attempts { evidence.disagrees(attempt, first, second) }
}

fn rows_under(heading: Heading, histories: [History]) -> List<Row> {
  proved require has_no_repeats(histories)

  // Each pipe is listed once under the heading where it belongs, and under no other.
  claim every history in histories {
    result.count(row => row.pipe == history.pipe.name)
      == if heading_for(history.attempts) == heading { 1 } else { 0 }
  }

  // Nothing else is listed.
  claim every row in result {
    any history in histories { history.pipe.name == row.pipe and row == row_for(history) }
  }

  // No pipe is called clear unless a session heard it, and it was quiet.
  claim every history in histories {
    if heading is :clear and any row in result { row.pipe == history.pipe.name } {
      any attempt in history.attempts { attempt.finding is some(:quiet) }
    }
  }

  claim every at in 1..result.size { result[at - 1].rank >= result[at].rank }

  var rows = List<Row>()
  for at, history in histories {
    invariant every each_at in 0..histories.size {
      rows.count(row => row.pipe == histories[each_at].pipe.name)
        == if each_at < at and heading_for(histories[each_at].attempts) == heading { 1 } else { 0 }
    }

    row = row_for(history)
    if row.heading == heading { rows.push(row) }
  }

  rows.sorted_by(row => -row.rank)
}

fn row_for(history: History) -> Row {
  claim result.pipe == history.pipe.name and result.heading == heading_for(history.attempts)

  // No pipe is plainly suspect if it ever sounded quiet, or leaky in two places that are far apart.
  claim if result.heading is :suspect {
    every one in history.attempts {
      one.finding is not some(:quiet) and every other in history.attempts {
        if one.finding is some(:leak(a)) and other.finding is some(:leak(b)) {
          a.place - b.place <= 6
        }
      }
    }
  }

  // A leak ranks by its strength, and an unheard pipe by how overdue it is.
  claim result.rank == match evidence.standing(history.attempts) {
    :suspect(first, second) => (first.leak.strength + second.leak.strength) / 2
    :unconfirmed(latest) => latest.leak.strength
    :unheard => history.pipe.days_overdue
    :clear => 0
  }

  pipe = history.pipe
  row = match evidence.standing(history.attempts) {
    :suspect(first, second) => suspect_row(history, first, second)
    :unconfirmed(latest) => leak_row(pipe, :unconfirmed, [latest])
    :unheard => unheard_row(history)
    :clear => Row { pipe: pipe.name, heading: :clear, rank: 0, details: [] }
  }

  match history.past.nights_since_heard(history.attempts) {
    none | some(0) => row
    some(nights) => {
      age = "heard {nights.with_noun("night", "nights")} ago"
      Row { ..row, details: row.details + [age] }
    }
  }
}

fn suspect_row(history: History, first: Sighting, second: Sighting) -> Row {
  row = leak_row(history.pipe, :suspect, [first, second])
  disagreeing = evidence.count_disagreeing(history.attempts, first, second)
  if disagreeing == 0 { return row }

  dispute = "{disagreeing.with_noun("session", "sessions")} disagreed"
  Row { ..row, heading: :disputed, details: row.details + [dispute] }
}

fn leak_row(pipe: Pipe, heading: Heading, sightings: [Sighting]) -> Row {
  strength = sightings.sum(sighting => sighting.leak.strength) / sightings.size
  place = sightings.sum(sighting => Int(sighting.leak.place)) / sightings.size
  numbers = sightings.map(sighting => "{sighting.session}").join(" and ")
  Row {
    pipe: pipe.name,
    heading,
    rank: strength,
    details: [
      "strength {strength}",
      "{place}% of the way from {pipe.from} to {pipe.to}",
      if sightings.size == 1 { "session {numbers}" } else { "sessions {numbers}" },
    ],
  }
}

fn unheard_row(history: History) -> Row {
  days = history.pipe.days_overdue
  details: List<Text> = ["{days.with_noun("day", "days")} overdue", why_unheard(history.attempts)]
  Row { pipe: history.pipe.name, heading: :unheard, rank: days, details }
}

fn why_unheard(attempts: [Attempt]) -> Text {
  spoiled = attempts.count(attempt => attempt.finding is some(:traffic))
  unfinished = attempts.count(attempt => attempt.finding is none)
  var reasons = List<Text>()
  if spoiled > 0 {
    reasons.push("{spoiled.with_noun("session", "sessions")} spoiled by traffic")
  }

  if unfinished > 0 {
    reasons.push("{unfinished.with_noun("session", "sessions")} unfinished")
  }

  if reasons.is_empty() { "no session was held" } else { reasons.join(", ") }
}

fn section(heading: Heading, rows: [Row]) -> Text {
  if rows.is_empty() { return "{heading.title}: none\n" }
  table_text = unicode.format_table(rows.map(row => [Text(row.pipe)] + row.details), [])
  "{heading.title}:\n" + table_text.lines().map(line => "  {line}\n").join("")
}
