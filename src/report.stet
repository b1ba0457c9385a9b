// The morning's report.
import unicode { Align }
import ./evidence { Attempt, Sighting }
import ./town { Pipe }

pub data History { pipe: Pipe, attempts: List<Attempt> }

// A row of one of the tables. The highest rank comes first, and ties keep the map's order.
data Row { rank: Int, cells: List<Text> }

pub fn write(histories: [History]) -> Text {
  var suspect = List<Row>(), unconfirmed = List<Row>(), unheard = List<Row>(), clear = List<Row>()
  for history in histories {
    pipe = history.pipe
    match evidence.standing(history.attempts) {
      :suspect(first, second) => suspect.push(leak_row(pipe, [first, second]))
      :unconfirmed(latest) => unconfirmed.push(leak_row(pipe, [latest]))
      :unheard => unheard.push(unheard_row(history))
      :clear => clear.push(Row { rank: 0, cells: [pipe.name] })
    }
  }

  sections = [
    section("Suspect, strongest first", suspect),
    section("Unconfirmed, strongest first", unconfirmed),
    section("Unheard, most overdue first", unheard),
    section("Clear", clear),
  ]

  sections.join("\n")
}

fn leak_row(pipe: Pipe, sightings: [Sighting]) -> Row {
  strength = sightings.sum(sighting => sighting.leak.strength) / sightings.size
  place = sightings.sum(sighting => Int(sighting.leak.place)) / sightings.size
  numbers = sightings.map(sighting => "{sighting.session}").join(" and ")
  Row {
    rank: strength,
    cells: [
      pipe.name,
      "strength {strength}",
      "{place}% of the way from {pipe.from} to {pipe.to}",
      if sightings.size == 1 { "session {numbers}" } else { "sessions {numbers}" },
    ],
  }
}

fn unheard_row(history: History) -> Row {
  days = history.pipe.days_overdue
  overdue = "{days.with_noun("day", "days")} overdue"
  Row { rank: days, cells: [history.pipe.name, overdue, why_unheard(history.attempts)] }
}

fn why_unheard(attempts: [Attempt]) -> Text {
  spoiled = attempts.count(attempt => attempt.finding is some(:traffic))
  unfinished = attempts.count(attempt => attempt.finding is none)
  var reasons = List<Text>()
  if spoiled > 0 {
    reasons.push("{spoiled.with_noun("session", "sessions")} spoiled by traffic")
  }

  if unfinished > 0 {
    reasons.push("{unfinished.with_noun("session", "sessions")} unfinished")
  }

  if reasons.is_empty() { "no session was held" } else { reasons.join(", ") }
}

fn section(title: Str, rows: [Row]) -> Text {
  if rows.is_empty() { return "{title}: none\n" }
  table_text = unicode.format_table(rows.sorted_by(row => -row.rank).map(row => row.cells), [])
  "{title}:\n" + table_text.lines().map(line => "  {line}\n").join("")
}
