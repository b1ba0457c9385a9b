import ./made_up { FewDays }
import ./past { Past }
import ./sound { Finding, Leak }
import ./town { Name, Percent }

fn history(name: Name, days_overdue: Size, findings: [Finding?]) -> History {
  History {
    pipe: Pipe { name, from: "mill", to: "inn", days_overdue },
    attempts: List.filled_by(findings.size, at => Attempt {
      number: at + 1,
      finding: findings[at],
    }),
  }
}

fn leak(place: Percent, strength: Int) -> Finding? { :leak(Leak { place, strength }) }

test "suspect pipes are ranked by strength, and unheard ones by how overdue they are" {
  histories = [
    history("drip", 0, [leak(10, 50), :traffic, leak(12, 54)]),
    history("burst", 0, [leak(70, 90), leak(70, 88)]),
    history("odd", 0, [leak(5, 60), :quiet]),
    history("lonely", 1, []),
    history("noisy", 30, [:traffic, none, :traffic]),
    history("fine", 0, [:quiet]),
  ]

  expect write(histories) == """
    Suspect, strongest first:
      burst  strength 89  70% of the way from mill to inn  sessions 1 and 2
      drip   strength 52  11% of the way from mill to inn  sessions 1 and 3

    Unconfirmed, strongest first:
      odd  strength 60  5% of the way from mill to inn  session 1

    Unheard, most overdue first:
      noisy   30 days overdue  2 sessions spoiled by traffic, 1 session unfinished
      lonely  1 day overdue    no session was held

    Clear:
      fine

    """
}

test "a suspect pipe that sessions disagree with is listed apart, with how many did" {
  histories = [
    history("once", 0, [leak(10, 50), :quiet, leak(12, 54)]),
    history("firm", 0, [leak(70, 40), :traffic, none, leak(70, 40)]),
    history("twice", 0, [leak(90, 99), leak(30, 60), :quiet, leak(30, 60)]),
  ]

  expect write(histories) == """
    Suspect, strongest first:
      firm  strength 40  70% of the way from mill to inn  sessions 1 and 4

    Suspect but disputed, strongest first:
      twice  strength 60  30% of the way from mill to inn  sessions 2 and 4  2 sessions disagreed
      once   strength 52  11% of the way from mill to inn  sessions 1 and 3  1 session disagreed

    Unconfirmed, strongest first: none

    Unheard, most overdue first: none

    Clear: none

    """
}

test "a leak disagrees only if it's more than 2% from both of the two that agreed" {
  (place, is_disputed) = each((37, true), (38, false), (44, false), (45, true))
  report = write([history("high", 0, [leak(40, 50), leak(42, 50), leak(place, 50)])])
  expect report.contains("1 session disagreed") == is_disputed
}

// The same history, but with its first sessions from earlier nights.
fn History.carrying(self, count: Size, last_heard: Int?) -> History {
  past = Past { attempts: @attempts[..count], highest_number: count, last_heard }
  History { ..self, past }
}

test "a pipe says when it was last heard, if that was on an earlier night" {
  histories = [
    history("old", 0, [leak(70, 90), leak(70, 88)]).carrying(2, 12),
    history("confirmed", 0, [leak(10, 50), leak(10, 50)]).carrying(1, 1),
    history("odd", 0, [leak(10, 50), :quiet, leak(12, 54)]).carrying(3, 2),
    history("drowned", 0, [leak(5, 60), :traffic, none]).carrying(1, 1),
    history("noisy", 30, [:traffic, none, :traffic]).carrying(2, none),
    history("fresh", 0, [:traffic, :quiet]).carrying(1, none),
    history("fine", 0, [:quiet]).carrying(1, 3),
  ]

  expect write(histories) == """
    Suspect, strongest first:
      old        strength 89  70% of the way from mill to inn  sessions 1 and 2  heard 12 nights ago
      confirmed  strength 50  10% of the way from mill to inn  sessions 1 and 2

    Suspect but disputed, strongest first:
      odd  strength 52  11% of the way from mill to inn  sessions 1 and 3  1 session disagreed  heard 2 nights ago

    Unconfirmed, strongest first:
      drowned  strength 60  5% of the way from mill to inn  session 1  heard 1 night ago

    Unheard, most overdue first:
      noisy  30 days overdue  2 sessions spoiled by traffic, 1 session unfinished

    Clear:
      fresh
      fine   heard 3 nights ago

    """
}

table Heard | finding: Finding? {
  nothing   | none
  traffic   | :traffic
  quiet     | :quiet
  near      | leak(10, 50)
  far       | leak(90, 70)
}

test "every pipe is listed once" (nights: List<List<Heard>>) {
  histories = List.filled_by(nights.size, at => {
    history("pipe{at}", 0, nights[at].map(heard => heard.finding))
  })

  words = write(histories).words().map(word => Text(word))
  for listed in histories { expect words.count(word => word == listed.pipe.name) == 1 }
}

// A plain model of a pipe's line: the start of its heading, its rank, and what follows its
// name.
fn expected_line(heard: [Heard], days_overdue: Int) -> (Text, Int, Text) {
  for first, one in heard {
    for second in first + 1..heard.size {
      if one is :near | :far and heard[second] == one {
        (place, strength) = if one is :near { (10, 50) } else { (90, 70) }
        leak_words = "strength {strength} {place}% of the way from mill to inn"
        words = "{leak_words} sessions {first + 1} and {second + 1}"
        return match heard.count(other => other != one and other is :quiet | :near | :far) {
          0 => ("Suspect,", strength, words)
          1 => ("Suspect but disputed", strength, "{words} 1 session disagreed")
          count => ("Suspect but disputed", strength, "{words} {count} sessions disagreed")
        }
      }
    }
  }

  quiet_count = heard.count(each_one => each_one is :quiet)
  match heard.find_last_where(each_one => each_one is :near | :far) {
    some(at) if quiet_count < 2 => {
      strength = if heard[at] is :near { 50 } else { 70 }
      ("Unconfirmed", strength, "mill to inn session {at + 1}")
    }
    none if quiet_count == 0 => ("Unheard", days_overdue, "{days_overdue} day")
    else => ("Clear", 0, "")
  }
}

type FewHeard = List<Heard> where it.size <= 5

test "the text has each pipe under its heading, by rank and then in the map's order" (
  pipes: List<(FewHeard, FewDays)>,
) {
  // The names count down, so that sorting by name would show.
  names = List.filled_by(pipes.size, at => "pipe{pipes.size - at}")
  sections = write(List.filled_by(pipes.size, at => {
    history(names[at], pipes[at].1, pipes[at].0.map(heard => heard.finding))
  }))
    .split_text("\n\n")
    .map(part => Text(part))

  model = pipes.map(((heard, days)) => expected_line(heard, days))
  var titles: List<Text> = ["Suspect,", "Unconfirmed", "Unheard", "Clear"]
  if model.any(line => line.0 == "Suspect but disputed") {
    titles.insert(1, "Suspect but disputed")
  }

  expect sections.size == titles.size
  for index, title in titles {
    var expected = List<Int>()
    for rank in [70, 50, 2, 1, 0] {
      for at, line in model {
        if line.0 == title and line.1 == rank { expected.push(at) }
      }
    }

    lines = sections[index].lines()
    expect lines[0].starts_with(title) and lines.size == 1 + expected.size
    for position, at in expected {
      words = lines[1 + position].words().list()
      expect words[0] == names[at] and words[1..].join(" ").contains(model[at].2)
    }
  }
}
