import ./sound { Finding, Leak }
import ./town { Name, Percent }

fn history(name: Name, days_overdue: Size, findings: [Finding?]) -> History {
  History {
    pipe: Pipe { name, from: "mill", to: "inn", days_overdue },
    attempts: List.filled_by(findings.size, at => Attempt {
      number: at + 1,
      finding: findings[at],
    }),
  }
}

fn leak(place: Percent, strength: Int) -> Finding? { :leak(Leak { place, strength }) }

test "suspect pipes are ranked by strength, and unheard ones by how overdue they are" {
  histories = [
    history("drip", 0, [leak(10, 50), :traffic, leak(12, 54)]),
    history("burst", 0, [leak(70, 90), leak(70, 88)]),
    history("odd", 0, [leak(5, 60), :quiet]),
    history("lonely", 1, []),
    history("noisy", 30, [:traffic, none, :traffic]),
    history("fine", 0, [:quiet]),
  ]

  expect write(histories) == """
    Suspect, strongest first:
      burst  strength 89  70% of the way from mill to inn  sessions 1 and 2
      drip   strength 52  11% of the way from mill to inn  sessions 1 and 3

    Unconfirmed, strongest first:
      odd  strength 60  5% of the way from mill to inn  session 1

    Unheard, most overdue first:
      noisy   30 days overdue  2 sessions spoiled by traffic, 1 session unfinished
      lonely  1 day overdue    no session was held

    Clear:
      fine

    """
}

table Heard | finding: Finding? {
  nothing   | none
  traffic   | :traffic
  quiet     | :quiet
  near      | leak(10, 50)
  far       | leak(90, 70)
}

test "every pipe is listed once" (nights: List<List<Heard>>) {
  histories = List.filled_by(nights.size, at => {
    history("pipe{at}", 0, nights[at].map(heard => heard.finding))
  })

  words = write(histories).words().map(word => Text(word))
  for listed in histories { expect words.count(word => word == listed.pipe.name) == 1 }
}
