import ./made_up { watertight }
import ./town { Percent, Pipe }

const leaky = Pipe { ..watertight, leak_at: 40, leak_size: 5 }

fn recording(end: End, number: Int = 1, starts: Moment = Moment.epoch()) -> Recording {
  made_up.recording(leaky, Session { pipe: leaky.name, number, starts }, end)
}

test "a session counts only with a recording of it from each end" {
  (from, to) = (recording(:from), recording(:to))
  expect judge("high", 1, from, to).finding is some(:leak(_))

  expect judge("high", 1, from, none).finding is none
  expect judge("high", 1, none, to).finding is none
  expect judge("high", 1, from, from).finding is none
  expect judge("high", 1, from, recording(:to, number: 2)).finding is none
  expect judge("high", 1, from, recording(:to, starts: Moment.epoch() + 1ms)).finding is none
}

test "a copy of a session's recordings doesn't count as another session" {
  expect judge("high", 2, recording(:from), recording(:to)).finding is none
  expect judge("low", 1, recording(:from), recording(:to)).finding is none
}

fn leak(place: Percent) -> Finding? { :leak(Leak { place, strength: 50 }) }

fn standing_after(findings: [Finding?]) -> Standing {
  standing(List.filled_by(findings.size, at => Attempt { number: at + 1, finding: findings[at] }))
}

test "wasted sessions leave a pipe unheard" {
  expect standing_after([]) == :unheard
  expect standing_after([none, :traffic]) == :unheard
}

test "one quiet session clears a pipe, unless it has sounded leaky" {
  expect standing_after([:traffic, :quiet]) == :clear
  expect standing_after([leak(40), :quiet]) is :unconfirmed(_)
  expect standing_after([leak(40), :quiet, :quiet]) == :clear
}

test "two sessions have to hear a leak at the same place" {
  expect standing_after([leak(40)]) is :unconfirmed(_)
  expect standing_after([leak(40), leak(43)]) is :unconfirmed(latest) and latest.session == 2
  expect standing_after([leak(40), leak(90), :traffic, :quiet, leak(42)])
    is :suspect(Sighting { session: 1, .. }, Sighting { session: 5, .. })
}

test "a session that's listed twice doesn't agree with itself" {
  attempt = Attempt { number: 1, finding: leak(40) }
  expect standing([attempt, attempt]) is :unconfirmed(_)
}

test "the sightings given are the two that agree, and not those on either side of them" {
  expect standing_after([leak(10), leak(40), leak(70), leak(38), leak(99)]) == :suspect(
    Sighting { session: 2, leak: Leak { place: 40, strength: 50 } },
    Sighting { session: 4, leak: Leak { place: 38, strength: 50 } },
  )
}
