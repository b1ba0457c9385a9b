import clock { FakeClock }
import io
import json
import sim
import system { FakeDisk, FakeLog }
import tasks
import ./cards { Card }
import ./duty
import ./held_file
import ./made_up { Outcome, watertight }
import ./night
import ./past { Past }
import ./sound { Leak }
import ./town { Pipe }

with Fs, Disk, FileInfo, FileControl = FakeDisk.new(), Clock = FakeClock.new(), Log = FakeLog.new()

const pipe = Pipe { ..watertight, days_overdue: 7 }

// Its sessions last a second.
fn new_night(length: Duration, past: Past = Past {}) -> Night {
  sim.set_max_delay(0ms)  // The disk takes no time, so that times are exact.
  (morning, pasts) = (Clock.now() + length, Map.of_pairs([(pipe.name, past)]))
  plan = Plan { pipes: [pipe], morning, session_length: 1s, seed: 1, night_number: 2, pasts }
  night.create("night", plan)
  night.open_to_listen("night")
}

fn mills_link(tonight: Night) -> Link {
  _ = duty.begin(tonight, "mill")
  own = copy links_of(tonight, "mill")[0]
  own.folder.create()
  own
}

fn from_inn(starts: Moment) -> Invitation {
  session = Session { pipe: "high", number: 1, starts }
  Invitation { session, is_suspicious: false, days_overdue: 7, row: 0, host: :to }
}

fn Link.fresh_wish(edit self, tonight: Night) -> Wish? {
  news = try @catch_up(tonight)
  @wish(news, tonight.plan)
}

fn can_invite(edit own: Link, tonight: Night) -> Bool {
  own.fresh_wish(tonight) is some(wish) and wish.can_be_sent
}

test "an invitation is open from a notice before its session until that starts" {
  tonight = new_night(1h)
  own = mills_link(tonight)
  (ahead, is_offered) = each((501ms, false), (500ms, true), (1ms, true), (0ms, false))
  invitation = from_inn(Clock.now() + ahead)
  _held = own.folder.invite(invitation)
  expect own.offers(tonight.plan) == if is_offered { [invitation] } else { [] }
}

test "neither end will have a session that ends after morning" {
  (length, fits) = each((1500ms, true), (1499ms, false))
  tonight = new_night(length)
  var own = mills_link(tonight)
  _card = cards.post(tonight, "inn")
  expect can_invite(edit own, tonight) == fits

  _held = own.folder.invite(from_inn(Clock.now() + 500ms))
  expect own.offers(tonight.plan).is_empty() != fits
}

test "a busy neighbor is invited if it will have time to answer, and isn't long overdue" {
  tonight = new_night(1h)
  var own = mills_link(tonight)
  (ends_in, is_invited) = each((438ms, false), (437ms, true), (-499ms, true), (-500ms, false))
  _card = cards.post(tonight, "inn", :in_session(Clock.now() + ends_in, []))
  expect can_invite(edit own, tonight) == is_invited
}

fn is_waited_for(card: Card, night_length: Duration = 1h) -> Bool {
  tonight = new_night(night_length)
  var own = mills_link(tonight)
  _card = cards.post(tonight, "inn", card)
  own.fresh_wish(tonight)?.worth_waiting_until is not none
}

test "a neighbor is worth waiting for only in a session after which it may come to their pipe" {
  soon = Clock.now() + 1s
  (card, is_worth_it) = each(
    (Card.in_session(soon, [3, 0]), true),
    (Card.in_session(soon, [3]), false),
    (Card.standing_idle(soon, [0]), false),
    (Card.free, false),
  )

  expect is_waited_for(card) == is_worth_it
}

test "a neighbor isn't waited for if it's a notice late, or its session ends too far ahead" {
  (ends_in, is_worth_it) = each((-500ms, false), (-499ms, true), (2s, true), (2001ms, false))
  expect is_waited_for(:in_session(Clock.now() + ends_in, [0])) == is_worth_it
}

test "a neighbor is waited for only if a notice and a session still fit afterward" {
  (night_length, is_worth_it) = each((2500ms, true), (2499ms, false))
  expect is_waited_for(:in_session(Clock.now() + 1s, [0]), night_length) == is_worth_it
}

test "a damaged invitation is ignored, and doesn't hide an intact one" {
  tonight = new_night(1h)
  own = mills_link(tonight)
  intact = from_inn(Clock.now() + 500ms)
  damaged = each(
    json.encode(Invitation { ..intact, row: 7 }),
    json.encode(Invitation { ..intact, host: :from }),
    json.encode(Invitation { ..intact, session: Session { ..intact.session, pipe: "low" } }),
    Text(json.encode(intact).first_bytes(40)),
  )

  _damaged = held_file.post(tonight.folder.enter("pipes/high"), "1.inn.0.invitation", damaged)
  _intact = own.folder.invite(intact)
  expect own.offers(tonight.plan) == [intact]
}

type Event = spoiled | unfinished | leak | quiet | lapse

fn play(edit own: Link, events: [Event]) {
  for event in events {
    number = own.folder.read_sessions().attempts.size + 1
    outcome: Outcome = match event {
      :spoiled => :spoiled
      :unfinished => :unfinished
      :leak => :leak_at(40)
      :quiet => :as_mapped
      :lapse => {
        own.note_lapse(number)
        continue
      }
    }

    for recording in made_up.recordings(pipe, number, Clock.now(), outcome) {
      own.folder.save(recording)
    }

    own.note_session()
  }
}

fn seconds_of_rest(events: [Event]) -> Int {
  tonight = new_night(1h)
  var own = mills_link(tonight)
  _card = cards.post(tonight, "inn")
  play(edit own, events)
  for seconds in 0..10 {
    if can_invite(edit own, tonight) { return seconds }
    _ = tasks.sleep(990ms)
    expect not can_invite(edit own, tonight)
    _ = tasks.sleep(10ms)
  }

  panic("it's still resting")
}

// A pipe rests for one session's length for each setback in a row.
test seconds_of_rest {
  []                              => 0
  [:leak]                         => 0
  [:spoiled]                      => 1
  [:unfinished]                   => 1
  [:lapse]                        => 1
  [:spoiled, :unfinished, :lapse] => 3
  [:spoiled, :lapse, :leak]       => 0
  [:spoiled, :leak, :spoiled]     => 1
  [:lapse, :leak, :lapse]         => 1
  [:lapse, :lapse, :spoiled]      => 3
}

test "a resting pipe is out of reach, and is wished for only in the last session's length of that" {
  tonight = new_night(1h)
  var own = mills_link(tonight)
  _card = cards.post(tonight, "inn", :in_session(Clock.now() + 2s, [0]))
  play(edit own, [:spoiled, :lapse])
  _ = tasks.sleep(990ms)
  expect own.fresh_wish(tonight) is none
  _ = tasks.sleep(10ms)
  expect own.fresh_wish(tonight) is some(Wish { is_in_reach: false, worth_waiting_until: none, .. })
}

fn demotions_after(events: [Event]) -> Int? {
  tonight = new_night(1h)
  var own = mills_link(tonight)
  _card = cards.post(tonight, "inn")
  play(edit own, events)
  _ = tasks.sleep(1m)
  own.fresh_wish(tonight)?.invitation.demotions
}

// A pipe keeps its place for one repeat, and gets it back once it's heard.
test demotions_after {
  []                              => 0
  [:spoiled]                      => 0
  [:spoiled, :lapse]              => 1
  [:spoiled, :unfinished, :lapse] => 2
  [:spoiled, :spoiled, :leak]     => 0
}

test "a pipe that's settled is neither wished for nor offered" {
  tonight = new_night(1h)
  var own = mills_link(tonight)
  _card = cards.post(tonight, "inn")
  play(edit own, each([Event.quiet], [:leak, :leak]))
  _held = own.folder.invite(from_inn(Clock.now() + 500ms))
  expect own.fresh_wish(tonight) is none and own.is_settled and own.offers(tonight.plan) == []
}

test "a listener names a bad recording once, however often it reads it" {
  tonight = new_night(1h)
  var own = mills_link(tonight)
  play(edit own, [:quiet])
  path: Path = "night/pipes/high/1.inn.recording"
  intact = io.read_text(path)
  io.save(path, each(Text(intact.first_bytes(900)), intact.replace("high", "hugh")))
  for _ in 0..2 {
    expect own.fresh_wish(tonight)?.invitation.session.number == 2
  }

  expect Log.lines.size == 1 and Log.lines[0].contains("is damaged")
}

fn spoiled_sessions(count: Size) -> Past {
  attempts = List.filled_by(count, at => Attempt { number: at + 1, finding: :traffic })
  Past { attempts, highest_number: count }
}

test "earlier nights' setbacks neither demote a pipe nor make it rest" {
  tonight = new_night(1h, spoiled_sessions(5))
  var own = mills_link(tonight)
  _card = cards.post(tonight, "inn")
  expect can_invite(edit own, tonight) and own.fresh_wish(tonight)?.invitation.demotions == 0

  // Tonight's first setback is treated as any first one is.
  play(edit own, [each(Event.spoiled, :unfinished, :lapse)])
  _ = tasks.sleep(990ms)
  expect not can_invite(edit own, tonight)
  _ = tasks.sleep(10ms)
  expect can_invite(edit own, tonight) and own.fresh_wish(tonight)?.invitation.demotions == 0
}

test "a pipe's numbers go on from its highest, even if it has forgotten that session" {
  tonight = new_night(1h, each(spoiled_sessions(5), Past { highest_number: 5 }))
  var own = mills_link(tonight)
  expect own.fresh_wish(tonight)?.invitation.session.number == 6
}

test "a leak that was heard on an earlier night is suspicious from the start" {
  attempts: List<Attempt> = [
    Attempt { number: 1, finding: :leak(Leak { place: 40, strength: 70 }) },
  ]
  tonight = new_night(1h, Past { attempts, highest_number: 1, last_heard: 1 })
  var own = mills_link(tonight)
  expect own.fresh_wish(tonight)?.invitation.is_suspicious == true
  play(edit own, [:leak])
  expect own.fresh_wish(tonight) is none and own.is_settled
}
