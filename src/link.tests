import clock { FakeClock }
import json
import sim
import system { FakeDisk }
import ./held_file
import ./night
import ./town { Pipe }

with Fs, Disk, FileInfo, FileControl = FakeDisk.new(), Clock = FakeClock.new()

const pipe = Pipe { name: "high", from: "mill", to: "inn", days_overdue: 7 }

// Its sessions last a second. Returns it with mill's view of its one pipe.
fn new_night(length: Duration) -> (Night, Link) {
  sim.set_max_delay(0ms)  // The disk takes no time, so that times are exact.
  plan = Plan { pipes: [pipe], morning: Clock.now() + length, session_length: 1s, seed: 1 }
  night.create("night", plan)
  tonight = night.open("night")
  _ = tonight.go_on_duty("mill")
  own = links_of(tonight, "mill")[0]
  own.folder.create()
  (tonight, own)
}

fn from_inn(starts: Moment) -> Invitation {
  session = Session { pipe: "high", number: 1, starts }
  Invitation { session, is_suspicious: false, days_overdue: 7, row: 0, host: :to }
}

test "an invitation is open from a notice before its session until that starts" {
  (tonight, own) = new_night(1h)
  (ahead, is_offered) = each((501ms, false), (500ms, true), (1ms, true), (0ms, false))
  invitation = from_inn(Clock.now() + ahead)
  _held = own.folder.invite(invitation)
  expect own.offers(tonight.plan) == if is_offered { [invitation] } else { [] }
}

test "neither end will have a session that ends after morning" {
  (length, fits) = each((1500ms, true), (1499ms, false))
  (tonight, link) = new_night(length)
  var own = link
  _card = tonight.post_card("inn")
  expect (own.wish(tonight) is not none) == fits

  _held = own.folder.invite(from_inn(Clock.now() + 500ms))
  expect own.offers(tonight.plan).is_empty() != fits
}

test "a damaged invitation is ignored, and doesn't hide a sound one" {
  (tonight, own) = new_night(1h)
  sound = from_inn(Clock.now() + 500ms)
  damaged = each(
    json.encode(Invitation { ..sound, row: 7 }),
    json.encode(Invitation { ..sound, host: :from }),
    json.encode(Invitation { ..sound, session: Session { ..sound.session, pipe: "low" } }),
    Text(json.encode(sound).first_bytes(40)),
  )

  _damaged = held_file.post("night/pipes/high", "1.inn.0.invitation", damaged)
  _sound = own.folder.invite(sound)
  expect own.offers(tonight.plan) == [sound]
}
