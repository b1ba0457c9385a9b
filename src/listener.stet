// One listener's night. It invites the neighbor whose pipe is the most urgent, of those that will
// be free in time or are worth waiting for, unless a better invitation is waiting for it. It
// records each session that comes about, and never waits for a lock.
import system
import tasks
import ./agenda { Agenda, Wait, Wish }
import ./cards { Card }
import ./diary { Diary }
import ./duty
import ./evidence { Recording, Session }
import ./held_file { HeldFile }
import ./invitations { Invitation }
import ./link { Link }
import ./microphone
import ./night { Night }
import ./pipe_folder { Obstructed, PipeFolder }
import ./plan { Plan }
import ./sound
import ./town { Name, Pipe }

type Listener {
  tonight: read Night,
  name: Name,
  links: List<Link>,
  diary: Diary,
  card_file: HeldFile,
  shown: Card = :free,
}
  claim every own in @links { own.belongs_to(@name, @tonight.plan) }
  claim link.has_every_pipe(@links, @name, @tonight.plan)

pub data NotOnMap { name: Name }

NotOnMap is Shown {
  fn text(self) -> LogLine { "no pipe on the map ends at {@name}" }
}

// Returns when all of the listener's pipes are settled, or no more sessions fit before morning.
pub fn run(tonight: Night, name: Name) {
  // One session at a time: whatever it promises is in its one diary, until it falls through.
  claim Diary.new.calls.size <= 1
  claim before Diary.new(length) { length == tonight.plan.session_length }
  claim before PipeFolder.invite(_, sent) { may_promise(sent.session, tonight.plan) }
  claim before PipeFolder.accept(_, offer) { may_promise(offer.session, tonight.plan) }
  claim before Diary.cancel(_, session) { fell_through(session) }

  // Restarts: it looks for an earlier run's card once it's on duty, and sits that run out.
  claim before cards.exists(_, _) { duty.begin returned _ }
  claim before cards.post(_, posted, _) { posted == name and has_sat_out(tonight.plan, name) }

  // Invitations: it sends them from its own ends, uses each pipe's own folder, and negotiates only
  // in turns, which have claims of their own.
  claim before PipeFolder.invite(_, sent) { invitations.is_sent_by(sent, name, tonight.plan.pipes) }
  claim before PipeFolder.invite(folder, sent) { folder.pipe.name == sent.session.pipe }
  claim before PipeFolder.accept(folder, offer) { folder.pipe.name == offer.session.pipe }
  claim never uses PipeFolder.invite except [Listener.take_turn]
  claim never uses PipeFolder.accept except [Listener.take_turn]
  claim never uses PipeFolder.withdraw except [Listener.take_turn]
  claim never uses Listener.pause except [Listener.take_turn]

  // Sessions: its card and its microphone keep to the times of one that was agreed.
  claim before cards.post(_, _, card) {
    if card is :in_session(until, _) {
      any session: Session {
        was_agreed(session) and until == session.starts + tonight.plan.session_length
      }
    }
  }

  claim before microphone.listen_through(starts, length) {
    (any session: Session { was_agreed(session) and starts == session.starts })
      and length == tonight.plan.session_length
  }

  // Recordings: each is what its own end heard, all through the very session that was agreed.
  claim before PipeFolder.save(_, recording) { was_agreed(recording.session) }
  claim before PipeFolder.save(_, recording) { was_heard_through(recording.session) }
  claim before PipeFolder.save(folder, recording) { has_own_readings(recording, folder.pipe) }
  claim before PipeFolder.save(folder, recording) { is_own_end(recording, folder.pipe, name) }

  links = link.links_of(tonight, name)
  if links.is_empty() { fail NotOnMap { name } }
  _duty = duty.begin(tonight, name)
  for own in links { own.folder.create() }

  if cards.exists(tonight, name) and not sit_out(tonight.plan) { return }

  diary = diary_of_earlier_runs(links, tonight.plan)
  card_file = cards.post(tonight, name)
  var listener = Listener { tonight, name, links, diary, card_file }
  while listener.has_work() {
    cards.check_in_place(tonight, name, listener.card_file)
    listener.take_turn()
  }
}

// It has just found room for the session, which ends by morning, and before a later run's sit-out
// would. It has also posted its card, so a run that promised anything leaves one for the next.
spec fn may_promise(session: Session, plan: Plan) -> Bool {
  (last Diary.book(_, booked) returned true and booked == session)
    and link.is_timely(session, plan)
    and cards.post returned _
}

// Nobody can be counting on it: this listener withdrew in time, or accepted too late.
spec fn fell_through(session: Session) -> Bool {
  (last PipeFolder.withdraw(_, sent) returned true and sent.session == session)
    or (last PipeFolder.accept(_, offer) returned false and offer.session == session)
}

// Both ends are counting on it: this listener was too late to withdraw it, or accepted it in time.
spec fn was_agreed(session: Session) -> Bool {
  (last PipeFolder.withdraw(_, sent) returned false and sent.session == session)
    or (last PipeFolder.accept(_, offer) returned true and offer.session == session)
}

// Either no earlier run left a card, or this one has slept for a notice and a session.
spec fn has_sat_out(plan: Plan, name: Name) -> Bool {
  duty.begin(_, name) returned _
    and (last cards.exists(_, name) returned false
      or any sleep_through(time) returned true { time >= plan.notice() + plan.session_length })
}

spec fn was_heard_through(session: Session) -> Bool {
  last microphone.listen_through(starts, _) returned true and starts == session.starts
}

// Two sessions can't agree by sharing their readings.
spec fn has_own_readings(recording: Recording, pipe: Pipe) -> Bool {
  last sound.make_up(heard, end, _, number) returned samples
    and (heard, end, number) == (pipe, recording.end, recording.session.number)
    and samples == recording.samples
}

// A session's two recordings take two listeners.
spec fn is_own_end(recording: Recording, pipe: Pipe, name: Name) -> Bool {
  pipe.listener_at(recording.end) == name and pipe.name == recording.session.pipe
}

// An earlier run may have died with an invitation out or a session under way, and its partner may
// still be recording. This waits until whatever it promised is over, and returns whether to go on.
fn sit_out(plan: Plan) -> Bool {
  time = plan.notice() + plan.session_length
  plan.has_time_for(Clock.now() + time) and sleep_through(time)
}

fn sleep_through(time: Duration) -> Bool {
  claim if result { last Timer.sleep(slept) returned :woke and slept == time }

  Timer.sleep(time) is :woke
}

// If the clock has been set back, a session that was agreed can outlast the sit-out.
fn diary_of_earlier_runs(links: [Link], plan: Plan) -> Diary {
  var diary = Diary.new(plan.session_length)
  for own in links {
    for session in own.folder.agreed_sessions() { _ = diary.book(session) }
  }

  diary
}

fn Listener.has_work(self) -> Bool {
  @tonight.plan.has_time_for(Clock.now()) and not @links.all(own => own.is_settled)
}

fn Listener.take_turn(edit self) {
  // It picks from the offers that it has just read, and reads them again after every pause.
  claim before invitations.pick(_, offers) {
    (last Listener.offers returned seen and seen == offers)
      and after Listener.pause returned _ { Listener.offers called }
  }

  // Each wish is made from the news that its own link has just caught up on.
  claim before Link.wish(own, news, _) {
    last Link.catch_up(caught_up, _) returned some(latest)
      and latest == news
      and caught_up.row == own.row
  }

  // Its agenda is drawn up once, from what its links have just told it.
  claim before agenda.draw_up(wishes) {
    not agenda.draw_up called and not Listener.pause called and every wish in wishes {
      any Link.wish returned some(told) { told == wish }
    }
  }

  // It accepts only the offer that was picked, and invites only if its own beat every offer.
  claim before PipeFolder.accept(_, offer) {
    last invitations.pick returned picked and picked == offer
  }

  claim before PipeFolder.invite(_, sent) {
    not PipeFolder.invite called and last invitations.pick(own, _) returned none and own == sent
  }

  // `run` claims this too, and its proof needs it here.
  claim before PipeFolder.accept(folder, offer) { folder.pipe.name == offer.session.pipe }

  // It pauses only if there's nothing to pick over what it has out or is standing idle for, or no
  // room for what was picked.
  claim before Listener.pause(_) {
    (after Listener.pause returned _ { invitations.pick called })
      and (last Diary.book returned false or is_right_to_wait())
  }

  // It keeps its invitation out until a better one is picked, the guest is taken, or it lapses.
  claim before PipeFolder.withdraw(_, sent) {
    (last invitations.pick(own, _) returned some(_) and own == sent)
      or last cards.could_accept returned false
      or Link.note_lapse called
  }

  // Whenever an offer is picked, it tries to accept that, or takes its own invitation back.
  claim if succeeds {
    after invitations.pick returned some(_) {
      PipeFolder.accept called or PipeFolder.withdraw called or Diary.book returned false
    }
  }

  // No invitation is left out for the next turn, so a listener never has two out.
  claim if succeeds {
    after PipeFolder.invite(_, sent) returned _ { PipeFolder.withdraw(_, sent) returned _ }
  }

  var wishes = List<Wish>()
  for edit own in @links {
    invariant every wish in wishes { link.is_timely(wish.invitation.session, @tonight.plan) }
    invariant every wish in wishes {
      invitations.is_sent_by(wish.invitation, @name, @tonight.plan.pipes)
    }

    news = own.catch_up(@tonight) else continue
    if own.wish(news, @tonight.plan) is some(wish)
        and @diary.has_room_for(wish.invitation.session) {
      wishes.push(wish)
    }
  }

  Agenda { choices, wait, next_rows } = agenda.draw_up(wishes)

  offers = @offers()
  favorite = invitations.best(choices.filter(own => not offers.any(offer => offer.replaces(own))))
  if invitations.pick(favorite, offers) is some(offer) {
    @join(offer, next_rows)
  } else if wait is some(Wait { row, until }) and favorite?.row == row {
    @show(:standing_idle(until, next_rows))
    @pause()
  } else {
    @show(:free)
    if favorite is some(invitation) { @host(invitation, next_rows) } else { @pause() }
  }
}

spec fn is_right_to_wait() -> Bool {
  last invitations.pick(own, _) returned none and match own {
    some(mine) => (PipeFolder.invite(_, mine) returned _ and not PipeFolder.withdraw called)
      or (not PipeFolder.invite called and is_waited_for(mine))
    none => not PipeFolder.invite called
  }
}

spec fn is_waited_for(invitation: Invitation) -> Bool {
  last agenda.draw_up returned drawn and drawn.wait is some(wait) and wait.row == invitation.row
}

spec fn is_on_map(offer: Invitation, plan: Plan) -> Bool {
  plan.pipes.get(offer.row) is some(pipe) and pipe.name == offer.session.pipe
}

fn Listener.offers(self) -> List<Invitation> {
  claim if succeeds {
    every offer in result {
      link.is_timely(offer.session, @tonight.plan) and is_on_map(offer, @tonight.plan)
    }
  }

  // It overlooks none of its pipes.
  claim if succeeds {
    every own in @links {
      any Link.offers(asked, _) returned found {
        asked.row == own.row and every offer in found { result.has(offer) }
      }
    }
  }

  var offers = List<Invitation>()
  for own in @links { offers.append(own.offers(@tonight.plan)) }

  offers
}

fn Listener.pause(self) { _ = tasks.sleep(@tonight.plan.poll_interval()) }

fn Listener.show(edit self, card: Card) {
  if card == @shown { return }
  @card_file = cards.post(@tonight, @name, card)
  @shown = card
}

fn Listener.link_for(self, invitation: Invitation) -> edit Link {
  @links.first_where(own => own.row == invitation.row)
    else panic("an invitation is for one of the listener's own pipes")
}

fn Listener.join(edit self, offer: Invitation, next_rows: [Size]) {
  if not @diary.book(offer.session) { return @pause() }
  if @link_for(offer).folder.accept(offer) {
    @attend(offer, next_rows)
  } else {
    @diary.cancel(offer.session)
  }
}

fn Listener.host(edit self, invitation: Invitation, next_rows: [Size]) {
  if not @diary.book(invitation.session) { panic("a wish is only made if there's room for it") }
  _held = @link_for(invitation).folder.invite(invitation)
  @wait_for_answer(invitation)

  // Whatever ended the wait, the guest may have accepted since. Only the withdrawal can tell.
  if @link_for(invitation).folder.withdraw(invitation) {
    @diary.cancel(invitation.session)
  } else {
    @attend(invitation, next_rows)
  }
}

// Waits until the guest stops being free, which it does when it joins this session or another, or
// until a better invitation arrives or this one lapses.
fn Listener.wait_for_answer(edit self, invitation: Invitation) {
  guest = copy @link_for(invitation).neighbor()
  deadline = Clock.monotonic() + @tonight.plan.notice()
  while cards.could_accept(@tonight, guest, invitation)
      and invitations.pick(invitation, @offers()) is none {
    if Clock.monotonic() >= deadline {
      return @link_for(invitation).note_lapse(invitation.session.number)
    }

    @pause()
  }
}

fn Listener.attend(edit self, invitation: Invitation, next_rows: [Size]) {
  ends = invitation.session.starts + @tonight.plan.session_length
  @show(:in_session(ends, next_rows))
  (own, session, plan) = (@link_for(invitation), invitation.session, @tonight.plan)
  about = "session {session.number} of {session.pipe} with {own.neighbor()}"
  if microphone.listen_through(session.starts, plan.session_length) {
    samples = sound.make_up(own.folder.pipe, own.end, plan.seed, session.number)
    {
      own.folder.save(Recording { session, end: own.end, samples })
      @say("recorded {about}")
    } catch Obstructed(obstacle) {
      @say("couldn't save {about}: {obstacle.cause}")
    }
  } else {
    @say("missed part of {about}")
  }

  @link_for(invitation).note_session()
  @show(:free)
  @wait_for_partner(@link_for(invitation).neighbor(), ends)
}

// Gives the other end a moment to save, since what the session heard decides which pipe is next.
// It's brief, and looks often, so that invitations that came during the session are still open.
fn Listener.wait_for_partner(self, partner: Name, ends: Moment) {
  notice = @tonight.plan.notice()
  deadline = Clock.monotonic() + notice / 2
  while cards.read(@tonight, partner, ends) is some(:in_session(until, _)) and until == ends {
    if Clock.monotonic() >= deadline { return }
    _ = tasks.sleep(notice / 64)
  }
}

fn Listener.say(self, news: Str) { Log.line(system.unquoted_line("{@name}: {news}")) }
