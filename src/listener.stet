// One listener's night. It invites the neighbor whose pipe is the most urgent, of those that will
// be free in time or are worth waiting for, unless a better invitation is waiting for it. It
// records each session that comes about, and never waits for a lock.
import system
import tasks
import ./agenda { Agenda, Wait, Wish }
import ./cards { Card }
import ./diary { Diary }
import ./duty
import ./evidence { Recording }
import ./held_file { HeldFile }
import ./invitations { Invitation }
import ./link { Link }
import ./microphone
import ./night { Night }
import ./pipe_folder { Obstructed, PipeFolder }
import ./plan { Plan }
import ./sound
import ./town { Name }

type Listener {
  tonight: read Night,
  name: Name,
  links: List<Link>,
  diary: Diary,
  card_file: HeldFile,
  shown: Card = :free,
}
  claim every own in @links { own.belongs_to(@name, @tonight.plan) }
  claim link.has_every_pipe(@links, @name, @tonight.plan)

pub data NotOnMap { name: Name }

NotOnMap is Shown {
  fn text(self) -> LogLine { "no pipe on the map ends at {@name}" }
}

// Returns when all of the listener's pipes are settled, or no more sessions fit before morning.
pub fn run(tonight: Night, name: Name) {
  // It invites or accepts only for a session that it has just found room for in its diary.
  claim before PipeFolder.invite(_, invitation) {
    last Diary.book(_, session) returned true and session == invitation.session
  }

  claim before PipeFolder.accept(_, invitation) {
    last Diary.book(_, session) returned true and session == invitation.session
  }

  // It takes a session out of its diary only once nobody can be counting on it.
  claim before Diary.cancel(_, session) {
    (last PipeFolder.withdraw(_, sent) returned true and sent.session == session)
      or (last PipeFolder.accept(_, offer) returned false and offer.session == session)
  }

  // It listens only to a session that was agreed.
  claim before microphone.listen_through(starts, _) {
    (last PipeFolder.withdraw(_, sent) returned false and sent.session.starts == starts)
      or (last PipeFolder.accept(_, offer) returned true and offer.session.starts == starts)
  }

  // It keeps one diary all night.
  claim Diary.new.calls.size <= 1

  // Its diary and its microphone both take a session to be as long as the plan says.
  claim before Diary.new(length) { length == tonight.plan.session_length }
  claim before microphone.listen_through(_, length) { length == tonight.plan.session_length }

  // It saves a recording only of a session that it listened to from start to end.
  claim before PipeFolder.save(_, recording) {
    last microphone.listen_through(starts, _) returned true and starts == recording.session.starts
  }

  // The recording names the very session that was agreed, so one session can't be saved as two.
  claim before PipeFolder.save(_, recording) {
    (last PipeFolder.withdraw(_, sent) returned false and sent.session == recording.session)
      or (last PipeFolder.accept(_, offer) returned true and offer.session == recording.session)
  }

  // It holds that session's own readings, so two sessions can't agree by sharing them.
  claim before PipeFolder.save(folder, recording) {
    last sound.make_up(pipe, end, _, number) returned samples
      and (pipe, end, number) == (folder.pipe, recording.end, recording.session.number)
      and samples == recording.samples
  }

  // It saves only its own end's recording, so a session's two recordings take two listeners.
  claim before PipeFolder.save(folder, recording) {
    folder.pipe.listener_at(recording.end) == name and folder.pipe.name == recording.session.pipe
  }

  // It posts its card only once it's on duty and has sat out any earlier run. It promises nothing
  // until then, so a run that promised anything has left a card for the next one to find.
  claim before cards.post(_, posted, _) { posted == name and has_sat_out(tonight.plan, name) }

  // Its card says that it's in a session only for one that was agreed, and gives that session's
  // end.
  claim before cards.post(_, _, card) {
    if card is :in_session(until, _) {
      length = tonight.plan.session_length
      (last PipeFolder.withdraw(_, sent) returned false and until == sent.session.starts + length)
        or (last PipeFolder.accept(_, offer) returned true
          and until == offer.session.starts + length)
    }
  }

  claim before cards.exists(_, _) { duty.begin returned _ }
  claim before Diary.book(_, _) { cards.post returned _ }

  // No session that it promises ends after morning, or after the sit-out of a later run would.
  claim before Diary.book(_, session) { link.is_timely(session, tonight.plan) }

  // Each invitation is from its own end of one of its pipes, and goes into that pipe's folder.
  claim before PipeFolder.invite(folder, sent) {
    invitations.is_sent_by(sent, name, tonight.plan.pipes) and folder.pipe.name == sent.session.pipe
  }

  claim before PipeFolder.accept(folder, offer) { folder.pipe.name == offer.session.pipe }

  // All of its negotiating is done in turns, which have claims of their own.
  claim never uses PipeFolder.invite except [Listener.take_turn]
  claim never uses PipeFolder.accept except [Listener.take_turn]
  claim never uses PipeFolder.withdraw except [Listener.take_turn]
  claim never uses Listener.pause except [Listener.take_turn]

  links = link.links_of(tonight, name)
  if links.is_empty() { fail NotOnMap { name } }
  _duty = duty.begin(tonight, name)
  for own in links { own.folder.create() }

  // An earlier run may have died with an invitation out or a session under way, and its partner
  // may still be recording. Whatever it promised is over after this long.
  if cards.exists(tonight, name) {
    sit_out = tonight.plan.notice() + tonight.plan.session_length
    if not tonight.plan.has_time_for(Clock.now() + sit_out) { return }
    if not sleep_through(sit_out) { return }
  }

  // If the clock has been set back, a session that was agreed can outlast the sit-out.
  var diary = Diary.new(tonight.plan.session_length)
  for own in links {
    for session in own.folder.agreed_sessions() { diary.recall(session) }
  }

  card_file = cards.post(tonight, name)
  var listener = Listener { tonight, name, links, diary, card_file }
  while listener.has_work() {
    cards.check_in_place(tonight, name, listener.card_file)
    listener.take_turn()
  }
}

// Either no earlier run left a card, or this one has slept for a notice and a session.
spec fn has_sat_out(plan: Plan, name: Name) -> Bool {
  duty.begin(_, name) returned _
    and (last cards.exists(_, name) returned false
      or any sleep_through(time) returned true { time >= plan.notice() + plan.session_length })
}

fn sleep_through(time: Duration) -> Bool {
  claim if result { last Timer.sleep(slept) returned :woke and slept == time }

  Timer.sleep(time) is :woke
}

fn Listener.has_work(self) -> Bool {
  @tonight.plan.has_time_for(Clock.now()) and not @links.all(own => own.is_settled)
}

fn Listener.take_turn(edit self) {
  // It picks from the offers that it has just read, and reads them again after every pause.
  claim before invitations.pick(_, offers) {
    (last Listener.offers returned seen and seen == offers)
      and after Listener.pause returned _ { Listener.offers called }
  }

  // Each wish is made from the news that its own link has just caught up on.
  claim before Link.wish(own, news, _) {
    last Link.catch_up(caught_up, _) returned some(latest)
      and latest == news
      and caught_up.row == own.row
  }

  // Its agenda is drawn up once, from what its links have just told it.
  claim before agenda.draw_up(wishes) {
    not agenda.draw_up called and not Listener.pause called and every wish in wishes {
      any Link.wish returned some(told) { told == wish }
    }
  }

  // It accepts only the offer that was picked, and invites only if its own beat every offer.
  claim before PipeFolder.accept(_, offer) {
    last invitations.pick returned picked and picked == offer
  }

  claim before PipeFolder.invite(_, sent) {
    not PipeFolder.invite called and last invitations.pick(own, _) returned none and own == sent
  }

  // `run` claims this too, and its proof needs it here.
  claim before PipeFolder.accept(folder, offer) { folder.pipe.name == offer.session.pipe }

  // It pauses only if there's nothing to pick over what it has out or is standing idle for, or no
  // room for what was picked.
  claim before Listener.pause(_) {
    (after Listener.pause returned _ { invitations.pick called })
      and (last Diary.book returned false or is_right_to_wait())
  }

  // It keeps its invitation out until a better one is picked, the guest is taken, or it lapses.
  claim before PipeFolder.withdraw(_, sent) {
    (last invitations.pick(own, _) returned some(_) and own == sent)
      or last cards.could_accept returned false
      or Link.note_lapse called
  }

  // Whenever an offer is picked, it tries to accept that, or takes its own invitation back.
  claim if succeeds {
    after invitations.pick returned some(_) {
      PipeFolder.accept called or PipeFolder.withdraw called or Diary.book returned false
    }
  }

  // No invitation is left out for the next turn, so a listener never has two out.
  claim if succeeds {
    after PipeFolder.invite(_, sent) returned _ { PipeFolder.withdraw(_, sent) returned _ }
  }

  var wishes = List<Wish>()
  for edit own in @links {
    invariant every wish in wishes { link.is_timely(wish.invitation.session, @tonight.plan) }
    invariant every wish in wishes {
      invitations.is_sent_by(wish.invitation, @name, @tonight.plan.pipes)
    }

    news = own.catch_up(@tonight) else continue
    if own.wish(news, @tonight.plan) is some(wish)
        and @diary.has_room_for(wish.invitation.session) {
      wishes.push(wish)
    }
  }

  Agenda { choices, wait, next_rows } = agenda.draw_up(wishes)

  offers = @offers()
  favorite = invitations.best(choices.filter(own => not offers.any(offer => offer.replaces(own))))
  if invitations.pick(favorite, offers) is some(offer) {
    @join(offer, next_rows)
  } else if wait is some(Wait { row, until }) and favorite?.row == row {
    @show(:standing_idle(until, next_rows))
    @pause()
  } else {
    @show(:free)
    if favorite is some(invitation) { @host(invitation, next_rows) } else { @pause() }
  }
}

spec fn is_right_to_wait() -> Bool {
  last invitations.pick(own, _) returned none and match own {
    some(mine) => (PipeFolder.invite(_, mine) returned _ and not PipeFolder.withdraw called)
      or (not PipeFolder.invite called and is_waited_for(mine))
    none => not PipeFolder.invite called
  }
}

spec fn is_waited_for(invitation: Invitation) -> Bool {
  last agenda.draw_up returned drawn and drawn.wait is some(wait) and wait.row == invitation.row
}

spec fn is_on_map(offer: Invitation, plan: Plan) -> Bool {
  plan.pipes.get(offer.row) is some(pipe) and pipe.name == offer.session.pipe
}

fn Listener.offers(self) -> List<Invitation> {
  claim if succeeds {
    every offer in result {
      link.is_timely(offer.session, @tonight.plan) and is_on_map(offer, @tonight.plan)
    }
  }

  // It overlooks none of its pipes.
  claim if succeeds {
    every own in @links {
      any Link.offers(asked, _) returned found {
        asked.row == own.row and every offer in found { result.has(offer) }
      }
    }
  }

  var offers = List<Invitation>()
  for own in @links { offers.append(own.offers(@tonight.plan)) }

  offers
}

fn Listener.pause(self) { _ = tasks.sleep(@tonight.plan.poll_interval()) }

fn Listener.show(edit self, card: Card) {
  if card == @shown { return }
  @card_file = cards.post(@tonight, @name, card)
  @shown = card
}

fn Listener.link_for(self, invitation: Invitation) -> edit Link {
  @links.first_where(own => own.row == invitation.row)
    else panic("an invitation is for one of the listener's own pipes")
}

fn Listener.join(edit self, offer: Invitation, next_rows: [Size]) {
  if not @diary.book(offer.session) { return @pause() }
  if @link_for(offer).folder.accept(offer) {
    @attend(offer, next_rows)
  } else {
    @diary.cancel(offer.session)
  }
}

fn Listener.host(edit self, invitation: Invitation, next_rows: [Size]) {
  if not @diary.book(invitation.session) { panic("a wish is only made if there's room for it") }
  _held = @link_for(invitation).folder.invite(invitation)
  @wait_for_answer(invitation)

  // Whatever ended the wait, the guest may have accepted since. Only the withdrawal can tell.
  if @link_for(invitation).folder.withdraw(invitation) {
    @diary.cancel(invitation.session)
  } else {
    @attend(invitation, next_rows)
  }
}

// Waits until the guest stops being free, which it does when it joins this session or another, or
// until a better invitation arrives or this one lapses.
fn Listener.wait_for_answer(edit self, invitation: Invitation) {
  guest = copy @link_for(invitation).neighbor()
  deadline = Clock.monotonic() + @tonight.plan.notice()
  while cards.could_accept(@tonight, guest, invitation)
      and invitations.pick(invitation, @offers()) is none {
    if Clock.monotonic() >= deadline {
      return @link_for(invitation).note_lapse(invitation.session.number)
    }

    @pause()
  }
}

fn Listener.attend(edit self, invitation: Invitation, next_rows: [Size]) {
  ends = invitation.session.starts + @tonight.plan.session_length
  @show(:in_session(ends, next_rows))
  (own, session, plan) = (@link_for(invitation), invitation.session, @tonight.plan)
  about = "session {session.number} of {session.pipe} with {own.neighbor()}"
  if microphone.listen_through(session.starts, plan.session_length) {
    samples = sound.make_up(own.folder.pipe, own.end, plan.seed, session.number)
    {
      own.folder.save(Recording { session, end: own.end, samples })
      @say("recorded {about}")
    } catch Obstructed(obstacle) {
      @say("couldn't save {about}: {obstacle.cause}")
    }
  } else {
    @say("missed part of {about}")
  }

  @link_for(invitation).note_session()
  @show(:free)
  @wait_for_partner(@link_for(invitation).neighbor(), ends)
}

// Gives the other end a moment to save, since what the session heard decides which pipe is next.
// It's brief, and looks often, so that invitations that came during the session are still open.
fn Listener.wait_for_partner(self, partner: Name, ends: Moment) {
  notice = @tonight.plan.notice()
  deadline = Clock.monotonic() + notice / 2
  while cards.read(@tonight, partner, ends) is some(:in_session(until, _)) and until == ends {
    if Clock.monotonic() >= deadline { return }
    _ = tasks.sleep(notice / 64)
  }
}

fn Listener.say(self, news: Str) { Log.line(system.unquoted_line("{@name}: {news}")) }
