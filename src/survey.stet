// How a survey goes on from one night to the next, which is what `plan --after` does.
import error
import io
import ./duty
import ./evidence { Attempt }
import ./history { History }
import ./night { ImpossibleFigure, Night }
import ./past { Past }
import ./plan { Plan, Settings }
import ./town { Name, Pipe, Pipes }

pub type NightCount = Int where it >= 0, "must be 0 or more"

// What the user asks of the next night.
pub data Request { map: Pipes, settings: Settings, keep: NightCount, mended: List<Text> }

pub data NextNight {
  plan: Plan,
  histories: List<History>,    // Of its pipes, before its first session.
  left_behind: List<History>,  // The earlier night's suspect and unconfirmed pipes that it lacks.
}

pub fn open_earlier(folder: Path) -> Night {
  night.open_to_read(folder) catch e { fail error.other("{cant_go_on_from(folder)}: {e}") }
}

// Creates the next night in this folder.
pub fn go_on(earlier: Night, folder: Path, request: Request) -> NextNight {
  // What's saved for each pipe is just what `carry_over_all` gave it, from what was read of the
  // earlier night.
  claim before night.create(_, plan) {
    (last read_histories(source) returned before
        and source.folder.path.display() == earlier.folder.path.display())
      and (last carry_over_all(request.map, before, _) returned histories)
      and plan.pipes.size == histories.size
      and every at, history in histories {
        plan.pipes[at] == history.pipe and plan.past_of(history.pipe.name) == history.past
      }
  }

  // It found none of the earlier night's listeners running, before it read that night or afterward.
  claim before read_histories(_) { found_none_running(earlier) }
  claim before night.create(_, _) {
    after read_histories returned _ { found_none_running(earlier) }
  }

  // It could read every recording that it tried to, so no session is given up that may yet count.
  claim before night.create(_, _) { io.Folder.read never failed }

  // Apart from creating the new night, it only reads, and tries the listeners' locks.
  claim never uses files except [files.read, io.File.lock, night.create]

  refuse_if_inside(folder, earlier)
  refuse_if_off_map(request.mended, request.map)
  night_number = number_after(earlier)

  refuse_if_running(earlier)
  before = read_histories(earlier)
  refuse_if_running(earlier)  // One may have started while a large night was being read.

  forgetting = Forgetting { keep: request.keep, mended: Set.of(request.mended) }
  histories = carry_over_all(request.map, before, forgetting)
  next = plan_for(histories, night_number, request.settings)

  // If the earlier night's number is under 1, its own sessions were heard before night 1.
  if not next.is_intact() {
    fail ImpossibleFigure { name: earlier.folder.path.display() }
  }

  night.create(folder, next)
  NextNight { plan: next, histories, left_behind: leaks_left_behind(request.map, before) }
}

fn cant_go_on_from(earlier: Path) -> LogLine { "can't go on from {earlier.display()}" }

// A night in there would change the earlier one, and be deleted along with it.
fn refuse_if_inside(folder: Path, earlier: Night) {
  if io.is_within(folder, earlier.folder.path) {
    fail error.other("the new night's folder has to be outside {earlier.folder.path.display()}")
  }
}

fn refuse_if_off_map(mended: [Text], map: [Pipe]) {
  unknown = mended.filter(name => not map.any(pipe => pipe.name == name))
  if not unknown.is_empty() {
    fail error.other("mended, but not on the map: {unknown.join(", ")}")
  }
}

fn number_after(earlier: Night) -> Int {
  earlier.plan.night_number.checked_add(1) else fail error.other(
    "{earlier.folder.path.display()} is damaged: no night can have its number"
  )
}

// Even after morning, a listener that was frozen may have a session to save.
fn refuse_if_running(earlier: Night) {
  claim if succeeds { found_none_running(earlier) }

  for name in town.listeners(earlier.plan.pipes) {
    if duty.is_taken(earlier, name) {
      fail error.other("{cant_go_on_from(earlier.folder.path)}: {name} is still listening")
    }
  }
}

spec fn found_none_running(earlier: Night) -> Bool {
  every name in town.listeners(earlier.plan.pipes) {
    any duty.is_taken(asked, who) returned false {
      asked.folder.id == earlier.folder.id and who == name
    }
  }
}

// Unlike a report, this refuses a recording that can't be read, since it might be readable later.
fn read_histories(earlier: Night) -> List<History> {
  earlier.plan.pipes.map(pipe => {
    (history, bad_recordings) = History.read(earlier, pipe)
    for bad in bad_recordings {
      if bad is :unreadable(_, cause) { fail cause }
      bad.warn()
    }

    history
  })
}

fn plan_for(histories: [History], night_number: Int, settings: Settings) -> Plan {
  pipes = histories.map(history => history.pipe)
  pasts = Map.of(histories, history => (history.pipe.name, history.past))
  Plan { ..Plan.starting_now(pipes, settings), night_number, pasts }
}

// Which pipes forget their sessions: those that are mended, and clear ones that were last heard
// more than `keep` nights ago.
data Forgetting { keep: NightCount, mended: Set<Text> }

// Returns each pipe on the map as it stands before the new night's first session.
fn carry_over_all(map: [Pipe], earlier: [History], forgetting: Forgetting) -> List<History> {
  // A pipe goes on from the one with its name and listeners. If there's none, it has no past.
  claim result.size == map.size and every at, pipe in map {
    if any history in earlier { is_same(history.pipe, pipe) } {
      any history in earlier {
        is_same(history.pipe, pipe) and result[at] == carry_over(pipe, history, forgetting)
      }
    } else {
      result[at].pipe == pipe and result[at].attempts.is_empty() and result[at].past == Past {}
    }
  }

  by_identity = Map.of(earlier, history => (identity(history.pipe), history))
  map.map(pipe => match by_identity.get(identity(pipe)) {
    some(history) => carry_over(pipe, history, forgetting)
    none => History { pipe, attempts: [] }
  })
}

// Returns the suspect and unconfirmed pipes that don't carry over.
fn leaks_left_behind(map: [Pipe], earlier: [History]) -> List<History> {
  claim every history in result { earlier.has(history) }
  claim every history in earlier {
    result.has(history)
      == (has_leak(history) and not any pipe in map { is_same(history.pipe, pipe) })
  }

  on_map = Set.of(map.map(pipe => identity(pipe)))
  earlier.filter(
    history => not on_map.has(identity(history.pipe))
      and evidence.standing(history.attempts) is :suspect(_, _) | :unconfirmed(_)
  )
}

// Two nights' maps have the same pipe only if its name and listeners match, in either order.
fn identity(pipe: Pipe) -> (Name, Name, Name) {
  if pipe.from < pipe.to {
    (pipe.name, pipe.from, pipe.to)
  } else {
    (pipe.name, pipe.to, pipe.from)
  }
}

spec fn is_same(one: Pipe, other: Pipe) -> Bool {
  one.name == other.name
    and ((one.from == other.from and one.to == other.to)
      or (one.from == other.to and one.to == other.from))
}

spec fn has_leak(history: History) -> Bool {
  evidence.standing(history.attempts) is :suspect(_, _) | :unconfirmed(_)
}

// It's clear, and by the next night it will have last been heard more than `keep` nights ago.
spec fn falls_due(history: History, keep: Int) -> Bool {
  evidence.standing(history.attempts) is :clear
    and history.past.nights_since_heard(history.attempts) is some(nights)
    and nights >= keep
}

fn carry_over(pipe: Pipe, earlier: History, forgetting: Forgetting) -> History {
  claim result.pipe == Pipe { ..pipe, days_overdue: result.pipe.days_overdue }

  // It keeps every session, unless it's mended or due, and then it keeps none. A flip changes only
  // the end that a leak's place is measured from.
  claim result.attempts == result.past.attempts
  claim if forgetting.mended.has(pipe.name) or falls_due(earlier, forgetting.keep) {
    result.attempts.is_empty()
  } else if pipe.from == earlier.pipe.from {
    result.attempts == earlier.attempts
  } else {
    evidence.are_mirrored(result.attempts, earlier.attempts)
  }

  // However old it is, a leak is never dropped from the report unless its pipe was mended.
  claim if has_leak(earlier) and not forgetting.mended.has(pipe.name) {
    if pipe.from == earlier.pipe.from {
      evidence.standing(result.attempts) == evidence.standing(earlier.attempts)
    } else {
      evidence.standing(result.attempts).mirrors(evidence.standing(earlier.attempts))
    }
  }

  // No number that it has ever used is free again, whatever it has forgotten.
  claim every number: Int {
    if not earlier.past.leaves_free(number) { not result.past.leaves_free(number) }
  }

  claim if earlier.attempts.last() is some(latest) { not result.past.leaves_free(latest.number) }

  // A figure that has changed on the map stands. Otherwise it counts on, from 0 if it's due.
  claim result.past.figure_on_map == pipe.days_overdue
  claim result.pipe.days_overdue
    == if pipe.days_overdue != (earlier.past.figure_on_map else earlier.pipe.days_overdue) {
      pipe.days_overdue
    } else if falls_due(earlier, forgetting.keep) {
      0
    } else {
      min(earlier.pipe.days_overdue + 1, Size.largest())
    }

  last_heard = earlier.past.nights_since_heard(earlier.attempts).map(nights => nights + 1)
  is_due = evidence.standing(earlier.attempts) is :clear
    and last_heard is some(nights)
    and nights > forgetting.keep

  earlier_figure = earlier.past.figure_on_map else earlier.pipe.days_overdue
  days_overdue = if pipe.days_overdue != earlier_figure {
    pipe.days_overdue
  } else if is_due {
    0
  } else {
    earlier.pipe.days_overdue.plus_capped(1)  // No map can give a larger figure than the cap.
  }

  highest_number = earlier.past.highest_with(earlier.attempts)
  past = if is_due or forgetting.mended.has(pipe.name) {
    Past { highest_number, figure_on_map: pipe.days_overdue }
  } else {
    attempts = measured_from(pipe.from, earlier)
    proof evidence.mirroring_keeps_standing(attempts, earlier.attempts)
    Past { attempts, highest_number, last_heard, figure_on_map: pipe.days_overdue }
  }

  History { pipe: Pipe { ..pipe, days_overdue }, attempts: past.attempts, past }
}

// Tonight's sessions will measure places from this listener, so the earlier ones have to as well.
fn measured_from(listener: Name, earlier: History) -> List<Attempt> {
  if listener == earlier.pipe.from { return earlier.attempts }
  earlier.attempts.map(attempt => attempt.flipped())
}
