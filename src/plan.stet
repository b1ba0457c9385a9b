// What all the listeners of one night have to agree on. It's saved once, and never changes.
import json { Json }
import time
import ./past { Past }
import ./town { Name, Pipes }

const shortest_session = 100ms

pub type SessionLength = Duration
  where it >= shortest_session, "must be at least 100ms, to leave neighbors time to answer"

pub data Plan {
  pipes: Pipes,
  morning: Moment,
  session_length: time.Milliseconds,
  seed: Int,
  night_number: Int = 1,
  pasts: Map<Name, Past> = Map(),
} where session_length >= shortest_session

pub Plan is Json { is_saved = true }

// What's chosen anew for each night.
pub data Settings { night_length: Duration, session_length: SessionLength, seed: Int }

// It's a first night, in which no pipe has a past.
pub fn Plan.starting_now(pipes: Pipes, settings: Settings) -> Plan {
  morning = Clock.now() + settings.night_length
  Plan { pipes, morning, session_length: settings.session_length, seed: settings.seed }
}

// Whether all of its figures are possible, as they are unless it was damaged after it was saved.
pub fn Plan.is_intact(self) -> Bool { @pasts.all((_, past) => past.is_intact(@night_number)) }

// A new pipe has an empty one.
pub fn Plan.past_of(self, pipe: Name) -> Past { @pasts.get(pipe) else Past {} }

// How long before its session an invitation goes out. It lapses when the session would start.
pub fn Plan.notice(self) -> Duration {
  claim result == if @session_length < 4s { @session_length / 2 } else { 2s }

  min(@session_length / 2, 2s)
}

// How often a listener looks at its neighbors' files. It polls, because Linux doesn't announce that
// a lock was released, and gives a user too few inotify instances for a town's listeners.
pub fn Plan.poll_interval(self) -> Duration { @notice() / 8 }

pub fn Plan.has_time_for(self, starts: Moment) -> Bool { starts + @session_length <= @morning }
