// The sessions that a listener has promised to attend. An invitation is a promise too, since the
// guest can accept it at any moment.
import ./evidence { Session }

pub type Diary { pub readonly session_length: Duration, pub readonly booked: List<Session> = [] }
  // Of any two sessions, one has ended by the time that the other starts.
  claim every later in 0..@booked.size {
    every earlier in 0..later {
      @booked[earlier].starts + @session_length <= @booked[later].starts
        or @booked[later].starts + @session_length <= @booked[earlier].starts
    }
  }

pub fn Diary.new(session_length: Duration) -> Diary { Diary { session_length } }

pub fn Diary.has_room_for(self, session: Session) -> Bool {
  @booked.all(other => {
    other.starts + @session_length <= session.starts
      or session.starts + @session_length <= other.starts
  })
}

// Returns false if the session would overlap another.
pub fn Diary.book(edit self, session: Session) -> Bool {
  claim result == (old self).has_room_for(session)
  claim @booked == if result { old @booked + [session] } else { old @booked }
  claim @session_length == old @session_length

  if not @has_room_for(session) { return false }
  @booked.push(session)
  true
}

// Cancels the latest booking, which has to be this session.
pub fn Diary.cancel(edit self, session: Session) {
  require @booked.last() == session
  claim @booked + [session] == old @booked
  claim @session_length == old @session_length

  _ = @booked.pop()
}
