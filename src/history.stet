// All that's known of one pipe, from which a report is written and a survey goes on.
import ./bad_recording { BadRecording }
import ./evidence { Attempt }
import ./night { Night }
import ./past { Past }
import ./pipe_folder { Sessions }
import ./town { Pipe }

// `attempts` are all the sessions that count, including those in `past`.
pub data History { pipe: Pipe, attempts: List<Attempt>, past: Past = Past {} }

// Also returns what was wrong with any of the pipe's recordings.
pub fn History.read(tonight: Night, pipe: Pipe) -> (History, List<BadRecording>) {
  var folder = tonight.folder_of(pipe)
  Sessions { attempts, bad_recordings } = folder.read_sessions()
  (History { pipe, attempts, past: folder.past }, bad_recordings)
}
