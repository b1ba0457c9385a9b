// What all the listeners of one night have to agree on. It's saved once, and never changes.
import json { Json }
import time
import ./town { Pipes }

pub type SessionLength = time.Milliseconds
  where it >= 100ms, "must be at least 100ms, to leave neighbors time to answer"

pub data Plan { pipes: Pipes, morning: Moment, session_length: SessionLength, seed: Int }

pub Plan is Json { is_saved = true }
