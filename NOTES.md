# Notes

## Rules that must always hold
1. A listener is never in two sessions of one night at once, even if its files are removed while it
   runs.
2. A circle of invitations never leaves everyone waiting, and nor does standing idle.
3. A result counts only when both ends were there for the same session, within README.md's limits.
4. A pipe is called suspect only after two separate sessions agree.
5. A dead listener, a frozen one or a noisy street doesn't keep other pipes from being heard.
   Standing idle never lets one do so.
6. The morning's report lists every pipe once, and never calls a pipe clear that wasn't heard.
   A suspect pipe is listed as disputed exactly when some session disagrees with it.
7. A session counts once, and only in its own night and those that go on from it. Going on loses
   none, even if a row's `from` and `to` flip. So until tonight's first session, a pipe with the same
   name and listeners is in the same section as in the earlier report, with any leak at the same spot
   in the ground, unless it's mended or due.
8. A forgotten session never counts again. A pipe that was mended or fell due is unheard until a
   later session hears it.
9. If `plan` is killed or the power fails, its folder holds either the whole new night, or nothing
   that `run` or `report` accepts.

## Other rules

### Judging a pipe
- A session hears a leak if its strongest place has a strength of 30, or its two strongest add up to
  50, as when a leak and a tap mask each other.
- A disputed pipe is still suspect, so it gets no more sessions.
- Two taps that happen to run at the same place make a watertight pipe suspect, as they would in a
  street.
- A suspect pipe's strength and place are the averages of the two sessions that agreed, rounded down.
  Places are measured from tonight's `from` before they're compared or averaged, so 61% and 62% are
  reported as 61%, and as 38% once the row has flipped. Pipes that tie keep the map's order.
- The same map and seed give the same readings for a pipe's session of a given number.

### Taking turns
- A setback is a session that was spoiled or unfinished, or an invitation that lapsed. A pipe rests
  for one session's length for each of tonight's setbacks in a row. After two or more, it also goes
  behind every pipe that has had fewer, even if it's suspicious. Only morning limits its repeats.
- While a pipe is the most urgent at both of its ends, each end starts at most one other session
  before each of that pipe's. A pipe doesn't count as urgent while it rests, or while its other end
  is missing, dead or frozen.
- A listener that's standing idle gives up once its neighbor is a notice late. It doesn't wait at all
  if their session wouldn't fit before morning.
- After a session, a listener gives the other end up to half a notice to save, and then chooses
  its next pipe.
- A listener leaves when all its pipes are suspect or clear, or when no more sessions fit before
  morning. Until then it waits for a missing neighbor.
- A pipe that has had a session with the largest possible number gets no more sessions, on later
  nights too, even if it's mended. Unless it's suspect or clear, its listeners stay until morning.

### Pauses, restarts and the clock
- Only the part of a pause that's within a session counts against it. Coming late is a pause, and so
  is waiting for a processor, so a machine that's overloaded needs a longer `--session`.
- A restarted listener first sits out a notice and a session, or leaves at once if no session would
  fit after that. It doesn't sit out if its card is gone, as it may be after a power cut. It always
  keeps clear of the sessions that it agreed to before.
- Session times and morning are by the wall clock. Setting it by a quarter of a session or more loses
  the sessions under way. If it's set back, a guest ignores invitations that are more than a notice
  ahead, and a listener stays idle through any times that it has already spent in sessions.
- Once a listener has found a pipe suspect or clear, a power cut doesn't undo that.

### Damaged files
- A session's recordings are read only once there's one from each end, so one that's alone is never
  named and doesn't stop `plan`. A recording is damaged if it can't be decoded, or names the wrong
  session or end. There's no checksum, so a changed reading goes unnoticed. Each process names a bad
  recording once, and a listener carries on even if one is in the way of its own. The session counts
  once the file is put right, but not in a night that has already gone on without it.
- An invitation that can't be decoded, or names the wrong pipe or end, is ignored and lapses.
- A plan is damaged if it has a strength outside 0 to 100, or a pipe last heard before night 1. A
  command that refuses it changes nothing.

### Commands and folders
- A name is 1 to 200 ASCII letters, digits, `-` or `_`, and doesn't begin with `-`.
- `--session` can't be under 100ms.
- `run` doesn't restart a listener. If one fails, or is still there 10 seconds after morning and is
  killed, it prints the report and exits with 1. That includes one that was in a long session when
  the clock was set past morning. Its listeners die with it, and running it again carries on the
  same night.
- If some listeners are already running, `run` starts the others first, and gives those up to a second
  to die. One that's still there then has its second copy refused, which counts as a failure.
- The night's folder has to be on a local disk, and its listeners run as one user. No link inside it
  is followed.
- Even a `touch` of plan.json counts as replacing the night, for any command that's using it.
- `run` tells its listeners which night it opened, by the variable `PAIRS_NIGHT_ID`.

### From one night to the next
- Only the night just before is compared with the map. A pipe that was off the map for a night is
  new, and its sessions are numbered from 1.
- A pipe that carries over never uses a session number again, even that of a session that was
  unfinished or forgotten. A file in tonight's folder with such a number is ignored.
- A figure for days overdue has changed if it differs from the one on the earlier night's map,
  whatever the count had reached. The count stops at the largest figure that a map can give.
- Mending a pipe doesn't change its days overdue. A mended pipe that's also due is 0 days overdue, like
  any that's due. Mending a new pipe does nothing.
- A pipe that's left behind is named even if it's mended, with its ends in the earlier map's order.
- A listener that's sitting out after a restart is still running. One that starts just as `plan` looks
  at it waits for that look to end, and isn't refused.
