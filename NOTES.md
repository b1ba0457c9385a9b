# Notes

## Rules that must always hold
1. A listener is never in two sessions of one night at once, even if its files are removed while it
   runs.
2. A circle of invitations never leaves everyone waiting, and nor does standing idle.
3. A result counts only when both ends were there for the same session, within README.md's limits.
4. A pipe is called suspect only after two separate sessions agree.
5. A dead listener, a frozen one or a noisy street doesn't keep other pipes from being heard.
   Standing idle never lets one do so.
6. The morning's report lists every pipe once, and never calls a pipe clear that wasn't heard.
   A suspect pipe is listed as disputed exactly when some session disagrees with it.
7. Going on from a night loses no session and counts none twice. Until tonight's first session, a
   pipe that carries over is in the same section as in the earlier report, unless it's mended or due.
8. A forgotten session never counts again. A pipe that was mended or fell due is unheard until a
   later session hears it.
9. If `plan` is killed or the power fails, its folder holds either the whole new night, or nothing
   that `run` or `report` accepts.
10. Flipping a row's `from` and `to` never makes a pipe new, and never leaves it behind. A leak that
    was heard on it stays at the same spot in the ground.
11. In a survey where no row flips, every session carries over exactly as it was heard.
12. A session counts only in its own night, and in those that go on from it.

## Other rules
- A session hears a leak if its strongest place has a strength of 30, or its two strongest add up to
  50, as when a leak and a tap mask each other.
- Two sessions agree when both hear a leak, at most 2% of the pipe's length apart.
- A session disagrees with a suspect pipe if it was quiet, or heard a leak more than 2% from both of
  the two that agreed. One that was spoiled or unfinished doesn't. A disputed pipe is still suspect,
  so it gets no more sessions.
- One quiet session clears a pipe, or two if any session has heard a leak on it.
- A pipe that sounded suspicious, and is neither suspect nor clear by morning, is listed as
  unconfirmed, apart from both the suspect pipes and the unheard ones.
- Suspicious pipes are the most urgent, and then those with the most days overdue.
- A pipe that keeps failing keeps its place for one repeat. After two or more setbacks in a row, it
  goes behind every pipe that has had fewer, even if it's suspicious. Only tonight's setbacks count,
  here and for its rests.
- While a pipe is the most urgent at both of its ends, each end starts at most one other session
  before each of that pipe's. A pipe doesn't count as urgent while it rests, or while its other end
  is missing, dead or frozen.
- A listener stands idle only for a neighbor that's in a session, and may have their pipe as its most
  urgent afterward. It gives up once that neighbor is a notice late, and doesn't wait if their
  session wouldn't fit before morning.
- Idling may cost a 12 by 12 grid, in a night too short to hear it all, at most a fifth of the
  sessions that it would hold without.
- After a session, a listener gives the other end up to half a notice to save, and then chooses
  its next pipe.
- A listener leaves when all its pipes are suspect or clear, or when no more sessions fit before
  morning. Until then it waits for a missing neighbor.
- No session is proposed or accepted that would end after morning.
- An invitation goes out half a session before it starts, or 2 seconds if that's less. A guest
  ignores one that's further off, as it can be once the clock is set back.
- Only the part of a pause that's within a session counts against it, and coming late is a pause.
  So is waiting for a processor, and a machine that's overloaded needs a longer `--session`, which
  can't be under 100ms.
- A pipe rests for one session's length for each setback in a row: a session that was spoiled or
  unfinished, or an invitation that lapsed. There's no limit on repeats but morning.
- A pipe that has had a session with the largest possible number gets no more sessions, on later
  nights too, even if it's mended. Unless it's suspect or clear, its listeners stay until morning, as
  they do for a missing neighbor.
- A restarted listener first sits out an invitation's notice and one session. If no session would
  fit after that, it leaves at once. After a power cut, which ends every session, it might not
  sit out at all, and it doesn't if its card was removed. It also keeps clear of every session that
  it agreed to before.
- Session times and morning are by the wall clock. Setting it by a quarter of a session or more loses
  the sessions under way. If it's set back, a listener also stays idle through any times that it has
  already spent in sessions.
- Once a listener has found a pipe suspect or clear, a power cut doesn't undo that.
- A recording that can't be read or decoded, or names the wrong session or end, is reported once on
  standard error, and its session is unfinished until that's put right. It doesn't change the exit
  code, even if it was in the way of a listener's own recording. There's no checksum, so a changed
  reading goes unnoticed.
- Recordings are only read once a session has one from each end. So one that's alone isn't reported,
  whatever is wrong with it, and doesn't stop `plan`.
- An invitation that can't be decoded, or names the wrong pipe or end, is ignored and lapses.
- A suspect pipe's strength and place are the averages of the two sessions that agreed. Pipes that
  tie keep the map's order.
- Two taps that happen to run at the same place make a sound pipe suspect, as they would in a street.
- The same map and seed give the same readings for a pipe's session of a given number.
- A name is 1 to 200 ASCII letters, digits, `-` or `_`, and doesn't begin with `-`.
- `run` doesn't restart a listener. If one fails, or is still there 10 seconds after morning and is
  killed, it prints the report and exits with 1. That includes one that was in a long session when
  the clock was set past morning. Its listeners die with it, and running it again carries on the
  same night.
- If some listeners are already running, `run` starts the others first, and gives those up to a second
  to die. One that's still there then has its second copy refused, which counts as a failure.
- The night's folder has to be on a local disk, and its listeners run as one user. It may be reached
  through a link, but no link inside it is followed.
- A night is known by its folder and its plan.json. Any change to that file while a command is using
  the night, even `touch`, counts as replacing the night.
- `run` tells its listeners which night it opened, by the variable `PAIRS_NIGHT_ID`. One that starts
  after the path has stopped leading there stops, even if the night has only moved.

## Other rules, from one night to the next
- Only the night just before is compared with the map. A pipe that was off the map for a night is
  new, and its sessions are numbered from 1.
- When a row flips, each earlier session's place is measured again from tonight's `from`, before any
  are compared or averaged. An average is rounded down, so 61% and 62% are reported as 61%, and as 38%
  from the other end.
- Sessions that an older release left behind when a row flipped aren't brought back.
- A pipe that carries over never uses a session number again, even that of a session that was
  unfinished or forgotten. A file in tonight's folder with such a number is ignored.
- Earlier sessions carry over as they were judged when `plan` read them. One that was unfinished, or
  had a damaged recording, stays unfinished. If a recording can't be read at all, nothing is planned.
- A figure for days overdue has changed if it differs from the one on the earlier night's map,
  whatever the count had reached. The count stops at the largest figure that a map can give.
- Mending a pipe doesn't change its days overdue. A mended pipe that's also due is 0 days overdue, like
  any that's due. Mending a new pipe does nothing.
- A suspect or unconfirmed pipe is left behind if either of its listeners has changed, too. It's
  named even if it's mended, with its ends in the earlier map's order.
- A listener that's frozen, or sitting out after a restart, is still running. One that starts just as
  `plan` looks at it waits for that look to end, and isn't refused. `plan` looks before it reads the
  earlier night, and again afterward.
- A plan is damaged if it has a strength outside 0 to 100, or a pipe last heard before night 1. Every
  command that opens it says so, changes nothing and exits with 1.
- `plan` refuses a folder that's inside the earlier night's, since that would change the earlier
  night, and deleting it would take the new one along.
