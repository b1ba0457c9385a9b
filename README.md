# Listening in Pairs

This program simulates a night's search for leaks in a town's water pipes. It takes two listeners to
find a leak, one at each end of a pipe, recording at the same time. That's called a *session*, and a
listener can be in only one at a time.

Each listener is a Linux process with made-up readings. With nobody in charge, neighbors pair off
through lock files until every pipe has been heard or it's morning. You then get a ranked list of
the pipes that probably leak, and of any that went unheard.

## Running a night

Build the program, plan a night from a map of the pipes, and run it. This takes about ten seconds.

    $ stet build -o tmp/pairs
    ...
    $ tmp/pairs plan examples/village.csv tmp/mon
    Planned 5 pipes for 5 listeners.
    $ tmp/pairs run tmp/mon 2> tmp/mon.log
    Suspect, strongest first:
      mill-lane      strength 81  61% of the way from mill to church    sessions 1 and 2
      bridge-street  strength 73  80% of the way from bridge to market  sessions 1 and 3

    Unconfirmed, strongest first: none

    Unheard, most overdue first: none

    Clear:
      church-street
      market-row
      school-road

The listeners log each session on standard error, which here goes to tmp/mon.log. The report is the
same each time, unless your machine is so busy that a listener misses a session. Each night needs an
empty folder, so remove tmp/mon before you plan it again.

### Reading the report

A session either hears a leak, is quiet, is spoiled by traffic, or is left unfinished by one of its
listeners. The last two say nothing about the pipe, so they're repeated. A leak's strength is how
well the two recordings match, out of 100.

- A pipe is **suspect** once two of its sessions agree, by hearing a leak at places that are at most
  2% of its length apart.
- Otherwise, it's **clear** after one quiet session, or after two if any session has heard a leak.
- It's **unconfirmed** if a session has heard a leak, but it's neither suspect nor clear.
- It's **unheard** if it has had no session, or only spoiled and unfinished ones.

A suspect pipe is **disputed** if another of its sessions was quiet, or heard a leak more than 2% from
both of the two that agreed. Running taps are the usual cause. Any such pipes have a section of their
own, directly after the suspect one:

    Suspect but disputed, strongest first:
      tap9  strength 69  69% of the way from c to d  sessions 1 and 3  1 session disagreed

### Commands

| Command | What it does |
|-|-|
| `plan MAP FOLDER` | Sets up a night in an empty folder. The night starts now and lasts for `--night` (60s). `--session` (1s) is a session's length, and `--seed` (1) chooses the readings |
| `run FOLDER` | Starts a `listen` process for each listener, waits for them all, and reports |
| `listen FOLDER NAME` | Is one listener. You can start them in any order, and kill, freeze or restart any of them |
| `report FOLDER` | Reports on what has been recorded so far |

The exit code is 2 for a wrong command line, 1 for any other failure, and otherwise 0.

### Maps

A map is a CSV file with a row for each pipe. The last four columns only make up the readings.

| Column | Meaning |
|-|-|
| `pipe`, `from`, `to` | The names of the pipe, and of the listener at each end |
| `days_overdue` | Pipes with more are heard sooner |
| `leak_at`, `leak_size` | Where its leak is, in percent of the way from `from`, and how large, from 1 to 9. Both are empty if it has none |
| `traffic` | The chance, in percent, that traffic spoils a session |
| `taps` | The chance, in percent, that a running tap sounds like a leak, at a random place |

examples/town.csv is a larger map. Its ring road is never quiet, so its night lasts until morning,
and the number of sessions that fit varies from run to run.

## A survey of several nights

`--after` plans a night that goes on from an earlier one. Say that mill-lane was dug up and mended
after the night above. Only that pipe then has to be heard again, which `run` would do.

    $ tmp/pairs plan examples/village.csv tmp/tue --after tmp/mon --mended mill-lane
    Planned 5 pipes for 5 listeners.
    Night 2: 1 suspect, 0 unconfirmed, 1 unheard, 3 clear.
    $ tmp/pairs report tmp/tue
    Suspect, strongest first:
      bridge-street  strength 73  80% of the way from bridge to market  sessions 1 and 3  heard 1 night ago

    Unconfirmed, strongest first: none

    Unheard, most overdue first:
      mill-lane  121 days overdue  no session was held

    Clear:
      church-street  heard 1 night ago
      market-row     heard 1 night ago
      school-road    heard 1 night ago

Each step is one night, whatever the date, and options aren't inherited. In the `Night` line, disputed
pipes count as suspect.

- A pipe carries over if the earlier map had one with the same name and the same two listeners, in
  either order. Any other is new. `plan` names on standard error each suspect or unconfirmed pipe
  that's left behind.
- A pipe that carries over keeps its sessions, so one tonight can confirm a leak that was heard
  yesterday. Suspect and clear pipes get no more. A pipe was last *heard* in its latest session that
  was neither spoiled nor unfinished.
- It's one more day overdue than the night before. If you've changed its figure on the map since that
  night, your figure stands, and counting goes on from it.
- A row's `from` and `to` may flip on any number of nights. The report follows tonight's map, so a
  leak that was 30% of the way from mill to church is then 70% of the way from church to mill.
  `leak_at` is measured from tonight's `from` too, so change it to match when you flip a row.

| Option of `plan` | What it does |
|-|-|
| `--after EARLIER` | Goes on from the night in that folder, which may itself follow another. It can only be given once |
| `--keep N` (7) | A clear pipe that was last heard more than N nights ago falls due. It forgets its sessions, and is 0 days overdue unless you've just changed its figure |
| `--mended PIPE` | That pipe forgets its sessions, whatever they showed. It can be given several times |

`plan` copies what carries over, and leaves EARLIER unchanged, so you can run or delete that afterward.
It plans nothing if EARLIER isn't a night, if a mended pipe isn't on the map, if the new folder is
inside EARLIER, or if one of EARLIER's listeners is still running or frozen, even after morning.

## How listeners pair off

Each listener keeps a *card* in the night's folder. That's a small file, `listeners/NAME.free`, which
tells its neighbors when it will be free, and which pipes may be its most urgent then. A card counts
only while its listener holds a lock on it, and the kernel releases that if the listener dies.

- Pipes that have sounded leaky are the most urgent, and then those with the most days overdue. A
  pipe that keeps failing moves to the back.
- Of the neighbors that are free, or will be in time to answer, a listener invites the one with the
  most urgent pipe. The *invitation* is a file in `pipes/PIPE/` that names a starting time. It goes
  out a *notice* ahead, which is half a session, or 2 seconds if that's less.
- The guest accepts by renaming that file, and the host withdraws by removing it, so only one of them
  can succeed. An invitation that nobody answers lapses at its starting time.
- All listeners rank invitations in the same order. A host withdraws its own to accept a better one,
  which breaks any circle of listeners that are waiting for each other.
- If a pipe is the most urgent at both ends, the end that's free first stands idle until the other's
  session is over. It waits for no other pipe, so that most of a town keeps working.
- Each end that was there for the session saves a recording. The delay at which the two recordings
  match gives a leak's place.
- A listener saves nothing if it was stopped for a third of the session at a stretch, or for half of
  it in all, counting pauses of a tenth of a session or longer. It doesn't matter where they fall.
  One that lost under a fifth in all still saves. Between those limits, it may do either.

## If a night's files change

A listener's sessions count only in the night that it started in, and `run` reports only on that one.
Another night can be planned and run at the same path meanwhile.

| While a night is running | What its listeners do |
|-|-|
| Its folder is moved on the same disk, or a link to it is removed or pointed elsewhere | They carry on in that folder, and `run` reports on it. One that `run` hadn't started yet stops |
| Its folder is deleted, emptied or moved to another disk, or `plan.json` is deleted, moved, replaced or changed | They stop. `run` says why too, and prints no report |
| `listeners/NAME.lock`, which keeps out a second copy of a listener, is deleted, moved or replaced | That listener carries on. A second copy is still refused, and so is `plan --after` |
| A card, or all of `listeners/`, is deleted, moved or replaced | That listener stops, since its neighbors can't see it. One that's just about to post a new card, as after a session, carries on if there's a `listeners/` to post it in |

A listener that stops says why and exits with 1, and so does its `run`. If it's in a session, it
notices at the end. A night whose listeners have all stopped can be moved, copied or reached through
a link. A recording doesn't name its night, so one that you copy into another night counts there.

A recording that's damaged or can't be read is named on standard error, and its session is
unfinished. That doesn't change the exit code, except that `plan --after` refuses a night with one
that can't be read, since it might be readable later. Every command refuses a damaged `plan.json`.

## What's proved, and what's only tested

The proofs cover the decisions that one process makes from what it has read. It's proved that a
running listener is never committed to two sessions that overlap, and that a session has a result
only if there's a recording of it from each end. It's proved that a pipe is suspect only if two
separate sessions agree, and that a pipe which carries over to the next night keeps the sessions
that `plan` found, unless it's mended or due.

It's only tested that the processes work together through their files and locks, that pipes do get
heard, and that a pair of recordings shows a leak where there is one. The same goes for finding and
decoding the files, and for how `run` starts and stops its listeners. The tests use a simulated
machine, with kills, freezes, power cuts, disk faults and a clock that jumps. The scripts in test/
use real processes, up to a town of 400 listeners.

To check it all, run `stet prove --thorough` and then `stet test --thorough --scripts`. The
paragraphs below say where the proof of each rule stops, and `stet prove --list-claims` gives the
exact words.

**A listener is never in two sessions.** It's proved that a listener books each session before it
offers or accepts it, that its bookings never overlap, and that it promises none that would end
after morning. So is that it cancels one only if it withdrew in time or accepted too late, and
listens only to those that were agreed. For restarts, it's proved that a listener which finds an
earlier run's card first sleeps for a notice and a session, and that no promise reaches further
ahead than that. It's only tested that a second copy of a listener is refused, and that a restart is
safe if the card is gone or the clock was set back.

**A circle of invitations never leaves everyone waiting.** It's proved that in a circle of any size,
the rule for choosing tells some listener to accept. It's also proved that a listener has one
invitation out at a time, and acts on that rule for the invitations that it has just read, unless
their time is already booked. It's only tested that an invitation reaches its guest or lapses, and
that accepting and withdrawing can't both succeed.

**A result counts only when both ends finished the same session.** It's proved that a result comes
from comparing one recording of that session from each end, and that a listener saves only its own
end's readings, and never if it was stopped for a third of the session at a stretch. The other
limits on pauses are only tested, and so are noticing that the clock was set and warning of bad
recordings.

**The report lists every pipe once.** It's proved that each pipe has exactly one row, in the section
that its sessions call for, and that rows are in order of strength or days overdue. Turning the rows
into text, the figures in them and the order of ties are only tested, against a plain model.

**Urgent pipes come first.** It's proved that invitations are ranked in the order given above, and
that a listener stands idle only for the most urgent of its available pipes, and only for a neighbor
whose card shows a session that ends soon. Which pipes are available, how their failures are counted
and the order in which they're really heard are only tested. So is that idling costs a 12 by 12 grid
at most a fifth of its sessions.

**Dead or frozen listeners and noisy streets don't hold up other pipes.** This is only tested, in
nights that are long enough for a listener to try each of its pipes twice. It's proved that a
listener counts a pipe as finished only if it's suspect or clear, and it has synced that pipe's
folder to disk.

**Going on from a night loses no session, and counts none twice.** It's proved which pipes carry
over, which leaks are left behind, and that a flip keeps a leak at the same spot. It's also proved
that no session number that `plan` found is used again on a pipe that carries over, and that `plan`
saves nothing if it failed to read a recording, or found a listener running before or after it read
the night. Given when a pipe was last heard, whether it falls due and its days overdue are proved
too. Counting those nights, telling whether a listener is running, and what `plan` prints and
otherwise refuses are only tested. So is that it leaves the earlier night unchanged, and that a kill
or a power cut leaves the whole new night or none.

**A session counts only in its own night.** It's proved that the function which opens a night's
subfolders gives one out only if it then finds `plan.json` unchanged. It's only tested that nothing
else leads to a night's files, and so is all of "If a night's files change".

A few rules are checked as the program runs. A plan is checked for an impossible strength, or a pipe
last heard before night 1, and it's proved that no command opens or saves such a plan. A listener
panics if it's about to host a session at a time that's booked, cancel any booking but its latest,
or act on another's pipe.

## Finding your way in the code

| In src/ | What's there |
|-|-|
| main, crew | The command line, and the processes that `run` starts |
| town, plan, past | The map, a night's saved plan, and what a pipe brings from earlier nights |
| night, night_folder, duty, cards | Opening a night, keeping out a second copy of a listener, and cards |
| listener, link, agenda, invitations, diary | A listener's turns, and how it chooses and books its sessions |
| pipe_folder, held_file, bad_recording | A pipe's invitations and recordings on disk |
| microphone, sound, evidence | Sitting through a session, its readings, and what they show |
| history, report, survey | The report, and going on to the next night |

The .tests files share their helpers through made_up.tests, scene.tests and junctions.tests, and the
scripts through test/nights.py. NOTES.md has the rules that must always hold, and the smaller ones
that this page leaves out.
