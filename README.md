# Listening in Pairs

Finding a water leak takes two listeners recording the same pipe at once. Here each listener is a
Linux process with made-up readings. Neighbors pair off through lock files, with nobody in charge,
until every pipe has been heard or it's morning.

## Running it

    stet build                  # writes tmp/main
    cp tmp/main tmp/pairs
    tmp/pairs plan examples/town.csv tmp/night --night 20s
    tmp/pairs run tmp/night

The listeners log each session on standard error, and then `run` prints the report. How many
sessions fit into the night varies a little.

    Suspect, strongest first:
      mill-lane      strength 81  61% of the way from mill to church    sessions 1 and 2
      bridge-street  strength 73  80% of the way from bridge to market  sessions 1 and 3
      orchard-way    strength 60  15% of the way from school to farm    sessions 1 and 2

    Unconfirmed, strongest first: none

    Unheard, most overdue first:
      ring-road  300 days overdue  5 sessions spoiled by traffic

    Clear:
      church-street
      market-row
      school-road
      farm-track
      station-hill

A suspect pipe is disputed if another of its sessions was quiet, or heard a leak more than 2% from
both of the two that agreed. Running taps are the usual cause. Any such pipes have a section of their
own, directly after the suspect one:

    Suspect but disputed, strongest first:
      tap9  strength 69  69% of the way from c to d  sessions 1 and 3  1 session disagreed

| Command | What it does |
|-|-|
| `plan MAP FOLDER` | Sets up a night in an empty folder. The night starts now and lasts for `--night` (60s). `--session` (1s) is a session's length, and `--seed` (1) chooses the readings. `--after`, `--keep` and `--mended` go on from an earlier night, as below |
| `listen FOLDER NAME` | Is one listener. Start them in any order, and kill, freeze or restart any of them |
| `run FOLDER` | Starts a `listen` process for each listener, waits for them all, and reports |
| `report FOLDER` | Reports on what has been recorded so far |

The exit code is 2 for a wrong command line, 1 for any other failure, and otherwise 0.

A map is a CSV file with a row for each pipe. The last four columns only make up the readings.

| Column | Meaning |
|-|-|
| `pipe`, `from`, `to` | The names of the pipe, and of the listener at each end |
| `days_overdue` | Pipes with more come first |
| `leak_at`, `leak_size` | Where its leak is, in percent of the way from `from`, and how large, from 1 to 9. Both are empty if it has none |
| `traffic` | The chance, in percent, that traffic spoils a session |
| `taps` | The chance, in percent, that a running tap sounds like a leak, at a random place |

## A survey of several nights

A short night leaves work for the next one, which `--after` sets up.

    $ tmp/pairs plan examples/town.csv tmp/mon --night 5s
    Planned 9 pipes for 7 listeners.
    $ tmp/pairs run tmp/mon
    ...
    $ tmp/pairs plan examples/town.csv tmp/tue --after tmp/mon --night 20s
    Planned 9 pipes for 7 listeners.
    Night 2: 1 suspect, 0 unconfirmed, 6 unheard, 2 clear.
    $ tmp/pairs run tmp/tue
    Suspect, strongest first:
      mill-lane      strength 81  61% of the way from mill to church    sessions 1 and 2
      bridge-street  strength 73  80% of the way from bridge to market  sessions 1 and 3
      orchard-way    strength 60  15% of the way from school to farm    sessions 1 and 2  heard 1 night ago

    Unconfirmed, strongest first: none

    Unheard, most overdue first:
      ring-road  301 days overdue  7 sessions spoiled by traffic

    Clear:
      church-street
      market-row     heard 1 night ago
      school-road    heard 1 night ago
      farm-track
      station-hill

Each step is one night, whatever the date, and options aren't inherited. In the `Night` line, disputed
pipes count as suspect.

- A pipe carries over if the earlier map had one with the same name and the same two listeners, in
  either order. Any other is new. `plan` names on standard error each suspect or unconfirmed pipe
  that's left behind.
- A row's `from` and `to` may flip on any number of nights. The report follows tonight's map, so a
  leak that was 30% of the way from mill to church is then 70% of the way from church to mill.
  `leak_at` is measured from tonight's `from` too, so change it to match when you flip a row.
- It keeps its sessions, so one tonight can confirm a leak that was heard yesterday. Suspect and clear
  pipes get no more. A pipe was last *heard* in its latest session that was neither spoiled nor
  unfinished.
- It's one more day overdue than the night before. If you've changed its figure on the map since that
  night, your figure stands, and counting goes on from it.

| Option of `plan` | What it does |
|-|-|
| `--after EARLIER` | Goes on from the night in that folder, which may itself follow another. It can only be given once |
| `--keep N` (7) | A clear pipe that was last heard more than N nights ago falls due. It forgets its sessions, and is 0 days overdue unless you've just changed its figure |
| `--mended PIPE` | That pipe forgets its sessions, whatever they showed. It can be given several times |

`plan` copies what carries over, and leaves EARLIER unchanged, so you can run or delete that afterward.
It plans nothing if EARLIER isn't a night, if a mended pipe isn't on the map, if the new folder is
inside EARLIER, or if one of EARLIER's listeners is still running or frozen, even after morning.

## If a night's files change

A listener's sessions count only in the night that it started in, and `run` reports only on that one.
Another night can be planned and run at the same path meanwhile.

| While a night is running | What its listeners do |
|-|-|
| Its folder is moved on the same disk, or a link to it is removed or pointed elsewhere | They carry on in that folder, and `run` reports on it. One that `run` hadn't started yet stops |
| Its folder is deleted, emptied or moved to another disk, or `plan.json` is deleted, moved, replaced or changed | They stop. `run` says why too, and prints no report |
| `listeners/NAME.lock` is deleted, moved or replaced | That listener carries on. A second copy is still refused, and so is `plan --after` |
| A card, `listeners/NAME.free`, or all of `listeners/` is deleted, moved or replaced | That listener stops, since its neighbors can't see it. One that's just about to post a new card, as after a session, carries on if there's a `listeners/` to post it in |

A listener that stops says why and exits with 1, and so does its `run`. If it's in a session, it
notices at the end. A night whose listeners have all stopped can be moved, copied or reached through
a link.

A recording that's damaged or can't be read is named on standard error, and its session is
unfinished. That doesn't change the exit code, except that `plan --after` refuses a night with one
that can't be read, since it might be readable later. Every command refuses a damaged `plan.json`.

## How they pair off

- A listener holds an flock on its card, `listeners/NAME.free`, which says when it will be free, and
  which pipes may be its most urgent then. The kernel releases it if the listener dies.
- Of the neighbors that are free, or will be in time to answer, it invites the one with the most
  urgent pipe, by holding a file in `pipes/PIPE/` that names a starting time. The guest accepts by
  renaming that file, and the host withdraws by removing it, so only one of them can succeed.
- If a pipe is the most urgent at both ends, the end that's free first stands idle until the other's
  session is over. It waits for no other pipe, so that most of a town keeps working.
- All invitations have one order of rank, in which a pipe that keeps failing moves to the back. A
  host withdraws its own to accept a better one, which breaks any circle. An invitation that nobody
  answers lapses at its starting time.
- Each end that was there for the session saves a recording. The delay at which the two recordings
  match gives a leak's place, and how well they match gives its strength.
- A listener saves nothing if it was stopped for a third of the session at a stretch, or for half of
  it in all, counting pauses of a tenth of a session or longer. It doesn't matter where they fall.
  One that lost under a fifth in all still saves. Between those limits, it may do either.

## What's proved, and what's only tested

A *notice* is how long before its session an invitation goes out: half a session, or 2 seconds if
that's less. The *host* sends an invitation, and the *guest* receives it.

Two gaps apply to every rule below.
- Each proof is about one process. That the processes fit together, through the files, is only tested.
  That includes finding and decoding the files, and all that `run` does.
- No proof says that a pipe ever gets heard. That's only tested.

**A session counts only in its own night**
- Proved: `NightFolder.enter`, which opens a night's subfolders, gives one out only if it then finds
  `plan.json` as it was when the command began.
- Only tested: that nothing else leads to a night's files, and all of the table above. The tests
  replace a night at drawn times, and before each file operation of a session.
- A recording doesn't name its night, so one that you copy into another night's folder counts there.

**A listener is never in two sessions**
- Proved: while it runs, it books each session before offering or accepting it, and its bookings never
  overlap. It cancels one only if it withdrew in time or accepted too late. It listens only to
  sessions that were agreed.
- Proved, for restarts: it promises nothing until it has posted its card, and nothing that starts more
  than a notice ahead. If it finds an earlier run's card, it first sleeps for a notice and a session.
- Only tested: that the card is still there to be found, that a second copy of a listener is refused
  even if its files were removed, and that a restarted listener keeps clear of its earlier sessions if
  the clock is set back or its card is gone.

**A circle of invitations never leaves everyone waiting**
- Proved of the rule for choosing: in a circle of any size, it tells some listener to accept. Two
  listeners' invitations never tie. It tells the best one's host to keep it open, and its guest to
  accept it.
- Proved: a listener applies that rule to the open invitations that it has just read from all the pipes
  that it's still working on. It accepts only the one that the rule chooses. When there is one, it
  tries to accept it or withdraws its own, unless that time is already booked.
- Proved: it has one invitation open at a time. It withdraws that only for a better one, or when it
  finds that the guest won't be free in time, or that the invitation has lapsed.
- Only tested: that an invitation reaches its guest, when one lapses, and telling from a card whether
  its listener will be free.

**Urgent pipes come first**
- Proved of the rule for ranking: a pipe that keeps failing goes behind those that have failed less.
  Apart from that, suspicious pipes come first, and then the most overdue.
- Only tested: counting a pipe's failures, and that listeners do invite in that order.

**A listener stands idle only for its most urgent pipe**
- Proved: it holds back the invitation that it chose only for the most urgent of its available pipes,
  and only if the neighbor's card lists that pipe and says that the neighbor is in a session. That
  session's end must be less than a notice past, and at most two notices and a session ahead.
- Proved: its own card says that it's in a session only for one that was agreed. The rule for the card
  lists a pipe exactly when no available one is more urgent.
- Only tested: which pipes are available, meaning that the other end is alive and the pipe isn't
  resting after a failure. So is changing the card after a session, so that nobody waits for a
  listener that's waiting itself, and the short wait for a partner to save.
- Only tested: that the most urgent pipe loses at most one turn at each end, and that idling costs a
  12 by 12 grid at most a fifth of its sessions.

**A result counts only when both ends finished the same session**
- Proved: a session's recordings give a result exactly when there's one of that session from each end,
  and the result comes from comparing those two. A pipe has no other results, except those that
  carried over.
- Proved: a listener saves only its own end's readings, for the very session that was agreed, and never
  if it was stopped for a third of the session at a stretch.
- Proved: a host looks for an acceptance only after it has removed a file. That the file is its
  invitation is only tested, and so is that an acceptance and a withdrawal can't both succeed.
- Only tested: the limit of half a session in all, that a listener that lost under a fifth does save,
  and noticing that the clock was set. So is the comparison itself: whether a session heard a leak,
  where, and how strongly. So is that a recording that can't be read costs only its own session.

**A pipe is suspect only after two separate sessions agree**
- Proved: it's suspect exactly when two sessions with different numbers heard a leak at most 2% apart,
  and the verdict comes with two such sessions. No session is counted twice.

**No session ends after morning**
- Proved: a listener neither offers nor accepts one that would.

**The report lists every pipe once**
- Proved: each of the plan's pipes has exactly one row, in the section that its sessions call for, and
  there are no other rows. Rows are in order of strength or days overdue. No pipe is clear unless a
  session was quiet, or two if any heard a leak.
- Proved: a suspect pipe is listed as disputed exactly when some session disagrees with the two that
  agreed, and that section is left out exactly when it's empty. So a pipe in the suspect section never
  sounded quiet, or leaky in two places more than 6% apart, since it was last new, mended or due.
- Only tested, against a plain model: turning those rows into text, the figures and session numbers
  in them, and the order of ties.

**Going on from a night loses no session, and counts none twice**
- Proved: a pipe carries over exactly when the earlier night had one with the same name and listeners,
  in either order. It keeps every session that `plan` found, unless it's mended or due, and then it
  keeps none. The new plan holds just that.
- Proved: the sessions are unchanged, except that a flip measures each leak's place from the other end.
  So a suspect or unconfirmed pipe that carries over stays so, by the same sessions and at the same
  spot, unless it's mended.
- Proved: a pipe that carries over counts a new session only if its number is above all those that
  `plan` found it had used, so a forgotten session never counts again. A listener chooses a number
  above every one that it knows the pipe has had.
- Proved: the pipes that are found to be left behind are exactly the suspect and unconfirmed ones that
  don't carry over. That `plan` then names them is only tested.
- Proved: `plan` looks for every one of the earlier night's listeners, both before it reads that night
  and afterward, and plans nothing if it finds one. Telling whether one is running is only tested.
- Proved: it plans nothing if it failed to read a recording.
- Checked whenever a night is opened or planned: no strength in its plan is outside 0 to 100, and no
  pipe was last heard before night 1. It's proved that no command skips that check.
- Proved, given how many nights ago a pipe was last heard: whether it falls due, and its days overdue.
- Only tested, against a plain model: counting those nights, reading the options, saving the plan and
  reading it back, the `Night` line, the `heard` column, and that a flip doesn't change whether a pipe
  is disputed.
- Only tested: that earlier nights' failures don't hold a pipe back, what else `plan` refuses, that the
  earlier night is left unchanged, and that a kill or a power cut leaves the whole new night or none.

**Dead or frozen listeners and noisy streets don't hold up other pipes**
- Proved: a listener counts a pipe as finished only if it's suspect or clear, and it has synced that
  pipe's folder to disk.
- Only tested: that the other pipes do get heard, how long a pipe rests, what outlasts a power cut,
  and a pipe that runs out of session numbers. The night has to be long enough for a listener to try
  each of its pipes twice, and for any idling before those tries.

The tests run on a simulated machine, with kills, freezes, power cuts, disk faults and a clock that
jumps. The scripts in test/ use real processes, with kills and freezes, a town of 400 listeners,
a survey of several nights whose rows flip, and nights that are replaced while they run.

Three things are checked at run time, with a panic: that a listener hosts a session only if that time
is free, cancels only its latest booking, and acts only on invitations for its own pipes.
