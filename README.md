# Listening in Pairs

Finding a water leak takes two listeners recording the same pipe at once. Here each listener is a
Linux process with made-up readings. Neighbors pair off through lock files, with nobody in charge,
until every pipe has been heard or it's morning.

## Running it

    stet build                  # writes tmp/main
    cp tmp/main tmp/pairs
    tmp/pairs plan examples/town.csv tmp/night --night 20s
    tmp/pairs run tmp/night

The listeners log each session on standard error, and then `run` prints the report. How many
sessions fit into the night varies a little.

    Suspect, strongest first:
      mill-lane      strength 81  61% of the way from mill to church    sessions 1 and 2
      bridge-street  strength 73  80% of the way from bridge to market  sessions 1 and 3
      orchard-way    strength 60  15% of the way from school to farm    sessions 1 and 2

    Unconfirmed, strongest first: none

    Unheard, most overdue first:
      ring-road  300 days overdue  5 sessions spoiled by traffic

    Clear:
      church-street
      market-row
      school-road
      farm-track
      station-hill

| Command | What it does |
|-|-|
| `plan MAP FOLDER` | Sets up a night in an empty folder. The night starts now and lasts for `--night` (60s). `--session` (1s) is a session's length, and `--seed` (1) chooses the readings |
| `listen FOLDER NAME` | Is one listener. Start them in any order, and kill, freeze or restart any of them |
| `run FOLDER` | Starts a `listen` process for each listener, waits for them all, and reports |
| `report FOLDER` | Reports on what has been recorded so far |

The exit code is 2 for a wrong command line, 1 for any other failure, and otherwise 0.

A map is a CSV file with a row for each pipe. The last four columns only make up the readings.

| Column | Meaning |
|-|-|
| `pipe`, `from`, `to` | The names of the pipe, and of the listener at each end |
| `days_overdue` | Pipes with more come first |
| `leak_at`, `leak_size` | Where its leak is, in percent of the way from `from`, and how large, from 1 to 9. Both are empty if it has none |
| `traffic` | The chance, in percent, that traffic spoils a session |
| `taps` | The chance, in percent, that a running tap sounds like a leak, at a random place |

## How they pair off

- A free listener holds an flock on `listeners/NAME.free`. The kernel releases it if the listener dies.
- It invites the free neighbor with the most urgent pipe, by holding a file in `pipes/PIPE/` that
  names a starting time. The guest accepts by renaming that file, and the host withdraws by removing
  it, so only one of them can succeed.
- All invitations have one order of rank. A host withdraws its own to accept a better one, which
  breaks any circle. An invitation that nobody answers lapses at its starting time.
- Each end that listened to the whole session saves a recording. The delay at which the two
  recordings match gives a leak's place, and how well they match gives its strength.

## What's proved, and what's only tested

Proved:
- **One session at a time.** While a listener runs, it invites or accepts only after booking that
  session in its diary, whose sessions never overlap. It cancels a booking only if it withdrew in
  time or accepted too late, and it listens only to sessions that were agreed.
- **No circle of waiting.** In a circle of invitations of any size, the rule for picking tells some
  listener to accept. It also tells the best invitation's host to keep it out, and its guest to take it.
- **Both ends, same session.** A session gets a result exactly when there's a recording of it from
  each end. A listener saves one only after its check-ins say that it was there throughout.
- **Two sessions agree.** Given a pipe's sessions, it's judged suspect exactly when two with
  different numbers heard a leak at most 2% apart, and never clear unless one was quiet.

Only tested, on a simulated machine (with kills, freezes, power cuts and disk faults) and with real
processes (with kills and freezes, and in a town of 400 listeners):
- That the lock files and renames behave as described, and that listeners act on the rule for
  picking, so that every pipe that can be heard is heard.
- That a second copy of a listener is refused, and that a restarted one doesn't overlap its old session.
- The check-ins, the correlation, reading sessions from the folder, and writing the report.
