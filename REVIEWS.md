# Reviews

## 2027-01-09, of 77e40e0

One bug was found. Everything here was seen with the built program and real processes.

### Bug: a night that's replaced while it runs has its sessions counted in the new night

A user starts a night with the wrong map, deletes its folder and plans it again, without stopping the
first `run`.

    H=pipe,from,to,days_overdue,leak_at,leak_size,traffic,taps
    printf "$H\np,a,b,1,,,0,0\n" > old.csv
    printf "$H\nq,a,b,9,,,0,0\np,a,b,1,50,9,0,0\n" > new.csv
    pairs plan old.csv night --session 2s
    pairs run night > /dev/null 2>&1 &
    sleep 1.5
    rm -rf night
    pairs plan new.csv night --session 2s
    pairs run night

- **The right answer:** `p` is suspect, 50% of the way from a to b, since it has the largest leak that
  a map can give and no traffic. A refusal or a warning would do too. Rule 6 in NOTES.md says that a
  pipe that wasn't heard is never called clear, and the new night held no session on `p`.
- **What it did,** in 3 tries of 3: it logged one session, on `q`, listed both `q` and `p` under
  `Clear`, and exited with 0 and no warning. The old night's two recordings of `p` were in the new
  folder.
- **It also breaks rule 1,** that a listener is never in two sessions. Plan examples/town.csv with
  `--night 20s` and start `run`. After a second, `mv night night.old`, and then plan and run `night`
  again. No second copy of a listener was refused. In two tries, the new folder held 13 and 14 pairs
  of overlapping recordings by one listener. In the first, mill-lane was suspect by sessions 1 and 2,
  which lasted a second each and started half a second apart.

### For the owner to decide

These aren't counted as bugs. README.md or NOTES.md names all but the last, and each could hurt a user.

1. **Taps can send a crew to the wrong spot.** With `taps` at 40, as on market-row in the example, 7 of
   100 sound pipes were suspect, and 2 of those weren't disputed. Of 100 pipes with a leak of size 1,
   one was suspect at the wrong place, and wasn't disputed. With `taps` at 70, 33 sound pipes were
   suspect, and 25 leaks were at the wrong place, though all but 3 of those 58 were disputed. A
   disputed pipe gets no more sessions, on any night, unless it's marked as mended. Should it?
2. **`plan --after` can miss the night's last session.** Once it's morning, it doesn't check for
   running listeners. One that was frozen for the last tenth of a session saved it after `plan` had
   looked. The pipe was then suspect in the earlier report and unconfirmed in the new one, with no
   warning. Should `plan` refuse while a listener is running, even after morning?
3. **A changed reading goes unnoticed.** Changing one sample from 33 to 900 took a pipe from suspect to
   unconfirmed, with no warning. Should recordings have a checksum?
4. **Flipping a row without changing `leak_at` moves the leak.** A leak at 30 was heard once, and after
   the flip it was suspect but disputed, 30% of the way from the other end. Should `plan` warn of that?
5. **A suspect pipe that's off the map for one night is forgotten.** `plan` names it once on standard
   error, and it comes back as unheard. A map that's cut short at the end of a line would do that.
6. **One recording that can't be read at all costs the whole report.** With a folder in its place, both
   of its pipe's listeners failed, and neither `run` nor `report` listed any pipe. They named the file
   and exited with 1. Should it cost just that session, as a damaged recording does?

### What was tried, and held

- **Maps:** empty, with no rows, with a byte-order mark and CR LF, with missing, repeated or misspelled
  columns, cut in mid-row, and with a second header. Also names such as `help`, `null` and
  `recording`, leaks at 0% and 100%, the largest days overdue, and extreme options.
- **Folders:** odd names, links, `.`, one night inside another, a map from a pipe, a plan or a
  recording cut short, and a recording copied to another number. Also `run` under `nohup`.
- **Mishaps:** 84 random towns with kills, restarts, and short and lasting freezes. No sessions
  overlapped, and every pipe with two live ends got the right verdict. Eight timed freezes kept to
  README.md's limits.
- **Order:** in 100 random towns with staggered starts, the most urgent pipe lost at most one turn at
  each end between its two sessions.
- **Surveys:** 30 of eight nights each, with flipped and shuffled rows, `--keep` and `--mended`, and
  each earlier night deleted. Sections, places, days overdue and the `heard` column were right.
- **Size:** a junction of 200 pipes, 200 pipes between one pair, a ring of 201, 40 listeners all joined
  to each other, and a grid of 1,156 were all heard in full. `plan` and `report` each take under a
  second for 100,000 pipes with no sessions.

Not tried: setting the clock, a power cut or a full disk.

## 2027-01-09, second review, of a1f74ac

This one looked where the first didn't. It found no separate bug, but the first review's bug is still
there, and can be reached without deleting or moving anything. Everything here was seen with the built
program and real processes.

### Bug, as above: pointing a link at the next night is enough

A user keeps a link named `tonight`, and points it at a new night while the old one is still running.
old.csv and new.csv are the two maps from the first review.

    pairs plan old.csv mon --session 2s
    ln -s mon tonight
    pairs run tonight > /dev/null 2>&1 &
    sleep 1.5
    pairs plan new.csv tue --session 2s
    ln -sfn tue tonight
    pairs run tonight

- **The right answer:** `p` is suspect in `tue`, or else there's a refusal or a warning, by rule 6 in
  NOTES.md. The session that `mon` held on `p` should be saved in `mon`.
- **What it did,** in 3 tries of 3: it logged one session, on `q`, listed the leaking `p` under `Clear`,
  and exited with 0 and no warning. `mon` was left with no recording of its own session. README.md
  warns only of deleting or moving the folder.

### For the owner to decide

These aren't counted as bugs. README.md or NOTES.md names the first four, at least in part.

1. **In short nights, noisy streets can keep a pipe unheard night after night.** The rows were
   `ring1,hub,a,300,,,100,0`, `ring2,hub,b,200,,,100,0` and `lane,hub,c,100,50,9,0,0`. In ten nights of
   `--night 5s`, each `--after` the last, all 30 sessions went to the two noisy pipes. `lane`, which has
   the largest leak, never had one. Rule 5 holds only if a night is long enough to try each pipe twice,
   and more nights don't make up for that. Should earlier nights' setbacks count?
2. **A listener that's stopped 97% of the time can still clear a pipe.** With `--session 4s`, one end
   was stopped for 360ms of every 370ms. It saved its recording, and the pipe was clear, since pauses
   under a tenth of a session don't count. Should many short pauses add up?
3. **A clock that's past morning for a second ends the whole night.** With `--session 60s --night 30m`,
   the clock jumped an hour ahead, and came back 1.2 seconds later. In 3 tries of 3, `run` killed both
   listeners as "still running after morning", with over 29 minutes to go, and exited with 1. Should
   it look at the clock again before it kills them?
4. **Running a finished night again waits for a whole session.** With `--session 30s` and every pipe
   clear already, `run` was silent for 32 seconds before it reported. Should a listener with nothing
   left to hear skip sitting out?
5. **A log that nobody reads stops the listening.** A grid of 576 listeners hears all its 1,152 pipes in
   11 seconds. With both of `run`'s outputs in a pipe that wasn't read until after morning, as with
   `2>&1 | less`, 348 pipes were unheard, and 481 listeners were killed. Ctrl-S in the terminal stops
   even the example town. `run` does exit with 1. Should the listeners go on without their log?
6. **Removing the lock files lets a listener be in two sessions.** A user who's told that "another
   process is already listening" might take them for stale. A second into the example town, after
   `rm night/listeners/*.lock`, a second `run` wasn't refused. Three tries left 10, 15 and 16 pairs of
   overlapping recordings by one listener, and the first `run` exited with 0. Should a listener notice
   that its lock file has gone?
7. **A pipe's missing folder passes for no sessions.** With a suspect pipe's folder gone from a finished
   night, as in a copy that was cut short, `report` said "no session was held". `plan --after` carried
   it over as unheard, with no warning. Should they warn when both of its listeners have run?

### What was tried, and held

- **Disk faults:** 307 nights and 107 runs of `plan --after`, each with one system call failed or the
  process killed at it, by `strace`. That included a full disk, and failed reads, syncs, renames and
  locks. Every verdict was right after a restart, and `plan` left the whole night or none. Syncs that
  took 1.5 seconds at one listener did no harm.
- **The clock:** 68 nights with the listeners' wall clock shifted by a tracer, from 50ms to decades,
  some with restarts. No recordings overlapped. The three that were set past morning ended early, and
  the rest got every verdict right.
- **Long sessions:** 60 random towns with sessions of 4 to 10 seconds, noisy streets, kills, and short
  and lasting freezes. No sessions overlapped or ended after morning, and every pipe with two live
  ends got the right verdict.
- **Older releases:** 40 surveys begun by builds of 82e0acf and 6b8aced went on with rows flipped, and
  kept their sections, sessions and places. With no flips, `plan --after` and `report` printed the same
  as 6b8aced.
- **At the same time:** 200 races of two `plan`s for one folder, two `run`s of one night, and 931
  reports during a run.
- **Surroundings:** Ctrl-Z, Ctrl-C, `disown`, closed or full outputs, ignored or blocked signals, and a
  limit of 1,024 open files with 1,156 listeners. Also maps with stray quotes or bare CRs, paths with
  `..`, stray files in a pipe's folder, and links that lead out of a night, which are refused.
- **Size:** a grid of 2,500 listeners heard all its 5,000 pipes in 22 seconds.

Not tried: a real power cut, or running as a user other than root.
