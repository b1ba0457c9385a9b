# Reviews

## 2027-01-09, of 77e40e0

One bug was found. Everything here was seen with the built program and real processes.

### Bug: a night that's replaced while it runs has its sessions counted in the new night

A user starts a night with the wrong map, deletes its folder and plans it again, without stopping the
first `run`.

    H=pipe,from,to,days_overdue,leak_at,leak_size,traffic,taps
    printf "$H\np,a,b,1,,,0,0\n" > old.csv
    printf "$H\nq,a,b,9,,,0,0\np,a,b,1,50,9,0,0\n" > new.csv
    pairs plan old.csv night --session 2s
    pairs run night > /dev/null 2>&1 &
    sleep 1.5
    rm -rf night
    pairs plan new.csv night --session 2s
    pairs run night

- **The right answer:** `p` is suspect, 50% of the way from a to b, since it has the largest leak that
  a map can give and no traffic. A refusal or a warning would do too. Rule 6 in NOTES.md says that a
  pipe that wasn't heard is never called clear, and the new night held no session on `p`.
- **What it did,** in 3 tries of 3: it logged one session, on `q`, listed both `q` and `p` under
  `Clear`, and exited with 0 and no warning. The old night's two recordings of `p` were in the new
  folder.
- **It also breaks rule 1,** that a listener is never in two sessions. Plan examples/town.csv with
  `--night 20s` and start `run`. After a second, `mv night night.old`, and then plan and run `night`
  again. No second copy of a listener was refused. In two tries, the new folder held 13 and 14 pairs
  of overlapping recordings by one listener. In the first, mill-lane was suspect by sessions 1 and 2,
  which lasted a second each and started half a second apart.

### For the owner to decide

These aren't counted as bugs. README.md or NOTES.md names all but the last, and each could hurt a user.

1. **Taps can send a crew to the wrong spot.** With `taps` at 40, as on market-row in the example, 7 of
   100 sound pipes were suspect, and 2 of those weren't disputed. Of 100 pipes with a leak of size 1,
   one was suspect at the wrong place, and wasn't disputed. With `taps` at 70, 33 sound pipes were
   suspect, and 25 leaks were at the wrong place, though all but 3 of those 58 were disputed. A
   disputed pipe gets no more sessions, on any night, unless it's marked as mended. Should it?
2. **`plan --after` can miss the night's last session.** Once it's morning, it doesn't check for
   running listeners. One that was frozen for the last tenth of a session saved it after `plan` had
   looked. The pipe was then suspect in the earlier report and unconfirmed in the new one, with no
   warning. Should `plan` refuse while a listener is running, even after morning?
3. **A changed reading goes unnoticed.** Changing one sample from 33 to 900 took a pipe from suspect to
   unconfirmed, with no warning. Should recordings have a checksum?
4. **Flipping a row without changing `leak_at` moves the leak.** A leak at 30 was heard once, and after
   the flip it was suspect but disputed, 30% of the way from the other end. Should `plan` warn of that?
5. **A suspect pipe that's off the map for one night is forgotten.** `plan` names it once on standard
   error, and it comes back as unheard. A map that's cut short at the end of a line would do that.
6. **One recording that can't be read at all costs the whole report.** With a folder in its place, both
   of its pipe's listeners failed, and neither `run` nor `report` listed any pipe. They named the file
   and exited with 1. Should it cost just that session, as a damaged recording does?

### What was tried, and held

- **Maps:** empty, with no rows, with a byte-order mark and CR LF, with missing, repeated or misspelled
  columns, cut in mid-row, and with a second header. Also names such as `help`, `null` and
  `recording`, leaks at 0% and 100%, the largest days overdue, and extreme options.
- **Folders:** odd names, links, `.`, one night inside another, a map from a pipe, a plan or a
  recording cut short, and a recording copied to another number. Also `run` under `nohup`.
- **Mishaps:** 84 random towns with kills, restarts, and short and lasting freezes. No sessions
  overlapped, and every pipe with two live ends got the right verdict. Eight timed freezes kept to
  README.md's limits.
- **Order:** in 100 random towns with staggered starts, the most urgent pipe lost at most one turn at
  each end between its two sessions.
- **Surveys:** 30 of eight nights each, with flipped and shuffled rows, `--keep` and `--mended`, and
  each earlier night deleted. Sections, places, days overdue and the `heard` column were right.
- **Size:** a junction of 200 pipes, 200 pipes between one pair, a ring of 201, 40 listeners all joined
  to each other, and a grid of 1,156 were all heard in full. `plan` and `report` each take under a
  second for 100,000 pipes with no sessions.

Not tried: setting the clock, a power cut or a full disk.
