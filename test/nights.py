"""Helpers for the scripts that run real nights, and check the rules from the files they leave."""
import json
import os
import re
import subprocess
import time
from collections import defaultdict, namedtuple
from datetime import datetime, timedelta
from pathlib import Path

PROGRAM = os.environ["PROGRAM"]
HEADER = "pipe,from,to,days_overdue,leak_at,leak_size,traffic,taps"
Pipe = namedtuple("Pipe", "name ends leak_at")


def pairs(*words, timeout=120):
    """Runs a command to its end, whether or not it succeeds."""
    return subprocess.run([PROGRAM, *words], capture_output=True, text=True, timeout=timeout)


def start(*words):
    return subprocess.Popen([PROGRAM, *words], stdout=subprocess.PIPE, stderr=subprocess.PIPE, text=True)


def succeed(*words, timeout=120):
    outcome = pairs(*words, timeout=timeout)
    assert outcome.returncode == 0, (words, outcome.stderr[-2000:])
    return outcome


def plan(folder, *options, map_file="map.csv"):
    return succeed("plan", map_file, folder, *options)


def run(folder):
    """Runs a night to its end, which its own morning limits."""
    return succeed("run", folder, timeout=None)


def wait_until(is_done, what):
    deadline = time.monotonic() + 30
    while not is_done():
        assert time.monotonic() < deadline, f"gave up waiting until {what}"
        time.sleep(0.01)


def card_of(folder, listener):
    return Path(folder, "listeners", f"{listener}.free")


def torus(side):
    """A grid whose edges wrap around, so that every row and column is a circle of listeners."""
    pipes = []
    for y in range(side):
        for x in range(side):
            for other in (f"n{(x + 1) % side}_{y}", f"n{x}_{(y + 1) % side}"):
                row = len(pipes)
                leak_at = row * 13 % 101 if row % 5 == 0 else None
                pipes.append(Pipe(f"p{row}", (f"n{x}_{y}", other), leak_at))
    return pipes


def rows_for(pipes, traffic):
    for pipe in pipes:
        leak = "," if pipe.leak_at is None else f"{pipe.leak_at},3"
        yield f"{pipe.name},{pipe.ends[0]},{pipe.ends[1]},0,{leak},{traffic},0"


def write_map(rows, map_file="map.csv"):
    Path(map_file).write_text("\n".join([HEADER, *rows]))


def read_report(folder="night"):
    """Returns the pipes in each section, by its title as far as a comma."""
    report = succeed("report", folder)
    sections = {}
    for section in report.stdout.split("\n\n"):
        title, *rows = section.splitlines()
        sections[re.split("[,:]", title)[0]] = [row.split()[0] for row in rows]
    return sections


def audit(pipes, session_ms):
    """Checks a finished night. Returns how many sessions it had, and how many were unfinished."""
    listed = read_report()
    assert sorted(listed["Suspect"]) == sorted(p.name for p in pipes if p.leak_at is not None), listed
    assert sorted(listed["Clear"]) == sorted(p.name for p in pipes if p.leak_at is None), listed
    assert listed["Unconfirmed"] == listed["Unheard"] == [], listed

    starts_by_listener = defaultdict(list)
    total = unfinished = 0
    for pipe in pipes:
        finished = 0
        for path in Path("night/pipes", pipe.name).glob("*.session"):
            session = json.loads(path.read_text())["session"]
            starts = datetime.fromisoformat(session["starts"].replace("Z", "+00:00"))
            recordings = list(path.parent.glob(f"{path.stem}.*.recording"))
            assert all(json.loads(each.read_text())["session"] == session for each in recordings)
            for end in pipe.ends:
                starts_by_listener[end].append(starts)
            total += 1
            finished += len(recordings) == 2
            unfinished += len(recordings) < 2
        assert finished >= (1 if pipe.leak_at is None else 2), f"{pipe.name} was judged too soon"

    for listener, starts in starts_by_listener.items():
        starts.sort()
        for earlier, later in zip(starts, starts[1:]):
            assert later - earlier >= timedelta(milliseconds=session_ms), f"{listener} at {later}"

    return total, unfinished
