#!/usr/bin/env python3
"""Carries a town of 288 pipes through two nights that are too short, and then a long one.

Some of its rows flip each night, some on just one, and some never.
"""
import re
import shutil
from pathlib import Path

import nights

SESSION = ["--session", "500ms"]

pipes = nights.torus(12)
nights.write_map(nights.rows_for(pipes, traffic=20))


def sessions(folder):
    return {(path.parent.name, int(path.stem)) for path in Path(folder).glob("pipes/*/*.session")}


def members(folder):
    return {title: set(names) for title, names in nights.read_report(folder).items()}


def flipped(pipe):
    leak_at = None if pipe.leak_at is None else 100 - pipe.leak_at
    return nights.Pipe(pipe.name, pipe.ends[::-1], leak_at)


def check_places(folder):
    """Each leak is within a reading's 1% of where tonight's map has it, from tonight's `from`."""
    report = nights.succeed("report", folder).stdout
    rows = re.findall(r"(\S+) +strength \d+ +(\d+)% of the way from (\S+) to (\S+)", report)
    assert len(rows) == report.count("strength")
    by_name = {pipe.name: pipe for pipe in pipes}
    for name, place, *ends in rows:
        pipe = by_name[name]
        assert tuple(ends) == pipe.ends and abs(int(place) - pipe.leak_at) <= 1, (pipe, place, ends)


nights.plan("n1", *SESSION, "--night", "3s")
nights.run("n1")
held = sessions("n1")
for earlier, folder, length, flip_every in [("n1", "n2", "3s", 2), ("n2", "n3", "4m", 3)]:
    before = members(earlier)
    pipes = [flipped(pipe) if row % flip_every == 0 else pipe for row, pipe in enumerate(pipes)]
    nights.write_map(nights.rows_for(pipes, traffic=20))
    planned = nights.plan(folder, *SESSION, "--after", earlier, "--night", length)
    assert planned.stderr == "", planned
    shutil.rmtree(earlier)
    assert members(folder) == before

    nights.run(folder)
    check_places(folder)
    tonights = sessions(folder)
    assert not tonights & held, "a session's number was used again"
    assert not {name for name, _ in tonights} & (before["Suspect"] | before["Clear"])
    held |= tonights

last = members("n3")
assert last["Suspect"] == {pipe.name for pipe in pipes if pipe.leak_at is not None}, last
assert last["Clear"] == {pipe.name for pipe in pipes if pipe.leak_at is None}, last

# This listener has a mended pipe, and waits for its neighbor until morning.
nights.plan("n4", *SESSION, "--after", "n3", "--mended", "p0", "--night", "4m")
name = pipes[0].ends[0]
listener = nights.start("listen", "n4", name)
try:
    nights.wait_until(nights.card_of("n4", name).exists, "the listener is up")
    assert listener.poll() is None
    refused = nights.pairs("plan", "map.csv", "n5", "--after", "n4")
    assert refused.returncode == 1 and "is still listening" in refused.stderr, refused
    assert not Path("n5").exists()
finally:
    listener.kill()
    listener.wait()

nights.plan("n5", "--after", "n4")
assert members("n5")["Unheard"] == {"p0"}
