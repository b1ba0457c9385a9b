#!/usr/bin/env python3
"""Replaces running nights and removes their locks, since the real kernel decides what follows."""
import shutil
import signal
import subprocess
import time
from concurrent.futures import ThreadPoolExecutor
from pathlib import Path

import nights

HEADER = "pipe,from,to,days_overdue,leak_at,leak_size,traffic,taps\n"
Path("old.csv").write_text(HEADER + "p,a,b,1,,,0,0\n")
Path("new.csv").write_text(HEADER + "q,a,b,9,,,0,0\np,a,b,1,50,9,0,0\n")


def pairs(*words):
    return subprocess.run([nights.PROGRAM, *words], capture_output=True, text=True, timeout=120)


def start(*words):
    command = [nights.PROGRAM, *words]
    return subprocess.Popen(command, stdout=subprocess.PIPE, stderr=subprocess.PIPE, text=True)


def plan(town, folder):
    assert pairs("plan", town, folder, "--session", "2s").returncode == 0


def wait_for_session(folder):
    """Waits until both ends have said that they're in it, after which they write nothing for a while."""
    cards = [folder / "listeners" / f"{name}.free" for name in "ab"]
    deadline = time.monotonic() + 30
    while not all(card.exists() and "in_session" in card.read_text() for card in cards):
        assert time.monotonic() < deadline, "no session began"
        time.sleep(0.01)


def replace(mishap):
    tonight, old = Path(mishap, "tonight"), Path(mishap, "old")
    plan("old.csv", old if mishap == "relinked" else tonight)
    if mishap == "relinked":
        tonight.symlink_to("old")
    old_run = start("run", tonight)
    try:
        wait_for_session(tonight)
        if mishap == "deleted":
            shutil.rmtree(tonight)
        elif mishap == "emptied":
            (tonight / "plan.json").unlink()
            for subfolder in list(tonight.iterdir()):
                shutil.rmtree(subfolder)
        elif mishap == "moved":
            tonight.rename(old)
        else:
            Path(mishap, "new").mkdir()
            tonight.unlink()
            tonight.symlink_to("new")

        plan("new.csv", tonight)
        new_run = pairs("run", tonight)
        report, log = old_run.communicate(timeout=120)
    finally:
        old_run.kill()

    listed = nights.read_report(tonight)
    assert new_run.returncode == 0 and (listed["Suspect"], listed["Clear"]) == (["p"], ["q"]), new_run
    if old.exists():
        assert old_run.returncode == 0 and report.endswith("Clear:\n  p\n"), (report, log)
    else:
        assert old_run.returncode == 1 and report == "" and "deleted or replaced" in log, (report, log)


def remove_locks():
    folder = Path("unlocked")
    plan("new.csv", folder)
    firsts = [start("listen", folder, name) for name in "ab"]
    try:
        wait_for_session(folder)
        firsts[0].send_signal(signal.SIGSTOP)
        for lock in list(folder.glob("listeners/*.lock")):
            lock.unlink()
        second = pairs("run", folder)
        assert second.returncode == 1 and second.stderr.count("already listening") == 2, second
        refused = pairs("plan", "new.csv", "next", "--after", folder)
        assert refused.returncode == 1 and "a is still listening" in refused.stderr, refused
        firsts[0].send_signal(signal.SIGCONT)
        assert [first.wait(timeout=120) for first in firsts] == [0, 0]
    finally:
        for first in firsts:
            first.kill()

    # Now that it has stopped, a copy is as good as the night itself.
    shutil.copytree(folder, "copied")
    assert "1 suspect, 0 unconfirmed, 0 unheard" in pairs("plan", "new.csv", "next", "--after", "copied").stdout


with ThreadPoolExecutor(5) as pool:
    jobs = [pool.submit(replace, mishap) for mishap in ["deleted", "emptied", "moved", "relinked"]]
    for job in jobs + [pool.submit(remove_locks)]:
        job.result()
