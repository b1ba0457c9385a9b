#!/usr/bin/env python3
"""Replaces running nights and removes their locks, since the real kernel decides what follows."""
import shutil
import signal
from concurrent.futures import ThreadPoolExecutor
from pathlib import Path

import nights

SESSION = ["--session", "2s"]
nights.write_map(["p,a,b,1,,,0,0"], "old.csv")
nights.write_map(["q,a,b,9,,,0,0", "p,a,b,1,50,9,0,0"], "new.csv")


def wait_for_session(folder):
    """Waits until both ends have said that they're in it, after which they write nothing for a while."""
    cards = [nights.card_of(folder, name) for name in "ab"]
    nights.wait_until(
        lambda: all(card.exists() and "in_session" in card.read_text() for card in cards),
        "a session begins",
    )


def replace(how):
    tonight, old = Path(how, "tonight"), Path(how, "old")
    nights.plan(old if how == "relinked" else tonight, *SESSION, map_file="old.csv")
    if how == "relinked":
        tonight.symlink_to("old")
    old_run = nights.start("run", tonight)
    try:
        wait_for_session(tonight)
        if how == "deleted":
            shutil.rmtree(tonight)
        elif how == "emptied":
            (tonight / "plan.json").unlink()
            for subfolder in list(tonight.iterdir()):
                shutil.rmtree(subfolder)
        elif how == "moved":
            tonight.rename(old)
        else:
            Path(how, "new").mkdir()
            tonight.unlink()
            tonight.symlink_to("new")

        nights.plan(tonight, *SESSION, map_file="new.csv")
        new_run = nights.pairs("run", tonight)
        report, log = old_run.communicate(timeout=120)
    finally:
        old_run.kill()

    listed = nights.read_report(tonight)
    assert new_run.returncode == 0 and (listed["Suspect"], listed["Clear"]) == (["p"], ["q"]), new_run
    if old.exists():
        assert old_run.returncode == 0 and report.endswith("Clear:\n  p\n"), (report, log)
    else:
        assert old_run.returncode == 1 and report == "" and "deleted or replaced" in log, (report, log)


def remove_locks():
    folder = Path("unlocked")
    nights.plan(folder, *SESSION, map_file="new.csv")
    firsts = [nights.start("listen", folder, name) for name in "ab"]
    try:
        wait_for_session(folder)
        firsts[0].send_signal(signal.SIGSTOP)
        for lock in list(folder.glob("listeners/*.lock")):
            lock.unlink()
        second = nights.pairs("run", folder)
        assert second.returncode == 1 and second.stderr.count("already listening") == 2, second
        refused = nights.pairs("plan", "new.csv", "next", "--after", folder)
        assert refused.returncode == 1 and "a is still listening" in refused.stderr, refused
        firsts[0].send_signal(signal.SIGCONT)
        assert [first.wait(timeout=120) for first in firsts] == [0, 0]
    finally:
        for first in firsts:
            first.kill()

    # Now that it has stopped, a copy is as good as the night itself.
    shutil.copytree(folder, "copied")
    planned = nights.plan("next", "--after", "copied", map_file="new.csv")
    assert "1 suspect, 0 unconfirmed, 0 unheard" in planned.stdout, planned


with ThreadPoolExecutor(5) as pool:
    jobs = [pool.submit(replace, how) for how in ["deleted", "emptied", "moved", "relinked"]]
    for job in jobs + [pool.submit(remove_locks)]:
        job.result()
