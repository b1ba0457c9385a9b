#!/usr/bin/env python3
"""Checks what `run` does when one of its real listeners is killed or frozen, or it's killed itself."""
import os
import signal
import time
from contextlib import contextmanager
from pathlib import Path

import nights

NAMES = ["a", "b"]


def state_and_parent(pid):
    try:
        state, parent = Path(f"/proc/{pid}/stat").read_text().rpartition(")")[2].split()[:2]
    except OSError:
        return "gone", None
    return state, int(parent)


@contextmanager
def running(folder):
    """Starts `run`, and gives it with its listeners' process ids once they've posted their cards."""
    run = nights.start("run", folder)
    try:
        cards = [nights.card_of(folder, name) for name in NAMES]
        nights.wait_until(lambda: all(card.exists() for card in cards), "both listeners are up")
        pids = [int(pid) for pid in os.listdir("/proc") if pid.isdigit()]
        children = [pid for pid in pids if state_and_parent(pid)[1] == run.pid]
        assert len(children) == len(NAMES), children
        yield run, children
    finally:
        run.kill()


# The street is never quiet, so neither listener leaves before morning.
nights.write_map(["ab,a,b,0,40,5,100,0"])
planned = time.monotonic()
nights.plan("noisy", "--night", "10s")
with running("noisy") as (run, (killed, frozen)):
    os.kill(killed, signal.SIGKILL)
    os.kill(frozen, signal.SIGSTOP)
    report, log = run.communicate(timeout=60)
    assert time.monotonic() - planned >= 20, "the frozen listener had less than its 10s of grace"
    assert run.returncode == 1 and "Unheard, most overdue first:\n  ab" in report, report
    assert "was killed by signal 9" in log and "was still running after morning" in log, log

nights.write_map(["ab,a,b,0,40,5,0,0"])
nights.plan("quiet", "--night", "2m")
with running("quiet") as (run, children):
    # They can't finish by themselves while one is frozen.
    os.kill(children[0], signal.SIGSTOP)
    run.kill()
    run.wait()
    nights.wait_until(lambda: all(state_and_parent(pid)[0] in ("gone", "Z") for pid in children), "they die")

again = nights.succeed("run", "quiet")
assert "Suspect, strongest first:\n  ab" in again.stdout, again
