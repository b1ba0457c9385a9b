#!/usr/bin/env python3
"""Checks what `run` does when one of its real listeners is killed or frozen, or it's killed itself."""
import os
import signal
import subprocess
import time
from contextlib import contextmanager
from pathlib import Path

import nights

NAMES = ["a", "b"]


def state_and_parent(pid):
    try:
        state, parent = Path(f"/proc/{pid}/stat").read_text().rpartition(")")[2].split()[:2]
    except OSError:
        return "gone", None
    return state, int(parent)


def wait_until(is_done, what):
    deadline = time.monotonic() + 30
    while not is_done():
        assert time.monotonic() < deadline, f"gave up waiting until {what}"
        time.sleep(0.01)


def plan(folder, night, traffic):
    header = "pipe,from,to,days_overdue,leak_at,leak_size,traffic,taps"
    Path("map.csv").write_text(f"{header}\nab,a,b,0,40,5,{traffic},0\n")
    subprocess.run([nights.PROGRAM, "plan", "map.csv", folder, "--night", night], check=True)


@contextmanager
def running(folder):
    """Starts `run`, and gives it with its listeners' process ids once they've posted their cards."""
    command = [nights.PROGRAM, "run", folder]
    run = subprocess.Popen(command, stdout=subprocess.PIPE, stderr=subprocess.PIPE, text=True)
    try:
        cards = [Path(folder, "listeners", f"{name}.free") for name in NAMES]
        wait_until(lambda: all(card.exists() for card in cards), "both listeners are up")
        pids = [int(pid) for pid in os.listdir("/proc") if pid.isdigit()]
        children = [pid for pid in pids if state_and_parent(pid)[1] == run.pid]
        assert len(children) == len(NAMES), children
        yield run, children
    finally:
        run.kill()


# The street is never quiet, so neither listener leaves before morning.
planned = time.monotonic()
plan("noisy", "10s", traffic=100)
with running("noisy") as (run, (killed, frozen)):
    os.kill(killed, signal.SIGKILL)
    os.kill(frozen, signal.SIGSTOP)
    report, log = run.communicate(timeout=60)
    assert time.monotonic() - planned >= 20, "the frozen listener had less than its 10s of grace"
    assert run.returncode == 1 and "Unheard, most overdue first:\n  ab" in report, report
    assert "was killed by signal 9" in log and "was still running after morning" in log, log

plan("quiet", "2m", traffic=0)
with running("quiet") as (run, children):
    # They can't finish by themselves while one is frozen.
    os.kill(children[0], signal.SIGSTOP)
    run.kill()
    run.wait()
    wait_until(lambda: all(state_and_parent(pid)[0] in ("gone", "Z") for pid in children), "they die")

again = subprocess.run([nights.PROGRAM, "run", "quiet"], capture_output=True, text=True, timeout=120)
assert again.returncode == 0 and "Suspect, strongest first:\n  ab" in again.stdout, again
