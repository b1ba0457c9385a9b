#!/usr/bin/env python3
"""Kills, freezes and duplicates real listeners at random, and then lets them finish the night."""
import random
import signal
import time

import nights

SESSION_MS = 300


def start(name):
    return nights.start("listen", "night", name)


def finish(process):
    return process.communicate(timeout=250)[1]


pipes = nights.torus(4)
nights.write_map(nights.rows_for(pipes, traffic=25))
nights.plan("night", "--session", f"{SESSION_MS}ms", "--night", "4m")
names = sorted({end for pipe in pipes for end in pipe.ends})
listeners = {name: start(name) for name in names}
copies = []
chance = random.Random(1)

try:
    for _ in range(60):
        name = chance.choice(names)
        mishap = chance.choice(["kill", "freeze", "copy"])
        if mishap == "kill":
            listeners[name].kill()
            finish(listeners[name])
            listeners[name] = start(name)
        elif mishap == "freeze":
            listeners[name].send_signal(signal.SIGSTOP)
            time.sleep(chance.uniform(0, 0.4))
            listeners[name].send_signal(signal.SIGCONT)
        else:
            copies.append(start(name))
        time.sleep(chance.uniform(0, 0.1))

    # Whichever of two copies comes second is refused. Nothing else may go wrong.
    for process in [*listeners.values(), *copies]:
        log = finish(process)
        is_refused = process.returncode == 1 and "already listening" in log
        assert process.returncode == 0 or is_refused, log
finally:
    for process in [*listeners.values(), *copies]:
        process.kill()

total, unfinished = nights.audit(pipes, SESSION_MS)
assert unfinished > 0, "no session was disturbed, so this run showed nothing"
print(f"{total} sessions, of which {unfinished} were unfinished")
