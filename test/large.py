#!/usr/bin/env python3
"""Runs a town of 400 listeners and 800 pipes. An argument sets another length for the grid's side."""
import subprocess
import sys

import nights

SESSION_MS = 1000

pipes = nights.torus(int(sys.argv[1]) if len(sys.argv) > 1 else 20)
nights.plan(pipes, SESSION_MS, traffic=5)
night = subprocess.run([nights.PROGRAM, "run", "night"], capture_output=True, text=True)
assert night.returncode == 0, night.stderr[-2000:]
total, unfinished = nights.audit(pipes, SESSION_MS)
print(f"{total} sessions, of which {unfinished} were unfinished")
