#!/usr/bin/env python3
"""Runs a town of 400 listeners and 800 pipes. An argument sets another length for the grid's side."""
import sys

import nights

SESSION_MS = 1000

pipes = nights.torus(int(sys.argv[1]) if len(sys.argv) > 1 else 20)
nights.write_map(nights.rows_for(pipes, traffic=5))
nights.plan("night", "--session", f"{SESSION_MS}ms", "--night", "4m")
nights.run("night")
total, unfinished = nights.audit(pipes, SESSION_MS)
print(f"{total} sessions, of which {unfinished} were unfinished")
