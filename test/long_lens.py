#!/usr/bin/env python3
"""Builds a lens of 500 rows in the real program, and checks that it still answers each key."""
import time

from terminal import Terminal

ROWS = 500

terminal = Terminal(columns=160, rows=50)
terminal.type("s" + "a" * (ROWS - 6) + "?")
terminal.wait_for("Help")

# A hundred edits, each of which solves a cell and traces every ray through every row.
started = time.monotonic()
terminal.type(" " + "g" * 100 + "qq")
terminal.wait_for(f"{ROWS}  -0.054362")
print(f"{(time.monotonic() - started) * 10:.1f} ms for each edit of {ROWS} rows")
terminal.finish()
