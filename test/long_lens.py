#!/usr/bin/env python3
"""Builds a lens of 500 rows in the real program, and checks that it still answers each key."""
import fcntl
import os
import pty
import select
import struct
import termios
import time

ROWS = 500

pid, terminal = pty.fork()
if pid == 0:
    os.execv(os.environ["PROGRAM"], ["lens"])
fcntl.ioctl(terminal, termios.TIOCSWINSZ, struct.pack("HHHH", 50, 160, 0, 0))


def wait_for(text):
    """Reads the program's output until it holds this text, and returns it."""
    output = b""
    while text.encode() not in output:
        assert select.select([terminal], [], [], 60)[0], f"it never showed {text}"
        output += os.read(terminal, 1 << 16)
    return output.decode(errors="replace")


wait_for("Curvature")
os.write(terminal, b"s" + b"a" * (ROWS - 6) + b"?")
wait_for("Help")

# A hundred edits, each of which solves a cell and traces every ray through every row.
started = time.monotonic()
os.write(terminal, b" " + b"g" * 100 + b"qq")
printout = wait_for(f"{ROWS}  -0.054362")
print(f"{(time.monotonic() - started) * 10:.1f} ms for each edit of {ROWS} rows")
assert "panic" not in printout
assert os.waitpid(pid, 0)[1] == 0
