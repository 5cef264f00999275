#!/usr/bin/env python3
"""Opens and saves real files in the real program: links, a pipe, and the largest lenses."""
import os
import subprocess
import tempfile
import time
from pathlib import Path

from terminal import PROGRAM, Terminal

SINGLET = "beam 20\nfield 3\nstop 0.01 25 4 BK7\n-0.01 25 97 air\n"


def run(name, keys):
    """Types the keys, which have to end the program, and returns all that it drew and printed."""
    terminal = Terminal(name)
    terminal.type(keys)
    return terminal.finish()


def save_as(name):
    return "w" + "\x7f" * 20 + name + "\r"


def check_pipe():
    os.mkfifo("pipe")
    refused = subprocess.run([PROGRAM, "pipe"], capture_output=True, text=True, timeout=60)
    assert (refused.returncode, refused.stdout) == (1, "")
    assert refused.stderr == "lens: pipe: it isn't a plain file\n"
    Path("singlet.lens").write_text(SINGLET)
    run("singlet.lens", "opipe\r" + save_as("pipe") + "yq")
    assert Path("pipe").is_fifo()


def check_link():
    """The link and the file's permissions stay, and both names are the current file."""
    real = Path("real.lens")
    real.write_text(SINGLET)
    real.chmod(0o640)
    os.symlink(real, "link.lens")
    run("link.lens", "]w\r]" + save_as(str(real.absolute())) + "q")
    assert real.read_text() == SINGLET.replace("stop 0.01", "stop 0.0102")
    assert Path("link.lens").is_symlink() and real.stat().st_mode & 0o777 == 0o640


def check_largest():
    """Each file has 2,000 rows and 1 MB, and is written as the program would write it."""
    for head, row in [
        ("field 3\nfocal 100\nstop =0.01 25 4 BK7\n", "0 25 0.01 BK7\n"),
        ("field 89\nstop 0 10000 0 air\n", "10 10000 10000 1 10 1\n-10 0.01 -10000 air\n"),
        ("field 40\nstop 5e-324 10000 5e-324 air\n", "0.0001 10000 -10000 SF6\n0 10000 10000 air\n"),
    ]:
        rows = row * (1998 // row.count("\n"))
        text = f"beam 20\n{head}{rows}0 25 50 air\n"
        room = 1_000_000 - len(text) - 30  # A solved cell takes more digits.
        Path("large.lens").write_text("#\n" * (room // 2) + text + "\n" * (30 + room % 2))
        assert os.path.getsize("large.lens") == 1_000_000

        started = time.monotonic()
        assert " 2000  " in run("large.lens", save_as("first.lens") + "y]uq")
        print(f"{time.monotonic() - started:.1f} s to open, save, edit and undo 2,000 rows")
        run("first.lens", save_as("second.lens") + "y" + "a" + save_as("longer.lens") + "qq")
        assert Path("first.lens").read_bytes() == Path("second.lens").read_bytes()
        assert Path("first.lens").read_text().endswith(f"{rows}0 25 50 air\n")
        assert not Path("longer.lens").exists()


def check_sharpest():
    """Each of the 2,000 rows bends the rays that the sharpest plane is found from."""
    rows = "0 25 0.01 SF6\n0 25 0.01 BK7\n" * 999
    head = "beam 20\nfield 3\nfocal 100\nstop =0.01 25 4 BK7\n"
    Path("sharp.lens").write_text(f"{head}{rows}0 25 50 air\n")
    started = time.monotonic()
    run("sharp.lens", "f" + "\x1b[B" + "]" * 10 + "w\rq")
    print(f"{time.monotonic() - started:.1f} s for f, 10 edits and a save of 2,000 rows")
    distance = Path("sharp.lens").read_text().split()[-2]
    assert distance.startswith("*") and 70 < float(distance[1:]) < 90, distance
    run("sharp.lens", save_as("again.lens") + "q")
    assert Path("again.lens").read_bytes() == Path("sharp.lens").read_bytes()


def check_comments():
    """Each of the 2,000 rows has its own comment, and together they nearly fill 1 MB."""
    head = "beam 20\nfield 3\n"
    labels = [f"# {row:<478}.\n" for row in range(2000)]
    rows = ["stop 0.01 25 4 BK7\n"] + ["0 25 0 BK7\n"] * 1998 + ["0 25 50 air\n"]
    lines = [label + row for label, row in zip(labels, rows)]
    Path("labeled.lens").write_text(head + "".join(lines) + "# end\n")
    started = time.monotonic()
    run("labeled.lens", "\x1b[B" + "d" * 100 + "nu" + save_as("shorter.lens") + "q")
    print(f"{time.monotonic() - started:.1f} s to delete 100 of 2,000 rows that have comments")
    kept = [head, lines[0], *labels[1:101], *lines[101:], "# end\n"]
    assert Path("shorter.lens").read_text() == "".join(kept)


with tempfile.TemporaryDirectory() as folder:
    os.chdir(folder)
    check_pipe()
    check_link()
    check_largest()
    check_sharpest()
    check_comments()
    assert not [name for name in os.listdir() if name.startswith(".")], "a hidden file was left"
