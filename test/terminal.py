"""Runs the built program on a terminal of its own, for the scripts in this folder."""
import fcntl
import os
import pty
import select
import struct
import termios

PROGRAM = os.path.abspath(os.environ["PROGRAM"])


class Terminal:
    def __init__(self, *arguments, columns=80, rows=24):
        """Returns once the program has drawn its table, and so is ready for keys."""
        self.output = b""
        self.pid, self.device = pty.fork()
        if self.pid == 0:
            os.execv(PROGRAM, ["lens", *arguments])
        fcntl.ioctl(self.device, termios.TIOCSWINSZ, struct.pack("HHHH", rows, columns, 0, 0))
        self.wait_for("Curvature")

    def type(self, keys):
        os.write(self.device, keys.encode())

    def wait_for(self, text):
        """Reads until the program writes this text anew."""
        start = len(self.output)
        while text.encode() not in self.output[start:]:
            assert self._read(), f"it ended without showing {text}: {self.output[-2000:]}"

    def finish(self):
        """Waits for the program to end without a fault, and returns all that it drew and printed."""
        while self._read():
            pass
        os.close(self.device)
        assert os.waitpid(self.pid, 0)[1] == 0 and b"panic" not in self.output, self.output[-2000:]
        return self.output.decode(errors="replace")

    def _read(self):
        """Returns false once the program has closed the terminal."""
        assert select.select([self.device], [], [], 60)[0], f"it hung after {self.output[-500:]}"
        try:
            chunk = os.read(self.device, 1 << 16)
        except OSError:  # This is how Linux says that it's closed.
            return False
        self.output += chunk
        return bool(chunk)
