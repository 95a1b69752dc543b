"""Runs the built program, $PROGRAM, on a pseudo-terminal, for the scripts beside this file."""
import fcntl
import os
import pty
import re
import select
import struct
import subprocess
import termios

PATIENCE_SECONDS = 60

# The program may move the cursor over a space instead of drawing it.
CURSOR_MOVE = re.compile(rb"\x1b\[\d+;\d+H")


class Planner:
    def __init__(self, folder, *options, zone="UTC"):
        self.keyboard, terminal = pty.openpty()
        fcntl.ioctl(terminal, termios.TIOCSWINSZ, struct.pack("4H", 24, 80, 0, 0))
        self.program = subprocess.Popen(
            [os.environ["PROGRAM"], folder, *options],
            stdin=terminal,
            stdout=terminal,
            env={**os.environ, "TZ": zone},
        )
        os.close(terminal)

    def __enter__(self):
        return self

    def __exit__(self, *_):
        self.program.kill()
        os.close(self.keyboard)

    def read(self):
        assert select.select([self.keyboard], [], [], PATIENCE_SECONDS)[0], "nothing was drawn"
        try:
            return os.read(self.keyboard, 65536)
        except OSError:
            return b""  # On Linux, this is how a read says that the program has ended.

    def press(self, keys, expected):
        """Types the keys, and waits until the program draws the expected text."""
        os.write(self.keyboard, keys.encode())
        drawn = b""
        while expected.encode() not in CURSOR_MOVE.sub(b" ", drawn):
            more = self.read()
            assert more, f"it ended without showing {expected!r}: {drawn!r}"
            drawn += more

    def quit(self):
        os.write(self.keyboard, b"q")
        while self.read():
            pass
        assert self.program.wait() == 0
