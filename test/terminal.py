"""Runs the built program, $PROGRAM, on a pseudo-terminal."""
import fcntl
import os
import pty
import select
import struct
import subprocess
import termios


class Terminal:
    def __init__(self, *arguments, columns=100):
        self.keyboard, screen = pty.openpty()
        fcntl.ioctl(screen, termios.TIOCSWINSZ, struct.pack("4H", 30, columns, 0, 0))
        self.program = subprocess.Popen(
            [os.environ["PROGRAM"], *arguments], stdin=screen, stdout=screen
        )
        os.close(screen)

    def read(self):
        if not select.select([self.keyboard], [], [], 60)[0]:
            self.program.kill()
            raise AssertionError("the program drew nothing for a minute")
        try:
            return os.read(self.keyboard, 65536)
        except OSError:
            return b""  # On Linux, this is how a read says that the program has ended.

    def press(self, keys, expected):
        """Types the keys, and waits for a word to be drawn."""
        # Only the cells that changed are drawn, which can split a word. Ctrl-L draws them all.
        if keys:
            os.write(self.keyboard, keys.encode() + b"\x0c")
        drawn = b""
        while expected.encode() not in drawn:
            output = self.read()
            assert output, f"it ended without showing {expected}"
            drawn += output

    def finish(self):
        """Waits for the program to succeed, and returns the rest of its output."""
        output = b"".join(iter(self.read, b""))
        assert self.program.wait() == 0
        return output

    def quit(self):
        os.write(self.keyboard, b"q")
        self.finish()


def print_sheet(*files):
    """Prints into a pipe, with no terminal and nothing on standard input."""
    return subprocess.run(
        [os.environ["PROGRAM"], "--print", *files],
        stdin=subprocess.DEVNULL, capture_output=True, start_new_session=True, timeout=60,
    )
