"""Runs the built program on a pseudo-terminal."""
import fcntl
import os
import pty
import select
import struct
import subprocess
import sys
import termios
import time


class Run:
    def __init__(self, *options, survey="survey.csv", folder="out"):
        self.keyboard, terminal = pty.openpty()
        fcntl.ioctl(terminal, termios.TIOCSWINSZ, struct.pack("4H", 24, 80, 0, 0))
        command = [os.environ["PROGRAM"], survey, folder, *options]
        self.program = subprocess.Popen(command, stdin=terminal, stdout=terminal)
        os.close(terminal)

    def press(self, keys, expected):
        """Ctrl-L follows the keys, so that the whole screen is sent and not just its changes.
        Returns how many seconds it took, and keeps what was sent in `shown`."""
        started, output = time.monotonic(), b""
        if keys:
            os.write(self.keyboard, keys + b"\x0c")
        while expected not in output:
            if not select.select([self.keyboard], [], [], 120)[0]:
                self.program.kill()
                sys.exit(f"it didn't show {expected} after {keys}: {output[-3000:]}")
            output += os.read(self.keyboard, 65536)
        self.shown = output
        seconds = time.monotonic() - started
        print(f"{keys}: {seconds:.2f} s")
        return seconds

    def wait(self):
        try:
            while os.read(self.keyboard, 65536):
                pass
        except OSError:
            pass  # On Linux, this is how a read says that the program has closed the terminal.
        return self.program.wait()
