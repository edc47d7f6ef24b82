#!/usr/bin/env python3
"""Presses buttons in the built program, $PROGRAM, on a pseudo-terminal."""
import fcntl
import os
import pty
import select
import struct
import subprocess
import termios

PROGRAM = os.environ["PROGRAM"]


class Screen:
    def __init__(self, *arguments):
        self.keyboard, terminal = pty.openpty()
        fcntl.ioctl(terminal, termios.TIOCSWINSZ, struct.pack("4H", 24, 80, 0, 0))
        self.process = subprocess.Popen([PROGRAM, *arguments], stdin=terminal, stdout=terminal)
        os.close(terminal)

    def press(self, keys, expected):
        os.write(self.keyboard, keys.encode())
        output = b""
        while expected.encode() not in output:
            if not select.select([self.keyboard], [], [], 60)[0]:
                self.process.kill()
                raise AssertionError(f"it didn't show {expected}, but {output}")
            output += os.read(self.keyboard, 4096)

    def quit(self):
        os.write(self.keyboard, b"\x03")
        try:
            while os.read(self.keyboard, 4096):
                pass
        except OSError:
            pass  # On Linux, this is how a read says that the program has closed the terminal.
        assert self.process.wait() == 0


with open("stock.csv", "w") as stock:
    stock.write("name,bin,lookups\nAwl,A-17,0\nSaw,S-42,9\n")

subprocess.run([PROGRAM, "new-shift", "desk", "stock.csv"], check=True)
screen = Screen("pick", "desk")
screen.press("", "Saw")
screen.press("2", "S-42")
screen.quit()
