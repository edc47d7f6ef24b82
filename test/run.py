#!/usr/bin/env python3
"""Presses buttons in the built program, $PROGRAM, on a pseudo-terminal."""
import fcntl
import json
import os
import pty
import select
import struct
import subprocess
import termios

PROGRAM = os.environ["PROGRAM"]


class Screen:
    def __init__(self, *arguments):
        self.keyboard, terminal = pty.openpty()
        fcntl.ioctl(terminal, termios.TIOCSWINSZ, struct.pack("4H", 24, 80, 0, 0))
        self.process = subprocess.Popen([PROGRAM, *arguments], stdin=terminal, stdout=terminal)
        os.close(terminal)

    def press(self, keys, expected):
        os.write(self.keyboard, keys.encode())
        output = b""
        while expected.encode() not in output:
            if not select.select([self.keyboard], [], [], 60)[0]:
                self.process.kill()
                raise AssertionError(f"it didn't show {expected}, but {output}")
            output += os.read(self.keyboard, 4096)

    def quit(self):
        os.write(self.keyboard, b"\x03")
        try:
            while os.read(self.keyboard, 4096):
                pass
        except OSError:
            pass  # On Linux, this is how a read says that the program has closed the terminal.
        assert self.process.wait() == 0


def new_shift(folder):
    command = [PROGRAM, "new-shift", folder, "stock.csv"]
    return subprocess.run(command, check=True, capture_output=True, text=True).stdout


def a_lookup_counts_toward_the_next_shift():
    with open("stock.csv", "w") as stock:
        stock.write("name,bin,lookups\nAwl,A-17,0\nSaw,S-42,9\n")
    assert new_shift("small") == "The new shift has 2 items, arranged by 9 lookups.\n"

    screen = Screen("pick", "small")
    screen.press("", "Saw")
    screen.press("2", "S-42")
    screen.quit()
    assert new_shift("small") == "The new shift has 2 items, arranged by 10 lookups.\n"


def a_large_warehouse_puts_its_favorite_one_press_away(items):
    with open("stock.csv", "w") as stock:
        stock.write("name,bin,lookups\n")
        stock.writelines(f"Part {i * 7919 % items:07},Bay-{i * 7919 % items},1\n" for i in range(items))
    os.mkdir("large")
    with open("large/lookups.jsonl", "w") as log:
        for number in range(1, 3 * items + 1):
            log.write(json.dumps({"item": "Part 0000000", "run": "a", "number": number}) + "\n")
    assert new_shift("large") == f"The new shift has {items:,} items, arranged by {4 * items:,} lookups.\n"

    screen = Screen("pick", "large")
    screen.press("", "choose")
    screen.press("1", "Bay-0")
    screen.quit()


a_lookup_counts_toward_the_next_shift()
a_large_warehouse_puts_its_favorite_one_press_away(200_000)
