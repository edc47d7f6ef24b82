"""What the scripts share: the built program, $PROGRAM, on a pseudo-terminal."""
import fcntl
import os
import pty
import select
import struct
import subprocess
import termios

PROGRAM = os.environ["PROGRAM"]


class Screen:
    def __init__(self, *arguments):
        self.keyboard, terminal = pty.openpty()
        fcntl.ioctl(terminal, termios.TIOCSWINSZ, struct.pack("4H", 24, 80, 0, 0))
        self.process = subprocess.Popen([PROGRAM, *arguments], stdin=terminal, stdout=terminal)
        os.close(terminal)

    def press(self, keys, expected):
        os.write(self.keyboard, keys.encode())
        output = b""
        while expected.encode() not in output:
            if not select.select([self.keyboard], [], [], 60)[0]:
                self.process.kill()
                raise AssertionError(f"it didn't show {expected}, but {output}")
            output += os.read(self.keyboard, 4096)

    def quit(self):
        os.write(self.keyboard, b"\x03")
        assert self.wait() == 0

    def wait(self):
        try:
            while os.read(self.keyboard, 4096):
                pass
        except OSError:
            pass  # On Linux, this is how a read says that the program has closed the terminal.
        return self.process.wait()


def write_stock(rows):
    with open("stock.csv", "w") as stock:
        stock.write("name,bin,lookups\n")
        stock.writelines(f"{row}\n" for row in rows)


def new_shift(folder, *options):
    command = [PROGRAM, "new-shift", folder, "stock.csv", *options]
    # The largest lists here take a few seconds.
    return subprocess.run(command, check=True, capture_output=True, text=True, timeout=60).stdout


def refresh(folder):
    command = [PROGRAM, "refresh", folder, "stock.csv"]
    outcome = subprocess.run(command, capture_output=True, text=True, timeout=60)
    return outcome.returncode, outcome.stdout
