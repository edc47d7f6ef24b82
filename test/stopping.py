#!/usr/bin/env python3
"""Stops the built program, $PROGRAM, while its lookups are waiting for the log.

A simulated machine doesn't end a program whose time to stop has run out, so this needs a real one.
"""
import fcntl
import resource
import signal
import time

from screens import Screen, new_shift, write_stock

SIGNALS = [signal.SIGTERM, signal.SIGHUP, signal.SIGINT, signal.SIGQUIT]
CTRL_C = "\x03"
LEFT_FULL_SCREEN = "\x1b[?1049l"

# Longer than the 5 seconds that a program usually gets after a signal.
BUSY_SECONDS = 8


def however_a_screen_is_stopped_its_lookup_is_saved():
    """Each screen is stopped in one way, and most get a second signal while they wait."""
    write_stock(["Awl,A-17,0", "Saw,S-42,0"])
    new_shift("desk")
    cases = [
        (first, second, Screen("pick", "desk"))
        for first in [CTRL_C, *SIGNALS]
        for second in [None, *SIGNALS]
    ]

    with open("desk/lookups.jsonl", "a") as log:
        # This is the lock that new-shift holds while it counts.
        fcntl.flock(log, fcntl.LOCK_SH)
        for _, _, screen in cases:
            screen.press("", "Saw")
            screen.press("2", "being saved")

        for first, _, screen in cases:
            if first != CTRL_C:
                screen.process.send_signal(first)
            screen.press(CTRL_C if first == CTRL_C else "", LEFT_FULL_SCREEN)

        time.sleep(BUSY_SECONDS / 2)
        for _, second, screen in cases:
            if second:
                screen.process.send_signal(second)
        time.sleep(BUSY_SECONDS / 2)

    exit_codes = [screen.wait() for _, _, screen in cases]
    report = new_shift("desk")
    assert report == f"The new shift has 2 items, arranged by {len(cases)} lookups.\n", report
    assert exit_codes == [0 if first == CTRL_C else -first for first, _, _ in cases], exit_codes


# The screens inherit these, and a shell may have started this script with some signals ignored.
for kind in SIGNALS:
    signal.signal(kind, signal.SIG_DFL)
resource.setrlimit(resource.RLIMIT_CORE, (0, 0))

however_a_screen_is_stopped_its_lookup_is_saved()
