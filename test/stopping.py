#!/usr/bin/env python3
"""Stops the built program, $PROGRAM, while its lookups are waiting for the log.

A simulated machine doesn't end a program whose time to stop has run out, so this needs a real one.
"""
import fcntl
import signal
import time

from screens import Screen, new_shift, write_stock

# Longer than the 5 seconds that a program usually gets after a signal.
BUSY_SECONDS = 8


def terminate(screen):
    screen.process.terminate()


def a_stopped_screen_waits_for_the_log(steps):
    write_stock(["Awl,A-17,0", "Saw,S-42,0"])
    new_shift("desk")
    with open("desk/lookups.jsonl", "a") as log:
        # This is the lock that new-shift holds while it counts.
        fcntl.flock(log, fcntl.LOCK_SH)
        screen = Screen("pick", "desk")
        screen.press("", "Saw")
        screen.press("2", "being saved")
        for step in steps:
            step(screen)
        time.sleep(BUSY_SECONDS)

    assert screen.wait() == -signal.SIGTERM
    assert new_shift("desk") == "The new shift has 2 items, arranged by 1 lookup.\n"


a_stopped_screen_waits_for_the_log([terminate])
