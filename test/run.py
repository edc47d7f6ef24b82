#!/usr/bin/env python3
"""Presses buttons in the built program, $PROGRAM, on a pseudo-terminal."""
import json
import math
import os
import time

from screens import Screen, new_shift, refresh, write_stock

CTRL_L = "\x0c"


def a_lookup_counts_toward_the_next_shift():
    write_stock(["Awl,A-17,0", "Saw,S-42,9"])
    assert new_shift("small") == "The new shift has 2 items, arranged by 9 lookups.\n"

    screen = Screen("pick", "small")
    screen.press("", "Saw")
    screen.press("2", "S-42")
    screen.quit()
    assert new_shift("small") == "The new shift has 2 items, arranged by 10 lookups.\n"


def a_held_key_counts_once_and_again_after_a_pause():
    write_stock(["Awl,A-17,0", "Saw,S-42,0"])
    new_shift("held")

    screen = Screen("pick", "held")
    screen.press("", "choose")
    for _ in range(8 * 15):
        for expected in ["A-17", "choose"]:
            screen.press("1", expected)
            time.sleep(1 / 30)
    time.sleep(6)
    screen.press("1", "A-17")
    screen.quit()
    assert new_shift("held") == "The new shift has 2 items, arranged by 2 lookups.\n"


def very_long_bins_are_told_apart(words):
    filler = "far " * words
    write_stock(f"Tape,North {filler}aisle {aisle} {filler}shelf,0" for aisle in range(11, 15))
    new_shift("far")

    screen = Screen("pick", "far")
    screen.press("", "choose")
    screen.press("1", "14…")
    screen.quit()


def a_large_warehouse_puts_its_favorite_one_press_away(items):
    write_stock(f"Part {i * 7919 % items:07},Bay-{i * 7919 % items},1" for i in range(items))
    os.mkdir("large")
    with open("large/lookups.jsonl", "w") as log:
        for number in range(1, 3 * items + 1):
            log.write(json.dumps({"item": "Part 0000000", "run": "a", "number": number}) + "\n")
    assert new_shift("large") == f"The new shift has {items:,} items, arranged by {4 * items:,} lookups.\n"

    screen = Screen("pick", "large")
    screen.press("", "choose")
    screen.press("1", "Bay-0")
    screen.quit()


def a_long_list_goes_by_size(items):
    write_stock(f"Pipe {i * 7919 % items + 2}-1/2,Bay-{i * 7919 % items + 2}.,0" for i in range(items))
    printed = new_shift("sized", "--by-size")
    assert printed == f"The new shift has {items:,} items, arranged by 0 lookups.\nNumbers go by size.\n"

    screen = Screen("pick", "sized")
    screen.press("", "choose")
    screen.press("1" * round(math.log(items, 4)), "Bay-2.")
    screen.quit()


def very_long_numbers_go_by_size(digits):
    write_stock([f"Shim 1{'0' * digits},Larger,0", f"Shim {'9' * digits},Smaller,0"])
    new_shift("shims", "--by-size")

    screen = Screen("pick", "shims")
    screen.press("", "choose")
    screen.press("1", "Smaller")
    screen.quit()


def one_item_can_have_every_bin(bins):
    write_stock(f"EMPTY,Bay-{i:07}," for i in range(bins))
    assert new_shift("empty") == "The new shift has 1 item, arranged by 0 lookups.\n"

    screen = Screen("pick", "empty")
    screen.press("", "choose")
    screen.press("1", f"Bins 1-4 of {bins}")
    screen.quit()


def a_refresh_can_move_every_item(items):
    write_stock(f"Part {i:07},Old-{i}.,0" for i in range(items))
    new_shift("moved")
    screen = Screen("pick", "moved")
    screen.press("", "choose")
    presses = "1" * round(math.log(items, 4))
    screen.press(presses, "Old-0.")

    write_stock(f"Part {i:07},New-{i}.,0" for i in reversed(range(items)))
    assert refresh("moved") == (0, f"Refreshed {items:,} items.\n")
    screen.press("1", "choose")
    assert refresh("moved") == (0, "Refreshed 0 items.\n")

    # A press during the load would get the old bins. The screen only redraws once that's over.
    screen.press(CTRL_L, "choose")
    time.sleep(1)
    screen.press(presses, "New-0.")
    screen.quit()


def a_press_while_a_long_list_loads_goes_by_the_old_buttons(items):
    rows = [f"Part {i:07},A{i}.,{0 if i else 10_000_000}" for i in range(items)]
    write_stock(rows)
    new_shift("loading")
    screen = Screen("pick", "loading")
    screen.press("", "choose")
    screen.press("1", "A0.")

    write_stock([*rows, "Anvil,Z9,100000000"])
    new_shift("loading")

    # The screen reads the new shift from a pipe, so that the press is sure to come while it loads.
    os.rename("loading/shift.json", "next.json")
    os.mkfifo("loading/shift.json")
    screen.press("1", "choose")
    with open("loading/shift.json", "wb") as pipe, open("next.json", "rb") as shift:
        screen.press("1", "")
        os.rename("next.json", "loading/shift.json")
        pipe.write(shift.read())

    screen.press("", "A0.")
    screen.press("1", "NEW SHIFT")
    with open("loading/lookups.jsonl") as log:
        assert "Anvil" not in log.read()
    screen.press("1", "Z9")
    screen.quit()


def a_refresh_with_no_shift_creates_nothing():
    write_stock(["Awl,A-17,0"])
    assert refresh("unused") == (1, "") and not os.path.exists("unused")
    os.mkdir("unused")
    assert refresh("unused") == (1, "") and os.listdir("unused") == []


def a_long_list_is_quick_however_its_rows_repeat(rows):
    def spelling(i):
        return "".join("Aa"[i >> bit & 1] for bit in range(20))

    shapes = [
        (1, lambda i: "Awl,A1,1"),
        (2, lambda i: f"Part {i % 2},Bay-{i:07},1"),
        (1, lambda i: f"Awl,Bay-{i // 2:07},1"),
        (rows, lambda i: f"Part {i:07},Floor,1"),
        (rows, lambda i: f"{spelling(i)},Bay-{i},1"),
    ]
    for items, row in shapes:
        write_stock(row(i) for i in range(rows))
        counted = f"{items:,} items" if items > 1 else "1 item"
        assert new_shift("long") == f"The new shift has {counted}, arranged by {rows:,} lookups.\n"


a_lookup_counts_toward_the_next_shift()
a_held_key_counts_once_and_again_after_a_pause()
very_long_bins_are_told_apart(25_000)
a_large_warehouse_puts_its_favorite_one_press_away(200_000)
a_long_list_is_quick_however_its_rows_repeat(400_000)
a_long_list_goes_by_size(4**9)
very_long_numbers_go_by_size(100_000)
one_item_can_have_every_bin(400_000)
a_refresh_can_move_every_item(4**9)
a_press_while_a_long_list_loads_goes_by_the_old_buttons(200_000)
a_refresh_with_no_shift_creates_nothing()
