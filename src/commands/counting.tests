// Which lookups count, and how they reach the log and the next shift.
import server/scenarios {
  HostProcess, becomes_true, read_file, run_command, start_command, write_file,
}
import ./warehouse {
  bottom_line, example, expect_total, gone_warning, in_warehouse, log_line, lookups_next_shift,
  open_screen, press, quit, refresh_shift, screen, start_shift, tools, two_items,
}

// Spreads the keys over one second, and expects the screen to show each one's text.
fn press_within_a_second(process: HostProcess, presses: [(Str, Str)]) {
  for (key, shown) in presses {
    process.type_text(key)
    scenarios.wait(1s / presses.size)
    expect screen(process).contains(shown)
  }
}

test "lookups change the next shift's menu, and not this one's" with scenarios {
  in_warehouse(tools, () => {
    first = open_screen()
    for _ in 0..21 {
      press(first, "12", "B1")
      press(first, "1", "5 items")
      scenarios.wait(6s)
    }

    quit(first)

    second = open_screen()
    press(second, "2", "C1")
    quit(second)

    expect lookups_next_shift("Bolt") == 21
    third = open_screen()
    press(third, "2", "B1")
    quit(third)
  })
}

test "a lookup counts once, however many shifts begin after it" with scenarios {
  in_warehouse(tools, () => {
    process = open_screen()
    press(process, "10" + "4", "S1")
    quit(process)
    for _ in 0..3 {
      expect lookups_next_shift("Saw") == 10 and lookups_next_shift("Awl") == 0
    }
  })
}

test "a lookup is kept while its item is out of the stock file" with scenarios {
  in_warehouse(example, () => {
    write_file("stock.csv", example.stock_file.replace("Padlock,B01-5,29", "Anvil,B01-5,0"))
    expect run_command(refresh_shift).exit_code == 0
    process = open_screen()
    press(process, "411", gone_warning)
    quit(process)
    expect run_command(start_shift).stdout
      == "The new shift has 74 items, arranged by 3,405 lookups.\n"

    write_file("stock.csv", example.stock_file)
    expect run_command(start_shift).stdout
      == "The new shift has 74 items, arranged by 3,435 lookups.\n"
  })
}

test "a screen whose log is removed starts another, with just its later lookups" with scenarios {
  in_warehouse(example, () => {
    process = open_screen()
    press(process, "3", "A06-4")
    scenarios.wait(1s)
    scenarios.remove_file("desk/lookups.jsonl")
    press(process, "1411", "B01-5")
    scenarios.wait(1s)
    expect bottom_line(process).starts_with("1-4 next lookup")
    quit(process)

    log = read_file("desk/lookups.jsonl") else ""
    expect log.lines().size == 1 and log.contains(`"Padlock"`)
    expect_total(3435)
  })
}

test "a lookup survives a signal or a power cut just after it" with scenarios {
  in_warehouse(tools, () => {
    process = open_screen()
    press(process, "2", "C1")
    if each(true, false) {
      process.signal(each(:term, :hup))
    } else {
      scenarios.wait(200ms)
      scenarios.power_loss()
    }

    expect process.wait_for_exit(10s) is not none
    expect lookups_next_shift("Clamp") == 1
  })
}

test "screens that save at once, while a shift begins, lose no lookup" with scenarios {
  in_warehouse(tools, () => {
    screens = [open_screen(), open_screen(), open_screen()]
    simulate(only: [], () => {
      for process in screens { process.type_text("41") }
      supervisor = start_command(start_shift)
      for process in screens { process.type_text("3141\x03") }
      for process in screens { expect process.wait_for_exit(1m) == 0 }
      expect supervisor.wait_for_exit(1m) == 0
    })

    expect lookups_next_shift("Saw") == 9 + 6 and lookups_next_shift("Rope") == 1 + 3
  })
}

test "with a full disk the screen still works, and saves when there's room" with scenarios {
  in_warehouse(tools, () => {
    process = open_screen()
    scenarios.set_disk_fault(:full)
    press(process, "2", "Lookups aren't being saved")
    press(process, "14", "S1")

    scenarios.set_disk_fault(:ok)
    expect becomes_true(6s, () => not screen(process).contains("being saved"))
    expect lookups_next_shift("Clamp") == 1 and lookups_next_shift("Saw") == 10
    quit(process)
  })
}

test "whatever fails, a lookup isn't counted twice, and a clean exit has saved it" with scenarios {
  in_warehouse(tools, () => {
    process = open_screen()
    exit_code = simulate(() => {
      process.type_text("2")
      scenarios.wait(6s)
      process.type_text("\x03")
      process.wait_for_exit(1m)
    })

    counted = lookups_next_shift("Clamp")
    expect counted <= 1 and (exit_code != 0 or counted == 1)
  })
}

test "a lookup that's saved after a disk error survives a power cut" with scenarios {
  in_warehouse(tools, () => {
    process = open_screen()
    failed_cleanup = each(
      "error(Disk.truncate_and_reopen, 1, failed(other))",
      "task_panic(Disk.truncate_and_reopen, 1)",
    )
    simulate(replay: "error(Disk.sync_yielding, 1, failed(other)), {failed_cleanup}", () => {
      process.type_text("2")
      scenarios.wait(6s)
      quit(process)
    })

    scenarios.power_loss()
    expect lookups_next_shift("Clamp") == 1
  })
}

test "another screen's lookups are kept when the log is rewritten after a disk error"
    with scenarios {
  in_warehouse(tools, () => {
    screens = [open_screen(), open_screen()]
    scenarios.set_disk_fault(:error)
    press(screens[0], "2", "Lookups aren't being saved")
    scenarios.set_disk_fault(:ok)

    // The first screen tries again while the second is still pressing, for two items in turn.
    for turn in 0..60 {
      screens[1].type_text(if turn % 2 == 0 { "41" } else { "31" })
      scenarios.wait(100ms)
    }

    for process in screens { quit(process) }
    expect lookups_next_shift("Clamp") == 1
    expect lookups_next_shift("Saw") == 9 + 30 and lookups_next_shift("Rope") == 1 + 30
  })
}

// The simulation above found this: a save reached the log, was interrupted, and was made again.
test "a save that was made twice counts once" with scenarios {
  in_warehouse(tools, () => {
    write_file("desk/lookups.jsonl", log_line("Awl", 1) + log_line("Awl", 1) + log_line("Awl", 2))
    expect lookups_next_shift("Awl") == 2
  })
}

test "a line that a crash cut short is skipped, and spoils no other" with scenarios {
  in_warehouse(tools, () => {
    write_file("desk/lookups.jsonl", log_line("Awl", 1) + log_line("Awl", 2).first_bytes(30))
    process = open_screen()
    press(process, "11", "A1")
    quit(process)
    expect run_command(start_shift).stderr.contains("skipped 1 damaged line")
    expect lookups_next_shift("Awl") == 2
  })
}

test "a key that's held down for 8 seconds counts one lookup" with scenarios {
  in_warehouse(example, () => {
    process = open_screen()
    for _ in 0..8 * 30 {
      process.type_text("1")
      scenarios.wait(1s / 30)
    }

    quit(process)
    expect_total(3435)
  })
}

test "an item counts again at once if another was reached in between" with scenarios {
  in_warehouse(two_items, () => {
    process = open_screen()
    press_within_a_second(process, [
      ("1", "A1"),
      ("1", "choose"),
      ("2", "B1"),
      ("1", "choose"),
      ("1", "A1"),
    ])
    quit(process)
    expect_total(3)
  })
}

test "a repeat shows the bins, and the item counts again after a pause" with scenarios {
  in_warehouse(two_items, () => {
    process = open_screen()
    press_within_a_second(process, [("1", "A1"), ("0", "choose"), ("1", "A1")])
    scenarios.wait(6s)
    press(process, "01", "A1")
    quit(process)
    expect_total(2)
  })
}

test "the 5 seconds run from the last reach, even if that was a repeat" with scenarios {
  in_warehouse(two_items, () => {
    process = open_screen()
    for _ in 0..4 {
      press_within_a_second(process, [("1", "A1"), ("1", "choose")])
      scenarios.wait(2s)
    }

    quit(process)
    expect_total(1)
  })
}

test "each screen goes by its own reaches, and one that's just been started has none"
    with scenarios {
  in_warehouse(two_items, () => {
    screens = [open_screen(), open_screen()]
    for process in screens { process.type_text("1") }
    for process in screens { press(process, "", "A1") }
    for process in screens { quit(process) }
    expect_total(2)

    restarted = open_screen()
    press(restarted, "1", "A1")
    quit(restarted)
    expect_total(3)
  })
}

test "a repeat goes by the item's name, when a new shift moves it to another button"
    with scenarios {
  in_warehouse(two_items, () => {
    process = open_screen()
    press(process, "2", "B1")
    write_file("stock.csv", "name,bin,lookups\nBolt,B1,0\nClamp,C1,0\n")
    expect run_command(start_shift).exit_code == 0
    press(process, "0", "NEW SHIFT")

    (key, shown, total) = each(("1", "B1", 1), ("2", "C1", 2))
    press(process, key, shown)
    quit(process)
    expect_total(total)
  })
}
