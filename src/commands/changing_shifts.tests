// How a screen that's open moves to a new shift.
import random
import server/scenarios { CommandResult, becomes_true, run_command, write_file }
import /src/main { on_machine }
import ./warehouse {
  bolt_stock, bolts, example, expect_labels, expect_page, expect_total, five_tools, in_warehouse,
  labels_by_letter, labels_by_size, lookups_next_shift, moved_stock, open_screen, press, quit,
  screen, start_shift, start_shift_by_size, tools, two_items,
}

// Begins a shift whose first screen says which one it is, and whose first item's bin does too.
fn begin_shift_of(items: Int) {
  rows = List.filled_by(items, i => "{i},Shift-{items}.,{if i == 0 { 1000 } else { 0 }}\n")
  write_file("stock.csv", "name,bin,lookups\n{rows.join("")}")
  expect run_command(start_shift).exit_code == 0
}

const slow_disks: List<scenarios.DiskFault> = [
  :ok,
  :slow(700ms),
  :stalled("desk/shift.json"),
  :stalled("desk/lookups.jsonl"),
]

const short_pauses: [Duration; 8] = [0s, 500us, 1ms, 2ms, 3ms, 20ms, 300ms, 1s]

test "an idle screen moves to a new shift by itself, and says so" with scenarios {
  in_warehouse(tools, () => {
    process = open_screen()
    write_file("stock.csv", five_tools + "Tape,T1,50\n")
    scenarios.wait(1m)
    expect screen(process).contains("5 items") and not screen(process).contains("NEW SHIFT")

    expect run_command(start_shift).exit_code == 0
    press(process, "", "NEW SHIFT")
    press(process, "4", "T1")
    expect not screen(process).contains("NEW SHIFT")
    quit(process)
  })
}

test "a new shift is announced if a name or a count has changed, and not for a bin" with scenarios {
  in_warehouse(tools, () => {
    process = open_screen()
    (row, is_announced) = each(
      ("Saw,S1,9", false),
      ("Saw,S2,9", false),
      ("Saw,S1,8", true),
      ("Saw,S2,8", true),
      ("SAW,S1,9", true),
    )
    stock_file = five_tools.replace("Saw,S1,9", row)
    write_file("stock.csv", stock_file)
    expect run_command(start_shift).exit_code == 0
    scenarios.wait(10s)
    expect screen(process).contains("NEW SHIFT") == is_announced
    press(process, "4", if stock_file.contains("S2") { "S2" } else { "S1" })
    quit(process)
  })
}

test "a new shift that only moves a bin is taken without a word" with scenarios {
  in_warehouse(example, () => {
    write_file("stock.csv", moved_stock())
    process = open_screen()
    expect_total(3434)
    scenarios.wait(2s)
    expect not screen(process).contains("NEW SHIFT")
    expect_page(process, "411", "Padlock", ["G02-1"])
    quit(process)
  })
}

test "a shift that differs only in its choice of order is new, and lookups carry over"
    with scenarios {
  on_machine([("stock.csv", bolt_stock([4, 5]))], () => {
    (earlier, later) = each((start_shift, start_shift_by_size), (start_shift_by_size, start_shift))
    expect run_command(earlier).exit_code == 0
    process = open_screen()
    expect run_command(earlier).exit_code == 0
    scenarios.wait(2s)
    expect not screen(process).contains("NEW SHIFT")

    expect run_command(later).exit_code == 0
    press(process, "", "NEW SHIFT")
    press(process, "2", "B-5-1")
    quit(process)
    expect run_command(earlier).stdout.contains("1 lookup.")
  })
}

test "a lookup that spans a change of shift ends on the old menu, and still counts" with scenarios {
  in_warehouse(tools, () => {
    process = open_screen()
    press(process, "1", "2 items")
    write_file("stock.csv", five_tools + "Anvil,A9,50\n")
    expect run_command(start_shift).exit_code == 0
    scenarios.wait(10s)
    press(process, "2", "B1")

    process.type_text("1")
    expect becomes_true(200ms, () => screen(process).contains("6 items"))
    quit(process)
    expect lookups_next_shift("Bolt") == 1
  })
}

test "a new shift waits for an item's last page, and for Back to reach the first screen"
    with scenarios {
  in_warehouse(tools, () => {
    write_file("stock.csv", five_tools + "Bolt,B2,\nBolt,B3,\nBolt,B4,\nBolt,B5,\n")
    expect run_command(start_shift).exit_code == 0
    process = open_screen()
    press(process, "12", "Bins 1-4 of 5")

    write_file("stock.csv", five_tools + "Anvil,A9,50\n")
    expect run_command(start_shift).exit_code == 0
    for (key, expected) in [("1", "B5"), ("0", "B4"), ("0", "2 items")] {
      press(process, key, expected)
      scenarios.wait(10s)
      expect screen(process).contains(expected) and not screen(process).contains("NEW SHIFT")
    }

    press(process, "0", "NEW SHIFT")
    press(process, "1", "A9")
    quit(process)
  })
}

test "each shift chooses its order, and every screen follows once its lookup ends" with scenarios {
  in_warehouse(bolts, () => {
    first = open_screen()
    expect_labels(first, labels_by_letter)
    press(first, "1", "2 items")
    expect run_command(start_shift_by_size).exit_code == 0
    scenarios.wait(2s)
    press(first, "1", "B-10-1")
    press(first, "1", "NEW SHIFT")
    for process in [first, open_screen()] {
      expect_labels(process, labels_by_size)
      quit(process)
    }

    expect run_command(start_shift)
      == CommandResult { stdout: "The new shift has 8 items, arranged by 1 lookup.\n" }
    last = open_screen()
    press(last, "1", "B-10-1")
    quit(last)
    expect run_command(start_shift_by_size).stdout.contains("2 lookups")
  })
}

test "a shift that comes and goes during one lookup is never announced" with scenarios {
  in_warehouse(example, () => {
    process = open_screen()
    press(process, "4", "Pressed 4")
    expect run_command(start_shift_by_size).exit_code == 0
    scenarios.wait(2s)
    write_file("stock.csv", moved_stock())
    expect run_command(start_shift).exit_code == 0
    scenarios.wait(2s)

    process.type_text("0")
    scenarios.wait(2s)
    expect not screen(process).contains("NEW SHIFT")
    expect_page(process, "411", "Padlock", ["G02-1"])
    quit(process)
  })
}

test "a press that's made while a new shift loads goes by the old buttons" with scenarios {
  in_warehouse(two_items, () => {
    process = open_screen()
    press(process, "1", "A1")
    write_file("stock.csv", "name,bin,lookups\nAdze,Z9,0\nAnchor,A1,0\nBolt,B1,0\n")
    expect_total(1)

    scenarios.set_disk_fault(:stalled("desk/shift.json"))
    press(process, "1", "2 items")
    scenarios.wait(300ms)
    process.type_text("1")
    scenarios.wait(300ms)
    scenarios.set_disk_fault(:ok)
    scenarios.wait(2s)
    expect_page(process, "", "Anchor", ["A1"])

    press(process, "1", "NEW SHIFT")
    scenarios.wait(10s)
    expect screen(process).contains("NEW SHIFT") and screen(process).contains("3 items")
    quit(process)
    expect lookups_next_shift("Adze") == 0
  })
}

test "whatever a screen is waiting for, a press goes by the buttons that it's showing" (seed: u64)
    with scenarios {
  on_machine([], () => {
    var rng = random.new(seed)
    begin_shift_of(2)
    process = open_screen()
    press(process, "1", "Shift-2.")
    for items in 3..7 {
      scenarios.wait(5s)  // So that the next lookup isn't a repeat.
      begin_shift_of(items)

      // The screen may have a lookup to save as well, and its disk may be slow at any point.
      process.type_text(["1", "111"][rng.below(2)])
      for _ in 0..2 {
        scenarios.set_disk_fault(slow_disks[rng.below(slow_disks.size)], optional: true)
        scenarios.wait(short_pauses[rng.below(short_pauses.size)])
      }

      var showing = screen(process)
      if not showing.contains("choose") {
        scenarios.set_disk_fault(:ok)
        press(process, "", "choose")
        showing = screen(process)
      }

      // README.md gives a limit for the instant of drawing, which takes up to 5 ms when simulated.
      drawn = process.terminal_output().size
      process.type_text("1")
      scenarios.wait(5ms)
      is_drawing = process.terminal_output()[drawn..].contains("NEW SHIFT")
      expected = if is_drawing { "{items}" } else { Text(showing.cut(' ').0) }

      scenarios.wait(short_pauses[rng.below(short_pauses.size)])
      scenarios.set_disk_fault(:ok)
      scenarios.wait(5s)
      expect screen(process).contains("Shift-{expected}.")
    }

    press(process, "1", "6 items")
    quit(process)
  })
}
