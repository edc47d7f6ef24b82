// What refresh changes, what it leaves alone, and when it refuses.
import random
import sim
import server/scenarios {
  CommandResult, HostProcess, read_file, run_command, start_command, write_file,
}
import /src/main { on_machine }
import /src/screens { example_stock }
import ./warehouse {
  bolts, example, expect_page, expect_refreshed, five_tools, gone_warning, in_warehouse, log_line,
  lookups_next_shift, moved_stock, open_screen, press, quit, refresh_shift, screen, start_shift,
  start_shift_by_size, tools,
}

// The moved stock, with the packing tape in five bins.
fn spread_stock() -> Text {
  moved_stock().replace(
    "Packing tape,A06-4,940\nPacking tape,F13-4,\nPacking tape,B01-2,\n",
    ["B01-2,940", "G03-1,", "G03-2,", "G03-3,", "A06-4,"]
      .map(rest => "Packing tape,{rest}\n")
      .join(""),
  )
}

// Refreshes from the example stock, with that row in place of the padlock's.
fn refresh_with_padlock_as(row: Str) -> CommandResult {
  write_file("stock.csv", example_stock().replace("Padlock,B01-5,29", row))
  outcome = run_command(refresh_shift)
  scenarios.wait(2s)
  outcome
}

fn expect_padlock(process: HostProcess, bin: Str, is_gone: Bool) {
  expect not screen(process).contains("NEW SHIFT")
  expect_page(process, "411", "Padlock", [bin])
  expect screen(process).contains(gone_warning) == is_gone
  press(process, "1", "74 items")
  scenarios.wait(5s)  // So that the next lookup isn't a repeat.
}

// Up to four of a few names, in the menu's order, so that each has a button of its own.
fn some_bins_by_name(edit rng: random.Rng) -> Map<Text, List<Text>> {
  var names: List<Text> = ["AWL", "Awl", "Bolt", "Saw"]
  for _ in 0..rng.below(4) { _ = names.remove(rng.below(names.size)) }
  Map.of(names, name => {
    (name, List.filled_by([1, 1, 5][rng.below(3)], i => "Bay-{i}-{rng.below(2)}"))
  })
}

test "a refresh moves an item on screens that are open, and on those that open later"
    with scenarios {
  in_warehouse(example, () => {
    write_file("stock.csv", moved_stock())
    first = open_screen()
    expect_refreshed("1 item")
    scenarios.wait(2s)
    for process in [first, open_screen()] {
      expect not screen(process).contains("NEW SHIFT")
      expect_page(process, "411", "Padlock", ["G02-1"])
      quit(process)
    }

    expect_refreshed("0 items")
  })
}

test "a refresh takes all of an item's bins in the file's order, and another order is a change"
    with scenarios {
  in_warehouse(example, () => {
    write_file("stock.csv", spread_stock())
    expect_refreshed("2 items")
    process = open_screen()
    expect_page(process, "3", "Packing tape", ["B01-2", "G03-1", "G03-2", "G03-3"])
    expect screen(process).starts_with("Bins 1-4 of 5")
    expect_page(process, "1", "Packing tape", ["A06-4"])
    press(process, "1", "74 items")

    write_file(
      "stock.csv",
      spread_stock().replace("G03-1,\nPacking tape,G03-2", "G03-2,\nPacking tape,G03-1"),
    )
    expect_refreshed("1 item")
    scenarios.wait(2s)
    expect_page(process, "3", "Packing tape", ["B01-2", "G03-2", "G03-1", "G03-3"])
    quit(process)
  })
}

test "a lookup that's under way at a refresh ends with the bins that it had" with scenarios {
  in_warehouse(example, () => {
    write_file("stock.csv", moved_stock())
    process = open_screen()
    press(process, "4", "Pressed 4")
    expect_refreshed("1 item")
    scenarios.wait(2s)
    expect_page(process, "11", "Padlock", ["B01-5"])
    press(process, "1", "74 items")
    scenarios.wait(2s)
    expect_page(process, "411", "Padlock", ["G02-1"])
    quit(process)
  })
}

test "a refresh keeps the order by size, and NEW SHIFT stays until the next press" with scenarios {
  in_warehouse(bolts, () => {
    process = open_screen()
    expect run_command(start_shift_by_size).exit_code == 0
    press(process, "", "NEW SHIFT")

    write_file("stock.csv", (read_file("stock.csv") else "").replace("B-20-1", "G04-1"))
    expect_refreshed("1 item")
    scenarios.wait(2s)
    expect screen(process).contains("NEW SHIFT")
    expect_page(process, "42", "Bolt M20", ["G04-1"])
    expect not screen(process).contains("NEW SHIFT")
    quit(process)
  })
}

test "after a refresh the same presses reach the same items, whatever the file and the log have"
    with scenarios {
  in_warehouse(tools, () => {
    first = open_screen()
    log = List.filled_by(50, i => log_line("Awl", i + 1)).join("") + "damaged\n"
    write_file("desk/lookups.jsonl", log)
    (rows, changed, waiting) = each(
      ("Clamp,C1,500\n", "1 item", ""),
      ("Clamp,C1,0\nAnvil,A9,50\nTape,T1,50\n", "1 item", "2 to add, 0 to remove"),
      ("", "2 items", "0 to add, 1 to remove"),
      ("CLAMP,C2,0\n", "2 items", "1 to add, 1 to remove"),
    )
    write_file("stock.csv", five_tools.replace("Clamp,C1,0\n", rows).replace("S1", "S2"))
    warning = "four-big-buttons: items that wait for new-shift: {waiting}\n"
    expect run_command(refresh_shift) == CommandResult {
      stdout: "Refreshed {changed}.\n",
      stderr: if waiting == "" { "" } else { warning },
    }

    expect read_file("desk/lookups.jsonl") == log
    scenarios.wait(2s)
    for process in [first, open_screen()] {
      expect not screen(process).contains("NEW SHIFT")
      for (keys, bin) in [("11", "A1"), ("12", "B1"), ("2", "C1"), ("3", "R1"), ("4", "S2")] {
        press(process, keys, bin)
        press(process, "1", "5 items")
      }

      quit(process)
    }
  })
}

test "an item that's gone says so above its last bins, until a refresh finds its name"
    with scenarios {
  in_warehouse(example, () => {
    process = open_screen()
    stderr = "four-big-buttons: items that wait for new-shift: 1 to add, 1 to remove\n"
    for printed in ["Refreshed 1 item.\n", "Refreshed 0 items.\n"] {
      expect refresh_with_padlock_as("Anvil,B01-5,0") == CommandResult { stdout: printed, stderr }
      expect_padlock(process, "B01-5", is_gone: true)
      press(process, "3", "A06-4")
      expect not screen(process).contains(gone_warning)
      press(process, "1", "74 items")
    }

    later = open_screen()
    later.resize(90, 6)
    press(later, "411", gone_warning)
    quit(later)

    for (row, bin, is_gone) in [
      ("Padlock,B01-5,29", "B01-5", false),
      ("PADLOCK,G02-1,29", "B01-5", true),
      ("Padlock,G02-1,29", "G02-1", false),
    ] {
      expect refresh_with_padlock_as(row).stdout == "Refreshed 1 item.\n"
      expect_padlock(process, bin, is_gone)
    }

    // All six lookups count, with the warning or without.
    quit(process)
    expect lookups_next_shift("Padlock") == 29 + 6
  })
}

test "each page of an item warns exactly when the last stock file lacked its name" (seed: u64)
    with scenarios {
  on_machine([], () => {
    var rng = random.new(seed), process: HostProcess? = none
    var shown = Map<Text, List<Text>>(), listed = Map<Text, List<Text>>()
    for turn in 0..5 {
      earlier = replace(edit listed, some_bins_by_name(edit rng))
      rows = listed.map((name, bins) => bins.map(bin => "{name},{bin},\n").join(""))
      write_file("stock.csv", "name,bin,lookups\n{rows.join("")}")
      is_new_shift = turn == 0 or rng.below(4) == 0
      if is_new_shift {
        expect run_command(start_shift).exit_code == 0
        shown = copy listed
      } else {
        changed = shown.count((name, _) => listed.get(name) != earlier.get(name))
        expect run_command(refresh_shift).stdout
          == "Refreshed {changed.with_noun("item", "items")}.\n"
        for name, bins in listed {
          if shown.has(name) { shown[name] = bins }
        }
      }

      if rng.below(3) == 0 and process.take() is some(running) { quit(running) }
      current = process else start_command("pick desk", has_terminal: true)
      process = current
      scenarios.wait(2s)
      expect is_new_shift or not screen(current).contains("NEW SHIFT")
      for button, name in shown.keys() {
        for page in shown[name].chunks(4) {
          expect_page(current, "{button + 1}", name, page.map(bin => bin[..]))
          expect screen(current).contains(gone_warning) == not listed.has(name)
        }

        press(current, "1", "choose")
      }
    }

    if process is some(running) { quit(running) }
  })
}

test "a refresh with a mistake in the file moves nothing" with scenarios {
  in_warehouse(example, () => {
    write_file("stock.csv", moved_stock())
    write_file("stock.csv", moved_stock().replace("Allen key set,B10-1", "Allen key set,"))
    expect run_command(refresh_shift) == CommandResult {
      exit_code: 1,
      stderr: "four-big-buttons: can't use the stock file: line 2: the bin is blank\n",
    }

    process = open_screen()
    expect_page(process, "411", "Padlock", ["B01-5"])
    quit(process)
  })
}

test "a refresh refuses a stock file in the words that new-shift does" with scenarios {
  in_warehouse(tools, () => {
    saved = read_file("desk/shift.json")
    too_many = List.filled_by(128, i => "Part {i},A1,{1 << 56}\n").join("")
    write_file("empty.csv", "name,bin,lookups\n")
    write_file("columns.csv", "name,bin\nSaw,S2\n")
    write_file("count.csv", five_tools + "Saw,S2,many\n")
    write_file("total.csv", five_tools + "Saw,S2,\n" + too_many)
    write_file("latin.csv", concat([five_tools, "Saw,", [u8(0xc5)], "1,\n"]))
    for file in ["empty", "columns", "count", "total", "latin", "missing"] {
      outcome = run_command("refresh desk {file}.csv")
      expect outcome.exit_code == 1 and outcome == run_command("new-shift desk {file}.csv")
      expect read_file("desk/shift.json") == saved
    }
  })
}

test "with no shift to read, a refresh fails as pick does, and creates nothing" with scenarios {
  in_warehouse(example, () => {
    expect run_command("refresh elsewhere stock.csv") == CommandResult {
      exit_code: 1,
      stderr: "four-big-buttons: no shift has begun in that folder, so run new-shift first\n",
    }

    if each(true, false) {
      write_file("desk/shift.json", "oops")
    } else {
      scenarios.remove_file("desk/shift.json")
    }

    saved = read_file("desk/shift.json")
    for file in ["stock.csv", "missing.csv"] {
      outcome = run_command("refresh desk {file}")
      expect outcome.exit_code == 1 and outcome == run_command("pick desk")
    }

    expect read_file("desk/shift.json") == saved and read_file("elsewhere/shift.json") is none
  })
}

test "a refresh takes no option" with scenarios {
  in_warehouse(tools, () => {
    expect run_command("{refresh_shift} --by-size").exit_code == 2
  })
}

test "whatever fails, a refresh takes effect whole or not at all" with scenarios {
  in_warehouse(tools, () => {
    write_file("stock.csv", five_tools.replace("A1", "A2").replace("S1", "S2"))
    scenarios.check_all_or_nothing(refresh_shift)
  })
}

test "refreshes and new shifts that run at once end as if they'd run in turn" with scenarios {
  in_warehouse(tools, () => {
    write_file("stock.csv", five_tools.replace("S1", "S2"))
    write_file("next.csv", five_tools.replace("A1", "A2") + "Tape,T1,50\n")
    other = each("new-shift desk next.csv --by-size", "refresh desk next.csv")
    (first, second) = each((refresh_shift, other), (other, refresh_shift))
    scenarios.check_concurrent(first, second)
  })
}

test "a slow command that read an older export doesn't put an item back in its old bin"
    with scenarios {
  in_warehouse(tools, () => {
    write_file("stock.csv", five_tools.replace("S1", "S2"))
    command = each(start_shift, refresh_shift)
    simulate(only: [], () => {
      sim.set_max_delay(4s)
      slow = start_command(command)
      scenarios.wait(1s)
      write_file("stock.csv", five_tools.replace("S1", "S3"))
      expect start_command(refresh_shift).wait_for_exit(10m) == 0
      expect slow.wait_for_exit(10m) == 0
    })

    expect_refreshed("0 items")
  })
}
