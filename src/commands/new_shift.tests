// What new-shift saves, and the menu that a screen then opens.
import server/scenarios { CommandResult, read_file, run_command, write_file }
import /src/main { on_machine }
import ./warehouse {
  bolt_sizes, bolt_stock, example, expect_labels, five_tools, gone_warning, in_warehouse,
  labels_by_letter, labels_by_size, open_screen, press, quit, saved_names, screen, start_shift,
  start_shift_by_size, tools,
}

test "the same presses reach the same item until a new shift, though the stock changes"
    with scenarios {
  in_warehouse(tools, () => {
    write_file("stock.csv", five_tools + "Tape,T1,50\n")
    before = open_screen()
    press(before, "4", "S1")
    quit(before)

    expect run_command(start_shift).exit_code == 0
    after = open_screen()
    press(after, "4", "T1")
    quit(after)
  })
}

test "a mistake in the stock file is reported, and the old shift goes on" with scenarios {
  in_warehouse(tools, () => {
    saved = read_file("desk/shift.json")
    for (text, message) in [
      (five_tools + "Tape,,3\n", "line 7: the bin is blank"),
      ("name,bin,lookups\n", "there are no items"),
    ] {
      write_file("stock.csv", text)
      expect run_command(start_shift) == CommandResult {
        exit_code: 1,
        stderr: "four-big-buttons: can't use the stock file: {message}\n",
      }

      expect read_file("desk/shift.json") == saved
    }
  })
}

test "whatever fails, the shift is the old one or the new one" with scenarios {
  in_warehouse(tools, () => {
    write_file("stock.csv", five_tools + "Tape,T1,50\n")
    scenarios.check_all_or_nothing(start_shift)
  })
}

test "with --by-size, the buttons are in order of size, and their numbers are whole"
    with scenarios {
  on_machine([("stock.csv", bolt_stock(bolt_sizes))], () => {
    expect run_command(start_shift_by_size).exit_code == 0
    process = open_screen()
    expect screen(process).starts_with("BOLT")
    expect_labels(process, labels_by_size)
    press(process, "42", "B-20-1")
    quit(process)
  })
}

test "in the example stock, --by-size moves only the fuses" with scenarios {
  in_warehouse(example, () => {
    var names = saved_names()
    expect run_command(start_shift_by_size) == CommandResult {
      stdout: "The new shift has 74 items, arranged by 3,434 lookups.\nNumbers go by size.\n",
    }

    fuse = names.find("Fuse 13 A") else panic("it's stocked")
    names.swap(fuse, fuse + 1)
    expect names[fuse] == "Fuse 5 A" and saved_names() == names
  })
}

test "a shift that was saved before there was a choice goes by letter" with scenarios {
  items = bolt_sizes.map(size => `{"name":"Bolt M` + "{size}" + `","bins":["A1"],"lookups":0}`)
  saved = `{"items":[` + items.sorted().join(",") + "]}"
  on_machine([("desk/shift.json", saved)], () => {
    process = open_screen()
    expect_labels(process, labels_by_letter)
    press(process, "11", "A1")
    expect not screen(process).contains(gone_warning)
    quit(process)
  })
}
