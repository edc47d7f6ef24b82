// These tests run the real main on a simulated machine. Those in commands/ do too, by topic.
import server/scenarios { run_command, write_file }
import ./commands/warehouse { in_warehouse, open_screen, press, quit, start_shift, tools }

// This is here because no other test can name main.
pub fn on_machine(files: [(Str, [u8])], scene: fn()) {
  scenarios.run(main, autostart: false, files: files, scene)
}

test "a press shows an item's bin, and Ctrl-C quits" with scenarios {
  in_warehouse(tools, () => {
    process = open_screen()
    press(process, "4", "S1")
    quit(process)
  })
}

test "a damaged shift is refused, and a new one replaces it" with scenarios {
  in_warehouse(tools, () => {
    write_file(
      "desk/shift.json",
      each(`{"items":[`, `{"items":[]}`, `{"items":[{"name":"Awl","bins":[]}]}`),
    )
    outcome = run_command("pick desk", has_terminal: true)
    expect outcome.exit_code == 1 and outcome.stderr.contains("can't read the shift")
    expect run_command(start_shift).exit_code == 0
    quit(open_screen())
  })
}

test "it says so if there's no shift, or no terminal" with scenarios {
  in_warehouse(tools, () => {
    for (folder, message) in [
      ("elsewhere", "run new-shift first"),
      ("desk", "can't use the terminal"),
    ] {
      outcome = run_command("pick {folder}")
      expect outcome.exit_code == 1 and outcome.stderr.contains(message)
    }
  })
}
