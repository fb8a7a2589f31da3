// These tests run the real main on a simulated machine.
import json
import extra/tui
import server/scenarios {
  CommandResult, HostProcess, becomes_true, run_command, start_command, read_file, write_file,
}
import ./samples { held_peppers, spring }

fn with_spring_plan(scene: fn()) {
  scenarios.run(main, autostart: false, files: [("greenhouse.json", json.encode(spring()))], scene)
}

fn screen(process: HostProcess) -> Text {
  var pane = tui.Pane.new(80, 24, 0)
  _ = pane.push(process.terminal_output().bytes)
  pane.frame(0).text()
}

// Types the keys, and waits for the screen to show the text.
fn press(process: HostProcess, keys: Str, expected: Str) {
  process.type_text(keys)
  expect becomes_true(10s, () => screen(process).contains(expected))
}

fn start() -> HostProcess {
  process = start_command("", has_terminal: true)
  press(process, "", "quit")
  process
}

test "q quits, and Ctrl-C isn't a success" with scenarios {
  (key, exit_code) = each(("q", 0), ("\x03", 130))
  with_spring_plan(() => {
    process = start()
    process.type_text(key)
    expect process.wait_for_exit(10s) == exit_code
  })
}

test "the terminal is put back after SIGTERM" with scenarios {
  with_spring_plan(() => {
    process = start()
    process.signal(:term)
    expect process.wait_for_exit(10s) == 143
    expect process.terminal_output().contains("\x1b[?1049l")
  })
}

test "it says so if there's no terminal" with scenarios {
  with_spring_plan(() => {
    result = run_command("")
    expect result.exit_code == 1 and result.stderr.contains("can't use the terminal")
  })
}

test "--jobs prints every week" with scenarios {
  with_spring_plan(() => {
    expect run_command("--jobs") == CommandResult { stdout: jobs.all_pages(Sheet.new(spring())) }
    expect run_command("other.json --jobs")
      == CommandResult { exit_code: 1, stderr: "benchplan: there's no plan in other.json\n" }
  })
}

test "a file that isn't a plan is left alone" with scenarios {
  with_spring_plan(() => {
    write_file("list", "milk")
    expect start_command("list", has_terminal: true).wait_for_exit(10s) == 1
    expect run_command("list").stderr.starts_with("benchplan: can't read the plan: ")
    expect read_file("list") == "milk"
  })
}

test "a plan that's typed in is there for the next run" with scenarios {
  scenarios.run(main, autostart: false, () => {
    process = start()
    press(process, "g50\t20\r", "Press g")
    press(process, "nBasil\ro100\r", "Everything fits on the benches.")
    process.signal(:kill)
    expect run_command("--jobs").stdout.contains("[ ] Ready   Basil: 100 pots\n")
  })
}

test "a batch that's sown early still is in the next run" with scenarios {
  saved = json.encode(held_peppers(0))
  scenarios.run(main, autostart: false, files: [("greenhouse.json", saved)], () => {
    first = start()
    press(first, "see", "2 weeks early")
    first.type_text("q")
    expect first.wait_for_exit(10s) == 0
    second = start()
    press(second, "se", "Pepper can hold 2 weeks")
    press(second, "c\r\t\t\x151\r", "Pepper for 17 May is 2 weeks early")
    expect run_command("--jobs").stdout == jobs.all_pages(Sheet.new(held_peppers(2)))
  })
}

test "a second copy doesn't overwrite the first one's change" with scenarios {
  with_spring_plan(() => {
    (first, second) = (start(), start())
    press(second, "cnLeek", "Leek")
    press(first, "cnKale\r", "Kale (tender)")
    press(second, "\r", "Not saved")
    press(second, "nLeek\r", "Leek (tender)")
    saved = read_file("greenhouse.json") else ""
    expect saved.contains("Kale") and saved.contains("Leek")
  })
}

test "a second copy shows the first one's change with no key pressed" with scenarios {
  with_spring_plan(() => {
    (first, second) = (start(), start())
    press(second, "c", "Pansy (hardy)")
    press(first, "cnKale\r", "Kale (tender)")
    press(second, "", "Kale (tender)")
  })
}

test "whatever fails during a save, the old plan or the new one is kept, as shown" with scenarios {
  with_spring_plan(() => {
    var is_shown_as_saved = false
    simulate(() => {
      process = start_command("", has_terminal: true)
      process.type_text("o500\r")
      is_shown = becomes_true(10s, () => screen(process).contains("500 pots"))
      is_shown_as_saved = is_shown and not screen(process).contains("Not saved")
      process.signal(:kill)
    })

    for _ in 0..2 {
      printed = run_command("--jobs").stdout
      expect printed.contains("Pansy: 500 pots")
        or (printed.contains("Pansy: 100 pots") and not is_shown_as_saved)
      scenarios.power_loss()
    }
  })
}
