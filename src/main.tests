// These tests run the real main on a simulated machine.
import extra/tui
import server/scenarios { CommandResult, HostProcess, becomes_true, run_command, start_command }

const interview = "Q: Is it safe?\nANA: It is not safe to drink. We knew in March.\n"

fn on_machine(scene: fn()) {
  scenarios.run(main, autostart: false, files: [("ana.txt", interview), ("notes.txt", "hi")], scene)
}

fn screen(process: HostProcess) -> Text {
  var pane = tui.Pane.new(80, 24, 0)
  _ = pane.push(process.terminal_output().bytes)
  pane.frame(0).text()
}

// Types the keys, and waits for the screen to show the text.
fn press(process: HostProcess, keys: Str, expected: Str) {
  process.type_text(keys)
  expect becomes_true(1s, () => screen(process).contains(expected))
}

test "a transcript is shown until Ctrl-Q" with scenarios {
  on_machine(() => {
    process = start_command("ana.txt", has_terminal: true)
    press(process, "\x14", "ANA: It is not safe")
    process.type_text("\x11")
    expect process.wait_for_exit(1s) == 0
  })
}

test "a transcript that can't be read is reported" with scenarios {
  on_machine(() => {
    expect run_command("gone.txt")
      == CommandResult { exit_code: 1, stderr: "quoted: \"gone.txt\": no such file or folder\n" }
    expect run_command("notes.txt").stderr.contains("no speech was found")
  })
}

test "it says so if there's no terminal" with scenarios {
  on_machine(() => {
    outcome = run_command("ana.txt")
    expect outcome.exit_code == 1 and outcome.stderr.contains("can't use the terminal")
  })
}
