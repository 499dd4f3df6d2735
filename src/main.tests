// These tests run the real main on a simulated machine.
import extra/tui
import server/scenarios { HostProcess, becomes_true, run_command, start_command, write_file }

const field_file =
  "row,column,stake,variety\n1,1,11,Baron\n1,2,12,Award\n2,1,21,Award\n2,2,22,Baron\n"

fn screen(program: HostProcess) -> Text {
  var pane = tui.Pane.new(80, 24, 0)
  _ = pane.push(program.terminal_output().bytes)
  pane.frame(0).text()
}

// Types the keys, and waits for the screen to show the text.
fn press(program: HostProcess, keys: Str, expected: Str) {
  program.type_text(keys)
  expect becomes_true(5s, () => screen(program).contains(expected))
}

fn open_form() -> HostProcess { start_command("field.csv", has_terminal: true) }

fn with_field(scene: fn()) {
  scenarios.run(main, autostart: false, files: [("field.csv", field_file.bytes)], () => scene())
}

test "the field is drawn, and q quits" with scenarios {
  with_field(() => {
    form = open_form()
    press(form, "", "row 2")
    form.type_text("q")
    expect form.wait_for_exit(5s) == 0
  })
}

test "a bad field is refused without naming a variety" with scenarios {
  with_field(() => {
    write_file("field.csv", "row,column,stake,variety\n1,1,Baron,11\n")
    refused = run_command("field.csv")
    expect refused.exit_code == 1
    expect refused.stderr
      == "turfrate: can't read the field: line 2: the stake must be a whole number, from 0 up\n"
  })
}

test "it says so if there's no terminal" with scenarios {
  with_field(() => {
    refused = run_command("field.csv")
    expect refused.exit_code == 1 and refused.stderr.contains("can't use the terminal")
  })
}

test "no variety is sent to the terminal until she finishes" with scenarios {
  with_field(() => {
    form = open_form()
    press(form, "11\r123\r456\r78.\r21\r21\r", "Recheck")
    press(form, "12\r456\r22\r78.\r21\r999\r", "Finish?")
    expect not form.terminal_output().contains("Baron")
    expect not form.terminal_output().contains("Award")
    press(form, "y", "4.00  1–7 (2)")
    expect screen(form).contains("Baron")
  })
}
