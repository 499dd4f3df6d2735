// The command line, and the field files that are refused.
import server/scenarios { main_host, run_command, start_command, write_file }
import ./program { open_form, press, two_by_two, type_keys, with_field }

fn has_folder() -> Bool {
  main_host().run_function(() => io.exists("june") catch e { panic("can't look: {e}") })
}

test "the field is drawn, and q quits" with scenarios {
  with_field(() => {
    form = open_form()
    press(form, "", "row 2")
    type_keys(form, "q")
    expect form.wait_for_exit(5s) == 0
  })
}

test "--every sets how often a stake is asked for" with scenarios {
  with_field(() => {
    write_file("field.csv", two_by_two + "1,3,13,Cello\n")
    press(
      start_command("field.csv june --every 2", has_terminal: true),
      "11 123 456 ",
      "Stake check",
    )
  })
}

test "--every 0 is refused before the folder is made" with scenarios {
  with_field(() => {
    refused = run_command("field.csv june --every 0")
    expect refused.exit_code == 2 and refused.stderr.contains("--every must be at least 1")
    expect not has_folder()
  })
}

test "a bad field is refused without naming a variety" with scenarios {
  with_field(() => {
    write_file("field.csv", "row,column,stake,variety\n1,1,Baron,11\n")
    refused = run_command("field.csv june")
    expect refused.exit_code == 1
    expect refused.stderr
      == "turfrate: can't read the field: line 2: the stake must be a whole number, from 0 up\n"
  })
}

test "a field that isn't good CSV is refused without naming a variety" with scenarios {
  with_field(() => {
    line = each(`1,1,11,"Baron`, `1,1,11,Baron"`, "1,1,11,Baron,Baron", "Baron")
    write_file("field.csv", "row,column,stake,variety\n{line}\n")
    refused = run_command("field.csv june")
    expect refused.exit_code == 1 and refused.stderr.contains("line 2")
    expect not refused.stderr.contains("Baron")
  })
}

test "a field with a heading twice is refused before the folder is made" with scenarios {
  with_field(() => {
    write_file("field.csv", "row,column,stake,variety, Stake\n1,1,101,Baron,102\n")
    refused = run_command("field.csv june")
    expect refused.exit_code == 1 and refused.stderr.contains("two columns have the same name")
    expect not (refused.stdout + refused.stderr).contains("Baron") and not has_folder()
  })
}

test "with no terminal, the program says so and exits" with scenarios {
  with_field(() => {
    refused = run_command("field.csv june")
    expect refused.exit_code == 1 and refused.stderr.contains("can't use the terminal")
  })
}
