// The README's example, the command line, and the field files that are refused.
import server/scenarios { main_host, run_command, start_command, write_file }
import ./program { close, csv_lines, open_form, press, two_by_two, type_keys, with_field }

const five_plots: [u8] = embed "../examples/five_plots.csv"

fn has_folder() -> Bool {
  main_host().run_function(() => io.exists("june") catch e { panic("can't look: {e}") })
}

test "the example in README.md runs as it's shown" with scenarios {
  with_field(() => {
    write_file("field.csv", five_plots)
    form = open_form()
    for (keys, shown) in [
      ("", "Go to stake 101"),
      ("101 ", "Score the plot that you're at"),
      ("785 ", "Go on to the next plot"),
      ("896 ", "Go on to the next plot"),
      ("674 ", "Stake check"),
      ("103 ", "Turn into row 2, at column 3"),
      ("987 ", "Stake check"),
      ("203 ", "Walk past 1 empty plot"),
      ("563 ", "Stake check"),
      ("201 ", "Finish?"),
      ("y", "Baron                3      6.00  5–7 (3)   7.00  6–8 (3)   4.00  3–5 (3)"),
      ("", "Midnight             2      8.50  8–9 (2)   8.50  8–9 (2)   6.50  6–7 (2)"),
    ] {
      press(form, keys, shown)
    }

    close(form, "q", 0)
    expect csv_lines("june/plot-scores.csv")[1..] == [
      "Baron,101,1,1,7,8,5,checked,",
      "Baron,103,1,3,6,7,4,checked,",
      "Baron,201,2,1,5,6,3,checked,",
      "Midnight,102,1,2,8,9,6,checked,",
      "Midnight,203,2,3,9,8,7,checked,",
    ]
  })
}

test "the field is drawn, and q quits" with scenarios {
  with_field(() => {
    form = open_form()
    press(form, "", "row 2")
    type_keys(form, "q")
    expect form.wait_for_exit(5s) == 0
  })
}

test "--every sets how often a stake is asked for" with scenarios {
  with_field(() => {
    write_file("field.csv", two_by_two + "1,3,13,Cello\n")
    press(
      start_command("field.csv june --every 2", has_terminal: true),
      "11 123 456 ",
      "Stake check",
    )
  })
}

test "--every 0 is refused before the folder is made" with scenarios {
  with_field(() => {
    refused = run_command("field.csv june --every 0")
    expect refused.exit_code == 2 and refused.stderr.contains("--every must be at least 1")
    expect not has_folder()
  })
}

test "a bad field is refused without naming a variety" with scenarios {
  with_field(() => {
    write_file("field.csv", "row,column,stake,variety\n1,1,Baron,11\n")
    refused = run_command("field.csv june")
    expect refused.exit_code == 1
    expect refused.stderr
      == "turfrate: can't read the field: line 2: the stake must be a whole number, from 0 up\n"
  })
}

test "a field that isn't good CSV is refused without naming a variety" with scenarios {
  with_field(() => {
    line = each(`1,1,11,"Baron`, `1,1,11,Baron"`, "1,1,11,Baron,Baron", "Baron")
    write_file("field.csv", "row,column,stake,variety\n{line}\n")
    refused = run_command("field.csv june")
    expect refused.exit_code == 1 and refused.stderr.contains("line 2")
    expect not refused.stderr.contains("Baron")
  })
}

test "a field with a heading twice is refused before the folder is made" with scenarios {
  with_field(() => {
    write_file("field.csv", "row,column,stake,variety, Stake\n1,1,101,Baron,102\n")
    refused = run_command("field.csv june")
    expect refused.exit_code == 1 and refused.stderr.contains("two columns have the same name")
    expect not (refused.stdout + refused.stderr).contains("Baron") and not has_folder()
  })
}

test "with no terminal, the program says so and exits" with scenarios {
  with_field(() => {
    refused = run_command("field.csv june")
    expect refused.exit_code == 1 and refused.stderr.contains("can't use the terminal")
  })
}
