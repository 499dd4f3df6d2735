// These tests run the real main on a simulated machine.
import server/scenarios { read_file, run_command, start_command, write_file }
import ./program { close, csv_lines, open_form, press, two_by_two, type_keys, with_field }

test "the field is drawn, and q quits" with scenarios {
  with_field(() => {
    form = open_form()
    press(form, "", "row 2")
    type_keys(form, "q")
    expect form.wait_for_exit(5s) == 0
  })
}

test "--every sets how often a stake is asked for" with scenarios {
  with_field(() => {
    write_file("field.csv", two_by_two + "1,3,13,Cello\n")
    press(
      start_command("field.csv june --every 2", has_terminal: true),
      "11 123 456 ",
      "Stake check",
    )
  })
}

test "a bad field is refused without naming a variety" with scenarios {
  with_field(() => {
    write_file("field.csv", "row,column,stake,variety\n1,1,Baron,11\n")
    refused = run_command("field.csv june")
    expect refused.exit_code == 1
    expect refused.stderr
      == "turfrate: can't read the field: line 2: the stake must be a whole number, from 0 up\n"
  })
}

test "so is one that isn't good CSV" with scenarios {
  with_field(() => {
    line = each(`1,1,11,"Baron`, `1,1,11,Baron"`, "1,1,11,Baron,Baron", "Baron")
    write_file("field.csv", "row,column,stake,variety\n{line}\n")
    refused = run_command("field.csv june")
    expect refused.exit_code == 1 and refused.stderr.contains("line 2")
    expect not refused.stderr.contains("Baron")
  })
}

test "it says so if there's no terminal" with scenarios {
  with_field(() => {
    refused = run_command("field.csv june")
    expect refused.exit_code == 1 and refused.stderr.contains("can't use the terminal")
  })
}

test "the results are written after the finish, with what's missing left empty" with scenarios {
  with_field(() => {
    close(open_form(), "11 12. 4.. 12 78. 22 999 ?q", 0)
    expect read_file("june/plot-scores.csv") is none
    close(open_form(), "fyq", 0)
    expect csv_lines("june/plot-scores.csv") == [
      "variety,stake,row,column,color,density,disease,status,second_look",
      "Award,12,1,2,4,,,checked,due",
      "Award,21,2,1,,,,excluded,",
      "Baron,11,1,1,1,2,,checked,",
      "Baron,22,2,2,7,8,,checked,",
    ]

    expect csv_lines("june/variety-summary.csv") == [
      "variety,trait,plots,scored,mean,lowest,highest",
      "Award,color,2,1,4.00,4,4",
      "Award,density,2,0,,,",
      "Award,disease,2,0,,,",
      "Baron,color,2,2,4.00,1,7",
      "Baron,density,2,2,5.00,2,8",
      "Baron,disease,2,0,,,",
    ]
  })
}
