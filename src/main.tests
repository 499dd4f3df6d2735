// These tests run the real main on a simulated machine.
import server/scenarios { power_loss, read_file, run_command, start_command, wait, write_file }
import ./helpers { two_rows }
import ./program {
  close, csv_lines, expect_no_secret, folder_contents, frame, open_form, plots_after, press, screen,
  set_disk_full, two_by_two, type_keys, with_field,
}
import ./tablet { Tablet }
import ./wanderer { wander }

test "the field is drawn, and q quits" with scenarios {
  with_field(() => {
    form = open_form()
    press(form, "", "row 2")
    type_keys(form, "q")
    expect form.wait_for_exit(5s) == 0
  })
}

test "--every sets how often a stake is asked for" with scenarios {
  with_field(() => {
    write_file("field.csv", two_by_two + "1,3,13,Cello\n")
    press(
      start_command("field.csv june --every 2", has_terminal: true),
      "11 123 456 ",
      "Stake check",
    )
  })
}

test "a bad field is refused without naming a variety" with scenarios {
  with_field(() => {
    write_file("field.csv", "row,column,stake,variety\n1,1,Baron,11\n")
    refused = run_command("field.csv june")
    expect refused.exit_code == 1
    expect refused.stderr
      == "turfrate: can't read the field: line 2: the stake must be a whole number, from 0 up\n"
  })
}

test "so is one that isn't good CSV" with scenarios {
  with_field(() => {
    line = each(`1,1,11,"Baron`, `1,1,11,Baron"`, "1,1,11,Baron,Baron", "Baron")
    write_file("field.csv", "row,column,stake,variety\n{line}\n")
    refused = run_command("field.csv june")
    expect refused.exit_code == 1 and refused.stderr.contains("line 2")
    expect not refused.stderr.contains("Baron")
  })
}

test "it says so if there's no terminal" with scenarios {
  with_field(() => {
    refused = run_command("field.csv june")
    expect refused.exit_code == 1 and refused.stderr.contains("can't use the terminal")
  })
}

test "no variety is sent to the terminal until she finishes" with scenarios {
  with_field(() => {
    form = open_form()
    press(form, "11 123 456 12 78. 21 21 ", "Recheck")
    press(form, "22 78. 21 999 ", "Finish?")
    expect not form.terminal_output().contains("Baron")
    expect not form.terminal_output().contains("Award")
    press(form, "y", "4.00  1–7 (2)")
    expect screen(form).contains("Baron")
  })
}

// The tablet has no varieties to show, and its restarts lose nothing. So a program that looks the
// same at each move gives away nothing about them, and has resumed with all that it had.
test "through kills and power cuts, it looks like a form that has no varieties" (
  seed: u64,
  goes_back: Bool,
) with scenarios {
  set_time_limit(120s)
  with_field(() => {
    lines = two_rows().map(plot => "{plot.row},{plot.column},{plot.stake},Secret{plot.stake % 5}\n")
    file = "row,column,stake,variety\n{lines.join("")}"
    write_file("field.csv", file)
    var form = open_form(), tablet = Tablet.new(Sheet.new(two_rows()))
    for at, move in wander(seed, [-1, 1, 50], goes_back) {
      if move is :restart {
        if at % 2 == 0 { power_loss() } else { form.signal(:kill) }
        expect form.wait_for_exit(10s) is not none
        expect_no_secret(form)
        form = open_form()
      }

      expected = tablet.play(move)
      type_keys(form, move.typed())
      wait(200ms)
      if tablet.form.has_quit {
        expect form.exit_code() == 0
      } else {
        expect frame(form).runs() == expected.runs()
      }
    }

    expect_no_secret(form)
    expect read_file("june/record.json")
      == json.encode(tablet.form.sheet.with_varieties_of(Field.parse(file)))
  })
}

test "a finished record opens at its results" with scenarios {
  with_field(() => {
    close(open_form(), "11 123 f11 yq", 0)
    finished = read_file("june/record.json")
    again = open_form()
    press(again, "", "Baron")
    close(again, "12 999 bq", 0)
    expect read_file("june/record.json") == finished
  })
}

test "the varieties stay hidden until the finish is saved" with scenarios {
  with_field(() => {
    form = open_form()
    press(form, "11 123 ", "1 of 4")
    set_disk_full(true)
    press(form, "f11 y", "once the record is saved")
    expect screen(form).contains("NOT SAVED") and not form.terminal_output().contains("Baron")
    set_disk_full(false)
    press(form, "", "Baron")
  })
}

test "the results are written after the finish, with what's missing left empty" with scenarios {
  with_field(() => {
    close(open_form(), "11 12. 4.. 12 78. 22 999 ?q", 0)
    expect read_file("june/plot-scores.csv") is none
    close(open_form(), "fyq", 0)
    expect csv_lines("june/plot-scores.csv") == [
      "variety,stake,row,column,color,density,disease,status,second_look",
      "Award,12,1,2,4,,,checked,due",
      "Award,21,2,1,,,,excluded,",
      "Baron,11,1,1,1,2,,checked,",
      "Baron,22,2,2,7,8,,checked,",
    ]

    expect csv_lines("june/variety-summary.csv") == [
      "variety,trait,plots,scored,mean,lowest,highest",
      "Award,color,2,1,4.00,4,4",
      "Award,density,2,0,,,",
      "Award,disease,2,0,,,",
      "Baron,color,2,2,4.00,1,7",
      "Baron,density,2,2,5.00,2,8",
      "Baron,disease,2,0,,,",
    ]
  })
}

test "after the finish, nothing can be flagged or changed" with scenarios {
  with_field(() => {
    _ = plots_after("101 x888 444 666 222 104 y")
    finished = folder_contents()
    _ = plots_after(each("x102 ", "g101 111 "))
    expect folder_contents() == finished
  })
}
