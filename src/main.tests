// These tests run the real main on a simulated machine.
import server/scenarios { power_loss, read_file, run_command, start_command, wait, write_file }
import ./helpers { two_rows }
import ./program {
  bluegrass, close, csv_lines, expect_no_secret, folder_contents, frame, open_form, open_with,
  plots_after, press, screen, set_disk_full, two_by_two, type_keys, with_field,
}
import ./tablet { Tablet }
import ./wanderer { wander }

test "the field is drawn, and q quits" with scenarios {
  with_field(() => {
    form = open_form()
    press(form, "", "row 2")
    type_keys(form, "q")
    expect form.wait_for_exit(5s) == 0
  })
}

test "--every sets how often a stake is asked for" with scenarios {
  with_field(() => {
    write_file("field.csv", two_by_two + "1,3,13,Cello\n")
    press(
      start_command("field.csv june --every 2", has_terminal: true),
      "11 123 456 ",
      "Stake check",
    )
  })
}

test "a bad field is refused without naming a variety" with scenarios {
  with_field(() => {
    write_file("field.csv", "row,column,stake,variety\n1,1,Baron,11\n")
    refused = run_command("field.csv june")
    expect refused.exit_code == 1
    expect refused.stderr
      == "turfrate: can't read the field: line 2: the stake must be a whole number, from 0 up\n"
  })
}

test "so is one that isn't good CSV" with scenarios {
  with_field(() => {
    line = each(`1,1,11,"Baron`, `1,1,11,Baron"`, "1,1,11,Baron,Baron", "Baron")
    write_file("field.csv", "row,column,stake,variety\n{line}\n")
    refused = run_command("field.csv june")
    expect refused.exit_code == 1 and refused.stderr.contains("line 2")
    expect not refused.stderr.contains("Baron")
  })
}

test "it says so if there's no terminal" with scenarios {
  with_field(() => {
    refused = run_command("field.csv june")
    expect refused.exit_code == 1 and refused.stderr.contains("can't use the terminal")
  })
}

test "no variety is sent to the terminal until she finishes" with scenarios {
  with_field(() => {
    form = open_form()
    press(form, "11 123 456 12 78. 21 21 ", "Recheck")
    press(form, "22 78. 21 999 ", "Finish?")
    expect not form.terminal_output().contains("Baron")
    expect not form.terminal_output().contains("Award")
    press(form, "y", "4.00  1–7 (2)")
    expect screen(form).contains("Baron")
  })
}

// The tablet has no varieties to show, and its restarts lose nothing. So a program that looks the
// same at each move gives away nothing about them, and has resumed with all that it had.
test "through kills and power cuts, it looks like a form that has no varieties" (
  seed: u64,
  goes_back: Bool,
) with scenarios {
  set_time_limit(120s)
  with_field(() => {
    lines = two_rows().map(plot => "{plot.row},{plot.column},{plot.stake},Secret{plot.stake % 5}\n")
    file = "row,column,stake,variety\n{lines.join("")}"
    write_file("field.csv", file)
    var form = open_form(), tablet = Tablet.new(Sheet.new(two_rows()))
    for at, move in wander(seed, [-1, 1, 50], goes_back) {
      if move is :restart {
        if at % 2 == 0 { power_loss() } else { form.signal(:kill) }
        expect form.wait_for_exit(10s) is not none
        expect_no_secret(form)
        form = open_form()
      }

      expected = tablet.play(move)
      type_keys(form, move.typed())
      wait(200ms)
      if tablet.form.has_quit {
        expect form.exit_code() == 0
      } else {
        expect frame(form).runs() == expected.runs()
      }
    }

    expect_no_secret(form)
    expect read_file("june/record.json")
      == json.encode(tablet.form.sheet.with_varieties_of(Field.parse(file)))
  })
}

test "a finished record opens at its results" with scenarios {
  with_field(() => {
    close(open_form(), "11 123 f11 yq", 0)
    finished = read_file("june/record.json")
    again = open_form()
    press(again, "", "Baron")
    close(again, "12 999 bq", 0)
    expect read_file("june/record.json") == finished
  })
}

test "the varieties stay hidden until the finish is saved" with scenarios {
  with_field(() => {
    form = open_form()
    press(form, "11 123 ", "1 of 4")
    set_disk_full(true)
    press(form, "f11 y", "once the record is saved")
    expect screen(form).contains("NOT SAVED") and not form.terminal_output().contains("Baron")
    set_disk_full(false)
    press(form, "", "Baron")
  })
}

test "the results are written after the finish, with what's missing left empty" with scenarios {
  with_field(() => {
    close(open_form(), "11 12. 4.. 12 78. 22 999 ?q", 0)
    expect read_file("june/plot-scores.csv") is none
    close(open_form(), "fyq", 0)
    expect csv_lines("june/plot-scores.csv") == [
      "variety,stake,row,column,color,density,disease,status,second_look",
      "Award,12,1,2,4,,,checked,due",
      "Award,21,2,1,,,,excluded,",
      "Baron,11,1,1,1,2,,checked,",
      "Baron,22,2,2,7,8,,checked,",
    ]

    expect csv_lines("june/variety-summary.csv") == [
      "variety,trait,plots,scored,mean,lowest,highest",
      "Award,color,2,1,4.00,4,4",
      "Award,density,2,0,,,",
      "Award,disease,2,0,,,",
      "Baron,color,2,2,4.00,1,7",
      "Baron,density,2,2,5.00,2,8",
      "Baron,disease,2,0,,,",
    ]
  })
}

// What "101 888 4.4 666 222 104 q" left before there were flags.
const record_with_gap =
  `{"route":[{"row":1,"column":1,"stake":101},{"row":1,"column":2,"stake":102},`
    + `{"row":1,"column":3,"stake":103},{"row":1,"column":4,"stake":104}],`
    + `"varieties":"wKewg4emVeFMH73eDbMOKs2MvsHvelm1T9xoevCpudY=",`
    + `"settled":[{"status":"checked","scores":{"color":8,"density":8,"disease":8}},`
    + `{"status":"checked","scores":{"color":4,"disease":4}},`
    + `{"status":"checked","scores":{"color":6,"density":6,"disease":6}},`
    + `{"status":"checked","scores":{"color":2,"density":2,"disease":2}}],`
    + `"recent":{"unchecked":[]},"is_finished":false}`

test "a gap that she fills in counts, even in an older record" with scenarios {
  with_field(() => {
    is_older = each(false, true)
    if is_older { write_file("june/record.json", record_with_gap) }
    expect plots_after("{if is_older { "" } else { "101 888 4.4 666 222 104 " }}g102 5 y") == [
      "Midnight,101,1,1,8,8,8,checked,",
      "Baron,102,1,2,4,5,4,checked,done",
      "Midnight,103,1,3,6,6,6,checked,",
      "Baron,104,1,4,2,2,2,checked,",
    ]

    expect csv_lines("june/variety-summary.csv").has("Baron,density,2,2,3.50,2,5")
  })
}

test "a score that a second look replaced doesn't count" with scenarios {
  with_field(() => {
    expect plots_after("101 x188 444 666 222 104 g103 101 88. y")[0]
      == "Midnight,101,1,1,8,8,,redone,done"
    summary = csv_lines("june/variety-summary.csv")
    expect summary.has("Midnight,color,2,2,7.00,6,8")
      and summary.has("Midnight,disease,2,1,6.00,6,6")
  })
}

test "nor does one that she flagged by its stake, partway through the field" with scenarios {
  with_field(() => {
    keys = "101 888 144 f102 x103 \x1bx102 x102 x102 g102 444 n103 666 222 104 y"
    expect plots_after(keys)[1] == "Baron,102,1,2,4,4,4,redone,done"
    expect csv_lines("june/variety-summary.csv").has("Baron,color,2,2,3.00,2,4")
  })
}

test "a second look is done even if it leaves a gap, and due if she flags it again" with scenarios {
  with_field(() => {
    (keys, word) = each(("", "done"), ("x104 ", "due"), ("x104 x104 ", "done"))
    plots = plots_after("101 ..8 5.4 7.6 ... 104 g101 6 104 .3 {keys}y")
    expect plots[0] == "Midnight,101,1,1,6,,8,checked,done"
    expect plots[3] == "Baron,104,1,4,,,3,checked,{word}"
  })
}

test "if a second look is cut short, the remaining plots are still due" with scenarios {
  with_field(() => {
    first = open_with(bluegrass)
    press(first, "101 x888 x444 x666 222 104 g\x1b102 555 103 11", "Density  [1]")
    match each(0..3) {
      0 => first.signal(:kill)
      1 => power_loss()
      else => type_keys(first, "q")
    }

    expect first.wait_for_exit(10s) is not none
    second = open_form()
    press(second, "", "Finish?")
    expect screen(second).contains("row 1  x   R   x   ●")
    close(second, "q", 0)
    expect plots_after("y") == [
      "Midnight,101,1,1,8,8,8,checked,due",
      "Baron,102,1,2,5,5,5,redone,done",
      "Midnight,103,1,3,6,6,6,checked,due",
      "Baron,104,1,4,2,2,2,checked,",
    ]
  })
}

test "an unchecked plot can be due, and an unrated one can't" with scenarios {
  with_field(() => {
    expect plots_after("101 x888 444 f\x1bgxy") == [
      "Midnight,101,1,1,8,8,8,unchecked,due",
      "Baron,102,1,2,4,4,4,unchecked,",
      "Midnight,103,1,3,,,,unrated,",
      "Baron,104,1,4,,,,unrated,",
    ]
  })
}

test "after the finish, nothing can be flagged or changed" with scenarios {
  with_field(() => {
    _ = plots_after("101 x888 444 666 222 104 y")
    finished = folder_contents()
    _ = plots_after(each("x102 ", "g101 111 "))
    expect folder_contents() == finished
  })
}
