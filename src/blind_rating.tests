// Rule 1 in NOTES.md: she sees no variety and no earlier score until she finishes, and can change
// nothing after that.
import json
import server/scenarios { power_loss, read_file, wait, write_file }
import ./field { Field }
import ./helpers { two_rows }
import ./program {
  close, expect_no_secret, folder_contents, frame, open_form, plots_after, press, screen,
  set_disk_full, type_keys, with_field,
}
import ./scores { Score, Scores }
import ./sheet { Sheet }
import ./tablet { Move, Tablet, screen_after }
import ./wanderer { wander }

// Makes the same walk with other scores, and compares the screens after each move, colors and all.
// Unless `has_same_gaps`, it leaves out those that say which plots are due.
fn expect_same_screens(moves: [Move], has_same_gaps: Bool, rescore: fn(Size, Scores) -> Scores) {
  var first = Tablet.new(Sheet.new(two_rows())), second = Tablet.new(Sheet.new(two_rows()))
  for at, move in moves {
    other: Move = match move {
      :enter(scores) => :enter(Scores { ..rescore(at, scores), is_flagged: scores.is_flagged })
      else => move
    }

    is_same = first.play(move).runs() == second.play(other).runs()
    expect is_same or (first.form.prompt is :confirm_finish(_) and not has_same_gaps)
  }
}

fn one_of(others: [Scores], at: Size) -> Scores {
  if others.is_empty() { Scores {} } else { others[at % others.size] }
}

fn upside_down(score: Score?) -> Score? { 10 - try score }

// Varieties

test "no variety is sent to the terminal until she finishes" with scenarios {
  with_field(() => {
    form = open_form()
    press(form, "11 123 456 12 78. 21 21 ", "Recheck")
    press(form, "22 78. 21 999 ", "Finish?")
    expect not form.terminal_output().contains("Baron")
    expect not form.terminal_output().contains("Award")
    press(form, "y", "4.00  1–7 (2)")
    expect screen(form).contains("Baron")
  })
}

test "the varieties stay hidden until the finish is saved" with scenarios {
  with_field(() => {
    form = open_form()
    press(form, "11 123 ", "1 of 4")
    set_disk_full(true)
    press(form, "f11 y", "once the record is saved")
    expect screen(form).contains("NOT SAVED") and not form.terminal_output().contains("Baron")
    set_disk_full(false)
    press(form, "", "Baron")
  })
}

// The tablet has no varieties to show, and its restarts lose nothing. So a program that looks the
// same at each move gives away nothing about them, and has resumed with all that it had.
test "through kills and power cuts, the program looks like a form that has no varieties" (
  seed: u64,
  goes_back: Bool,
) with scenarios {
  set_time_limit(120s)
  with_field(() => {
    lines = two_rows().map(plot => "{plot.row},{plot.column},{plot.stake},Secret{plot.stake % 5}\n")
    file = "row,column,stake,variety\n{lines.join("")}"
    write_file("field.csv", file)
    var form = open_form(), tablet = Tablet.new(Sheet.new(two_rows()))
    for at, move in wander(seed, [-1, 1, 50], goes_back) {
      if move is :restart {
        if at % 2 == 0 { power_loss() } else { form.signal(:kill) }
        expect form.wait_for_exit(10s) is not none
        expect_no_secret(form)
        form = open_form()
      }

      expected = tablet.play(move)
      type_keys(form, move.typed())
      wait(200ms)
      if tablet.form.has_quit {
        expect form.exit_code() == 0
      } else {
        expect frame(form).runs() == expected.runs()
      }
    }

    expect_no_secret(form)
    expect read_file("june/record.json")
      == json.encode(tablet.form.sheet.with_varieties_of(Field.parse(file)))
  })
}

// Earlier scores

test "earlier scores make no difference to the screen" {
  keys = each("", "7", "s", "b", "s12 ", "s?")
  expect screen_after("11 123 456 {keys}") == screen_after("11 9.9 .11 {keys}")
}

test "on the screen that asks whether to finish, only missing scores make a difference" {
  expect screen_after("11 123 456 f\x1b") == screen_after("11 979 811 f\x1b")
  expect screen_after("11 1.3 .56 f\x1b") == screen_after("11 9.9 .11 f\x1b")
}

test "if there's no slip to search for, any other scores give the same screens" (
  seed: u64,
  others: List<Scores>,
) {
  set_time_limit(120s)
  expect_same_screens(wander(seed, [-2, 2, 50]), false, (at, _) => one_of(others, at))
}

test "if the same scores are missing, even the screens that say what's due are the same" (
  seed: u64,
  others: List<Scores>,
) {
  set_time_limit(120s)
  expect_same_screens(wander(seed, [-2, 2, 50], goes_back: true), true, (at, scores) => Scores {
    color: scores.color.map(_ => one_of(others, at).color else 5),
    density: scores.density.map(_ => one_of(others, at).density else 5),
    disease: scores.disease.map(_ => one_of(others, at).disease else 5),
  })
}

// Where a recheck sends her has to depend on which scores are close, so this keeps just that.
test "a search for a slip shows nothing of the scores but how they compare" (seed: u64) {
  set_time_limit(120s)
  expect_same_screens(wander(seed, [-1, 1]), true, (_, scores) => Scores {
    color: upside_down(scores.density),
    density: upside_down(scores.disease),
    disease: upside_down(scores.color),
  })
}

// After the finish

test "a finished record opens at its results" with scenarios {
  with_field(() => {
    close(open_form(), "11 123 f11 yq", 0)
    finished = read_file("june/record.json")
    again = open_form()
    press(again, "", "Baron")
    close(again, "12 999 bq", 0)
    expect read_file("june/record.json") == finished
  })
}

test "after the finish, nothing can be flagged or changed" with scenarios {
  with_field(() => {
    _ = plots_after("101 x888 444 666 222 104 y")
    finished = folder_contents()
    _ = plots_after(each("x102 ", "g101 111 "))
    expect folder_contents() == finished
  })
}
