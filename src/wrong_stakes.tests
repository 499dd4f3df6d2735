// Rules 2, 3, 9 and 14 in NOTES.md, as she meets them at the keys: what a wrong stake excludes, and
// how it's redone. recheck.tests has the search for a slip.
import server/scenarios
import ./program {
  bluegrass, close, csv_lines, open_form, open_with, plots_after, press, row_of, screen, two_by_two,
  type_keys, with_field, write_recheck,
}
import ./tablet { in_row, results_in_row, screen_after, screen_in_row, skip_in_seven }

// The route is 101 to 104, and then 204 to 201. 205 is empty.
const two_rows_of_four =
  bluegrass + "2,1,201,Baron\n2,2,202,Midnight\n2,3,203,Baron\n2,4,204,Midnight\n2,5,205,\n"

// She scores 101, drifts across, and scores 202 to 204.
const drift = "101 777 555 222 444 "

// The short recheck

test "a wrong stake shows where the scores could have shifted" {
  screen = screen_after("11 111 555 999 333 16 16 ")
  expect screen.contains("you may have skipped one")
  expect screen.contains("Scores may have shifted from stake 11 to 16")
  expect screen.contains("row 1  ?   ?      [@]  ?   ?")
  expect screen_after("11 111 555 999 333 16 16 14 555 ").contains("row 1  ?  [@]      R   ~   ~")
  expect screen_after("11 111 555 999 333 14 \x1b").contains("you may have scored one twice")
  expect screen_after("11 111 555 999 333 ?").contains("That leaves 4 plots to score again.")
}

// This is the limit on rule 3 in NOTES.md. If the plots look like `recorded`, she was steady and
// skipped 105. But if the first four look like 777, 222, 888 and 666, she skipped 102 and was then
// two points off at 104, and 102 and 103 get their neighbors' scores.
test "a recheck's score that's two points off can pass for a later slip" {
  (recorded, statuses) = results_in_row(7, "{skip_in_seven}104 866 105 866 y")
  expect recorded == "777 888 666 866 866 555 333"
  expect statuses == "confirmed confirmed confirmed redone redone moved moved"
}

test "finishing during a recheck doesn't show a plot as confirmed if it will be missing" {
  screen = screen_after("11 111 555 999 333 16 16 14 999 f")
  expect screen.contains("4 plots are excluded") and screen.contains("1 of 7 plots scored")
  expect screen.contains("row 1  ?   ?       R   ?   ?")
}

// A stake from another row

test "after a stake from the next row, every plot since the last match is redone" with scenarios {
  with_field(() => {
    form = open_with(two_rows_of_four)
    tries = each("204 204 ", "204 \x1b", "204 103 ", "205 103 ")
    press(form, drift + tries, "Go to stake 101,")
    expect screen(form).contains("row 1 [@]  ?   ?   ?")
    expect screen(form).contains("row 2  ·   ·   ·   ·") and not screen(form).contains("redo all")
    press(form, "101 777 102 555 103 555 104 999 ", "Go to stake 204,")
    close(form, "fyq", 0)
    plots = csv_lines("june/plot-scores.csv")
    expect plots.filter(line => line.ends_with(",redone,")) == [
      "Baron,102,1,2,5,5,5,redone,",
      "Baron,104,1,4,9,9,9,redone,",
      "Midnight,101,1,1,7,7,7,redone,",
      "Midnight,103,1,3,5,5,5,redone,",
    ]

    expect plots.count(line => line.ends_with(",unrated,")) == 4
  })
}

test "a corrected typo, or a skip within the row, doesn't have every plot redone" with scenarios {
  with_field(() => {
    form = open_with(two_rows_of_four)
    (keys, shown, also_shown) = each(
      (drift + "204 104 ", "The stake matches.", "row 1  ●   ●   ●   ●"),
      (copy "101 777 222 444 s104 104 ", "Go to stake 102,", "r redo all"),
    )
    press(form, keys, shown)
    expect screen(form).contains(also_shown)
  })
}

test "a short recheck that was saved after a stake from the next row carries on" with scenarios {
  with_field(() => {
    write_recheck("skipped", [none, none, none], 1)
    expect plots_after("12 111 11 555 fy", two_by_two) == [
      "Baron,11,1,1,5,5,5,redone,",
      "Award,12,1,2,1,1,1,redone,",
      "Award,21,2,1,,,,unrated,",
      "Baron,22,2,2,9,9,9,moved,",
    ]
  })
}

// Redoing all

test "r has her redo every plot in doubt" {
  before = screen_in_row(7, skip_in_seven)
  expect before.contains("Go to stake 104") and before.contains("r redo all")
  after = screen_in_row(7, "{skip_in_seven}r")
  expect after.contains("Go to stake 101") and after.contains("That leaves 7 plots")
  expect not after.contains("redo all") and not after.contains("No single slip")

  (recorded, statuses) =
    results_in_row(7, "{skip_in_seven}r101 777 102 222 103 888 104 666 105 866 106 555 107 333 y")
  expect recorded == "777 222 888 666 866 555 333"
  expect statuses == "redone redone redone redone redone redone redone"
}

test "after r, only the plots that she has redone count, whatever the map had shown" {
  keys = "{skip_in_seven}104 866 "
  expect screen_in_row(7, keys).contains("row 1  =   =   =   R  [@]  ?   ?")
  after = screen_in_row(7, "{keys}r")
  expect after.contains("row 1 [@]  ?   ?   R   ?   ?   ?")
  expect after.contains("1 of 7 plots scored") and after.contains("That leaves 6 plots")

  (recorded, statuses) = results_in_row(7, "{keys}r101 777 fy")
  expect recorded == "777 ... ... 866 ... ... ..."
  expect statuses == "redone excluded excluded redone excluded excluded excluded"
}

test "after r, the next recheck is a short one again" {
  screen = screen_in_row(
    10,
    "101 111 333 s103 103 r101 111 102 222 103 333 104 777 888 666 866 555 333 s110 110 ",
  )
  expect screen.contains("Go to stake 107") and screen.contains("r redo all")
}

test "r drops a stake that she had begun to type" {
  expect screen_in_row(7, "{skip_in_seven}10r") == screen_in_row(7, "{skip_in_seven}r")
}

test "r is offered on look-alike plots, where an old score can still be kept" {
  keys = "101 555 666 555 s104 104 "
  expect screen_in_row(4, keys).contains("r redo all")
  expect results_in_row(4, "{keys}101 555 102 444 y").1 == "redone redone moved moved"
}

test "on other screens, or if no old score could be kept, r isn't listed and does nothing" {
  keys = each(
    "",
    "101 77",
    "101 111 555 s10",
    "101 111 555 s103 ",
    "101 111 555 s103 103 102 5",
    "101 111 555 s103 103 f",
    "101 111 555 s103 103 r10",
    "101 111 555 s?",
    "101 111 555 999 333 s103 103 102 777 ",  // No single slip fits.
    "101 111 555 s103 103 102 999 ",          // Neither end could vouch for the other.
    "101 555 555 555 s104 104 ",
    "101 111 s102 102 ",
  )
  (state, screen) = in_row(7, keys)
  expect not screen.contains("redo all")
  expect in_row(7, "{keys}r") == (state, screen)
}

test "the choice to redo all outlasts a kill" with scenarios {
  with_field(() => {
    first = open_with(row_of(["A", "B", "C", "D", "E", "F", "G"]))
    press(first, "101 777 888 666 866 555 333 s107 107 104 866 r", "6 plots")
    first.signal(:kill)
    expect first.wait_for_exit(10s) is not none

    second = open_form()
    for stake in [101, 102, 103, 105, 106, 107] {
      press(second, "", "Go to stake {stake},")
      expect not screen(second).contains("redo all")
      type_keys(second, "{stake} 555 ")
    }

    close(second, "yq", 0)
    plots = csv_lines("june/plot-scores.csv")
    expect plots.has("D,104,1,4,8,6,6,redone,")
    expect plots.count(line => line.ends_with(",5,5,5,redone,")) == 6
  })
}

test "a recheck from an old record is a short one, and offers to redo all" with scenarios {
  with_field(() => {
    write_recheck("skipped", [none, none, none], 1)
    form = open_form()
    press(form, "", "r redo all")
    press(form, "r", "Go to stake 11,")
  })
}
