// Rule 11 in NOTES.md: a flag stays with the scores that she flagged.
import server/scenarios
import ./program { plots_after, row_of, with_field }
import ./tablet { results_in_row, screen_in_row, sheet_in_row, skip_in_seven, two_checked }

// She skips 103, so the flagged scores are entered under 105.
const flagged_skip = "101 111 333 777 999 x222 555 s107 107 104 777 102 333 103 555 "

// A flag that's entered with its scores

test "x turns a flag on or off, and the panel shows it, on the route or in a recheck" {
  keys = each("101 ", "101 888 ", "{skip_in_seven}104 ")
  expect screen_in_row(7, keys).contains("x flag")
    and screen_in_row(7, keys).contains("quit for now")
  expect not screen_in_row(7, keys).contains("Flagged")
  expect screen_in_row(7, keys + each("x", "5x", "555x", "x5\x7f\x7f")).contains("Flagged")
  expect screen_in_row(7, "{keys}5xx") == screen_in_row(7, "{keys}5")
}

test "Enter saves a flag with its scores, and it goes if they're dropped, erased or redone" {
  (keys, expected) = each(
    ("101 x888 444 f102 ", "x888 444"),
    ("101 xx888 444 f102 ", "888 444"),
    ("101 x888 b888 444 f102 ", "888 444"),
    ("101 888 x4b888 444 f102 ", "888 444"),
    ("101 888 x4s101 444 f102 ", "888 444"),
    ("101 x888 444 f120 102 ", "x888 444"),
    ("101 x888 444 s?101 888 102 x444 f", "888 x444"),
    ("101 x888 x444 s?f", "... ..."),
  )
  expect results_in_row(4, "{keys}y").0 == "{expected} ... ..."
}

test "a flag makes no difference to a recheck" {
  scores = each("555", "...", "999")
  expect screen_in_row(7, "101 555 x{scores} 555 s104 104 ")
    == screen_in_row(7, "101 555 {scores} 555 s104 104 ")
}

test "a repair moves a flag with its scores" {
  (recorded, statuses) = results_in_row(7, "{flagged_skip}y")
  expect recorded == "111 333 555 777 999 x222 555"
  expect statuses == "confirmed redone redone redone moved moved moved"
}

test "after a repair, the plot that's due is the one that has the flagged scores" {
  expect screen_in_row(7, flagged_skip).contains("row 1  =   R   R   R   ~   x   ~")
}

test "flagged scores that a repair moved are due under their own plot" with scenarios {
  with_field(() => {
    keys = "101 111 333 777 999 x222 555 s107 107 104 777 102 333 103 555 y"
    plots = plots_after(keys, row_of(["A", "B", "C", "D", "E", "F", "G"]))
    expect plots[4..6] == ["E,105,1,5,9,9,9,moved,", "F,106,1,6,2,2,2,moved,due"]
    expect plots.count(line => line.ends_with(",")) == 6
  })
}

// Flagging a plot by its stake

test "when it asks whether to finish, x flags a plot by its stake, or unflags it" {
  flagged = screen_in_row(4, two_checked + each("x102 ", "x102 x102 x102 ", "x103 102 "))
  expect flagged.contains("Finish?") and flagged.contains("row 1  ●   x   ·   ·")
  expect flagged.contains("The plot at stake 102 is now flagged.")
  unflagged = screen_in_row(4, each("{two_checked}x102 x102 ", "101 888 x144 f102 x102 "))
  expect unflagged.contains("No plot is due") and unflagged.contains("102 is no longer flagged.")
  expect results_in_row(4, "{two_checked}x102 y")
    == ("888 x144 ... ...", "checked checked unrated unrated")
}

test "only a scored plot can be flagged by its stake, and Esc cancels" {
  (keys, reply) = each(
    ("x103 ", "That's row 1, column 3. It's unrated"),
    ("x999 ", "No planted plot has that stake."),
    ("x102", "Stake: 102"),
  )
  screen = screen_in_row(4, two_checked + keys)
  expect screen.contains("Flag a plot") and screen.contains(reply)
  expect sheet_in_row(4, "{two_checked}{keys}\x1b") == sheet_in_row(4, two_checked)
  expect screen_in_row(4, "{two_checked}{keys}\x1b").contains("No plot is due")
}

test "a plot that she unflags is still due for its gap" {
  expect screen_in_row(4, "101 888 x4.4 f102 x102 ").contains("1 plot is due")
}
