// Rule 10 in NOTES.md: which plots are due for a second look, and what it changes.
// second_look_model.tests checks the same with generated steps.
import server/scenarios { power_loss, write_file }
import ./helpers { empty_boxes }
import ./program {
  bluegrass, close, csv_lines, open_form, open_with, plots_after, press, screen, type_keys,
  with_field,
}
import ./tablet { in_row, results_in_row, screen_in_row, sheet_in_row, two_checked }

// These walk a row of four, as far as "Finish?".
const one_gap = "101 888 4.4 666 222 104 "
const three_flags = "101 x888 x444 x666 222 104 "

// What "101 888 4.4 666 222 104 q" left before there were flags.
const record_with_gap =
  `{"route":[{"row":1,"column":1,"stake":101},{"row":1,"column":2,"stake":102},`
    + `{"row":1,"column":3,"stake":103},{"row":1,"column":4,"stake":104}],`
    + `"varieties":"wKewg4emVeFMH73eDbMOKs2MvsHvelm1T9xoevCpudY=",`
    + `"settled":[{"status":"checked","scores":{"color":8,"density":8,"disease":8}},`
    + `{"status":"checked","scores":{"color":4,"disease":4}},`
    + `{"status":"checked","scores":{"color":6,"density":6,"disease":6}},`
    + `{"status":"checked","scores":{"color":2,"density":2,"disease":2}}],`
    + `"recent":{"unchecked":[]},"is_finished":false}`

// Which plots are due

test "a plot is due if it's flagged, or lacks a trait that half of the scored plots have" {
  (keys, report, map) = each(
    ("f", "No plot is due", " ·   ·   ·   ·"),
    ("101 888 4.4 666 222 104 ", "1 plot is due", " ●   x   ●   ●"),
    ("101 x188 444 666 222 104 ", "1 plot is due", " x   ●   ●   ●"),
    ("101 888 144 f102 ", "No plot is due", " ●   ●   ·   ·"),
    ("101 ..8 ..4 7.6 ... 104 ", "1 plot is due", " ●   ●   ●   x"),
    ("101 ..8 5.4 7.6 ... 104 ", "2 plots are due", " x   ●   ●   x"),
    ("101 ... ... ... ... 104 ", "No plot is due", " ●   ●   ●   ●"),
    ("101 888 4.4 f102 ", "1 plot is due", " ●   x   ·   ·"),
    ("101 x888 444 f\x1b", "1 plot is due", " x   o   ·   ·"),
    ("101 xx888 444 f102 ", "No plot is due", " ●   ●   ·   ·"),
    ("101 x888 b888 444 f102 ", "No plot is due", " ●   ●   ·   ·"),
    ("101 x888 444 s?101 888 102 x444 f", "1 plot is due", " R   x   ·   ·"),
    ("101 888 4.4 s102 x666 222 ?f", "1 plot is due", " ●   x   ?   ?"),
  )
  screen = screen_in_row(4, keys)
  expect screen.contains(report) and screen.contains("row 1 {map}")
  expect screen.contains("x due") == map.contains("x")
}

test "an unchecked plot can be due, and an unrated one can't" with scenarios {
  with_field(() => {
    expect plots_after("101 x888 444 f\x1bgxy") == [
      "Midnight,101,1,1,8,8,8,unchecked,due",
      "Baron,102,1,2,4,4,4,unchecked,",
      "Midnight,103,1,3,,,,unrated,",
      "Baron,104,1,4,,,,unrated,",
    ]
  })
}

test "the map doesn't mark what's due while she's on the route" {
  expect screen_in_row(4, "101 x888 4.4 ").contains("row 1  o   o  [→]")
}

// Once 103 has a color, half of the plots do.
test "a second look's scores can open gaps, and she's sent to those that are ahead of her" {
  keys = "101 ..8 5.4 x..6 ..2 104 g103 7.6 "
  expect screen_in_row(4, keys).contains("Go to stake 104,")
  expect screen_in_row(4, "{keys}104 1 ").contains("row 1  x   ●   R   ●")
}

test "a second look's scores can close other plots' gaps" {
  expect screen_in_row(4, "101 x5.8 5.4 ..6 ..2 104 g101 ..8 ").contains("No plot is due")
}

test "a second look is done even if it leaves a gap, and due if she flags it again" with scenarios {
  with_field(() => {
    (keys, word) = each(("", "done"), ("x104 ", "due"), ("x104 x104 ", "done"))
    plots = plots_after("101 ..8 5.4 7.6 ... 104 g101 6 104 .3 {keys}y")
    expect plots[0] == "Midnight,101,1,1,6,,8,checked,done"
    expect plots[3] == "Baron,104,1,4,,,3,checked,{word}"
  })
}

// Going back to them

test "she can't go back while a score is unchecked or excluded, and is told why" {
  (keys, advice) = each(
    ("101 x888 444 f\x1b", "settle the unchecked scores"),
    ("101 x888 s101 444 f\x1b", "settle the unchecked scores"),
    ("101 x888 s101 444 s?f", "settle the excluded scores"),
    ("101 888 444 s?101 x888 f", "settle the excluded scores"),
  )
  (state, screen) = in_row(4, keys)
  expect screen.contains("1 plot is due") and screen.contains(advice)
  expect not screen.contains("x flag") and not screen.contains("g second look")
  expect in_row(4, keys + each("x", "g")) == (state, screen)
}

test "g sends her to a plot that has a gap, and asks only for that" {
  expect screen_in_row(4, one_gap).contains("g second look")
  sent = screen_in_row(4, "{one_gap}g")
  expect sent.contains("Go to stake 102,") and sent.contains("1 plot is left")
  expect sent.contains("row 1  ●  [x]  ●   ●") and empty_boxes(sent) == ""
  there = screen_in_row(4, "{one_gap}g102 ")
  expect empty_boxes(there) == "density" and not there.contains("Color")

  (state, back) = in_row(4, "{one_gap}g102 5 ")
  expect back.contains("Finish?") and not back.contains("g second look")
  expect in_row(4, "{one_gap}g102 5 g") == (state, back)
  expect results_in_row(4, "{one_gap}g102 5 y")
    == ("888 454 666 222", "checked checked checked checked")
}

test "a flagged plot is scored afresh, once she has typed its stake" {
  keys = "101 x188 444 666 222 104 g"
  (state, astray) = in_row(4, "{keys}103 ")
  expect astray.contains("Go to stake 101,") and astray.contains("That's row 1, column 3.")
  expect state.sheet == sheet_in_row(4, keys)
  expect empty_boxes(screen_in_row(4, "{keys}103 101 ")) == "color density disease"
  expect screen_in_row(4, "{keys}103 101 88. ").contains("No plot is due")
  expect results_in_row(4, "{keys}103 101 88. y")
    == ("88. 444 666 222", "redone checked checked checked")
}

test "a second look doesn't ask for a trait that fewer than half of the plots have" {
  expect empty_boxes(screen_in_row(4, "101 ..8 ..4 7.6 ... 104 g104 ")) == "disease"
  keys = "101 ..8 5.4 7.6 ... 104 g"
  expect empty_boxes(screen_in_row(4, "{keys}101 ")) == "color"
  expect empty_boxes(screen_in_row(4, "{keys}101 6 104 ")) == "color disease"
  expect screen_in_row(4, "{keys}101 6 104 .3 ").contains("No plot is due")
  expect results_in_row(4, "{keys}101 6 104 .3 y")
    == ("6.8 5.4 7.6 ..3", "checked checked checked checked")
}

test "the map of a large field follows her to a plot that's due" {
  keys = "101 x888 " + "555 \x1b".repeat(38) + "f139 g"
  expect screen_in_row(40, keys).contains("row 1 [x]")
}

test "x, b, s and r do nothing in a second look" {
  keys = "{three_flags}g" + each("", "101 ", "101 11", "101 111 102 ")
  expect in_row(4, keys + each("x", "b", "s", "r", "?", "y", "n", "g")) == in_row(4, keys)
}

test "Esc passes over a plot and f ends the second look, and both leave it as it was" {
  keys = "{three_flags}g" + each("", "10", "101 ", "101 111")
  expect screen_in_row(4, keys).contains("3 plots are left")
  (passed, screen) = in_row(4, "{keys}\x1b")
  expect screen.contains("Go to stake 102,") and screen.contains("2 plots are left")
  expect screen.contains("row 1  x  [x]  x   ●")
  (ended, last) = in_row(4, keys + each("f", "\x1b\x1b\x1b"))
  expect last.contains("Finish?") and last.contains("3 plots are due")
  expect passed.sheet == ended.sheet and ended.sheet == sheet_in_row(4, three_flags)
}

test "after a second look partway through the field, she finds her place by its stake" {
  keys = "{two_checked}x103 \x1bx102 x102 x102 g102 444 n"
  expect screen_in_row(4, keys).contains("Go to stake 103,")
  expect results_in_row(4, "{keys}103 666 222 104 y")
    == ("888 444 666 222", "checked redone checked checked")
}

test "if a second look is cut short, the remaining plots are still due" with scenarios {
  with_field(() => {
    first = open_with(bluegrass)
    press(first, "101 x888 x444 x666 222 104 g\x1b102 555 103 11", "Density  [1]")
    match each(0..3) {
      0 => first.signal(:kill)
      1 => power_loss()
      else => type_keys(first, "q")
    }

    expect first.wait_for_exit(10s) is not none
    second = open_form()
    press(second, "", "Finish?")
    expect screen(second).contains("row 1  x   R   x   ●")
    close(second, "q", 0)
    expect plots_after("y") == [
      "Midnight,101,1,1,8,8,8,checked,due",
      "Baron,102,1,2,5,5,5,redone,done",
      "Midnight,103,1,3,6,6,6,checked,due",
      "Baron,104,1,4,2,2,2,checked,",
    ]
  })
}

// What counts afterward

test "a gap that she fills in counts, even in an older record" with scenarios {
  with_field(() => {
    is_older = each(false, true)
    if is_older { write_file("june/record.json", record_with_gap) }
    expect plots_after("{if is_older { "" } else { "101 888 4.4 666 222 104 " }}g102 5 y") == [
      "Midnight,101,1,1,8,8,8,checked,",
      "Baron,102,1,2,4,5,4,checked,done",
      "Midnight,103,1,3,6,6,6,checked,",
      "Baron,104,1,4,2,2,2,checked,",
    ]

    expect csv_lines("june/variety-summary.csv").has("Baron,density,2,2,3.50,2,5")
  })
}

test "a score that a second look replaced doesn't count" with scenarios {
  with_field(() => {
    expect plots_after("101 x188 444 666 222 104 g103 101 88. y")[0]
      == "Midnight,101,1,1,8,8,,redone,done"
    summary = csv_lines("june/variety-summary.csv")
    expect summary.has("Midnight,color,2,2,7.00,6,8")
      and summary.has("Midnight,disease,2,1,6.00,6,6")
  })
}

test "a replaced score doesn't count if she flagged it by its stake, partway through the field"
    with scenarios {
  with_field(() => {
    keys = "101 888 144 f102 x103 \x1bx102 x102 x102 g102 444 n103 666 222 104 y"
    expect plots_after(keys)[1] == "Baron,102,1,2,4,4,4,redone,done"
    expect csv_lines("june/variety-summary.csv").has("Baron,color,2,2,3.00,2,4")
  })
}
