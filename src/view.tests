// What the screen tells her on the route, at a stake check and at the finish.
import ./helpers { final_ratings, two_rows }
import ./sheet { Sheet }
import ./tablet { Tablet, in_row, screen_after, screen_in_row, seven_plot_form, two_checked }
import ./wanderer { wander }

const go_back = "If you have walked on from it, go back to it."

// She scores 102 twice and then 103, and is sent on to 104.
const repeat_in_four = "101 111 333 333 555 "

const key_groups = [
  "11 ", "12 ", "14 ", "15 ", "16 ", "26 ", "25 ", "111 ", "555 ", "9.9 ", "0", "\x7f",
  " ", "\x1b", "s", "b", "?", "f", "n", "q", "t", "r", "x", "g", "11 555 999 ",
]

// Directions

test "the form gives directions" {
  expect screen_after("").contains("Go to stake 11, at row 1, column 1")
  expect screen_after("11 555 ").contains("row 1  o  [→]")
  expect screen_after("11 555 555 ").contains("Walk past 1 empty plot.")
  expect screen_after("11 555 555 555 555 15 555 16 ").contains("Turn into row 2, at column 6.")
}

test "the directions and the map's arrow turn around for the second row" {
  var tablet = Tablet.new(Sheet.new(two_rows()[11..]))
  screen = tablet.press("212 " + "555 ".repeat(6))
  expect screen.contains("Score row 2, column 5") and screen.contains("[←]")
  expect screen.contains("Walk past 1 empty plot.")
}

test "she isn't told to walk on when she has just found a plot, or stepped back to one" {
  expect screen_after("11 555 555 s12 s14 ").contains("Score the plot that you're at.")
  expect screen_after("11 555 555 b").contains("Score that plot again.")
}

// She scores 11 twice, and so is at 15 when the form thinks that the row has ended.
test "going on without a stake at a row's end doesn't let the turn hide a slip" {
  keys = "11 111 111 555 999 \x1b333 \x1b"
  expect not screen_after(keys).contains("Turn into row 2")
  expect screen_after("{keys}?").contains("That leaves 5 plots to score again.")
  expect screen_after("{keys}s15 15 ").contains("you may have scored one twice")
  expect screen_after("{keys}t").contains("Turn into row 2")
}

// Stake checks

test "a field of one column asks for each stake, and 007 is 7" {
  route = [1, 2, 3].map(row => Plot { row, column: 1, stake: 6 + row })
  var tablet = Tablet.new(Sheet.new(route))
  for (keys, shown) in [
    ("007 555 ", "Stake check"),
    ("07 ", "Turn into row 2, at column 1."),
    ("666 ", "Stake check"),
    ("8 777 ", "Stake check"),
    ("9 ", "Finish?"),
  ] {
    expect tablet.press(keys).contains(shown)
  }
}

test "a check that the form begins tells her to stay" {
  check = screen_in_row(8, "101 111 222 333 444 555 666 777 888 ")
  expect check.contains("Stay at the plot that you scored last") and not check.contains("go back")
}

test "a check that she begins sends her back to the plot that she scored last" {
  check = screen_in_row(8, repeat_in_four + each("s", "q", "f"))
  expect check.contains(go_back) and not check.contains("Stay")
  expect screen_in_row(8, "{repeat_in_four}s103 103 ").contains("you may have scored one twice")
}

test "a check that she begins sends her back even past an empty plot, or at a turn" {
  row_end = "11 555 555 555 555 15 555 \x1b"
  check = screen_after(each("11 555 555 {each("s", "q", "f")}", "{row_end}s", "{row_end}ts"))
  expect check.contains(go_back) and not check.contains("Stay")
}

// She's at 12, which has no scores now, and the stake that the form expects is 11.
test "after she erases a plot or leaves it half scored, she isn't taken to be at the one before" {
  keys = "11 555 {each("555 b", "55", "555", "x")}"
  check = screen_after(keys + each("s", "q", "f", "f\x1bn"))
  expect not check.contains("Stay at") and check.contains("go back to the plot before it")
  expect not check.contains(go_back)
  expect not screen_after("{keys}s\x1b").contains("Go on to the next plot.")
  expect screen_after("{keys}s11 ").contains("Go on to the next plot.")
}

test "she can step back from a stake check" {
  expect screen_after("11 555 555 555 555 b").contains("Score row 1, column 5")
}

test "a stake check doesn't give away its answer" {
  screen = screen_after(each("11 555 555 555 555 ", "11 555 555 555 555 99 "))
  expect screen.contains("Stake:") and not screen.contains("15")
}

// Otherwise she would step back onto the route, and the next stake would vouch for shifted scores.
test "she's never sent to a stake with unchecked scores, or shown her place at a check" (
  seed: u64,
  goes_back: Bool,
) {
  set_time_limit(120s)
  var tablet = Tablet.new(Sheet.new(two_rows()))
  for move in wander(seed, [-1, 1, 50], goes_back) {
    screen = tablet.play(move).text()
    expect tablet.form.sheet.unchecked_count() == 0 or not screen.contains("Go to stake")
    if tablet.form.prompt is :check_stake(_, _) | :retype_stake(_, _) {
      expect ["[→]", "[←]", "[↓]", "[@]"].all(pointer => not screen.contains(pointer))
    }
  }
}

// Finishing

test "every key is listed in full when she's asked whether to finish" {
  screen = screen_in_row(4, "{two_checked}x102 ")
  keys = ["y finish and reveal", "n keep rating", "g second look", "x flag", "q quit for now"]
  expect keys.all(key => screen.contains(key))
}

test "finishing early says what will be missing" {
  screen = screen_after("11 111 555 s?f")
  expect screen.contains("5 plots are unrated") and screen.contains("2 plots are excluded")
}

// wanderer.tests shows that these walks reach each screen. A few drawn ones often don't.
test "when it asks whether to finish, the map shows what the results will have" {
  set_time_limit(120s)
  var tablet = Tablet.new(Sheet.new(two_rows()))
  for move in wander(u64(each(0..12)), [-1, 1]) {
    _ = tablet.play(move)
    var finishing = copy tablet.form
    finishing.ask_to_finish()
    finishing.skip_stake()
    var asking = Tablet.showing(finishing)
    screen = asking.press("")
    expect screen.contains("Finish?")
    finishing.finish()
    ratings = final_ratings(finishing.sheet)
    map = screen.lines().filter(line => line.starts_with("│ row ")).join("")
    due = finishing.sheet.due_marks()
    marks =
      List.filled_by(due.size, at => if due[at] { due_mark } else { mark(ratings[at].status) })
    for tile in Status.all.map(status => mark(status)) + [due_mark] {
      expect map.count(tile.text) == marks.count(other => other.text == tile.text)
    }
  }
}

test "if she decides not to finish, her unchecked scores still need their stake" {
  check = screen_after("11 555 f\x1bn")
  expect check.contains("Type the stake of the plot that you scored last")
  expect check.contains(go_back) and not check.contains("Stay")
}

// Stray keys

test "capital letters do nothing" {
  expect in_row(2, "101 555 7" + each("X", "B", "S", "F", "Q")) == in_row(2, "101 555 7")
}

test "no keys make the form panic, on a screen of any size" (
  choices: List<u8>,
  columns: u8,
  rows: u8,
) {
  var tablet = Tablet.showing(seven_plot_form(), (Int(columns % 100), Int(rows % 30)))
  for choice in choices { _ = tablet.press(key_groups[choice % key_groups.size]) }
}
