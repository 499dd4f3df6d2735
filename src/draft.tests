// Rule 15 in NOTES.md: a plot is saved only when she has typed as many scores as it has boxes.
import ./helpers { empty_boxes, keys_for, ratings_if_finished_now, two_rows }
import ./sheet { Sheet }
import ./tablet {
  Tablet, in_row, results_in_row, screen_after, screen_in_row, sheet_in_row, skip_in_seven,
}

type BoxKey = score(Score?) | zero | flag | backspace

fn BoxKey.typed(self) -> Text {
  match self {
    :score(some(score)) => "{score}"
    :score(none) => "."
    :zero => "0"
    :flag => "x"
    :backspace => "\x7f"
  }
}

// The keys before one Enter.
type Attempt = List<BoxKey> where it.size <= 12

// The keys that lead to some boxes, the plot that they're for, and the scores that it keeps.
table Boxes  | keys: Str                | plot: Size | kept: Str {
  on_route   | "101 555 "               | 1          | ""
  in_recheck | "101 555 s?101 "         | 0          | ""
  flagged    | "101 x555 f101 g101 "    | 0          | ""
  two_gaps   | "101 555 ..4 f102 g102 " | 1          | "4"
  one_gap    | "101 555 .44 f102 g102 " | 1          | "44"
}

test "the plot's own scores are shown as they're typed, and can be corrected" {
  screen = screen_after("11 74\x7f.")
  expect screen.contains("Color    [7]") and screen.contains("Density  [.]")
}

test "Enter refuses too many scores and keeps the flag, and Backspace takes back an extra one" {
  keys = "101 x7785 "
  expect results_in_row(2, "{keys}785 666.\x7f 102 y") == ("x785 666", "checked checked")
  refused = screen_in_row(2, keys)
  expect refused.contains("0 of 2 plots scored") and refused.contains("Flagged")
  expect empty_boxes(refused) == "color density disease"
}

test "Enter saves nothing in a second look that was given too many scores" {
  keys = "101 777 2.8 555 103 g102 298"
  expect results_in_row(3, "{keys} 9 y") == ("777 298 555", "checked checked checked")
  expect sheet_in_row(3, "{keys} 9 y") == sheet_in_row(3, "101 777 2.8 555 103 g102 9 y")
  expect screen_in_row(3, keys).contains("Too many scores")
  refused = screen_in_row(3, "{keys} ")
  expect refused.contains("Second look at row 1, column 2") and empty_boxes(refused) == "density"
}

test "a second look takes one answer for each gap, and no more or fewer" {
  keys = "101 ..8 5.4 7.6 ... 104 g\x1b104 "
  expect screen_in_row(4, "{keys}6 ").contains("Give every trait a score")
  expect results_in_row(4, "{keys}6 9\x7f35 fy").0 == "..8 5.4 7.6 ..."
  expect results_in_row(4, "{keys}6 9\x7f35\x7f y").0 == "..8 5.4 7.6 6.3"
}

// "Go on to the next plot" would now make her skip one.
test "once Enter has emptied its boxes, she's sent back to that plot until she has entered it" {
  keys = each("101 ", "101 555 ", "101 555 b", "{skip_in_seven}104 ", "101 x555 f101 g101 ")
  refused = screen_in_row(7, "{keys}555666 {each("", "5", "555", "0", " ")}")
  expect refused.contains("Score this plot again. If you walked on without Enter, go back to it.")
  expect not refused.contains("Go on") and not refused.contains("that you're at")
  expect in_row(7, "{keys}555666 555 ") == in_row(7, "{keys}555 ")
}

test "a plot is saved just when she has typed a score for each box, and gets those" (
  boxes: Boxes,
  attempts: [Attempt; 4],
) {
  set_time_limit(120s)
  var tablet = Tablet.new(Sheet.new(two_rows())), typed = "", is_flagged = false
  _ = tablet.press(boxes.keys)
  (before, wanted) = (copy tablet.form.sheet, 3 - boxes.kept.size)
  for attempt in attempts {
    for key in attempt {
      if key is :score(_) { typed.add(key.typed()) }
      if key is :backspace { _ = typed.pop() }
      if key is :flag and boxes is :on_route | :in_recheck { is_flagged = not is_flagged }
      screen = tablet.press(key.typed())
      expect screen.contains("Too many scores") == (typed.size > wanted)
      expect screen.contains("Press Enter") == (typed.size == wanted)
    }

    _ = tablet.press(" ")
    if typed.size == wanted {
      saved = ratings_if_finished_now(tablet.form.sheet)[boxes.plot].scores
      expect keys_for(saved.without_flag()) == typed + boxes.kept and saved.is_flagged == is_flagged
      return
    }

    expect tablet.form.sheet == before
    if typed.size > wanted { typed.clear() }
  }
}
