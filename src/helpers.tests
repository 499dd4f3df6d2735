import ./field { Plot }
import ./scores { Rating, Score, Scores, Trait }
import ./sheet { Sheet }

// In every test's keys, a space stands for Enter. This gives what the terminal would send.
pub fn keystrokes(keys: Str) -> Text { keys.replace(" ", "\r") }

// A row of plots whose stakes are 101, 102 and so on.
pub fn one_row(size: Size) -> List<Plot> {
  List.filled_by(size, at => Plot { row: 1, column: at + 1, stake: 101 + at })
}

// Two rows of twelve, with an empty plot in each.
pub fn two_rows() -> List<Plot> {
  columns = [1, 2, 3, 4, 5, 7, 8, 9, 10, 11, 12]
  columns.map(column => Plot { row: 1, column, stake: 100 + column })
    + columns.reversed().map(column => Plot { row: 2, column, stake: 200 + column })
}

// What follows "Note:" on each line of a screen that has it.
pub fn notes_on(screen: Str) -> List<Text> {
  lines = screen.lines().filter(line => line.contains("Note:"))
  lines.map(line => copy line.trim_prefix("│ Note: ").trim_suffix("│").trim_end())
}

// The same score for every trait.
pub fn flat(score: Score) -> Scores { Scores { color: score, density: score, disease: score } }

// What she types for these scores, before Enter.
pub fn keys_for(scores: Scores) -> Text {
  digits = Trait.all.map(which => if scores.get(which) is some(score) { "{score}" } else { "." })
  "{if scores.is_flagged { "x" } else { "" }}{digits.join("")}"
}

// The test fails unless she has finished.
pub fn final_ratings(sheet: Sheet) -> List<Rating> {
  sheet.reveal_ratings() else panic("the walk isn't finished")
}

pub fn ratings_if_finished_now(take sheet: Sheet) -> List<Rating> {
  sheet.finish()
  final_ratings(sheet)
}

// The traits that have an empty box on this screen.
pub fn empty_boxes(screen: Str) -> Text {
  asked = Trait.all.filter(which => screen.contains("{which.title.pad_end(9)}[ ]"))
  asked.map(which => which.name).join(" ")
}
