// Follows generated fields from their file to the two CSV files, beside a plain model.
import ./field { Field }
import ./scores { Score, Scores }
import ./sheet { Sheet }

type Small = Int where 1 <= it <= 4

// What's in a line's variety cell, and the variety that it means.
table Sowing | cell: Str  | variety: Str {
  award      | "award"    | "award"
  award_caps | "AWARD"    | "award"
  award_two  | "award ii" | "award ii"
  baron      | "Baron"    | "baron"
  padded     | " baron  " | "baron"
  empty      | ""         | ""
  blank      | " "        | ""
}

data Line { row: Small, column: Small, sowing: Sowing, scores: Scores }

// The stakes run down the columns, so their order isn't the route's.
fn Line.stake(self) -> Int { @column * 10 + @row }

fn Line.three_scores(self) -> List<Score?> { [@scores.color, @scores.density, @scores.disease] }

// She gives each plot that she's sent to the scores in its line.
fn rate(lines: [Line]) -> List<Variety> {
  var file = "row,column,stake,variety\n"
  for line in lines {
    file.add("{line.row},{line.column},{line.stake()},{line.sowing.cell}\n")
  }

  trial = Field.parse(file)
  var sheet = Sheet.new(trial.route)
  while sheet.target() is some(at) {
    stake = trial.route[at].stake
    line = lines.first_where(line => line.stake() == stake) else panic("it isn't in the file")
    sheet.enter(line.scores)
    expect sheet.check_stake(stake)
  }

  sheet.finish()
  results.reveal_varieties(trial, sheet) else panic("it's finished")
}

fn figures(given: [Score]) -> Text {
  (some(lowest), some(highest)) = (given.min(), given.max()) else return "0,,,"
  hundredths = (given.sum(score => score * 1000) / given.size + 5) / 10
  "{given.size},{hundredths / 100}.{(hundredths % 100).zero_pad(2)},{lowest},{highest}"
}

fn is_due(line: Line, planted: [Line]) -> Bool {
  line.scores.is_flagged or [0, 1, 2].any(at => {
    lacking = planted.count(other => other.three_scores()[at] is none)
    line.three_scores()[at] is none and lacking <= planted.size - lacking
  })
}

fn rows_of(text: Str) -> List<Text> { text.lines()[1..].map(row => row.lower_ascii()) }

test "each planted plot is reported once, and counts toward its own variety" (drawn: List<Line>) {
  var lines = List<Line>()
  for line in drawn {
    if lines.all(other => other.stake() != line.stake()) { lines.push(line) }
  }

  planted = lines.filter(line => not line.sowing.variety.is_empty())
  if planted.is_empty() { return }
  var plot_rows = List<Text>(), summary_rows = List<Text>()
  for name in ["award", "award ii", "baron"] {
    own = lines.filter(line => line.sowing.variety == name).sorted_by(line => line.stake())
    if own.is_empty() { continue }
    for line in own {
      cells = line.three_scores().map(score => if score is some(known) { "{known}" } else { "" })
      place = "{line.stake()},{line.row},{line.column}"
      word = if is_due(line, planted) { "due" } else { "" }
      plot_rows.push("{name},{place},{cells.join(",")},checked,{word}")
    }

    for at, title in ["color", "density", "disease"] {
      given = own.filter_map(line => line.three_scores()[at])
      summary_rows.push("{name},{title},{own.size},{figures(given)}")
    }
  }

  varieties = rate(lines)
  expect rows_of(plots_csv(varieties)) == plot_rows
  expect rows_of(varieties_csv(varieties)) == summary_rows
}
