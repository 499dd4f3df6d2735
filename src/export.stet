// The results as CSV files. A missing score or mean is an empty cell.
import csv
import ./results { Variety }
import ./scores { Trait }

pub fn plots_csv(varieties: [Variety]) -> Text {
  var out = csv.Writer.for_people(',')
  for heading in ["variety", "stake", "row", "column"] { out.write_cell(heading) }
  for which in Trait.all { out.write_cell(which.name) }
  out.write_cell("status")
  out.write_cell("second_look")
  out.end_row()

  for variety in varieties {
    for rated in variety.plots {
      out.write_cell(variety.name)
      for number in [rated.plot.stake, rated.plot.row, rated.plot.column] {
        out.write_cell("{number}")
      }

      for which in Trait.all {
        out.write_cell(if rated.rating.scores.get(which) is some(score) { "{score}" } else { "" })
      }

      out.write_cell(rated.rating.status.name)
      out.write_cell(rated.second_look())
      out.end_row()
    }
  }

  out.take_text()
}

pub fn varieties_csv(varieties: [Variety]) -> Text {
  var out = csv.Writer.for_people(',')
  out.write_row(["variety", "trait", "plots", "scored", "mean", "lowest", "highest"])
  for variety in varieties {
    for which in Trait.all {
      labels: List<Text> = [variety.name, which.name, "{variety.plots.size}"]
      figures: List<Text> = match variety.summary(which) {
        some(known) => ["{known.count}", "{known.mean}", "{known.lowest}", "{known.highest}"]
        none => ["0", "", "", ""]
      }

      out.write_row(labels + figures)
    }
  }

  out.take_text()
}
