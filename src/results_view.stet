// The screen that follows the finish: a line for each variety, and the selected one's plots.
import unicode
import extra/term_ui as ui
import extra/tui { Style }
import ./results { Summary, Variety }
import ./scores { Score, Trait }

pub data Browser { varieties: List<Variety>, ranked_by: Trait? = none, selected: Size = 0 }

const columns = [
  ui.TableColumn { title: "Variety" },
  ui.TableColumn { title: "Plots", width: :fixed(6) },
  ui.TableColumn { title: Trait.color.title, width: :fixed(15) },
  ui.TableColumn { title: Trait.density.title, width: :fixed(15) },
  ui.TableColumn { title: Trait.disease.title, width: :fixed(15) },
]

pub fn show(edit browser: Browser) {
  order = if browser.ranked_by is some(which) { which.name } else { "name" }
  ui.panel("Varieties by {order}: mean, range (plots scored)", padding: (1, 0), () => {
    varieties = browser.varieties
    browser.selected = ui.table_list(
      "varieties",
      columns,
      varieties.size,
      browser.selected,
      (row, column) => ui.label(cell_text(varieties[row], column)),
    )
  })

  if browser.varieties.get(browser.selected) is some(variety) { plots_panel(variety) }
  if ui.is_pressed(:char('0'), help: "by name") { browser.rank(none) }
  for (key, which) in [('1', Trait.color), ('2', :density), ('3', :disease)] {
    if ui.is_pressed(:char(key), help: "by {which.name}") { browser.rank(which) }
  }

  if ui.is_pressed(:char('q'), help: "quit") { ui.quit() }
  ui.key_help()
}

fn Browser.rank(edit self, by_trait: Trait?) {
  results.rank(edit @varieties, by_trait)
  (@ranked_by, @selected) = (by_trait, 0)
}

fn cell_text(variety: Variety, column: Size) -> Text {
  match column {
    0 => variety.name
    1 => "{variety.plots.size}"
    else => summary_text(variety.summary(Trait.all[column - 2]))
  }
}

fn summary_text(summary: Summary?) -> Text {
  known = summary else return "missing"
  "{known.mean}  {known.lowest}–{known.highest} ({known.count})"
}

fn score_text(score: Score?) -> Text {
  if score is some(known) { "{known}" } else { "." }
}

fn plots_panel(variety: Variety) {
  var rows: List<List<Text>> = [["Stake", "Row", "Column"]]
  for which in Trait.all { rows[0].push(which.title) }
  rows[0].append(["Status", "Second look"])
  for rated in variety.plots {
    var row: List<Text> = ["{rated.plot.stake}", "{rated.plot.row}", "{rated.plot.column}"]
    for which in Trait.all { row.push(score_text(rated.rating.scores.get(which))) }
    row.push(rated.rating.status.name)
    row.push(rated.second_look())
    rows.push(row)
  }

  ui.panel(variety.name, height: :at_most(9), padding: (1, 0), () => {
    for index, line in unicode.format_table(rows, List.filled(6, unicode.Align.right)).lines() {
      ui.label(line, style: Style { bold: index == 0 })
    }
  })
}
