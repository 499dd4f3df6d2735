import ./helpers { flat }
import ./scores { Scores }

const field_file =
  "row,column,stake,variety\n1,1,11,baron\n1,2,12,Cello\n2,1,21,Award\n2,2,2,Baron \n3,1,31,Award\n"

fn trial() -> Field { Field.parse(field_file) }

// The last two plots, which are Award's, are excluded and unrated.
fn walked() -> Sheet {
  var sheet = Sheet.new(trial().route)
  for scores in [Scores { color: 4, density: 8 }, flat(6), Scores { color: 7 }] {
    sheet.enter(scores)
  }

  expect sheet.check_stake(2)
  sheet.enter(flat(9))
  expect not sheet.check_stake(none)
  sheet
}

fn revealed() -> List<Variety> {
  var sheet = walked()
  sheet.finish()
  reveal_varieties(trial(), sheet) else panic("it's finished")
}

test "nothing is revealed before the finish" { expect reveal_varieties(trial(), walked()) is none }

test "nothing is revealed with another trial's field" {
  var sheet = walked().with_varieties_of(trial())
  sheet.finish()
  other = each(field_file.replace("Cello", "Award"), field_file.replace(",31,", ",32,"))
  expect reveal_varieties(Field.parse(other), sheet) is none
  expect reveal_varieties(trial(), sheet) is not none
}

test "a variety's plots are gathered, however its name is capitalized" {
  expect revealed().map(variety => (variety.name, variety.plots.map(rated => rated.plot.stake)))
    == [("Award", [21, 31]), ("baron", [2, 11]), ("Cello", [12])]
}

test "missing, excluded and unrated scores are left out" {
  [award, baron, _] = revealed() else panic("there are three")
  expect baron.summary(:color) == Summary { count: 2, mean: 5.5, lowest: 4, highest: 7 }
  expect baron.summary(:density) == Summary { count: 1, mean: 8, lowest: 8, highest: 8 }
  expect baron.summary(:disease) is none and award.summary(each(Trait.all)) is none
}

test "a mean is rounded to the nearest hundredth" {
  expect summarize([7, 7, 8])?.mean == 7.33 and summarize([7, 8, 8])?.mean == 7.67
  expect summarize([1, 1, 1, 1, 1, 1, 1, 2])?.mean == 1.13
}

test "a variety with no mean is ranked last" {
  var varieties = revealed()
  for (by_trait, order) in [
    (some(Trait.color), "Cello baron Award"),
    (some(:density), "baron Cello Award"),
    (some(:disease), "Cello Award baron"),
    (none, "Award baron Cello"),
  ] {
    rank(edit varieties, by_trait)
    expect varieties.map(variety => variety.name).join(" ") == order
  }
}
