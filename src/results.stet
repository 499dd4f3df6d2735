// The finished sheet, joined to the varieties and summarized.
import unicode
import ./field { Field, Plot }
import ./scores { Rating, Score, Trait }
import ./sheet { Sheet }

pub type Mean = Decimal(2)

// One trait over a variety's plots. `count` is how many of them have a score for it.
pub data Summary { count: Size, mean: Mean, lowest: Score, highest: Score }

pub data RatedPlot { plot: Plot, rating: Rating }

// Its plots are in the order of their stakes.
pub data Variety { name: Text, plots: List<RatedPlot> }

// Returns the varieties in the order of their names, or none if she hasn't finished.
pub fn reveal_varieties(trial: Field, record: Sheet) -> List<Variety>? {
  require trial.route.size == record.route.size

  claim (result is none) == not record.is_finished

  ratings = try record.reveal_ratings()
  var by_name = Map<Text, Variety>()
  for at, plot in trial.route {
    name = trial.variety(at)
    edit variety = by_name.get_or_insert(unicode.name_key(name), Variety { name, plots: [] })
    variety.plots.push(RatedPlot { plot, rating: ratings[at] })
  }

  for _, edit variety in by_name { variety.plots.sort_by(rated => rated.plot.stake) }
  by_name.keys().sorted().map(key => by_name[key])
}

pub fn Variety.summary(self, which: Trait) -> Summary? {
  summarize(@plots.map(rated => rated.rating.scores.get(which)))
}

spec fn points(score: Score?) -> Int {
  if score is some(known) { known } else { 0 }
}

// Returns none if every score is missing.
fn summarize(scores: [Score?]) -> Summary? {
  spec present = scores.count(score => score is not none)
  spec sum = scores.sum(score => points(score))
  claim (result is none) == (present == 0)

  // The mean is that of the scores that are present, to the nearest hundredth.
  claim if result is some(summary) {
    summary.count == present
      and -present < 2 * (summary.mean.units * present - 100 * sum) <= present
  }

  // Whatever is missing, the mean is never dragged outside the scores that she gave.
  claim if result is some(summary) {
    scores.has(summary.lowest)
      and scores.has(summary.highest)
      and summary.lowest * 100 <= summary.mean.units <= summary.highest * 100
      and scores.all(
        score => score is not some(known) or summary.lowest <= known <= summary.highest
      )
  }

  var count = 0, total = 0, lowest: Score = 9, highest: Score = 1
  for each_plot in scores {
    score = each_plot else continue
    count += 1
    total += score
    lowest = min(lowest, score)
    highest = max(highest, score)
  }

  if count == 0 { return none }

  // This is the mean in hundredths, with a half rounded up.
  Summary { count, mean: Mean.units((total * 200 + count) / (count * 2)), lowest, highest }
}

// Puts the best mean first, and a variety that has none last. Ties go by name.
pub fn rank(edit varieties: List<Variety>, by_trait: Trait?) {
  varieties.sort_by(variety => unicode.name_key(variety.name))
  which = by_trait else return
  varieties.sort_by(variety => match variety.summary(which) {
    some(summary) => (false, -summary.mean.units)
    none => (true, 0)
  })
}
