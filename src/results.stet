// The finished sheet, joined to the varieties and summarized.
import unicode { name_key }
import ./field { Field, Plot }
import ./scores { Rating, Score, Trait }
import ./sheet { Sheet }

pub type Mean = Decimal(2)

// One trait over a variety's plots. `count` is how many of them have a score for it.
pub data Summary { count: Size, mean: Mean, lowest: Score, highest: Score }

// `is_due` is whether it was due for a second look at the finish.
pub data RatedPlot { plot: Plot, rating: Rating, is_due: Bool }

pub fn RatedPlot.second_look(self) -> Str {
  if @is_due { "due" } else if @rating.has_second_look { "done" } else { "" }
}

// Its plots are in the order of their stakes.
pub data Variety { name: Text, plots: List<RatedPlot> }

// Returns the varieties in the order of their names, or none if she hasn't finished or the sheet
// is another trial's.
pub fn reveal_varieties(trial: Field, sheet: Sheet) -> List<Variety>? {
  claim (result is not none) == (sheet.is_finished and sheet.fits(trial))

  // Her scores never come out under other varieties than their record's.
  claim if result is not none {
    sheet.route == trial.route and if sheet.varieties is some(own) { own == trial.fingerprint() }
  }

  // No variety is listed twice, or with no plots.
  claim if result is some(varieties) {
    varieties.all_distinct(variety => name_key(variety.name))
      and varieties.all(variety => variety.plots.size > 0)
  }

  // Each plot is under its own variety, with its own rating and its own mark.
  claim if result is some(varieties) and sheet.reveal_ratings() is some(revealed) {
    every at, plot in trial.route {
      any variety in varieties {
        name_key(variety.name) == name_key(trial.variety(at)) and variety.plots.has(RatedPlot {
          plot,
          rating: revealed[at],
          is_due: sheet.due_marks()[at],
        })
      }
    }
  }

  // A variety has no other plots, and none of them twice.
  claim if result is some(varieties) and sheet.reveal_ratings() is some(revealed) {
    every variety in varieties {
      variety.plots.all_distinct(rated => rated.plot.stake) and every rated in variety.plots {
        any at in 0..trial.route.size {
          rated == RatedPlot {
            plot: trial.route[at],
            rating: revealed[at],
            is_due: sheet.due_marks()[at],
          } and name_key(variety.name) == name_key(trial.variety(at))
        }
      }
    }
  }

  ratings = try sheet.reveal_ratings()
  if not sheet.fits(trial) { return none }
  due = sheet.due_marks()
  var by_name = Map<Text, Variety>()
  for at, plot in trial.route {
    invariant every key, group in by_name { name_key(group.name) == key and group.plots.size > 0 }
    invariant every _, group in by_name { group.plots.all_distinct(rated => rated.plot.stake) }
    invariant every done in 0..at {
      by_name.get(name_key(trial.variety(done))) is some(group) and group.plots.has(RatedPlot {
        plot: trial.route[done],
        rating: ratings[done],
        is_due: due[done],
      })
    }

    invariant every key, group in by_name {
      every rated in group.plots {
        any done in 0..at {
          rated == RatedPlot { plot: trial.route[done], rating: ratings[done], is_due: due[done] }
            and key == name_key(trial.variety(done))
        }
      }
    }

    name = trial.variety(at)
    edit variety = by_name.get_or_insert(name_key(name), Variety { name, plots: [] })
    variety.plots.push(RatedPlot { plot, rating: ratings[at], is_due: due[at] })
  }

  keys = by_name.keys().sorted()
  prove every key, _ in by_name { keys.has(key) }
  varieties = keys.map(key => by_name[key].in_stake_order())
  prove every _, group in by_name { varieties.has(group.in_stake_order()) }
  varieties
}

fn Variety.in_stake_order(self) -> Variety {
  claim result.name == @name
  claim every rated in @plots { result.plots.has(rated) }
  claim every rated in result.plots { @plots.has(rated) }
  claim result.plots.all_distinct(rated => rated.plot.stake)
    == @plots.all_distinct(rated => rated.plot.stake)

  Variety { name: @name, plots: @plots.sorted_by(rated => rated.plot.stake) }
}

// This reads the fields for itself, so that a claim would notice two traits that were mixed up.
spec fn RatedPlot.score(self, which: Trait) -> Score? {
  match which {
    :color => @rating.scores.color
    :density => @rating.scores.density
    :disease => @rating.scores.disease
  }
}

pub fn Variety.summary(self, which: Trait) -> Summary? {
  spec present = @plots.count(rated => rated.score(which) is not none)
  spec sum = @plots.sum(rated => points(rated.score(which)))

  // Each of its plots that has a score for this trait counts once in the mean.
  claim match result {
    some(summary) => summary.count == present
      and -present < 2 * (summary.mean.units * present - 100 * sum) <= present
    none => present == 0
  }

  summarize(@plots.map(rated => rated.rating.scores.get(which)))
}

spec fn points(score: Score?) -> Int {
  if score is some(known) { known } else { 0 }
}

// Returns none if every score is missing.
fn summarize(scores: [Score?]) -> Summary? {
  spec present = scores.count(score => score is not none)
  spec sum = scores.sum(score => points(score))
  claim (result is none) == (present == 0)

  // The mean is that of the scores that are present, to the nearest hundredth.
  claim if result is some(summary) {
    summary.count == present
      and -present < 2 * (summary.mean.units * present - 100 * sum) <= present
  }

  // Whatever is missing, the mean is never dragged outside the scores that she gave.
  claim if result is some(summary) {
    scores.has(summary.lowest)
      and scores.has(summary.highest)
      and summary.lowest * 100 <= summary.mean.units <= summary.highest * 100
      and scores.all(
        score => score is not some(known) or summary.lowest <= known <= summary.highest
      )
  }

  var count = 0, total = 0, lowest: Score = 9, highest: Score = 1
  for each_plot in scores {
    score = each_plot else continue
    count += 1
    total += score
    lowest = min(lowest, score)
    highest = max(highest, score)
  }

  if count == 0 { return none }

  // This is the mean in hundredths, with a half rounded up.
  Summary { count, mean: Mean.units((total * 200 + count) / (count * 2)), lowest, highest }
}

// Puts the best mean first, and a variety that has none last. Ties go by name.
pub fn rank(edit varieties: List<Variety>, by_trait: Trait?) {
  varieties.sort_by(variety => name_key(variety.name))
  which = by_trait else return
  varieties.sort_by(variety => match variety.summary(which) {
    some(summary) => (false, -summary.mean.units)
    none => (true, 0)
  })
}
