// Which plots are due for a second look, and what it changes. `ratings` has one for each plot on
// the route.
import ./scores { Rating, Scores, Trait }

// These three are the rules in the owner's words, for the claims.
spec fn counts(rating: Rating) -> Bool {
  rating.status is not :unrated and rating.status is not :excluded
}

pub spec fn is_gap(ratings: [Rating], rating: Rating, which: Trait) -> Bool {
  have_it = ratings.count(other => counts(other) and other.scores.get(which) is not none)
  rating.scores.get(which) is none and 2 * have_it >= ratings.count(other => counts(other))
}

pub spec fn is_due(ratings: [Rating], rating: Rating) -> Bool {
  has_gap = is_gap(ratings, rating, :color)
    or is_gap(ratings, rating, :density)
    or is_gap(ratings, rating, :disease)
  counts(rating) and (rating.scores.is_flagged or (has_gap and not rating.has_second_look))
}

// Whether at least half of the scored plots have this trait.
fn is_common(ratings: [Rating], which: Trait) -> Bool {
  have_it = ratings.count(rating => rating.scores.get(which) is not none)
  2 * have_it >= ratings.count(rating => rating.status.is_scored())
}

// Says of each plot whether it's due.
pub fn due_marks(ratings: [Rating]) -> List<Bool> {
  claim result.size == ratings.size
  claim every plot in 0..ratings.size { result[plot] == is_due(ratings, ratings[plot]) }

  common = Trait.all.filter(which => is_common(ratings, which))
  ratings.map(rating => {
    has_open_gap =
      not rating.has_second_look and common.any(which => rating.scores.get(which) is none)
    rating.status.is_scored() and (rating.scores.is_flagged or has_open_gap)
  })
}

// A flagged plot is asked for every trait, and any other just for its gaps.
pub fn traits_to_ask(ratings: [Rating], rating: Rating) -> List<Trait> {
  claim every which: Trait {
    result.has(which) == (rating.scores.is_flagged or is_gap(ratings, rating, which))
  }

  Trait.all.filter(which => {
    rating.scores.is_flagged or (rating.scores.get(which) is none and is_common(ratings, which))
  })
}

// A plot's rating once she has given it these scores for the traits that it asked for.
pub fn revised(rating: Rating, asked: [Trait], given: Scores) -> Rating {
  require rating.status.is_scored()

  var scores = rating.scores.without_flag()
  if asked.has(:color) { scores.color = given.color }
  if asked.has(:density) { scores.density = given.density }
  if asked.has(:disease) { scores.disease = given.disease }
  Rating {
    status: if rating.scores.is_flagged { :redone } else { rating.status },
    scores,
    has_second_look: true,
  }
}
