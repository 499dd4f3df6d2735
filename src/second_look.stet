// Which plots are due for a second look. `ratings` has one for each plot on the route.
import ./scores { Rating, Trait }

// These three are the rules in the owner's words, for the claims.
spec fn counts(rating: Rating) -> Bool {
  rating.status is not :unrated and rating.status is not :excluded
}

pub spec fn is_gap(ratings: [Rating], rating: Rating, which: Trait) -> Bool {
  have_it = ratings.count(other => counts(other) and other.scores.get(which) is not none)
  rating.scores.get(which) is none and 2 * have_it >= ratings.count(other => counts(other))
}

pub spec fn is_due(ratings: [Rating], rating: Rating) -> Bool {
  has_gap = is_gap(ratings, rating, :color)
    or is_gap(ratings, rating, :density)
    or is_gap(ratings, rating, :disease)
  counts(rating) and (rating.scores.is_flagged or has_gap)
}

// Whether at least half of the scored plots have this trait.
fn is_common(ratings: [Rating], which: Trait) -> Bool {
  have_it = ratings.count(rating => rating.scores.get(which) is not none)
  2 * have_it >= ratings.count(rating => rating.status.is_scored())
}

// Says of each plot whether it's due.
pub fn due_marks(ratings: [Rating]) -> List<Bool> {
  claim result.size == ratings.size
  claim every plot in 0..ratings.size { result[plot] == is_due(ratings, ratings[plot]) }

  common = Trait.all.filter(which => is_common(ratings, which))
  ratings.map(rating => {
    has_gap = common.any(which => rating.scores.get(which) is none)
    rating.status.is_scored() and (rating.scores.is_flagged or has_gap)
  })
}
