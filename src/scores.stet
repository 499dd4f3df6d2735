// What's recorded about one plot.

// 9 is the best, for every trait. A missing score is none, and there's no zero to mistake it for.
pub type Score = Int where 1 <= it <= 9

pub table Trait | title: Str | low_end: Str  | high_end: Str {
  color         | "Color"    | "straw brown" | "dark green"
  density       | "Density"  | "bare"        | "densest"
  disease       | "Disease"  | "dead"        | "no disease"
}

pub data Scores { color: Score? = none, density: Score? = none, disease: Score? = none }

pub fn Scores.get(self, which: Trait) -> Score? {
  match which {
    :color => @color
    :density => @density
    :disease => @disease
  }
}

pub type Status =
  | unrated
  | unchecked  // No stake has been read since it was scored.
  | checked    // The next stake that was read matched.
  | excluded   // The next stake didn't match, and the recheck isn't over.
  | redone     // It was scored again in a recheck.

// The scores that count for a plot, and why. An unrated or excluded plot has none.
pub data Rating { status: Status, scores: Scores = Scores {} }
