// What's recorded about one plot.
import json { Json }

// 9 is the best, for every trait. A missing score is none, and there's no zero to mistake it for.
pub type Score = Int where 1 <= it <= 9

pub table Trait | title: Str | low_end: Str  | high_end: Str {
  color         | "Color"    | "straw brown" | "dark green"
  density       | "Density"  | "bare"        | "densest"
  disease       | "Disease"  | "dead"        | "no disease"
}

// A flag asks for a second look. It's kept with the scores, so that it goes wherever they do.
pub data Scores {
  color: Score? = none,
  density: Score? = none,
  disease: Score? = none,
  is_flagged: Bool = false,
}

Scores is Json { omits_defaults = true }

pub fn Scores.without_flag(self) -> Scores { Scores { ..self, is_flagged: false } }

pub fn Scores.get(self, which: Trait) -> Score? {
  match which {
    :color => @color
    :density => @density
    :disease => @disease
  }
}

pub fn Scores.set(edit self, which: Trait, score: Score?) {
  match which {
    :color => @color = score
    :density => @density = score
    :disease => @disease = score
  }
}

// Two looks at one plot may differ by this much.
const tolerance = 1

// Whether these can't be two looks at one plot. A missing score tells nothing either way.
pub fn Scores.differ_from(self, other: Scores) -> Bool {
  are_apart(@color, other.color)
    or are_apart(@density, other.density)
    or are_apart(@disease, other.disease)
}

fn are_apart(first: Score?, second: Score?) -> Bool {
  first is some(a) and second is some(b) and (a - b).abs() > tolerance
}

// Whether these have a trait to compare, and are close in each one that they have.
pub fn Scores.resemble(self, other: Scores) -> Bool {
  not @differ_from(other)
    and Trait.all.any(which => @get(which) is not none and other.get(which) is not none)
}

pub type Status =
  | unrated
  | unchecked  // No stake has been read since it was scored.
  | checked    // The next stake that was read matched.
  | excluded   // The next stake didn't match, and the recheck isn't over.
  | redone     // It was scored again in a recheck, or in a second look.
  | confirmed  // A recheck showed that it was scored before the slip.
  | moved      // A recheck showed that its scores had been entered under its neighbor.

// A plot is scored even if all its scores are missing.
pub fn Status.is_scored(self) -> Bool { self is not :unrated | :excluded }

// The scores that count for a plot, and why. An unrated or excluded plot has none.
pub data Rating { status: Status, scores: Scores = Scores {}, has_second_look: Bool = false }
  where status is not :unrated | :excluded or scores == Scores {}

Rating is Json { omits_defaults = true }
