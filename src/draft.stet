// What she has typed at a plot's boxes, before Enter.
import ./scores { Score, Scores, Trait }

// `scores` has all that she has typed, even those that have no box.
pub type Draft {
  pub readonly scores: List<Score?> = [],
  pub readonly is_flagged: Bool = false,
  pub readonly stage: Stage = :untouched,
}

// A draft never goes back to an earlier stage.
pub type Stage =
  | untouched
  | begun    // She has typed a score or a flag, even if she then took it back.
  | refused  // Enter has emptied the boxes, since there were too many scores.

pub fn Draft.new() -> Draft { Draft {} }

fn Draft.begin(edit self) {
  if @stage is :untouched { @stage = :begun }
}

pub fn Draft.add(edit self, score: Score?) {
  @begin()
  @scores.push(score)
}

pub fn Draft.toggle_flag(edit self) {
  @begin()
  @is_flagged = not @is_flagged
}

pub fn Draft.erase_last(edit self) { _ = @scores.pop() }

// The flag is kept.
pub fn Draft.refuse(edit self) { (@scores, @stage) = ([], :refused) }

// Returns none unless she has typed one score for each trait that's asked, and no more.
pub fn Draft.scores_for(self, asked: [Trait]) -> Scores? {
  if @scores.size != asked.size { return none }
  var given = Scores { is_flagged: @is_flagged }
  for at, which in asked { given.set(which, @scores[at]) }
  given
}
