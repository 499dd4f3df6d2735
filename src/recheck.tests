import ./helpers { flat }
import ./scores { Score }

// Eleven plots, of which no two neighbors look alike.
fn varied() -> List<Scores> { [1, 5, 9, 3, 7, 2, 6, 9, 4, 8, 1].map(score => flat(score)) }

data Outcome { visits: List<Size>, ratings: List<Rating> }

// Walks the recheck to its end. `looks` has what she makes of each plot this time.
fn walk(slip: Slip, held: [Scores], looks: [Scores]) -> Outcome {
  var recheck = Recheck.new(slip, copy held), visits = List<Size>()
  loop {
    expect not visits.has(recheck.target)
    visits.push(recheck.target)
    if recheck.redo(looks[recheck.target]) is some(ratings) { return Outcome { visits, ratings } }
  }
}

fn skipping(plots: [Scores], at: Size) -> List<Scores> { plots[..at] + plots[at + 1..] }
fn repeating(plots: [Scores], at: Size) -> List<Scores> { plots[..at + 1] + plots[at..] }
fn Outcome.scores(self) -> List<Scores> { @ratings.map(rating => rating.scores) }

test "a skip anywhere in ten plots is repaired in five visits or fewer" {
  outcome = walk(:skipped, skipping(varied(), each(0..11)), varied())
  expect outcome.scores() == varied() and outcome.visits.size <= 5
}

test "a repeat anywhere in ten plots is repaired in five visits or fewer" {
  outcome = walk(:repeated, repeating(varied()[..9], each(0..9)), varied())
  expect outcome.scores() == varied()[..10] and outcome.visits.size <= 5
}

test "plots before the slip are confirmed, and those after it are moved" {
  outcome = walk(:skipped, skipping(varied(), 4), varied())
  expect outcome.visits == [5, 2, 3, 4]
  expect outcome.ratings.map(rating => rating.status.name).join(" ")
    == "confirmed confirmed redone redone redone redone moved moved moved moved moved"
}

test "if she only read the next plot's stake, nothing is moved" {
  outcome = walk(:skipped, varied()[..10], varied())
  expect outcome.scores() == varied() and outcome.ratings.all(each => each.status is not :moved)
}

test "plots that can't be told apart are all redone, in walking order" {
  alike = each([flat(5), flat(6), flat(5), flat(6)], [Scores {}, Scores {}, Scores {}, Scores {}])
  expect walk(:skipped, alike[..3], alike).visits == [0, 1, 2, 3]
}

test "the plots before a stake that no one slip explains are all redone, in walking order" {
  expect walk(:unknown, varied()[..4], varied()).visits == [0, 1, 2, 3]
}

test "new scores that fit neither side of the slip confirm nothing" {
  var recheck = Recheck.new(:skipped, skipping(varied(), 1))
  _ = recheck.redo(each(flat(9), Scores {}))
  expect recheck.plan().findings.count(status => status is :excluded) == 10
}

test "new scores that contradict each other take back what was found" {
  var recheck = Recheck.new(:repeated, repeating(varied()[..9], 1))
  _ = recheck.redo(varied()[recheck.target])
  expect recheck.plan().findings.has(:moved)
  _ = recheck.redo(Scores { color: 1, density: 9 })
  expect not recheck.plan().is_searching and recheck.plan().likely_visits == 8
  expect recheck.plan().findings.all(status => status is :excluded | :redone)
}

// She repeats the first plot, and is then two points off at the fourth. So her entry of 7 fits
// neither the fourth plot nor the fifth, and wherever the repeat was, it's one of theirs.
test "after a repeat, an entry that fits neither of its plots has them all redone" {
  held = [1, 1, 3, 5, 7, 9, 2].map(score => flat(score))
  looks = [1, 3, 5, 5, 9, 2, 4].map(score => flat(score))
  outcome = walk(:repeated, held, looks)
  expect outcome.scores() == looks and outcome.ratings.all(rating => rating.status is :redone)
}

test "if she redoes all, at any point, the rest are taken in order and no old score is kept" {
  (slip, held) = each(
    (Slip.skipped, skipping(varied(), each(0..11))),
    (Slip.repeated, repeating(varied()[..10], each(0..10))),
  )
  var recheck = Recheck.new(slip, held), expected = List.filled(11, Scores { color: 5 })
  var left: List<Size> = List.filled_by(11, plot => plot)
  for _ in 0..each(0..4) {
    plot = recheck.target
    if recheck.redo(varied()[plot]) is not none { return }
    expected[plot] = varied()[plot]
    left.retain(other => other != plot)
  }

  recheck.redo_all()
  var ratings: List<Rating>? = none
  for done, plot in left {
    expect ratings is none and recheck.target == plot and recheck.is_target_open()
    expect recheck.plan().likely_visits == left.size - done
    ratings = recheck.redo(expected[plot])
  }

  expect ratings == expected.map(scores => Rating { status: :redone, scores })
}

test "the plan estimates the visits" {
  expect Recheck.new(:skipped, varied()[..10]).plan().likely_visits == 5
  expect Recheck.new(:unknown, varied()[..10]).plan().likely_visits == 10
}

// How the score that she gives in the recheck differs from her first.
type Drift = same | up | down | missing

fn drifted(score: Score?, drift: Drift) -> Score? {
  first = try score
  match drift {
    :same => first
    :up => min(first + 1, 9)
    :down => max(first - 1, 1)
    :missing => none
  }
}

test "no plot gets another's scores, even if she drifts by a point" (
  plots: List<(Scores, [Drift; 3])>,
  place: u8,
  is_skip: Bool,
) {
  if plots.size < 2 { return }
  first_scores = plots.map(plot => plot.0)
  new_scores = plots.map(((scores, drifts)) => Scores {
    color: drifted(scores.color, drifts[0]),
    density: drifted(scores.density, drifts[1]),
    disease: drifted(scores.disease, drifts[2]),
    is_flagged: not scores.is_flagged,
  })

  outcome = if is_skip {
    walk(:skipped, skipping(first_scores, place % plots.size), new_scores)
  } else {
    reached = first_scores[..plots.size - 1]
    walk(:repeated, repeating(reached, place % reached.size), new_scores)
  }

  expect outcome.ratings.size == plots.size
  for plot, rating in outcome.ratings {
    is_redone = outcome.visits.has(plot)
    expect rating.scores == if is_redone { new_scores[plot] } else { first_scores[plot] }
    expect if is_redone { rating.status is :redone } else { rating.status is :confirmed | :moved }
  }
}

// Tries the slip at each entry, and after the last.
fn fits_one_slip(shift: Int, held: [Score], looks: [Score], visits: [Size]) -> Bool {
  for slip_at in 0..=held.size {
    var fits = true
    for entry, score in held {
      plot = if entry < slip_at { entry } else { entry + shift }
      if plot >= 0 and visits.has(plot) and (looks[plot] - score).abs() > 1 { fits = false }
    }

    if fits { return true }
  }

  false
}

// Each new score is like one of the entries near that plot, so it's often misleading.
test "a recheck keeps searching just as long as one slip fits her new scores" (
  entries: List<(Score, Bool)>,
  is_skip: Bool,
) {
  if entries.is_empty() { return }
  held = entries.map(entry => entry.0)
  shift = if is_skip { 1 } else { -1 }
  var recheck =
    Recheck.new(if is_skip { :skipped } else { :repeated }, held.map(score => flat(score)))
  looks: List<Score> = List.filled_by(recheck.size(), plot => {
    held.get(if entries.get(plot) is some((_, true)) { plot - shift } else { plot }) else 5
  })

  var visits = List<Size>(), has_ended = false
  while not has_ended {
    expect recheck.is_target_open()
    visits.push(recheck.target)
    has_ended = recheck.redo(flat(looks[recheck.target])) is not none
    expect recheck.plan().is_searching == fits_one_slip(shift, held, looks, visits)
  }
}

test "an old score is kept only if each plan on the way said that one might be" (
  entries: List<(Scores, Drift)>,
  slip_at: u8,
  is_skip: Bool,
) {
  if entries.is_empty() { return }
  var recheck =
    Recheck.new(if is_skip { :skipped } else { :repeated }, entries.map(entry => entry.0))
  var was_always_said = true
  loop {
    was_always_said = was_always_said and recheck.plan().may_keep_old_scores
    shift = if recheck.target < slip_at % entries.size { 0 } else if is_skip { 1 } else { -1 }
    (scores, drift) = entries.get(recheck.target - shift) else (Scores {}, Drift.same)
    if recheck.redo(Scores { ..scores, color: drifted(scores.color, drift) }) is some(ratings) {
      expect was_always_said or ratings.all(rating => rating.status is :redone)
      return
    }
  }
}
