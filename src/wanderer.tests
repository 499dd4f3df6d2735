// Long, erratic walks for the tests to replay. She mistypes, loses her place, steps back and stops
// the program, but never finishes.
import random
import ./form { Form }
import ./helpers { two_rows }
import ./scores { Score, Scores }
import ./sheet { Sheet }
import ./tablet { Move, Tablet }

const moves_in_a_walk = 80

// A walk over `two_rows`. When she reads a wrong stake, she's off by one of `slips` plots. If
// she `goes_back`, she also flags plots and takes second looks.
pub fn wander(seed: u64, slips: [Int], goes_back: Bool = false) -> List<Move> {
  var rng = random.new(seed), tablet = Tablet.new(Sheet.new(two_rows())), moves = List<Move>()
  usual = [any_scores(edit rng), any_scores(edit rng)]
  while moves.size < moves_in_a_walk and tablet.form.can_keep_rating() {
    aside = if goes_back { choose_to_go_back(tablet.form, edit rng) } else { none }
    move = aside else choose_move(tablet.form, slips, usual, edit rng)
    _ = tablet.play(move)
    moves.push(move)
  }

  moves.push(:restart)
  moves
}

fn choose_to_go_back(form: Form, edit rng: random.Rng) -> Move? {
  if form.has_quit or rng.below(3) > 0 { return none }
  match form.prompt {
    :score(_) | :find_plot => :keys(if rng.below(2) == 0 { "x" } else { "f" })
    :check_stake(:finishing, _) => :keys("\x1b")
    :confirm_finish(_) => :keys(if rng.below(3) == 0 { "x" } else { "g" })
    else => none
  }
}

fn any_scores(edit rng: random.Rng) -> Scores {
  Scores {
    color: Score.of(rng.below(10)),
    density: Score.of(rng.below(10)),
    disease: Score.of(rng.below(10)),
  }
}

// She often gives one of her `usual` scores, so that a recheck finds some that are alike.
fn choose_move(form: Form, slips: [Int], usual: [Scores], edit rng: random.Rng) -> Move {
  if form.has_quit or rng.below(15) == 0 { return :restart }
  if rng.below(5) == 0 {
    stray = rng.choice(["s", "b", "f", "q", "?", "\x1b", "0", "7", "7.2", "7.29"])
      else panic("it's not empty")
    return :keys(stray)
  }

  if form.draft.scores.size > form.asked_traits().size { return :keys(" ") }
  sheet = form.sheet
  if sheet.recheck_plan() is not none and rng.below(20) == 0 { return :keys("r") }
  erase = "\x7f".repeat(form.digits.size)
  at = match form.prompt {
    :score(_) | :score_due(_) =>
      return :enter(usual.get(rng.below(usual.size + 1)) else any_scores(edit rng))
    :confirm_row_end => return :keys("t")
    :confirm_finish(_) | :finished => return :keys("n")
    :find_due(plot) => plot
    :flag_plot => rng.below(sheet.settled_count() + 1)
    :find_plot => sheet.target() else panic("she was sent nowhere")
    :check_stake(_, _) | :retype_stake(_, _) => last_entered(sheet)
  }

  is_wrong = rng.below(if form.prompt is :find_plot { 10 } else { 3 }) < 2
  slip = if is_wrong { rng.choice(slips) else panic("there's no way to slip") } else { 0 }
  :keys("{erase}{sheet.route.get(at + slip)?.stake else 999} ")
}

// The plot whose stake would match.
fn last_entered(sheet: Sheet) -> Int {
  entered = match sheet.recheck_plan() {
    some(plan) => plan.findings.size - (if plan.slip is :skipped { 1 } else { 0 })
    none => sheet.unchecked_count()
  }

  sheet.settled_count() + entered - 1
}

test "the erratic walks reach each screen, and resume in the middle of a recheck" {
  var seen = "", has_resumed_recheck = false
  for seed in 0..12 {
    var tablet = Tablet.new(Sheet.new(two_rows()))
    for move in wander(u64(seed), [-1, 1]) {
      screen = tablet.play(move).text()
      seen.add(screen)
      if move is :restart and tablet.form.sheet.recheck_plan() is some(plan) {
        if plan.findings.has(:redone) { has_resumed_recheck = true }
      }
    }
  }

  expect has_resumed_recheck
  unseen = [
    "Recheck row",
    "may have skipped",
    "scored one twice",
    "No single slip",
    "can't tell where",
    "You chose to score every plot",
    "= confirmed",
    "~ moved",
    "The record is repaired",
    "Those scores are erased",
    "Press Enter.",
    "Too many scores",
    "Score this plot again",
    "Wrong stake",
    "Keep looking",
    "Before you go",
    "Before you finish",
    "Finish?",
    "Your last scores aren't checked",
  ].filter(text => not seen.contains(text))
  expect unseen == []
}

test "the erratic walks that go back reach each screen of a second look" {
  var seen = ""
  for seed in 0..12 {
    var tablet = Tablet.new(Sheet.new(two_rows()))
    for move in wander(u64(seed), [-2, 2, 50], goes_back: true) {
      seen.add(tablet.play(move).text())
    }
  }

  unseen = [
    "Flagged for a second look",
    "is now flagged",
    "can't be flagged",
    "settle the unchecked",
    "settle the excluded",
    "plots are left",
    ". missing  escape pass over",
  ].filter(text => not seen.contains(text))
  expect unseen == []
}
