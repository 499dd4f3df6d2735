import ./helpers { flat, one_row, ratings_if_finished_now }
import ./scores { Score }

// Five plots, of which the first is checked and the next two are scored.
fn under_way() -> Sheet {
  var sheet = Sheet.new(one_row(5))
  sheet.enter(flat(1))
  expect sheet.check_stake(101)
  sheet.enter(flat(2))
  sheet.enter(flat(3))
  sheet
}

// The status and the color of each plot, if she were to finish now.
fn outcome(sheet: Sheet) -> List<(Status, Score?)> {
  ratings_if_finished_now(sheet).map(rating => (rating.status, rating.scores.color))
}

test "no score comes out before the finish, and none goes in after it" {
  var sheet = under_way()
  expect sheet.reveal_ratings() is none and sheet.target() == 3
  sheet.finish()
  expect sheet.target() is none and not sheet.can_check_stake()
  expect outcome(sheet)
    == [(:checked, 1), (:unchecked, 2), (:unchecked, 3), (:unrated, none), (:unrated, none)]
}

test "a matching stake settles the scores before it" {
  var sheet = under_way()
  expect sheet.check_stake(103) and sheet.unchecked_count() == 0 and sheet.target() == 3
  expect outcome(sheet)[..3] == [(:checked, 1), (:checked, 2), (:checked, 3)]
}

test "a wrong stake, or none, excludes the scores since the last match" {
  var sheet = under_way()
  expect not sheet.check_stake(each(some(101), some(102), some(104), some(105), some(7), none))
  expect outcome(sheet)[..3] == [(:checked, 1), (:excluded, none), (:excluded, none)]
}

// The slip that a stake shows, once she has scored this many plots in a row of five.
fn slip_after(scored: Size, stake: Stake?) -> Slip {
  var sheet = Sheet.new(one_row(5))
  for _ in 0..scored { sheet.enter(flat(5)) }
  sheet.bearing_of(stake).slip
}

test "the stake tells a skip from a repeat" {
  expect slip_after(3, 104) == :skipped and slip_after(3, 102) == :repeated
  expect slip_after(3, 105) == :unknown and slip_after(3, 101) == :unknown
  expect slip_after(1, none) == :unknown and slip_after(5, none) == :unknown
}

test "a mistyped stake can be given again, until the recheck begins" {
  var sheet = under_way()
  expect not sheet.check_stake(120)
  var begun = copy sheet
  begun.enter(flat(9))
  expect not begun.can_check_stake()
  expect sheet.check_stake(103) and outcome(sheet)[2] == (:checked, 3)
}

test "a stake can't be given again once she has chosen to redo all" {
  var sheet = under_way()
  expect not sheet.check_stake(104)
  sheet.redo_all()
  expect not sheet.can_check_stake()
}

test "redone scores replace the excluded ones, and then the walk goes on" {
  var sheet = under_way()
  expect not sheet.check_stake(none) and sheet.target() == 1
  sheet.enter(flat(8))
  expect outcome(sheet)[1..3] == [(:redone, 8), (:excluded, none)]
  sheet.enter(Scores {})
  expect outcome(sheet)[1..3] == [(:redone, 8), (:redone, none)] and sheet.target() == 3
}

test "a plot that's taken back is scored again" {
  var sheet = under_way()
  sheet.take_back()
  expect sheet.target() == 2
  sheet.enter(flat(7))
  expect outcome(sheet)[1..4] == [(:unchecked, 2), (:unchecked, 7), (:unrated, none)]
}

// This also shows that a walk can meet all that `repair_a_detour` requires.
test "a skip or a repeat after a checked plot is repaired in the record" {
  (entered, detour, standing_at, expected) = each(
    (
      [5, 9, 3, 2, 6, 9],
      Detour { slip_at: 3, shift: 1 },
      7,
      "checked confirmed confirmed redone redone redone moved moved",
    ),
    (
      [5, 9, 9, 3, 7, 2],
      Detour { slip_at: 2, shift: -1 },
      5,
      "checked redone redone redone moved moved redone",
    ),
  )
  looks = [1, 5, 9, 3, 7, 2, 6, 9].map(score => flat(score))
  var sheet = Sheet.new(one_row(8))
  sheet.enter(looks[0])
  expect sheet.check_stake(101)
  for score in entered { sheet.enter(flat(score)) }
  repair_a_detour(edit sheet, detour, standing_at, looks)
  expect sheet.settled.map(rating => rating.status.name).join(" ") == expected
  expect sheet.settled.map(rating => rating.scores) == looks[..sheet.settled.size]
}

// A row with these scores, which a stake has vouched for.
fn checked(entered: [Scores]) -> Sheet {
  var sheet = Sheet.new(one_row(entered.size))
  for scores in entered { sheet.enter(scores) }
  expect sheet.check_stake(100 + entered.size)
  sheet
}

test "a second look at a flagged plot takes all three scores, even a missing one" {
  var sheet = checked([flat(1), flat(2)])
  expect sheet.toggle_flag(1) and sheet.traits_to_ask(1) == [:color, :density, :disease]
  sheet.look_again(1, Scores { color: 8, density: 8 })
  expect sheet.settled == [
    Rating { status: :checked, scores: flat(1) },
    Rating { status: :redone, scores: Scores { color: 8, density: 8 }, has_second_look: true },
  ]
}

test "a second look at a plot with no flag takes only its gaps" {
  var sheet = checked([Scores { color: 1, density: 1 }, Scores { color: 2 }])
  expect sheet.traits_to_ask(1) == [:density]
  sheet.look_again(1, flat(9))
  expect sheet.settled[1]
    == Rating { status: :checked, scores: Scores { color: 2, density: 9 }, has_second_look: true }
}

test "after its second look, a plot that still has a gap is due only while it's flagged" {
  var sheet = checked([flat(1), Scores {}])
  sheet.look_again(1, Scores {})
  expect sheet.due_marks() == [false, false]
  expect sheet.toggle_flag(1) and sheet.due_marks() == [false, true]
  expect not sheet.toggle_flag(1) and sheet.due_marks() == [false, false]
}

test "she can't go back once she has finished" {
  var sheet = checked([flat(1), Scores {}])
  expect sheet.can_go_back()
  sheet.finish()
  expect not sheet.can_go_back()
}
