import ./field { Field }
import ./helpers { final_ratings, flat, keys_for, one_row }
import ./scores { Scores }

// Each word is typed, and followed by Enter.
fn Form.answer(edit self, words: Str) {
  for word in words.words() {
    for key in word.chars {
      match key {
        '.' => @type_score(none)
        'x' => @toggle_draft_flag()
        else => @type_digit(key)
      }
    }

    @enter()
  }
}

// Six plots in a row, with a stake after every three.
fn after(words: Str) -> Form {
  var form = Form.new(Sheet.new(one_row(6)), 3)
  form.answer(words)
  form
}

fn Form.statuses(self) -> Text {
  List.filled_by(@sheet.route.size, plot => @sheet.status(plot).name).join(" ")
}

test "rating begins once she's at the first stake" {
  expect after("103").prompt == :find_plot
  expect after("103").notice == :warning("That's row 1, column 3. Keep looking.")
  expect after("99999999999999999999").notice == :warning("No planted plot has that stake.")
  expect after("103 101").prompt == :score(:here)
}

test "a plot takes exactly three scores, and zero isn't one" {
  expect after("101 75").draft.scores == [7, 5] and after("101 705").draft.scores == [7, 5]
  expect after("101 7.59").sheet.target() == 0
  var form = after("101 7.59 7.50")
  expect form.sheet.target() == 1 and form.draft.scores.is_empty()
  form.finish()
  expect final_ratings(form.sheet)[0].scores == Scores { color: 7, disease: 5 }
}

test "a stake is asked for at each interval, and at the end" {
  expect after("101 111 222").prompt == :score(:ahead)
  expect after("101 111 222 333").prompt == :check_stake(:walking, :between_plots)
  var form = after("101 111")
  form.offer_stake()
  form.answer("101 222 333 444 104 555 666")
  expect form.prompt == :check_stake(:walking, :between_plots)
  form.answer("106")
  expect form.prompt == :confirm_finish(:between_plots) and not form.can_keep_rating()
}

test "a stake is asked for on both sides of a turn, until one is given" {
  route = [(1, 1), (1, 2), (2, 3), (2, 2), (2, 1)].map(((row, column)) => {
    Plot { row, column, stake: row * 10 + column }
  })

  var form = Form.new(Sheet.new(route), 10)
  form.answer("11 111 222")
  expect form.prompt == :check_stake(:walking, :between_plots)
  form.answer("12 333")
  expect form.prompt == :check_stake(:walking, :between_plots)
  form.skip_stake()
  form.answer("444")
  expect form.prompt == :check_stake(:walking, :between_plots) and form.sheet.unchecked_count() == 2
}

test "a wrong stake excludes the scores at once, and can be retyped once" {
  expect after("101 111 555 999 120").statuses()
    == "excluded excluded excluded unrated unrated unrated"
  expect after("101 111 555 999 120 103").statuses()
    == "checked checked checked unrated unrated unrated"
  expect after("101 111 555 999 120 120 103").statuses()
    == "excluded excluded excluded unrated unrated unrated"
}

test "after a recheck she's sent to the next plot that has no scores" {
  // The plots look like 111, 333, 555 and 999, and she skips the second.
  var form = after("101 111 555 999 104 104 102 333 103 555 101 111")
  expect form.notice == :good("The record is repaired: 3 redone, 0 confirmed, 1 moved.")
  expect form.prompt == :find_plot and form.sheet.target() == 4
}

test "in a recheck, she can't score until she's at the right plot" {
  sent = after("101 111 555 999 104 104")
  astray = after("101 111 555 999 104 104 {each(101, 103, 104, 999)}")
  expect astray.prompt == :find_plot and astray.sheet == sent.sheet
}

test "stepping back drops what she had typed for the plot ahead" {
  var form = after("101 111 75")
  form.take_back()
  expect form.draft.scores.is_empty() and form.sheet.target() == 0
}

test "stepping back stops at the last stake" {
  var form = after("101 111 222 333 103 444")
  form.take_back()
  form.take_back()
  expect form.sheet.target() == 3
  expect form.notice == :warning("You can't step back past the last stake.")
}

test "quitting and finishing ask for a stake if there are unchecked scores" {
  var leaving = after("101 111"), finishing = after("101 111")
  leaving.quit()
  finishing.ask_to_finish()
  expect not leaving.has_quit and finishing.prompt == :check_stake(:finishing, :between_plots)
  leaving.answer("101")
  finishing.answer("101")
  expect leaving.has_quit and finishing.prompt == :confirm_finish(:between_plots)
}

test "a resumed walk can't go on until its unchecked scores are accounted for" {
  var form = Form.new(after("101 111 222").sheet, 3)
  form.skip_stake()
  expect form.prompt == :check_stake(:resuming, :between_plots)
  form.give_up_place()
  expect form.statuses() == "excluded excluded unrated unrated unrated unrated"
}

// A stake's first digit is its row. The route is 11, 12, 13, 23, 21, 31, 32, 33.
const three_rows = """
  row,column,stake,variety
  1,1,11,A
  1,2,12,A
  1,3,13,A
  2,1,21,A
  2,2,22,
  2,3,23,A
  3,1,31,A
  3,2,32,A
  3,3,33,A
  """

// 0 is in no row.
fn any_stake() -> Int { each(0, 11, 12, 13, 21, 22, 23, 31, 32, 33) }

test "if either try is a stake from another row, no old score counts unless the second matches" {
  trial = Field.parse(three_rows)
  looks = [1, 5, 9, 3, 7, 2, 6, 9].map(score => flat(score))
  last = each(0..8)
  expected = trial.route[last]
  (first, second) = (any_stake(), any_stake())
  if first == expected.stake { return }

  var sheet = Sheet.new(trial.route)
  for scores in looks[..last + 1] { sheet.enter(scores) }
  var form = Form.new(sheet, 10, trial.empty_plots)
  form.answer("{first} {second}")
  if second == expected.stake {
    for at in 0..=last { expect form.sheet.status(at) is :checked }
    return
  }

  has_strayed = [first, second].any(stake => stake != 0 and stake / 10 != expected.row)
  is_one_off = [last - 1, last + 1].any(at => trial.route.get(at)?.stake == second)
  expect form.sheet.recheck_plan()?.is_searching == (is_one_off and not has_strayed)
  if not has_strayed { return }

  // Her new scores are just like the old ones, which would let a short recheck keep some.
  for at in 0..=last {
    expect form.prompt == :find_plot and form.sheet.target() == at
    form.answer("{trial.route[at].stake} {keys_for(looks[at])}")
  }

  for at in 0..8 {
    expect form.sheet.status(at) == if at <= last { :redone } else { :unrated }
  }
}

// What she does in place of stepping to the next plot.
type Step = onward | skip | stay | skip_two | restart

// She scores the plot that she's really at, and reads its real stake. Slips that cancel out can't
// be noticed, so she makes at most one between two stakes.
test "a walker who loses her place ends up with every plot's own scores" (
  plots: List<(Scores, Step)>,
  width: u8,
  interval: u8,
) {
  if plots.is_empty() { return }
  route = List.filled_by(plots.size, at => {
    Plot { row: at / (width % 12 + 1) + 1, column: at + 1, stake: 101 + at }
  })

  var form = Form.new(Sheet.new(route), interval % 12 + 1), steps = plots.map(plot => plot.1)
  var at = 0, has_slipped = false, answers = 0
  while form.prompt is not :confirm_finish(_) {
    answers += 1
    expect answers <= 50 * plots.size
    match form.prompt {
      :find_plot => {
        at = form.sheet.target() else panic("she was sent nowhere")
        has_slipped = false
        form.answer("{101 + at}")
      }
      :score(approach) => {
        target = form.sheet.target() else panic("there's nothing to score")
        if approach is :ahead and route[target].row != route[target - 1].row {
          at = target - 1  // Wherever she was, she turns where the form tells her to.
        }

        if approach is :ahead {
          step = if has_slipped { Step.onward } else { steps.pop() else Step.onward }
          next = at + match step {
            :onward | :restart => 1
            :skip => 2
            :stay => 0
            :skip_two => 3
          }

          if step is :restart {
            form = Form.new(form.sheet, interval % 12 + 1)
            continue
          }

          // She has run out of plots.
          if next >= plots.size {
            form.offer_stake()
            continue
          }

          has_slipped = has_slipped or step is not :onward
          at = next
        }

        form.answer(keys_for(plots[at].0))
      }
      else => {
        form.answer("{101 + at}")
        has_slipped = false
      }
    }
  }

  form.finish()
  ratings = final_ratings(form.sheet)
  expect ratings.map(rating => rating.scores) == plots.map(plot => plot.0)
  expect ratings.all(rating => rating.status is :checked | :redone | :confirmed | :moved)
}
