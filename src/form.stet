// What the form is asking for, and what each answer does. There are no ports here.
import ./draft { Draft }
import ./field { Plot, Stake }
import ./scores { Score, Status, Trait }
import ./sheet { Bearing, Sheet }

// The most plots that she scores before the form asks for a stake.
pub type Interval = Int where it >= 1

pub type Prompt =
  | find_plot  // Go to the target, and type its stake.
  | score(Approach)
  | check_stake(Occasion, Pause)     // Type the stake of the plot that was scored last.
  | retype_stake(Occasion, Bearing)  // The first one was wrong, and had this bearing.
  | confirm_row_end                  // She has no stake to give before a turn.
  | confirm_finish(Pause)            // If she doesn't finish, her pause goes on to the next check.
  | flag_plot                        // Type the stake of a plot to flag or unflag.
  | find_due(Size)                   // Go to this plot for a second look, and type its stake.
  | score_due(Size)
  | finished

// Where the target is, from where she stands. If it's `abandoned`, she may be at it or before it.
pub type Approach = ahead | here | behind | abandoned

// A `walking` check comes straight after a plot's scores. At any other, she may have walked on.
pub type Occasion = walking | doubting | resuming | quitting | finishing

// Where she broke off from scoring. At `mid_plot`, she had erased the target's scores or begun
// them, so she has moved past the last entered plot.
pub type Pause = between_plots | mid_plot

// The form's reply to the last key.
pub type Notice = good(Text) | warning(Text)

// `digits` is a stake that's being typed. Each new prompt drops it, the draft and the notice.
pub type Form {
  pub readonly sheet: Sheet,
  interval: Interval,
  empty_plots: List<Plot>,
  pub readonly prompt: Prompt,
  pub readonly digits: Text = "",
  pub readonly draft: Draft = Draft.new(),
  pub readonly notice: Notice? = none,
  pub readonly has_quit: Bool = false,
}

// She's only told where to go once the scores behind her are checked. Otherwise she would step back
// onto the route, and the next stake would match and vouch for shifted scores.
pub fn Form.new(take sheet: Sheet, interval: Interval, take empty_plots: List<Plot> = []) -> Form {
  prompt: Prompt = if sheet.is_finished {
    :finished
  } else if sheet.unchecked_count() > 0 {
    :check_stake(:resuming, :between_plots)
  } else if sheet.target() is none {
    :confirm_finish(:between_plots)
  } else {
    :find_plot
  }

  Form { sheet, interval, empty_plots, prompt }
}

fn Form.ask(edit self, prompt: Prompt) {
  (@prompt, @digits, @draft, @notice) = (prompt, "", Draft.new(), none)
}

// Asks for `next`, unless the route has ended.
fn Form.walk_on(edit self, next: Prompt) {
  if @sheet.target() is none { @offer_finish() } else { @ask(next) }
}

fn Form.warn(edit self, text: Str) { @notice = :warning(text) }

pub fn Form.is_asking_for_stake(self) -> Bool {
  @prompt is :find_plot | :check_stake(_, _) | :retype_stake(_, _) | :flag_plot | :find_due(_)
}

// The traits that the draft is for.
pub fn Form.asked_traits(self) -> List<Trait> {
  if @prompt is :score_due(plot) { @sheet.traits_to_ask(plot) } else { copy Trait.all[..] }
}

pub fn Form.type_digit(edit self, digit: Char) {
  require digit.is_digit()

  if @is_asking_for_stake() { return @digits.push_char(digit) }
  score = Score.of(Int(digit) - Int('0'))
    else return @warn("Scores run from 1 to 9. Press . if you can't give one.")
  @type_score(score)
}

pub fn Form.type_score(edit self, score: Score?) {
  // No score that she types is dropped, so Enter knows how many there were.
  claim @draft.scores == (old @draft).scores + [score]

  @draft.add(score)
  @notice = none
}

pub fn Form.toggle_draft_flag(edit self) {
  @draft.toggle_flag()
  @notice = none
}

pub fn Form.erase(edit self) {
  if @is_asking_for_stake() { _ = @digits.pop() } else { @draft.erase_last() }
}

pub fn Form.enter(edit self) {
  // A plot is saved only if she has typed exactly as many scores as it asks for.
  claim if old @prompt is :score(_) | :score_due(_) {
    (old @draft).scores.size == (old self).asked_traits().size or @sheet == old @sheet
  }

  if @prompt is :score(_) { return @enter_scores() }
  if @prompt is :score_due(plot) { return @enter_second_look(plot) }
  if @digits.is_empty() { return }

  // A number that's too large to read is as wrong as any other.
  stake = field.parse_stake(@digits)
  match @prompt {
    :find_plot => {
      target = @sheet.target() else panic("she's only sent to a plot if there's one to score")
      @arrive_at(target, stake, :score(:here))
    }
    :check_stake(occasion, _) => if not @check(stake, occasion) {
      @ask(:retype_stake(occasion, @sheet.bearing_of(stake, @empty_plots)))
    }
    :retype_stake(occasion, first_try) => if not @check(stake, occasion) {
      // Only a match shows that a stake from another row was a typo.
      if first_try is :another_row { @give_up_place() } else { @ask(:find_plot) }
    }
    :flag_plot => @flag(stake)
    :find_due(plot) => @arrive_at(plot, stake, :score_due(plot))
    :score(_) | :score_due(_) | :confirm_row_end | :confirm_finish(_) | :finished => {}
  }
}

fn Form.arrive_at(edit self, target: Size, stake: Stake?, next: Prompt) {
  if stake == @sheet.route[target].stake { return @ask(next) }
  @refuse_stake(stake, "Keep looking.")
}

// Says where that stake is, and asks for another.
fn Form.refuse_stake(edit self, stake: Stake?, advice: Str) {
  @digits.clear()
  @warn(
    if @sheet.route.first_where(plot => stake == plot.stake) is some(plot) {
      "That's row {plot.row}, column {plot.column}. {advice}"
    } else {
      "No planted plot has that stake."
    }
  )
}

fn Form.refuse_draft(edit self) {
  if @draft.scores.size < @asked_traits().size {
    return @warn("Give every trait a score, or press . to leave it missing.")
  }

  @draft.refuse()
  @warn("You typed more scores than there are boxes, so nothing was saved.")
}

fn Form.enter_scores(edit self) {
  scores = @draft.scores_for(@asked_traits()) else return @refuse_draft()
  was_rechecking = @sheet.recheck_plan() is not none
  first_in_doubt = @sheet.settled_count()
  @sheet.enter(scores)
  if not was_rechecking {
    return @ask(
      if @is_check_due() { :check_stake(:walking, :between_plots) } else { :score(:ahead) }
    )
  }

  @walk_on(:find_plot)
  if @sheet.recheck_plan() is none { @notice = :good(repair_report(@sheet, first_in_doubt)) }
}

fn repair_report(sheet: Sheet, first: Size) -> Text {
  statuses = List.filled_by(sheet.settled_count() - first, at => sheet.status(first + at))
  counts = [Status.redone, :confirmed, :moved].map(wanted => {
    "{statuses.count(status => status == wanted)} {wanted.name}"
  })

  "The record is repaired: {counts.join(", ")}."
}

fn Form.is_check_due(self) -> Bool {
  if @sheet.unchecked_count() >= @interval or @sheet.target() is none { return true }
  first = @sheet.settled_count()
  for at in first..first + @sheet.unchecked_count() {
    if is_beside_turn(@sheet.route, at) { return true }
  }

  false
}

// A row's last plot is checked because the direction to turn would put her back on the route, and
// hide a slip. Its first is checked because she may enter from the wrong end, and then the stake in
// its middle would match.
fn is_beside_turn(route: [Plot], at: Size) -> Bool {
  [at - 1, at + 1].any(neighbor => route.get(neighbor) is some(plot) and plot.row != route[at].row)
}

// Returns whether the stake matched, in which case the form has moved on.
fn Form.check(edit self, stake: Stake?, occasion: Occasion) -> Bool {
  // allow(slow-guard): it runs once for each stake that she types.
  if not @sheet.check_stake(stake) { return false }
  @carry_on(occasion, :between_plots)  // She has gone back to the last entered plot to read it.
  @notice = :good("The stake matches.")
  true
}

fn Form.carry_on(edit self, occasion: Occasion, pause: Pause) {
  match occasion {
    :walking | :doubting => @walk_on(:score(:ahead))
    :resuming => @walk_on(:find_plot)
    :quitting => @has_quit = true
    :finishing => @ask(:confirm_finish(pause))
  }
}

// The wrong stake was no typo, so the recheck that it began goes ahead.
pub fn Form.decline_retyping(edit self) { @ask(:find_plot) }

// There's no telling where she left the route, as when she doesn't know which plot she scored last.
pub fn Form.give_up_place(edit self) {
  _ = @sheet.check_stake(none)  // allow(slow-guard): it runs once for each key.
  @ask(:find_plot)
}

pub fn Form.redo_all(edit self) {
  @sheet.redo_all()  // allow(slow-guard): it runs once for each recheck.
  @ask(:find_plot)
}

// Goes on from a check without a stake, as when one is missing.
pub fn Form.skip_stake(edit self) {
  :check_stake(occasion, pause) = @prompt else return
  match occasion {
    :resuming => {}  // She has to give the stake, or redo the scores.
    :doubting if pause is :mid_plot => @ask(:score(:abandoned))
    :walking | :doubting if @is_about_to_turn() => @ask(:confirm_row_end)
    :walking | :doubting | :quitting | :finishing => @carry_on(occasion, pause)
  }
}

fn Form.is_about_to_turn(self) -> Bool {
  next = @sheet.target() else return false
  @sheet.route.get(next - 1) is some(last) and last.row != @sheet.route[next].row
}

// She can see that the row has ended, which shows her place as well as its stake would.
pub fn Form.confirm_row_end(edit self) { @ask(:score(:ahead)) }

// Asks for a stake out of turn, wherever she has got to.
fn Form.break_off(edit self, occasion: Occasion) {
  pause: Pause = match @prompt {
    :score(:behind | :abandoned) => :mid_plot
    :score(_) if @draft.stage is not :untouched => :mid_plot
    :confirm_finish(earlier) => earlier
    else => :between_plots
  }

  @ask(:check_stake(occasion, pause))
}

// She wants to make sure of her place.
pub fn Form.offer_stake(edit self) {
  if @sheet.unchecked_count() > 0 { @break_off(:doubting) } else { @ask(:find_plot) }
}

pub fn Form.take_back(edit self) {
  if @sheet.unchecked_count() == 0 { return @warn("You can't step back past the last stake.") }
  @sheet.take_back()
  @ask(:score(:behind))
}

pub fn Form.ask_to_finish(edit self) {
  if @sheet.unchecked_count() > 0 { @break_off(:finishing) } else { @offer_finish() }
}

fn Form.offer_finish(edit self) { @ask(:confirm_finish(:between_plots)) }

pub fn Form.can_keep_rating(self) -> Bool {
  @sheet.target() is not none or @sheet.unchecked_count() > 0
}

pub fn Form.keep_rating(edit self) {
  if @can_keep_rating() { @offer_stake() }
}

pub fn Form.ask_to_flag(edit self) { @ask(:flag_plot) }

pub fn Form.cancel_flag(edit self) { @offer_finish() }

fn Form.flag(edit self, stake: Stake?) {
  found = @sheet.route.find_where(plot => stake == plot.stake)
  if found is some(at) and @sheet.status(at).is_scored() {
    state = if @sheet.toggle_flag(at) { "now flagged" } else { "no longer flagged" }
    @offer_finish()
    @notice = :good("The plot at stake {@sheet.route[at].stake} is {state}.")
  } else {
    @refuse_stake(stake, "It's unrated, so it can't be flagged.")
  }
}

pub fn Form.begin_second_look(edit self) { @go_to_due(0) }

// Leaves this plot as it is, and still due.
pub fn Form.pass_over(edit self, plot: Size) { @go_to_due(plot + 1) }

// Sends her to the first plot that's due, from this one on.
fn Form.go_to_due(edit self, from: Size) {
  ahead = @sheet.due_marks()[from..].find(true) else return @offer_finish()
  @ask(:find_due(from + ahead))
}

fn Form.enter_second_look(edit self, plot: Size) {
  scores = @draft.scores_for(@asked_traits()) else return @refuse_draft()
  @sheet.look_again(plot, scores)  // allow(slow-guard): it runs once for each plot that she enters.
  @go_to_due(plot + 1)
}

pub fn Form.finish(edit self) {
  @sheet.finish()
  @ask(:finished)
}

// It asks for a stake first, since she won't remember the plot when she comes back.
pub fn Form.quit(edit self) {
  if @prompt is :score(_) and @sheet.unchecked_count() > 0 { return @break_off(:quitting) }
  @has_quit = true
}
