// The scores of one walk, which its folder keeps as the record. They're private, and the sheet
// gives none out until it's finished.
//
// A plot is named here by its position on the route. sheet_terms.stet defines the terms that the
// claims use, and sheet_laws.stet has the rules that span several calls.
part sheet_terms, sheet_laws

import json { Json }
import ./field { Field, Fingerprint, Plot, Stake }
import ./recheck { Plan, Recheck, Slip }
import ./scores { Rating, Scores, Status, Trait }
import ./second_look

// The scores that were entered since the last matching stake.
type Recent = unchecked(List<Scores>) | held(Recheck)

// `settled` covers the start of the route, and `recent` covers the plots that follow. `varieties`
// says whose scores these are. A record from an earlier version has none until it's opened.
pub type Sheet {
  pub readonly route: List<Plot>,
  pub readonly varieties: Fingerprint? = none,
  settled: List<Rating> = [],
  recent: Recent = :unchecked([]),
  pub readonly is_finished: Bool = false,
} where settled.size + recent.size() <= route.size
  // No plot is left behind unrated, unchecked or excluded.
  claim every rating in @settled { rating.status is :checked | :redone | :confirmed | :moved }

  // Nothing changes after the finish.
  claim every method {
    @route == old @route
      and @varieties == old @varieties
      and if old @is_finished { self == old self }
  }

  // What a stake or a recheck has vouched for never changes, unless she goes back to it.
  claim every method except [toggle_flag, look_again] {
    @settled.size >= (old @settled).size and @settled[..(old @settled).size] == old @settled
  }

pub Sheet is Json { is_saved = true }

fn Recent.size(self) -> Size {
  match self {
    :unchecked(entered) => entered.size
    :held(doubt) => doubt.size()
  }
}

pub fn Sheet.new(take route: List<Plot>) -> Sheet { Sheet { route } }

// Whether this field's names may be put on these scores.
pub fn Sheet.fits(self, trial: Field) -> Bool {
  @route == trial.route and (@varieties is none or @varieties == trial.fingerprint())
}

// The same sheet, as one of this field's varieties. package.stet lets only main call this.
pub fn Sheet.with_varieties_of(self, trial: Field) -> Sheet {
  claim result.varieties == trial.fingerprint()

  // Every score and status is kept, and so are a recheck and the finish.
  claim Sheet { ..result, varieties: @varieties } == self

  Sheet { ..self, varieties: trial.fingerprint() }
}

pub fn Sheet.settled_count(self) -> Size { @settled.size }

pub fn Sheet.unchecked_count(self) -> Size {
  if @recent is :unchecked(entered) { entered.size } else { 0 }
}

// Its findings begin at the first plot that isn't settled.
pub fn Sheet.recheck_plan(self) -> Plan? {
  if @recent is :held(doubt) { doubt.plan() } else { none }
}

pub fn Sheet.has_damaged_recheck(self) -> Bool {
  @recent is :held(doubt) and not doubt.is_target_open()
}

// The plot to score next, or none if there's no more to do.
pub fn Sheet.target(self) -> Size? {
  // Outside a recheck, it's the first plot on the route that she hasn't rated.
  claim if not @is_finished and @recent is :unchecked(_) {
    every at in 0..@route.size {
      (@rating(at).status is :unrated) == (at >= (result else @route.size))
    }
  }

  if @is_finished { return none }
  plot = @settled.size + match @recent {
    :unchecked(entered) => entered.size
    :held(doubt) => doubt.target
  }

  if plot < @route.size { plot } else { none }
}

fn Sheet.rating(self, plot: Size) -> Rating {
  if plot < @settled.size { return @settled[plot] }
  at = plot - @settled.size
  match @recent {
    :unchecked(entered) if at < entered.size => Rating { status: :unchecked, scores: entered[at] }
    :held(doubt) if at < doubt.size() => doubt.rating(at)
    else => Rating { status: :unrated }
  }
}

pub fn Sheet.status(self, plot: Size) -> Status { @rating(plot).status }

fn Sheet.ratings(self) -> List<Rating> {
  claim result.size == @route.size
    and every plot in 0..result.size { result[plot] == @rating(plot) }

  List.filled_by(@route.size, plot => @rating(plot))
}

// Says of each plot on the route whether it's due for a second look.
pub fn Sheet.due_marks(self) -> List<Bool> {
  claim result.size == @route.size
  claim every plot in 0..result.size {
    result[plot] == second_look.is_due(@ratings(), @rating(plot))
  }

  second_look.due_marks(@ratings())
}

// Returns a rating for each plot on the route, once she has finished.
pub fn Sheet.reveal_ratings(self) -> List<Rating>? {
  claim (result is none) == not @is_finished
  claim if result is some(ratings) {
    ratings.size == @route.size and every plot in 0..ratings.size { ratings[plot] == @rating(plot) }
  }

  if not @is_finished { return none }
  @ratings()
}

// Gives these scores to the target.
pub fn Sheet.enter(edit self, scores: Scores) {
  require @target() is not none

  claim (old self).target() is some(plot) and @rating(plot).scores == scores

  // No other plot changes, unless this ends a recheck. If she's redoing all, none does even then.
  claim if old @recent is :unchecked(_) or @recent is :held(_) or (old self).is_redoing_all() {
    @has_same_ratings_except(old self, (old self).target())
  }

  // Each visit brings a recheck nearer to its end.
  claim if old @recent is :held(before) and @recent is :held(after) {
    before.rating(before.target).status is :redone
      or after.not_redone_count() < before.not_redone_count()
  }

  // The visit that ends one repairs the plots in doubt.
  claim if old @recent is :held(doubt) and @recent is :unchecked(_) {
    @settles_just_the_doubt(old self, doubt)
      and @keeps_what_was_redone(old self, doubt)
      and @keeps_only_own_scores_if_steady(old self, doubt, scores)
      and @keeps_only_whole_entries(old self, doubt)
  }

  // The choice to redo all stands until the recheck ends.
  claim @is_redoing_all() == ((old self).is_redoing_all() and @recent is :held(_))
  claim if @is_redoing_all() { @targets_first_excluded() }

  match edit @recent {
    :unchecked(entered) => entered.push(scores)
    :held(doubt) => if doubt.redo(scores) is some(repaired) { @settle(repaired) }
  }
}

fn Sheet.settle(edit self, take ratings: List<Rating>) {
  require not @is_finished
  proved require every rating in ratings {
    rating.status is :checked | :redone | :confirmed | :moved
  }

  @recent = :unchecked([])
  @settled.append(ratings)
}

// She would rather redo every plot in doubt than have this recheck keep any old score.
pub fn Sheet.redo_all(edit self) {
  require not @is_finished and @recheck_plan() is not none

  // What she has redone stays, and the rest stay excluded. No stake can bring their scores back.
  claim every plot in 0..@route.size { @rating(plot) == (old self).rating(plot) }
  claim @is_redoing_all() and not @can_check_stake()
  claim @targets_first_excluded()

  if edit @recent is :held(doubt) { doubt.redo_all() }
}

// Drops the scores of the last plot, so that she can enter them again.
pub fn Sheet.take_back(edit self) {
  require not @is_finished and @unchecked_count() > 0

  // The last plot that had scores is unrated again, and is the next to score.
  claim @target() is some(last)
    and (old self).rating(last).status is :unchecked
    and every plot in last..@route.size { @rating(plot) == Rating { status: :unrated } }

  // No other plot changes.
  claim @has_same_ratings_except(old self, @target())

  if edit @recent is :unchecked(entered) { _ = entered.pop() }
}

// A stake can vouch for the recent scores until she has begun to recheck them. So one that was
// mistyped can be given again.
pub fn Sheet.can_check_stake(self) -> Bool {
  not @is_finished and match @recent {
    :unchecked(entered) => entered.size > 0
    :held(doubt) => not doubt.has_begun()
  }
}

// The plot that the form gave her last scores to.
fn Sheet.last_entered(self) -> Size {
  require @can_check_stake()

  entered = match @recent {
    :unchecked(unchecked) => unchecked.size
    :held(doubt) => doubt.held_scores().size
  }

  @settled.size + entered - 1
}

// Where a wrong stake is, seen from the last entered plot, and the slip that would explain it.
pub table Bearing | slip: Slip {
  next_in_row     | :skipped
  previous_in_row | :repeated
  another_row     | :unknown
  elsewhere       | :unknown
}

// The sheet knows only the planted plots. An empty plot's stake is `elsewhere` unless that plot is
// passed in, and either way it explains no slip.
pub fn Sheet.bearing_of(self, stake: Stake?, empty_plots: [Plot] = []) -> Bearing {
  require @can_check_stake()

  last = @last_entered()
  row = @route[last].row
  if @route.get(last + 1) is some(next) and stake == next.stake and next.row == row {
    return :next_in_row
  }

  if @route.get(last - 1) is some(previous) and stake == previous.stake and previous.row == row {
    return :previous_in_row
  }

  is_in_another_row = [@route[..], empty_plots].any(plots => {
    plots.any(plot => stake == plot.stake and plot.row != row)
  })

  if is_in_another_row { :another_row } else { :elsewhere }
}

// Takes the stake of the plot that she scored last, or none if she doesn't know which that was.
// Returns whether it's the one that the form gave those scores to.
pub fn Sheet.check_stake(edit self, stake: Stake?) -> Bool {
  require @can_check_stake()

  spec last = (old self).last_entry_plot()
  claim result == (stake == some(@route[last].stake))
  claim if result { @has_checked_entries_of(old self) } else { @has_excluded_entries_of(old self) }

  // A match keeps each plot's scores.
  claim if result and old @recent is :unchecked(_) {
    every plot in 0..@route.size { @rating(plot).scores == (old self).rating(plot).scores }
  }

  // No stake is taken while she's redoing all, and each recheck begins as a short one.
  claim not (old self).is_redoing_all() and not @is_redoing_all()
  claim if @recent is :held(doubt) { doubt.slip == slip_shown_by(stake, old @route, last) }

  // She may have been in another row for any number of plots, so its stake explains no score. A
  // recheck of that kind ends only when every plot is redone (see `keeps_what_was_redone`). A
  // Field's route never has a stake twice.
  claim if @recent is :held(doubt) and @route.all_distinct(plot => plot.stake) {
    every plot in @route {
      if stake == some(plot.stake) and plot.row != @route[last].row {
        doubt.slip is :unknown and doubt.size() == (old self).entries().size
      }
    }
  }

  entered: List<Scores> = match @recent {
    :unchecked(unchecked) => unchecked
    :held(doubt) => doubt.held_scores()
  }

  if stake == @route[@last_entered()].stake {
    @settle(entered.map(scores => Rating { status: :checked, scores }))
    return true
  }

  @recent = :held(Recheck.new(@bearing_of(stake).slip, entered))
  false
}

// She may go back to a plot only while no score is unchecked or excluded.
pub fn Sheet.can_go_back(self) -> Bool {
  claim if result {
    not @is_finished
      and every plot in 0..@route.size { @rating(plot).status is not :unchecked | :excluded }
  }

  not @is_finished and @recent.size() == 0
}

// Flags a scored plot, or unflags it. Returns whether it's now flagged.
pub fn Sheet.toggle_flag(edit self, plot: Size) -> Bool {
  require @can_go_back() and @status(plot).is_scored()

  spec before = (old self).rating(plot)
  claim result == not before.scores.is_flagged
  claim @rating(plot) == Rating { ..before, scores: Scores { ..before.scores, is_flagged: result } }
  claim @differs_only_at(old self, plot)

  is_flagged = not @settled[plot].scores.is_flagged
  @settled[plot].scores.is_flagged = is_flagged
  is_flagged
}

// The traits that a second look at this plot asks for.
pub fn Sheet.traits_to_ask(self, plot: Size) -> List<Trait> {
  second_look.traits_to_ask(@ratings(), @rating(plot))
}

// Takes her second look at a plot that's due. It ignores any trait that wasn't asked for.
pub fn Sheet.look_again(edit self, plot: Size, given: Scores) {
  require @can_go_back() and @due_marks().get(plot) == true

  spec before = (old self).rating(plot)
  claim @differs_only_at(old self, plot)

  // A flagged plot takes all three scores, so none that was replaced is left in the record.
  claim if before.scores.is_flagged {
    @rating(plot).status is :redone
      and every which: Trait { @rating(plot).scores.get(which) == given.get(which) }
  }

  // Any other takes those for its gaps, and keeps the rest and its status, so it loses no score.
  claim if not before.scores.is_flagged {
    @rating(plot).status == before.status and every which: Trait {
      @rating(plot).scores.get(which)
        == if second_look.is_gap((old self).ratings(), before, which) {
          given.get(which)
        } else {
          before.scores.get(which)
        }
    }
  }

  // It's then due again only if she flags it.
  claim @rating(plot).has_second_look and not @rating(plot).scores.is_flagged

  @settled[plot] = second_look.revised(@settled[plot], @traits_to_ask(plot), given)
}

// Nothing can be changed after this, since she may then see the varieties.
pub fn Sheet.finish(edit self) {
  // Each plot keeps its scores and its status, so what's excluded stays excluded.
  claim @is_finished and every plot in 0..@route.size { @rating(plot) == (old self).rating(plot) }

  @is_finished = true
}
