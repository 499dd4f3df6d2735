// The scores that a wrong stake has put in doubt, and the walk that replaces them.
//
// Plots are numbered here from 0, which is the first one after the last matching stake.
import ./scores { Rating, Scores }

// What the wrong stake says about the plots before it.
pub type Slip =
  | skipped   // She was one plot ahead of the form.
  | repeated  // She was one plot behind it.
  | unknown

// `held` has the scores in the order that she entered them, and `redone` has a place for each plot
// in doubt. `target` is the plot to score next.
pub type Recheck {
  pub readonly slip: Slip,
  held: List<Scores>,
  redone: List<Scores?>,
  pub readonly target: Size,
}
  where held.size > 0
    and redone.size == held.size + (if slip is :skipped { 1 } else { 0 })
    and target < redone.size

pub fn Recheck.new(slip: Slip, take held: List<Scores>) -> Recheck {
  require held.size > 0

  // After a skip, her scores may reach one plot further than the form thought.
  size = held.size + (if slip is :skipped { 1 } else { 0 })
  Recheck { slip, held, redone: List.filled(size, none), target: 0 }
}

// How many plots are in doubt.
pub fn Recheck.size(self) -> Size { @redone.size }

pub fn Recheck.has_begun(self) -> Bool { @redone.any(scores => scores is not none) }

pub fn Recheck.held_scores(self) -> [Scores] { @held }

// What counts for a plot while the recheck is under way.
pub fn Recheck.rating(self, plot: Size) -> Rating {
  require plot < @size()

  scores = @redone[plot] else return Rating { status: :excluded }
  Rating { status: :redone, scores }
}

// Scores the target again. If that ends the recheck, it returns a rating for each plot in doubt.
pub fn Recheck.redo(edit self, scores: Scores) -> List<Rating>? {
  @redone[@target] = scores
  if @redone.find_where(each_plot => each_plot is none) is some(next) {
    @target = next
    return none
  }

  List.filled_by(@size(), plot => @rating(plot))
}
