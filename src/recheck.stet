// The scores that a wrong stake has put in doubt, and the short walk that repairs them.
//
// If she skipped or repeated one plot, the scores before that slip are in place, and those after it
// are shifted by one. To find it, she scores a plot in the middle again, blind. If that resembles
// the scores entered under this plot and differs from its neighbor's, the slip came later. If it's
// the other way around, the slip came earlier. A plot that this leaves in doubt is redone.
//
// Plots are numbered here from 0, which is the first one after the last matching stake.
import json { Json }
import ./scores { Rating, Score, Scores, Status }

// What the wrong stake says about the plots before it.
pub type Slip =
  | skipped   // She was one plot ahead of the form.
  | repeated  // She was one plot behind it.
  | unknown

// `held` has the scores in the order that she entered them, and `redone` has a place for each plot
// in doubt. `target` is the plot to score next.
pub type Recheck {
  pub readonly slip: Slip,
  held: List<Scores>,
  redone: List<Scores?>,
  pub readonly target: Size,
  pub readonly is_redoing_all: Bool = false,  // She has chosen to keep none of the held scores.
}
  where held.size > 0
    and redone.size == held.size + (if slip is :skipped { 1 } else { 0 })
    and target < redone.size

pub Recheck is Json

pub fn Recheck.new(slip: Slip, take held: List<Scores>) -> Recheck {
  require held.size > 0

  claim result.held == held and result.slip == slip and not result.is_redoing_all
  claim every again in result.redone { again is none }
  tested claim result.is_target_open()

  // After a skip, her scores may reach one plot further than the form thought.
  size = held.size + (if slip is :skipped { 1 } else { 0 })
  var recheck = Recheck { slip, held, redone: List.filled(size, none), target: 0 }
  recheck.target = recheck.choose_target() else panic("nothing is known yet")
  recheck
}

// How many plots are in doubt.
pub fn Recheck.size(self) -> Size { @redone.size }

pub fn Recheck.has_begun(self) -> Bool {
  @is_redoing_all or @redone.any(scores => scores is not none)
}

// Whether the target still has to be scored. In a saved recheck, only damage makes this false.
pub fn Recheck.is_target_open(self) -> Bool { @open_plots().has(@target) }

pub fn Recheck.held_scores(self) -> [Scores] { @held }

pub spec fn Recheck.not_redone_count(self) -> Int { @redone.count(again => again is none) }

// What counts for a plot while the recheck is under way.
pub fn Recheck.rating(self, plot: Size) -> Rating {
  require plot < @size()

  scores = @redone[plot] else return Rating { status: :excluded }
  Rating { status: :redone, scores }
}

// The plot that she really stood at for an entry, if entry `slip_at` was the first to go astray.
pub spec fn stood_at(slip: Slip, slip_at: Int, entry: Int) -> Int {
  if entry < slip_at { entry } else if slip is :skipped { entry + 1 } else { entry - 1 }
}

pub spec fn Recheck.was_given_at(self, slip_at: Int, plot: Int, scores: Scores) -> Bool {
  any entry in 0..@held.size {
    stood_at(@slip, slip_at, entry) == plot and @held[entry] == scores
  }
}

spec fn is_within_a_point(first: Score?, second: Score?) -> Bool {
  if first is some(a) and second is some(b) { -1 <= a - b <= 1 } else { true }
}

pub spec fn is_close(again: Scores, entered: Scores) -> Bool {
  is_within_a_point(again.color, entered.color)
    and is_within_a_point(again.density, entered.density)
    and is_within_a_point(again.disease, entered.disease)
}

// `again` is about what she gave this plot the first time, or both times if she repeated it.
pub spec fn Recheck.is_steady_at(self, slip_at: Int, plot: Int, again: Scores) -> Bool {
  every entry in 0..@held.size {
    if stood_at(@slip, slip_at, entry) == plot { is_close(again, @held[entry]) }
  }
}

// Each plot that she has redone got about the scores that she gave it the first time.
pub spec fn Recheck.is_steady(self, slip_at: Int) -> Bool {
  every entry in 0..@held.size {
    if @redone.get(stood_at(@slip, slip_at, entry)) is some(some(again)) {
      is_close(again, @held[entry])
    }
  }
}

// Scores the target again. If that ends the recheck, it returns a rating for each plot in doubt.
pub fn Recheck.redo(edit self, scores: Scores) -> List<Rating>? {
  claim @held == old @held and @slip == old @slip and @size() == (old self).size()
  claim @is_redoing_all == old @is_redoing_all
  claim every plot in 0..@redone.size {
    @redone[plot] == if plot == old @target { some(scores) } else { (old @redone)[plot] }
  }

  claim if (old @redone)[old @target] is none {
    @not_redone_count() == (old self).not_redone_count() - 1
  }

  // She's never sent to a plot that she has redone.
  claim if result is none { @redone[@target] is none }
  tested claim if result is none { @is_target_open() }

  // In the end each plot has its new scores if it was redone, and is confirmed or moved if not.
  claim if result is some(ratings) {
    ratings.size == @redone.size and every plot in 0..ratings.size {
      match @redone[plot] {
        some(again) => ratings[plot].status is :redone and ratings[plot].scores == again
        none => ratings[plot].status is :confirmed | :moved and @slip is not :unknown
      }
    }
  }

  // Wherever the slip really was, a plot that she doesn't redo gets scores that she gave it.
  claim if result is some(ratings) {
    every slip_at in 0..=@held.size {
      if @is_steady(slip_at) {
        every plot in 0..ratings.size {
          @redone[plot] is not none or @was_given_at(slip_at, plot, ratings[plot].scores)
        }
      }
    }
  }

  // Steady or not, such a plot gets one entry whole, so a flag stays with the scores that had it.
  claim if result is some(ratings) {
    every plot in 0..ratings.size { @redone[plot] is not none or @held.has(ratings[plot].scores) }
  }

  // However unsteady she is, no old score is kept unless one slip fits all of her new ones.
  claim if result is some(ratings) and ratings.any(rating => rating.status is not :redone) {
    any slip_at in 0..=@held.size { @is_steady(slip_at) }
  }

  // If she's redoing all, she's sent on in walking order until none is left.
  claim if @is_redoing_all {
    every plot in 0..(if result is none { @target } else { @size() }) { @redone[plot] is not none }
  }

  @redone[@target] = scores
  @target = @choose_target() else return @repaired()
  none
}

// Gives up the search, and sends her to the first plot that she hasn't redone.
pub fn Recheck.redo_all(edit self) {
  claim self == Recheck { ..old self, is_redoing_all: true, target: @target }
  claim @redone[@target] is none and every plot in 0..@target { @redone[plot] is not none }

  @is_redoing_all = true
  @target = @redone.find(none) else panic("a recheck ends when every plot is redone")
}

// The scores that belong to a plot if it comes before the slip.
fn Recheck.in_place(self, plot: Size) -> Scores? { @held.get(plot) }

// The scores that belong to a plot if it comes after the slip.
fn Recheck.shifted(self, plot: Size) -> Scores? {
  match @slip {
    :skipped => @held.get(plot - 1)
    :repeated => @held.get(plot + 1)
    :unknown => none
  }
}

// The slip is at a plot from `first` to `last`.
data Span { first: Size, last: Size }

// Unless it's at the end of the plots in doubt, each end of the span rests on a redone plot.
spec fn Recheck.has_witnesses(self, span: Span) -> Bool {
  span.first < @redone.size
    and span.last < @redone.size
    and (span.first == 0 or is_unlike(@redone[span.first], @shifted(span.first)))
    and (span.last == @redone.size - 1 or is_unlike(@redone[span.last], @in_place(span.last)))
}

spec fn is_unlike(again: Scores?, entered: Scores?) -> Bool {
  again is some(a) and entered is some(b) and a.differ_from(b)
}

// Returns none if she's redoing all, or no single slip explains the redone plots. Then no held
// score is kept.
fn Recheck.locate_slip(self) -> Span? {
  claim if @slip is :unknown or @is_redoing_all { result is none }
  claim if result is some(span) { @has_witnesses(span) }

  if @is_redoing_all or not @has_explanation() { return none }

  // A plot that's like neither may only have been judged differently, so it narrows nothing.
  var span = Span { first: 0, last: @size() - 1 }
  for plot, again in @redone {
    if again is some(scores) and @in_place(plot) is some(own) and @shifted(plot) is some(other) {
      if scores.resemble(own) and scores.differ_from(other) { span.first = plot }
      if scores.resemble(other) and scores.differ_from(own) { span.last = min(span.last, plot) }
    }
  }

  span
}

// Whether the slip can be put after every plot that isn't shifted, and before every plot that isn't
// in place. A skipped plot is neither. A repeated plot is both, so it has to lie between those.
fn Recheck.has_explanation(self) -> Bool {
  claim if result {
    any slip_at in 0..=@held.size { @is_steady(slip_at) }
  }

  if @slip is :unknown { return false }

  // These bound the first entry to go astray.
  var earliest = 0, latest = @held.size
  for plot, again in @redone {
    scores = again else continue
    if @in_place(plot) is some(own) and scores.differ_from(own) { latest = min(latest, plot) }
    if @shifted(plot) is some(other) and scores.differ_from(other) {
      earliest = if @slip is :skipped { plot } else { plot + 2 }
    }
  }

  prove if earliest <= latest { @is_steady(earliest) }
  earliest <= latest
}

// What a plot would get if the slip is in `span`.
fn Recheck.finding(self, plot: Size, span: Span?) -> Rating {
  require plot < @size()

  if @redone[plot] is none and span is some(slip) {
    if plot < slip.first and @in_place(plot) is some(scores) {
      return Rating { status: :confirmed, scores }
    }

    if plot > slip.last and @shifted(plot) is some(scores) {
      return Rating { status: :moved, scores }
    }
  }

  @rating(plot)
}

// A later plot may overturn these, so they only count once none is excluded.
fn Recheck.repaired(self) -> List<Rating> {
  claim result.size == @redone.size
  claim every plot in 0..result.size { result[plot] == @finding(plot, @locate_slip()) }

  span = @locate_slip()
  List.filled_by(@size(), plot => @finding(plot, span))
}

fn Recheck.open_plots(self) -> List<Size> {
  claim if result.is_empty() { @repaired().all(rating => rating.status is not :excluded) }
  claim result.all(plot => plot < @redone.size and @redone[plot] is none)

  var open = List<Size>()
  for plot, rating in @repaired() {
    if rating.status is :excluded { open.push(plot) }
  }

  open
}

// Whether scoring a plot again could show which side of the slip it's on.
fn Recheck.is_telling(self, plot: Size) -> Bool {
  @in_place(plot) is some(own) and @shifted(plot) is some(other) and own.differ_from(other)
}

// Halves the span of the slip while that's possible, and then takes what's open in walking order.
fn Recheck.choose_target(self) -> Size? {
  claim (result is none) == @open_plots().is_empty()
  claim if result is some(plot) { plot < @redone.size and @redone[plot] is none }

  open = @open_plots()
  span = @locate_slip() else return open.first()
  middle = (span.first + span.last) / 2
  telling = open.filter(plot => @is_telling(plot))
  telling.min_by(plot => (plot - middle).abs()) else open.first()
}

// Whether any held score could still come to count. This supposes the best of each plot that's
// left, so it may be true when none could, but is never false when one could.
fn Recheck.may_keep_old_scores(self) -> Bool {
  var span = @locate_slip() else return false
  for plot, again in @redone {
    if again is none and @may_narrow_span(plot) {
      span = Span { first: max(span.first, plot), last: min(span.last, plot) }
    }
  }

  for plot in 0..@size() {
    if @finding(plot, span).status is :confirmed | :moved { return true }
  }

  false
}

// Even a plot that isn't telling may: a 4 resembles a 5, and differs from a 6.
fn Recheck.may_narrow_span(self, plot: Size) -> Bool {
  own = @in_place(plot)?.without_flag() else return false
  other = @shifted(plot)?.without_flag() else return false
  own != other and own != Scores {} and other != Scores {}
}

// What she may be shown of a recheck, which is no score. `findings` has a status for each plot in
// doubt, and `likely_visits` includes the target.
pub data Plan {
  slip: Slip,
  findings: List<Status>,
  is_searching: Bool,
  is_redoing_all: Bool,
  may_keep_old_scores: Bool,
  likely_visits: Size,
}

pub fn Recheck.plan(self) -> Plan {
  open = @open_plots()
  is_searching = @locate_slip() is not none
  can_halve = is_searching and open.any(plot => @is_telling(plot))

  // Each halving takes a visit, and the plot at the slip takes one more.
  halvings = open.size.to_radix(2, 1).size
  Plan {
    slip: @slip,
    findings: @repaired().map(rating => rating.status),
    is_searching,
    is_redoing_all: @is_redoing_all,
    may_keep_old_scores: @may_keep_old_scores(),
    likely_visits: if can_halve { min(halvings + 1, open.size) } else { open.size },
  }
}
