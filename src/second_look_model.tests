// Flags plots and takes second looks by their keys, beside a plain model of rule 10 in NOTES.md and
// of which plots are due.
import ./helpers { final_ratings, keys_for, one_row }
import ./scores { Score, Scores }
import ./sheet { Sheet }
import ./tablet { Tablet }

data ModelPlot {
  scores: List<Score?>,
  is_flagged: Bool,
  is_redone: Bool = false,
  was_looked_at: Bool = false,
}

// `plots` has the scored plots, and `sent_to` is the one that a second look has reached.
data Model { plots: List<ModelPlot>, sent_to: Size? = none }

fn positions(size: Size) -> List<Size> { List.filled_by(size, at => at) }

// The positions of the traits that a second look would ask for. A plot is due if there are any.
fn Model.asks(self, at: Size) -> List<Size> {
  plot = @plots[at]
  if plot.is_flagged { return [0, 1, 2] }
  if plot.was_looked_at { return [] }
  positions(3).filter(which => {
    lacking = @plots.count(other => other.scores[which] is none)
    plot.scores[which] is none and lacking <= @plots.size - lacking
  })
}

fn Model.due_from(self, first: Size) -> List<Size> {
  positions(@plots.size).filter(at => at >= first and not @asks(at).is_empty())
}

const route_size = 6
type Position = Int where 0 <= it < route_size

type Step = flag(Position) | look(Position, [Score?; 3]) | pass_over | stop | restart

// She types another plot's stake first, unless that happens to be the right one.
fn Model.look(edit self, edit tablet: Tablet, at: Size, first_try: Position, given: [Score?]) {
  if first_try != at {
    expect tablet.press("{101 + first_try} ").contains("That's row 1, column {first_try + 1}.")
  }

  screen = tablet.press("{101 + at} ")
  asked = @asks(at)
  for which, title in ["Color    [ ]", "Density  [ ]", "Disease  [ ]"] {
    expect screen.contains(title) == asked.has(which)
  }

  edit plot = @plots[at]
  for which in asked {
    plot.scores[which] = given[which]
    _ = tablet.press(if given[which] is some(score) { "{score}" } else { "." })
  }

  _ = tablet.press(" ")
  plot.is_redone = plot.is_redone or plot.is_flagged
  (plot.is_flagged, plot.was_looked_at) = (false, true)
}

// Takes a step in both. One that needs the other screen begins or ends a second look first.
fn Model.take_step(edit self, edit tablet: Tablet, step: Step) {
  if step is :look(_, _) | :pass_over and @sent_to is none {
    _ = tablet.press("g")
    @sent_to = @due_from(0).first()
  }

  match step {
    :flag(at) => {
      _ = tablet.press("fx{101 + at} \x1b")
      if at < @plots.size { @plots[at].is_flagged = not @plots[at].is_flagged }
      @sent_to = none
    }
    :look(first_try, given) => if @sent_to is some(at) {
      @look(edit tablet, at, first_try, given)
      @sent_to = @due_from(at + 1).first()
    }
    :pass_over => if @sent_to is some(at) {
      _ = tablet.press("\x1b")
      @sent_to = @due_from(at + 1).first()
    }
    :stop | :restart => {
      if step is :restart { _ = tablet.play(:restart) }
      _ = tablet.press("f")
      @sent_to = none
    }
  }
}

fn Model.expect_screen(self, screen: Str) {
  due = @due_from(0)
  marks = List.filled_by(route_size, at => {
    plot = @plots.get(at) else return " · "
    if at == @sent_to { return "[x]" }
    if due.has(at) { " x " } else if plot.is_redone { " R " } else { " ● " }
  })

  expect screen.contains("row 1 {marks.join(" ")}")
  if @sent_to is some(at) {
    expect screen.contains("Go to stake {101 + at},")
    expect screen.contains("{@due_from(at).size.with_noun("plot is", "plots are")} left")
  } else {
    expect screen.contains("Finish?") and screen.contains("g second look") == (due.size > 0)
    expect due.is_empty() or screen.contains("{due.size.with_noun("plot is", "plots are")} due")
  }
}

test "flags and second looks agree with a plain model" (
  entries: [Scores; route_size],
  last: Position,
  steps: List<Step>,
) {
  set_time_limit(120s)
  var tablet = Tablet.new(Sheet.new(one_row(route_size))), model = Model { plots: [] }
  _ = tablet.press("101 ")
  for scores in entries[..last + 1] {
    _ = tablet.press("{keys_for(scores)} ")
    three: List<Score?> = [scores.color, scores.density, scores.disease]
    model.plots.push(ModelPlot { scores: three, is_flagged: scores.is_flagged })
  }

  model.expect_screen(tablet.press("f{101 + last} "))
  for step in steps {
    model.take_step(edit tablet, step)
    model.expect_screen(tablet.press(""))
  }

  _ = tablet.press("fy")
  ratings = final_ratings(tablet.form.sheet)
  for at, plot in model.plots {
    scores = ratings[at].scores
    expect plot == ModelPlot {
      scores: [scores.color, scores.density, scores.disease],
      is_flagged: scores.is_flagged,
      is_redone: ratings[at].status is :redone,
      was_looked_at: ratings[at].has_second_look,
    }
  }
}
