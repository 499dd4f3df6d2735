// The rating screen and its keys. It's given no varieties, and the sheet gives it no scores.
import extra/term_ui as ui
import extra/tui { Color, Run, Style }
import ./field { Plot }
import ./field_map { Tile }
import ./form { Approach, Form, Occasion, Pause }
import ./recheck { Plan }
import ./scores { Status, Trait }

const strong = Style { bold: true }
const faint = Style { dim: true }
const warning_style = Style { color: :red, bold: true }
const flag_style = Style { color: :magenta, bold: true }

// Each has its own mark, since colors wash out in the sun.
table mark(status: Status) -> Tile {
  :unrated   => Tile { text: " · " }
  :unchecked => Tile { text: " o ", style: Style { color: :green } }
  :checked   => Tile { text: " ● ", style: Style { color: :green } }
  :excluded  => Tile { text: " ? ", style: Style { color: :red, bold: true } }
  :redone    => Tile { text: " R ", style: Style { color: :cyan } }
  :confirmed => Tile { text: " = ", style: Style { color: :cyan } }
  :moved     => Tile { text: " ~ ", style: Style { color: :cyan } }
}

const due_mark = Tile { text: " x ", style: flag_style }

// `notes` has a note, perhaps empty, for each plot on the route.
pub fn show(edit state: Form, notes: [Text]) {
  require notes.size == state.sheet.route.size

  // Finishing drops what a recheck has found so far, so the map mustn't promise it.
  plan = if state.prompt is :confirm_finish(_) | :finished {
    none
  } else {
    state.sheet.recheck_plan()
  }

  marks_due = state.prompt is :confirm_finish(_) | :flag_plot | :find_due(_) | :score_due(_)
  due: List<Bool> = if marks_due { state.sheet.due_marks() } else { [] }
  field_panel(state, plan, due)
  match state.prompt {
    :find_plot => find_panel(state, plan)
    :score(approach) => score_panel(state, approach, plan is not none, notes)
    :check_stake(occasion, pause) => check_panel(state, occasion, pause)
    :retype_stake(_, _) => retype_panel(state)
    :confirm_row_end => row_end_panel(state)
    :confirm_finish(_) => finish_panel(state, due)
    :flag_plot => flag_panel(state)
    :find_due(at) | :score_due(at) => second_look_panel(state, at, due, notes)
    :finished => ui.text("The varieties will be shown once the record is saved.")
  }

  notice_line(state)
  handle_keys(edit state, plan, due)
  ui.key_help()
  if state.has_quit { ui.quit() }
}

fn handle_keys(edit state: Form, plan: Plan?, due: [Bool]) {
  if state.prompt is :score(_) | :score_due(_) or state.is_asking_for_stake() {
    for digit in "0123456789".chars {
      if ui.is_pressed(:char(digit)) { state.type_digit(digit) }
    }

    if ui.is_pressed(:backspace) { state.erase() }
    if ui.is_pressed(:enter) { state.enter() }
  }

  match state.prompt {
    :find_plot => {
      if plan is some(recheck) and recheck.may_keep_old_scores and is_typed('r', "redo all") {
        state.redo_all()
      }

      if is_typed('f', "finish") { state.ask_to_finish() }
    }
    :score(_) => {
      if is_typed('.', "missing") { state.type_score(none) }
      if is_typed('x', "flag") { state.toggle_draft_flag() }
      if is_typed('s', "check stake") { state.offer_stake() }
      if is_typed('b', "step back") { state.take_back() }
      if is_typed('f', "finish") { state.ask_to_finish() }
    }
    :check_stake(occasion, _) => {
      if is_typed('?', "I'm lost") { state.give_up_place() }
      if occasion is not :resuming and ui.is_pressed(:escape, help: "no stake") {
        state.skip_stake()
      }

      if occasion is :walking | :doubting and is_typed('b', "step back") { state.take_back() }
    }
    :retype_stake(_, _) => if ui.is_pressed(:escape, help: "it was no typo") {
      state.decline_retyping()
    }
    :confirm_row_end => {
      if is_typed('t', "turn") { state.confirm_row_end() }
      if is_typed('?', "I'm lost") { state.give_up_place() }
      if is_typed('s', "check stake") { state.offer_stake() }
    }
    :confirm_finish(_) => {
      if is_typed('y', "finish and reveal") { state.finish() }
      if state.can_keep_rating() and is_typed('n', "keep rating") { state.keep_rating() }
      if state.sheet.can_go_back() {
        if due.has(true) and is_typed('g', "second look") { state.begin_second_look() }
        if is_typed('x', "flag") { state.ask_to_flag() }
      }
    }
    :find_due(at) | :score_due(at) => {
      if state.prompt is :score_due(_) and is_typed('.', "missing") { state.type_score(none) }
      if ui.is_pressed(:escape, help: "pass over") { state.pass_over(at) }
      if is_typed('f', "finish") { state.ask_to_finish() }
    }
    :flag_plot => if ui.is_pressed(:escape, help: "cancel") { state.cancel_flag() }
    :finished => {}
  }

  if is_typed('q', "quit for now") { state.quit() }
}

fn is_typed(key: Char, help: Str) -> Bool { ui.is_pressed(:char(key), help: help) }

// `due` is empty on the screens that don't mark those plots.
fn field_panel(state: Form, plan: Plan?, due: [Bool]) {
  route = state.sheet.route
  statuses = shown_statuses(state, plan)
  scored = statuses.count(status => status.is_scored())

  // While it asks where she is, the form doesn't point at the answer.
  target = match state.prompt {
    :find_plot | :score(_) => state.sheet.target()
    :find_due(at) | :score_due(at) => some(at)
    else => none
  }

  focus = target else state.sheet.target() else route.size - 1
  ui.panel("{scored} of {route.size} plots scored", height: :fill, padding: (1, 0), () => {
    ui.canvas((edit frame) => field_map.draw(edit frame, route, focus, at => {
      if due.get(at) == true {
        return if at == target { Tile { ..due_mark, text: "[x]" } } else { due_mark }
      }

      if at != target { return mark(statuses[at]) }
      Tile { text: if plan is none { heading(route, at) } else { "[@]" }, style: strong }
    }))

    legend(statuses, due.has(true))
  })
}

// During a recheck, the map has what's been found so far.
fn shown_statuses(state: Form, plan: Plan?) -> List<Status> {
  var statuses = List.filled_by(state.sheet.route.size, at => state.sheet.status(at))
  if plan is some(recheck) {
    for at, status in recheck.findings { statuses[state.sheet.settled_count() + at] = status }
  }

  statuses
}

fn legend(statuses: [Status], has_due: Bool) {
  var runs = List<Run>()
  for status in Status.all.filter(status => statuses.has(status)) {
    runs.append(legend_entry(mark(status), status.name))
  }

  if has_due { runs.append(legend_entry(due_mark, "due")) }
  ui.styled_text(runs)
}

fn legend_entry(tile: Tile, meaning: Str) -> List<Run> {
  [Run { text: tile.text.trim(), style: tile.style }, Run { text: " {meaning}  ", style: faint }]
}

// Points to the next plot on the route.
fn heading(route: [Plot], at: Size) -> Str {
  next = route.get(at + 1) else return "[@]"
  if next.row != route[at].row { return "[↓]" }
  if next.column > route[at].column { "[→]" } else { "[←]" }
}

fn target_of(state: Form) -> Size {
  state.sheet.target() else panic("this prompt is only shown while there's a plot to score")
}

fn place(plot: Plot) -> Text { "row {plot.row}, column {plot.column}" }

fn prompt_panel(title: Str, color: Color, children: fn()) {
  ui.panel(title, padding: (1, 0), border_style: Style { color, bold: true }, () => children())
}

fn stake_input(state: Form) {
  ui.styled_text([
    Run { text: "Stake: " },
    Run { text: state.digits, style: strong },
    Run { text: " ", style: Style { reverse: true } },
  ])
}

fn find_panel(state: Form, plan: Plan?) {
  plot = state.sheet.route[target_of(state)]
  title = if plan is none { "Find your place" } else { "Recheck" }
  prompt_panel(title, :yellow, () => {
    if plan is some(recheck) {
      ui.text(diagnosis(state.sheet.route[state.sheet.settled_count()..], recheck))
      ui.text(outlook(recheck))
      ui.label("")
    }

    send_to(state, plot)
  })
}

fn send_to(state: Form, plot: Plot) {
  ui.text("Go to stake {plot.stake}, at {place(plot)}, and type it when you see it.", strong)
  stake_input(state)
}

// Says where the scores could have shifted. `plots` begins with the first one in doubt.
fn diagnosis(plots: [Plot], plan: Plan) -> Text {
  first = plan.findings.find(:excluded) else panic("a recheck ends when no plot is excluded")
  last = plan.findings.find_last_where(status => status is :excluded) else first
  stretch = if first == last {
    "at stake {plots[first].stake}"
  } else {
    "from stake {plots[first].stake} to {plots[last].stake}"
  }

  cause = match plan.slip {
    :unknown => "The form can't tell where you left the route."
    _ if plan.is_redoing_all => "You chose to score every plot in doubt again."
    _ if not plan.is_searching => "No single slip explains your new scores."
    :skipped => "You were one plot ahead of the form, so you may have skipped one."
    :repeated => "You were one plot behind the form, so you may have scored one twice."
  }

  "{cause}\nScores may have shifted {stretch} (marked ?)."
}

fn outlook(plan: Plan) -> Text {
  visits = plan.likely_visits.with_noun("plot", "plots")
  if plan.is_searching {
    "Scoring about {visits} again should settle it."
  } else {
    "That leaves {visits} to score again."
  }
}

fn score_panel(state: Form, approach: Approach, is_recheck: Bool, notes: [Text]) {
  route = state.sheet.route
  at = target_of(state)
  title = "{if is_recheck { "Recheck" } else { "Score" }} {place(route[at])}"
  prompt_panel(title, :green, () => {
    instruction: Text = match approach {
      :ahead => directions(route, at)
      :here => "Score the plot that you're at."
      :behind => "Those scores are erased. Score that plot again."
      :abandoned => "Score the plot that you erased, or left without Enter."
    }

    ask_for_scores(state, instruction, notes[at])
  })
}

const score_again = "Score this plot again. If you walked on without Enter, go back to it."

fn ask_for_scores(state: Form, instruction: Str, note: Str) {
  ui.label(if state.draft.stage is :refused { score_again } else { instruction }, strong)
  note_line(note)
  score_boxes(state)
}

// A label that's too long for its line is cut, and ends in an ellipsis.
fn note_line(note: Str) {
  if not note.is_empty() { ui.label("Note: {note}") }
}

fn score_boxes(state: Form) {
  asked = state.asked_traits()
  typed = state.draft.scores
  for index, which in asked {
    entry = match typed.get(index) {
      some(some(score)) => "{score}"
      some(none) => "."
      none => " "
    }

    ui.styled_text(
      runs: [
        Run { text: which.title.pad_end(9) },
        Run { text: "[{entry}]", style: Style { bold: true, reverse: index == typed.size } },
        Run { text: "  1 {which.low_end} … 9 {which.high_end}", style: faint },
      ],
      wraps: false,
    )
  }

  ui.styled_text([
    Run {
      text: if state.draft.is_flagged { "Flagged for a second look. " } else { "" },
      style: flag_style,
    },
    draft_hint(typed.size, asked.size),
  ])
}

fn draft_hint(typed: Size, boxes: Size) -> Run {
  if typed > boxes {
    return Run { text: "Too many scores: {typed - boxes} extra.", style: warning_style }
  }

  Run { text: if typed == boxes { "Press Enter." } else { "" } }
}

// How to get to a plot from the one before it.
fn directions(route: [Plot], at: Size) -> Text {
  previous = route.get(at - 1) else panic("the first plot is found by its stake")
  plot = route[at]
  if previous.row != plot.row { return "Turn into row {plot.row}, at column {plot.column}." }
  passed = (plot.column - previous.column).abs() - 1
  if passed == 0 { return "Go on to the next plot." }
  "Walk past {passed.with_noun("empty plot", "empty plots")}. If that's not what you see, press s."
}

table reason_to_check(occasion: Occasion) -> Str {
  :walking   => "Stay at the plot that you scored last, and type its stake."
  :doubting  => "Type the stake of the plot that you scored last."
  :resuming  => "Your last scores aren't checked. Type the stake of the plot that you scored last, or press ? if you aren't sure which it was."
  :quitting  => "Before you go, type the stake of the plot that you scored last."
  :finishing => "Before you finish, type the stake of the plot that you scored last."
}

fn check_panel(state: Form, occasion: Occasion, pause: Pause) {
  prompt_panel("Stake check", :yellow, () => {
    ui.text(reason_to_check(occasion), strong)

    // The record doesn't say what she was doing when the program stopped.
    if pause is :mid_plot or occasion is :resuming {
      ui.text("If you just erased a plot, or left one without Enter, it doesn't count.", strong)
      ui.text("In that case, go back to the plot before it.", strong)
    } else if occasion is not :walking {
      ui.text("If you have walked on from it, go back to it.", strong)
    }

    stake_input(state)
  })
}

fn retype_panel(state: Form) {
  prompt_panel("Wrong stake", :red, () => {
    ui.text("That isn't the stake that the form expected, so the scores marked ? are excluded.")
    ui.text("In case it was a typo, stay where you are and type the same stake again.", strong)
    stake_input(state)
  })
}

fn row_end_panel(state: Form) {
  row = state.sheet.route[target_of(state) - 1].row
  prompt_panel("No stake", :yellow, () => {
    ui.text("Is the plot that you scored last the final planted one in row {row}?", strong)
    ui.text("If it is, press t to turn. If it isn't, or you aren't sure, press ?.")
  })
}

fn finish_panel(state: Form, due: [Bool]) {
  statuses = shown_statuses(state, none)
  prompt_panel("Finish?", :magenta, () => {
    for (wanted, fate) in [
      (Status.unrated, "unrated, and will be missing"),
      (:excluded, "excluded, and will be missing"),
      (:unchecked, "not checked against a stake, but will count"),
    ] {
      count = statuses.count(status => status == wanted)
      if count > 0 { ui.text("{count.with_noun("plot is", "plots are")} {fate}.") }
    }

    ui.text(due_report(due.count(is_due => is_due)))
    if not state.sheet.can_go_back() {
      unsettled = if statuses.has(:excluded) { "excluded" } else { "unchecked" }
      ui.text("To flag or go back to a plot, first press n and settle the {unsettled} scores.")
    }

    ui.text("Finishing reveals the varieties. No score can be changed after that.", strong)
  })
}

fn due_report(count: Size) -> Text {
  if count == 0 { return "No plot is due for a second look." }
  "{count.with_noun("plot is", "plots are")} due for a second look (marked x), but will count."
}

fn flag_panel(state: Form) {
  prompt_panel("Flag a plot", :magenta, () => {
    ui.text("Type the stake of a plot to flag, or of a flagged one to unflag.", strong)
    stake_input(state)
  })
}

fn second_look_panel(state: Form, at: Size, due: [Bool], notes: [Text]) {
  plot = state.sheet.route[at]
  left = due[at..].count(is_due => is_due)
  prompt_panel("Second look at {place(plot)}", :magenta, () => {
    ui.text("{left.with_noun("plot is", "plots are")} left, counting this one.")
    if state.prompt is :find_due(_) { return send_to(state, plot) }
    ask_for_scores(state, "Score the plot that you're at.", notes[at])
  })
}

fn notice_line(state: Form) {
  match state.notice {
    some(:good(text)) => ui.text(text, Style { color: :green })
    some(:warning(text)) => ui.text(text, warning_style)
    none => ui.label("")
  }
}
