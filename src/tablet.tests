// Helpers that run the form on a screen, with no terminal, disk or varieties behind it.
import extra/term_ui as ui
import extra/tui { Frame }
import ./field { Field }
import ./form { Form }
import ./helpers { final_ratings, keys_for, keystrokes, one_row }
import ./scores { Scores }
import ./sheet { Sheet }
import ./view

pub type Move =
  | keys(Text)     // In a generated walk, these enter no scores.
  | enter(Scores)  // She erases what she has typed, and enters these.
  | restart

pub fn Move.typed(self) -> Text {
  match self {
    :keys(keys) => keys
    :enter(scores) => "\x7f\x7f\x7f{keys_for(scores)} "
    :restart => ""
  }
}

pub type Tablet { pub readonly form: Form, pub notes: List<Text>, session: ui.Session }

// Opens the sheet as the program does when it's given no options. A restart does so again.
pub fn Tablet.new(sheet: Sheet) -> Tablet { Tablet.showing(Form.new(sheet, 10)) }

pub fn Tablet.showing(form: Form, size: (Size, Size) = (80, 24)) -> Tablet {
  Tablet { form, notes: List.filled(form.sheet.route.size, ""), session: ui.Session.new(size) }
}

// Returns the screen after the move.
pub fn Tablet.play(edit self, move: Move) -> Frame {
  if move is :restart { self = Tablet { ..Tablet.new(@form.sheet), notes: @notes } }
  @session.send_keys(keystrokes(move.typed()), uses_alt: false)
  @session.render((edit provider) => with ui.View = edit provider { view.show(edit @form, @notes) })
}

// Returns the screen's text after these keys.
pub fn Tablet.press(edit self, keys: Str) -> Text { @play(:keys(keys)).text() }

// The form and its screen after these keys, in a new walk of `one_row`.
pub fn in_row(size: Size, keys: Str) -> (Form, Text) {
  var tablet = Tablet.new(Sheet.new(one_row(size)))
  screen = tablet.press(keys)
  (tablet.form, screen)
}

pub fn screen_in_row(size: Size, keys: Str) -> Text { in_row(size, keys).1 }

pub fn sheet_in_row(size: Size, keys: Str) -> Sheet { in_row(size, keys).0.sheet }

// The scores and the statuses that these keys finish with, in a new walk of `one_row`.
pub fn results_in_row(size: Size, keys: Str) -> (Text, Text) {
  ratings = final_ratings(sheet_in_row(size, keys))
  (
    ratings.map(rating => keys_for(rating.scores)).join(" "),
    ratings.map(rating => rating.status.name).join(" "),
  )
}

// In a row of seven, she skips a plot, and is sent to 104 for a recheck.
pub const skip_in_seven = "101 777 888 666 866 555 333 s107 107 "

// In a row of four, she scores two plots and gives their stake, and is asked whether to finish.
pub const two_checked = "101 888 144 f102 "

// The route is 11, 12, 14, 15, 16, 26, 25.
const seven_plots = """
  row,column,stake,variety
  1,1,11,A
  1,2,12,B
  1,4,14,A
  1,5,15,B
  1,6,16,A
  2,5,25,B
  2,6,26,A
  """

// It asks for a stake after every four plots.
pub fn seven_plot_form() -> Form { Form.new(Sheet.new(Field.parse(seven_plots).route), 4) }

// The screen after these keys, in a new walk of `seven_plots`.
pub fn screen_after(keys: Str) -> Text {
  var tablet = Tablet.showing(seven_plot_form())
  tablet.press(keys)
}
