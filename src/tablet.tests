// Helpers that run the form on a screen, with no terminal, disk or varieties behind it.
import extra/term_ui as ui
import extra/tui { Frame }
import ./form { Form }
import ./helpers { keys_for, keystrokes, one_row }
import ./scores { Scores }
import ./sheet { Sheet }
import ./view

pub type Move =
  | keys(Text)     // In a generated walk, these enter no scores.
  | enter(Scores)  // She erases what she has typed, and enters these.
  | restart

pub fn Move.typed(self) -> Text {
  match self {
    :keys(keys) => keys
    :enter(scores) => "\x7f\x7f\x7f{keys_for(scores)} "
    :restart => ""
  }
}

pub type Tablet { pub readonly form: Form, pub notes: List<Text>, session: ui.Session }

// Opens the sheet as the program does when it's given no options. A restart does so again.
pub fn Tablet.new(sheet: Sheet) -> Tablet { Tablet.showing(Form.new(sheet, 10)) }

pub fn Tablet.showing(form: Form, size: (Size, Size) = (80, 24)) -> Tablet {
  Tablet { form, notes: List.filled(form.sheet.route.size, ""), session: ui.Session.new(size) }
}

// Returns the screen after the move.
pub fn Tablet.play(edit self, move: Move) -> Frame {
  if move is :restart { self = Tablet { ..Tablet.new(@form.sheet), notes: @notes } }
  @session.send_keys(keystrokes(move.typed()), uses_alt: false)
  @session.render((edit provider) => with ui.View = edit provider { view.show(edit @form, @notes) })
}

// Returns the screen's text after these keys.
pub fn Tablet.press(edit self, keys: Str) -> Text { @play(:keys(keys)).text() }

// The form and its screen after these keys, in a new walk of `one_row`.
pub fn in_row(size: Size, keys: Str) -> (Form, Text) {
  var tablet = Tablet.new(Sheet.new(one_row(size)))
  screen = tablet.press(keys)
  (tablet.form, screen)
}

pub fn screen_in_row(size: Size, keys: Str) -> Text { in_row(size, keys).1 }

pub fn sheet_in_row(size: Size, keys: Str) -> Sheet { in_row(size, keys).0.sheet }
