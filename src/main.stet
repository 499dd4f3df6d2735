// turfrate FIELD
//
// A blind scoring form for the turf plots that FIELD lists.
import cli
import csv
import io
import screen_io { ScreenIo }
import terminal
import extra/term_ui as ui
import ./field { BadField, Field }
import ./form { Form, Interval }
import ./results
import ./results_view { Browser }
import ./sheet { Sheet }
import ./view

// Rates turf plots blind.
data Options {
  field: cli.File,          // a CSV file with the columns row, column, stake and variety
  interval: Interval = 10,  // ask for a stake at least every N plots
}

Options is cli.Cli { field as "FIELD", interval as "--every N" }

// How long the program has to finish after a signal such as SIGTERM.
const time_to_stop = 5s

type Failure { message: LogLine }

data State { form: Form, browser: Browser? = none }

fn read_field(path: Path) -> Field {
  Field.parse(io.read_text(path)) catch e {
    reason: LogLine = match e {
      io.Error(problem) => "{problem}"
      csv.ParseError(problem) => "{problem}"
      BadField(bad) => "line {bad.line}: {bad.problem.message}"
    }

    fail Failure { message: "can't read the field: {reason}" }
  }
}

fn show(edit state: State, trial: Field) {
  if state.browser is none
      and results.reveal_varieties(trial, state.form.sheet) is some(varieties) {
    state.browser = Browser { varieties }
  }

  if edit state.browser is some(browser) { return results_view.show(edit browser) }
  view.show(edit state.form)
}

// Takes over the terminal, runs the view until it ends, and then puts the terminal back.
fn run_on_screen(edit state: State, trial: Field) -> ui.Ending {
  // The mouse has no use here, and a quick key after Esc mustn't be read as Alt.
  options = ui.Options { uses_mouse: false, uses_alt: false }
  (ending, received) = terminal.full_screen(time_to_stop, screen => with ScreenIo = screen.io() {
    ui.run(edit state, options, (edit draft, edit provider) => with ui.View = edit provider {
      show(edit draft, trial)
    })
  }) catch e {
    fail Failure { message: "can't use the terminal: {e}" }
  }

  // If a signal stopped the program, it exits by that signal once main has returned.
  if received is some(signal) { Signals.exit_with_signal(signal) }
  ending
}

fn run(options: Options) -> ui.Ending {
  trial = read_field(options.field.path())
  var state = State { form: Form.new(Sheet.new(trial.route), options.interval) }
  run_on_screen(edit state, trial)
}

fn main() -> u8 {
  options = cli.read<Options>("turfrate") catch e { return cli.report(e) }
  ending = run(options) catch failure { return io.report(1, "turfrate: {failure.message}") }
  match ending {
    :quit => 0
    :interrupted => 130  // as a shell reports Ctrl-C
  }
}
