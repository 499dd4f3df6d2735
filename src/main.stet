// turfrate FIELD FOLDER
//
// A blind scoring form for the turf plots that FIELD lists. The record is saved in FOLDER at each
// change, and if it's already there, the walk carries on from it.
import cli
import csv
import io
import json
import screen_io { ScreenIo }
import terminal
import extra/term_ui as ui
import extra/tui { Style }
import ./export
import ./failure { Failure }
import ./field { BadField, Field }
import ./form { Form, Interval }
import ./results { Variety }
import ./results_view { Browser }
import ./sheet { Sheet }
import ./view
import ./walk_folder { ResultFile, SavedSheet, WalkFolder, record_file }

// Rates turf plots blind. Run it again with the same FOLDER to carry on.
data Options {
  field: cli.File,          // a CSV file with row, column, stake, variety and an optional note
  folder: cli.File,         // where to keep this walk's record and results
  interval: Interval = 10,  // ask for a stake at least every N plots
  new_names: Bool,          // give the record FIELD's varieties, after you correct a name
}

Options is cli.Cli {
  field as "FIELD", folder as "FOLDER", interval as "--every N"
}

// How long the program has to finish after a signal such as SIGTERM.
const time_to_stop = 5s
pub const retry_interval = 1s

data State { form: Form, saved: SavedSheet, save_error: Text? = none, browser: Browser? = none }

fn read_field(path: Path) -> Field {
  Field.parse(io.read_text(path)) catch e {
    reason: LogLine = match e {
      io.Error(problem) => "{problem}"
      csv.ParseError(problem) => "{problem}"
      BadField(bad) => "line {bad.line}: {bad.problem.message}"
    }

    fail Failure { message: "can't read the field: {reason}" }
  }
}

fn load(folder: WalkFolder, trial: Field, allows_new_names: Bool) -> SavedSheet {
  // A record never opens with other plots or stakes, nor with other varieties unless she asks.
  claim if succeeds { result.sheet.route == trial.route }
  claim if succeeds and result.sheet.varieties is some(own) {
    own == trial.fingerprint() or allows_new_names
  }

  // If the folder has a record, it's returned as it was saved.
  claim if succeeds {
    json.decode_saved<Sheet>(_) never called or json.decode_saved<Sheet>(_) returned result.sheet
  }

  saved = folder.load()
    else return SavedSheet.of_new_walk(Sheet.new(trial.route).with_varieties_of(trial))
  if saved.sheet.route != trial.route {
    fail Failure { message: "that folder's record is of a field with other plots or stakes" }
  }

  if not allows_new_names and not saved.sheet.fits(trial) {
    fail Failure {
      message: "the field's varieties differ from those of that folder's record. If you have corrected a name, add --new-names",
    }
  }

  saved
}

fn save_changes(folder: WalkFolder, edit state: State) {
  // After a failed save, the folder may hold either sheet.
  if state.form.sheet == state.saved.sheet and state.save_error is none { return }
  folder.save(edit state.saved, state.form.sheet)
  state.save_error = none
}

// She can go on rating while the disk fails, and the save is tried again.
fn autosave(folder: WalkFolder, edit state: State) {
  if state.save_error is none or ui.every("retry", retry_interval) {
    save_changes(folder, edit state) catch e { state.save_error = "NOT SAVED: {e}" }
  }
}

fn show(edit state: State, trial: Field, notes: [Text], folder: WalkFolder) {
  // This is at the top because after a panic, term_ui covers the last row with its own message.
  if state.save_error is some(message) {
    ui.text(message, Style { color: :red, bold: true, reverse: true })
  }

  match edit state.browser {
    some(browser) => results_view.show(edit browser)
    none => view.show(edit state.form, notes)
  }

  autosave(folder, edit state)

  // This goes by the saved sheet, or she could see the names and then resume an unfinished record.
  if state.browser is none
      and results.reveal_varieties(trial, state.saved.sheet) is some(varieties) {
    state.browser = Browser { varieties }
  }
}

// Takes over the terminal, runs the view until it ends, and then puts the terminal back.
fn run_on_screen(edit state: State, trial: Field, folder: WalkFolder) -> ui.Ending {
  notes = trial.blind_notes()

  // The mouse has no use here, and a quick key after Esc mustn't be read as Alt.
  options = ui.Options { uses_mouse: false, uses_alt: false }
  (ending, received) = terminal.full_screen(time_to_stop, screen => with ScreenIo = screen.io() {
    ui.run(edit state, options, (edit draft, edit provider) => with ui.View = edit provider {
      show(edit draft, trial, notes, folder)
    })
  }) catch e {
    fail Failure { message: "can't use the terminal: {e}" }
  }

  // If a signal stopped the program, it exits by that signal once main has returned.
  if received is some(signal) { Signals.exit_with_signal(signal) }
  ending
}

fn write_results(folder: WalkFolder, saved: SavedSheet, varieties: [Variety]) {
  for (file, text) in [
    (ResultFile.plots, export.plots_csv(varieties)),
    (ResultFile.varieties, export.varieties_csv(varieties)),
  ] {
    // Excel needs the byte-order mark to read accented names.
    folder.save_result(saved, file, "\u{feff}{text}")
    Console.print("Wrote {folder.describe(file)}")
  }
}

fn run(options: Options) -> ui.Ending {
  trial = read_field(options.field.path())
  folder = WalkFolder.open(options.folder.path(), options.field.path())
  saved = load(folder, trial, options.new_names)

  // If this changes the record's varieties, the form saves that as it opens.
  var state = State {
    form: Form.new(saved.sheet.with_varieties_of(trial), options.interval, trial.empty_plots),
    saved,
  }

  ending = run_on_screen(edit state, trial, folder)
  save_changes(folder, edit state) catch e {
    Console.print(json.encode(state.form.sheet))
    fail Failure {
      message: "can't save, so copy the text above into {record_file} in a new folder: {e}",
    }
  }

  if results.reveal_varieties(trial, state.saved.sheet) is some(varieties) {
    write_results(folder, state.saved, varieties)
  }

  ending
}

fn main() -> u8 {
  // It writes only through the one folder that it opened, since a path may come to name another.
  claim never uses files except [
    files.read,
    io.Folder.open_or_create,
    io.Folder.lock,
    io.Folder.save,
  ]
  claim io.Folder.open_or_create.calls.size <= 1

  // Nothing gets around WalkFolder, which holds that folder's lock.
  claim never uses files except [
    files.read,
    WalkFolder.open,
    WalkFolder.save,
    WalkFolder.save_result,
  ]

  options = cli.read<Options>("turfrate") catch e { return cli.report(e) }
  ending = run(options) catch failure { return io.report(1, "turfrate: {failure.message}") }
  match ending {
    :quit => 0
    :interrupted => 130  // as a shell reports Ctrl-C
  }
}
