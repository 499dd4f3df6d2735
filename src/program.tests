// Helpers that run the real program on a simulated machine, and the fields that they give it.
import json
import extra/tui
import server/scenarios {
  HostProcess, becomes_true, main_host, read_file, start_command, write_file,
}
import ./field { Field }
import ./helpers { flat, keystrokes, one_row }
import ./main
import ./scores { Scores }
import ./sheet { Sheet }

// The route is 11, 12, 22, 21.
pub const two_by_two =
  "row,column,stake,variety\n1,1,11,Baron\n1,2,12,Award\n2,1,21,Award\n2,2,22,Baron\n"

// The field file of `one_row`, with these varieties.
pub fn row_of(varieties: [Str]) -> Text {
  var file = "row,column,stake,variety\n"
  for at, plot in one_row(varieties.size) {
    file.add("{plot.row},{plot.column},{plot.stake},{varieties[at]}\n")
  }

  file
}

pub const bluegrass = row_of(["Midnight", "Baron", "Midnight", "Baron"])

// These walk `bluegrass`, or any other row of four, and then quit.
pub const whole_walk = "101 888 444 666 222 104 yq"

pub const half_walk = "101 888 444 q102 "

// Runs the scene on a machine whose field.csv has `two_by_two`.
pub fn with_field(scene: fn()) {
  scenarios.run(
    main.main,
    autostart: false,
    files: [("field.csv", two_by_two.bytes)],
    () => scene(),
  )
}

pub fn open_form() -> HostProcess { start_command("field.csv june", has_terminal: true) }

pub fn open_with(file: Str, options: Str = "") -> HostProcess {
  write_file("field.csv", file)
  start_command("field.csv june {options}", has_terminal: true)
}

pub fn frame(program: HostProcess) -> tui.Frame {
  var pane = tui.Pane.new(80, 24, 0)
  _ = pane.push(program.terminal_output().bytes)
  pane.frame(0)
}

pub fn screen(program: HostProcess) -> Text { frame(program).text() }

pub fn type_keys(program: HostProcess, keys: Str) { program.type_text(keystrokes(keys)) }

// Types the keys, and waits for the screen to show the text.
pub fn press(program: HostProcess, keys: Str, expected: Str) {
  type_keys(program, keys)
  expect becomes_true(5s, () => screen(program).contains(expected))
}

// Whether the form took the keys, and showed the text with no warning about the disk.
pub fn is_accepted(form: HostProcess, keys: Str, expected: Str) -> Bool {
  type_keys(form, keys)
  becomes_true(5s, () => screen(form).contains(expected) and not screen(form).contains("NOT SAVED"))
}

pub fn close(form: HostProcess, keys: Str, exit_code: Int) {
  type_keys(form, keys)
  expect form.wait_for_exit(10s) == exit_code
}

pub fn expect_no_secret(form: HostProcess) {
  expect not (form.terminal_output() + form.stdout() + form.stderr()).contains("Secret")
}

pub fn set_disk_full(is_full: Bool) {
  main_host().edit_disk(disk => disk.free_bytes = if is_full { 0 } else { 1 << 30 })
}

pub const walk_files = ["record.json", "plot-scores.csv", "variety-summary.csv"]

pub fn folder_contents(folder: Str = "june") -> List<Text?> {
  walk_files.map(name => read_file("{folder}/{name}"))
}

pub fn csv_lines(path: Str) -> List<Text> {
  text = read_file(path) else panic("it wasn't written")
  text.trim_prefix("\u{feff}").lines().map(line => copy line)
}

// Types these keys, and leaves the results. Returns the plots' lines in the order of their stakes.
pub fn plots_after(keys: Str, file: Str = bluegrass) -> List<Text> {
  close(open_with(file), "{keys}q", 0)
  csv_lines("june/plot-scores.csv")[1..].sorted_by(line => copy line.split(',').list()[1])
}

// Writes a record in which 111 and 999 are held, as if it had been edited by hand.
pub fn write_recheck(slip: Str, redone: List<Scores?>, target: Size) {
  held: List<Scores> = [flat(1), flat(9)]
  fields = [
    `"slip":"` + slip + `"`,
    `"held":` + json.encode(held),
    `"redone":` + json.encode(redone),
    `"target":` + "{target}",
  ]

  record = json.encode(Sheet.new(Field.parse(two_by_two).route))
  write_file(
    "june/record.json",
    record.replace(`"unchecked":[]`, `"held":{` + fields.join(",") + `}`),
  )
}
