// Rules 12 and 13 in NOTES.md: a note is shown only with its own plot, and changes nothing.
// blinding.tests has the details of hiding names.
import server/scenarios { HostProcess, read_file, start_command, write_file }
import ./field { Plot }
import ./helpers { notes_on, two_rows }
import ./program { bluegrass, close, half_walk, open_with, press, screen, with_field }
import ./scores { Trait }
import ./sheet { Sheet }
import ./tablet { Tablet }
import ./wanderer { wander }

const sprinkler = "Sprinkler head in the corner"
const mower = "Mower scalp, north edge"

// `bluegrass`, with these cells as the notes of its first three plots.
fn noted(
  first: Str = sprinkler,
  second: Str = "",
  third: Str = `"Mower scalp, north edge"`,
) -> Text {
  """
    row,column,stake,variety,note
    1,1,101,Midnight,{first}
    1,2,102,Baron,{second}
    1,3,103,Midnight,{third}
    1,4,104,Baron,
    """
}

// Types the keys. The screen then has to show the text, and this note just above its boxes, or no
// note if it's none.
fn expect_note(form: HostProcess, keys: Str, expected: Str, note: Str?) {
  press(form, keys, expected)
  text = note else {
    expect notes_on(screen(form)) == []
    return
  }

  shown = screen(form)
  expect notes_on(shown) == [copy text]
  lines = shown.lines()
  first_box = lines.find_where(line => line.contains("[ ]")) else panic("there are no boxes")
  expect lines[first_box - 1].contains("Note:")
}

// Every third stake has none.
fn note_at(plot: Plot) -> Text {
  if plot.stake % 3 == 0 { "" } else { "Rut by {plot.stake}" }
}

test "a plot's note is shown while she scores it, and not in the results" with scenarios {
  with_field(() => {
    form = open_with(noted())
    expect_note(form, "", "Go to stake 101,", none)
    expect_note(form, "101 ", "Score row 1, column 1", sprinkler)
    expect_note(form, "888 ", "Score row 1, column 2", none)
    expect_note(form, "444 ", "Score row 1, column 3", mower)
    expect_note(form, "b", "Score row 1, column 2", none)
    expect_note(form, "444 666 222 104 y", "Varieties by name", none)

    write_file("plain.csv", bluegrass)
    plain = start_command("plain.csv plain", has_terminal: true)
    expect_note(plain, "101 888 444 b444 666 222 104 y", "Varieties by name", none)
    expect screen(form) == screen(plain)
    close(form, "q", 0)
    close(plain, "q", 0)
    for name in ["record.json", "plot-scores.csv", "variety-summary.csv"] {
      expect read_file("june/{name}") is some(text) and read_file("plain/{name}") == text
    }
  })
}

test "a recheck shows a note once she's at its plot" with scenarios {
  with_field(() => {
    form = open_with(noted())
    expect_note(form, "101 888 444 s", "Stake check", none)
    expect_note(form, "?", "Go to stake 101,", none)
    expect_note(form, "101 ", "Recheck row 1, column 1", sprinkler)
    expect_note(form, "888 102 ", "Recheck row 1, column 2", none)
    expect_note(form, "444 103 ", "Score row 1, column 3", mower)
  })
}

test "a second look shows a note once she's at its plot" with scenarios {
  with_field(() => {
    form = open_with(noted())
    expect_note(form, "101 x888 444 6.6 222 104 g", "Second look at row 1, column 1", none)
    expect_note(form, "101 ", "Color    [ ]", sprinkler)
    expect screen(form).count("[ ]") == 3
    expect_note(form, "777 103 ", "Second look at row 1, column 3", mower)
    expect screen(form).count("[ ]") == 1 and screen(form).contains("Density  [ ]")
  })
}

test "notes follow the route, and an empty plot's is never shown" with scenarios {
  with_field(() => {
    form = open_with("""
      row,column,stake,variety,note
      2,1,201,Baron,Dog spot
      1,2,102,,Valve box
      2,2,202,Midnight,Tire rut
      1,1,101,Baron,
      """)
    expect_note(form, "101 ", "Score row 1, column 1", none)
    expect_note(form, "888 101 ", "Score row 2, column 2", "Tire rut")
    expect_note(form, "666 202 ", "Score row 2, column 1", "Dog spot")
    expect_note(form, "444 201 y", "Varieties by name", none)
    expect not form.terminal_output().contains("Valve")
  })
}

test "a note is shown just when its own plot has boxes, and changes nothing in the form" (
  seed: u64,
  goes_back: Bool,
) {
  set_time_limit(120s)
  route = two_rows()
  var plain = Tablet.new(Sheet.new(route)), with_notes = Tablet.new(Sheet.new(route))
  with_notes.notes = route.map(plot => note_at(plot))
  for move in wander(seed, [-1, 1, 50], goes_back) {
    _ = plain.play(move)
    shown = with_notes.play(move).text()
    expect with_notes.form == plain.form

    has_boxes = Trait.all.any(which => shown.contains(which.title))
    asked =
      route.filter(plot => has_boxes and shown.contains("row {plot.row}, column {plot.column} "))
    expect notes_on(shown) == asked.map(plot => note_at(plot)).filter(note => note != "")
  }
}

test "notes can be added, changed or removed partway, and aren't in the record" with scenarios {
  with_field(() => {
    close(open_with(each(noted(), bluegrass)), half_walk, 0)
    has_notes = each(true, false)
    form = open_with(if has_notes { noted(third: "Ant hill") } else { bluegrass })
    expect_note(form, "103 ", "Score row 1, column 3", if has_notes { "Ant hill" } else { none })
    close(form, "666 q103 ", 0)
    record = read_file("june/record.json") else panic("it was saved")
    expect ["Sprinkler", "Mower", "Ant hill"].all(word => not record.contains(word))
  })
}

test "a note's spaces are tidied, and a blank one has no line" with scenarios {
  with_field(() => {
    form = open_with(noted("\"  Wet\n\tspot \"", "   ").replace("note", " NOTE "))
    expect_note(form, "101 ", "Score row 1, column 1", "Wet spot")
    expect_note(form, "888 ", "Score row 1, column 2", none)
  })
}

test "a note is cut only if it's too long, and the boxes and keys still fit" with scenarios {
  with_field(() => {
    (written, shown) = each(
      ("Tire rut ".repeat(29) + "Tire rut", "Tire rut ".repeat(7) + "Tire r…"),
      ("w".repeat(70), "w".repeat(70)),
      ("w".repeat(71), "w".repeat(69) + "…"),
      ("芝".repeat(36), "芝".repeat(34) + "…"),
    )
    form = open_with(noted(written))
    for (keys, title) in [("101 ", "Score row"), ("x888 f101 g101 ", "Second look at")] {
      expect_note(form, keys, title, shown)
      expect screen(form).count("[ ]") == 3 and screen(form).contains("q quit for now")
    }
  })
}

test "a note can't show a variety, or send the terminal a command" with scenarios {
  with_field(() => {
    form = open_with(noted("Baron creeping into the Midnight", "Wet\x1b[2J spot"))
    expect_note(form, "101 ", "Score row 1, column 1", "[variety] creeping into the [variety]")
    expect_note(form, "888 ", "Score row 1, column 2", "Wet?[2J spot")
    expect ["Baron", "Midnight"].all(name => not form.terminal_output().contains(name))
  })
}

test "a note can't show a variety whose punctuation differs" with scenarios {
  with_field(() => {
    form = open_with("""
      row,column,stake,variety,note
      1,1,101,King's Blue,King’s Blue edge
      1,2,102,TX-4417,"TX 4417, tx4417 or TX–4417"
      1,3,103,Tifway 419,Tifway419 runners
      1,4,104,Baron®,Baron and Award creeping in
      1,5,105,'Award',"Baron® by Barons, TX-44170"
      1,6,106,Midnight II,Midnight edge
      """)
    expect_note(form, "101 ", "column 1", "[variety] edge")
    expect_note(form, "555 ", "column 2", "[variety], [variety] or [variety]")
    expect_note(form, "555 ", "column 3", "[variety] runners")
    expect_note(form, "555 ", "column 4", "[variety] and [variety] creeping in")
    expect_note(form, "555 ", "column 5", "[variety] by Barons, TX-44170")
    expect_note(form, "555 ", "column 6", "Midnight edge")
  })
}
