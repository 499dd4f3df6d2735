import codec

const headings = "row,column,stake,variety\n"

fn stakes(text: Str) -> List<Stake> { Field.parse(text).route.map(plot => plot.stake) }

test "the route winds back and forth, whatever order the lines are in" {
  field = Field.parse("{headings}2,1,21,C\n1,2,12,B\n3,1,31,E\n2,2,22,D\n1,1,11,A\n3,2,32,F\n")
  expect field.route.map(plot => plot.stake) == [11, 12, 22, 21, 31, 32]
  expect field.varieties == ["A", "B", "D", "C", "E", "F"]
}

test "empty plots are skipped, and an empty row doesn't turn her around" {
  expect stakes("{headings}1,1,11,A\n1,2,12, \n1,4,14,B\n2,1,,\n3,1,31,C\n3,4,34,D\n")
    == [11, 14, 34, 31]
}

test "a spreadsheet's export is read" {
  expect stakes("\u{feff}Variety; Stake;Rep;Row;Column\r\n\"A; B\";007;1;1;1\r\n;;;;\r\n") == [7]
}

fn problem_in(text: Str) -> BadField? {
  _ = Field.parse(text) catch BadField(bad) { return bad }
  none
}

test "a mistake is reported with its line" {
  for (lines, problem) in [
    ("0,1,12,B", Problem.bad_row),
    ("1,x,12,B", :bad_column),
    ("1,2,,B", :bad_stake),
    ("1,2,-4,B", :bad_stake),
    ("1,2,99999999999999999999,B", :bad_stake),
    ("1,1,12,B", :same_place),
    ("1,2,011,B", :same_stake),
    ("1,2,11,", :same_stake),
  ] {
    expect problem_in("{headings}1,1,11,A\n{lines}\n") == BadField { line: 3, problem }
  }

  expect Field.parse("row,column,variety\n1,1,A") fails BadField { problem: :missing_heading, .. }
  expect Field.parse("{headings}1,1,11,\n") fails BadField { problem: :nothing_planted, .. }
}

type Small = Int where 1 <= it <= 5

test "the route is what a walk over the grid finds" (planted: List<(Small, Small)>) {
  if planted.is_empty() { return }
  var text = copy headings
  for (row, column) in Set.of(planted) { text.add("{row},{column},{row}{column},A\n") }

  var walked = List<Stake>(), columns: List<Small> = [1, 2, 3, 4, 5]
  for row in 1..=5 {
    in_row = columns.filter(column => planted.has((row, column)))
    for column in in_row { walked.push(row * 10 + column) }
    if not in_row.is_empty() { columns.reverse() }
  }

  expect stakes(text) == walked
}

const noted_headings = "row,column,stake,variety,note\n"

test "each note stays with its own plot, and an empty plot's is ignored" {
  lines = "2,1,21,A,Dog spot\n1,2,12,,Valve box\n2,2,22,B,Tire rut\n1,3,,,Drain\n1,1,11,A,\n"
  field = Field.parse(noted_headings + lines)
  expect field.route.map(plot => plot.stake) == [11, 22, 21]
  expect field.notes == ["", "Tire rut", "Dog spot"]
}

test "a file with no note column has no notes" {
  expect Field.parse("row,column,stake,variety,notes\n1,1,11,A,Dog spot\n").notes == [""]
}

test "a note is put on one line, with one space between its words" {
  (written, tidied) = each(
    ("  Wet\n\tspot ", "Wet spot"),
    ("Wet \r\n\r\n spot,\u{a0} north\n", "Wet spot, north"),
    ("   ", ""),
    ("\t\n", ""),
  )
  file = "row,column,stake,variety, NOTE \n1,1,11,A,\"{written}\"\n"
  expect Field.parse(file).notes == [tidied]
}

test "a note of many lines isn't taken for a table with another separator" {
  (separator, inside) = (each(",", ";", "\t", "|"), each(",", ";", "\t", "|"))
  note = "Wet{inside} spot\n".repeat(8)
  file = "{noted_headings}1,1,11,A,\"*\"\n1,2,12,B,\n".replace(",", separator).replace("*", note)
  expect stakes(file) == [11, 12]
}

test "the notes that she may see name no plot's variety" {
  field = Field.parse("{noted_headings}1,1,11,Baron,Award in the Baron\n1,2,12,Award,\n")
  expect field.blind_notes() == ["[variety] in the [variety]", ""]
}

fn fingerprint_of(first: Str, second: Str) -> Fingerprint {
  Field.parse("{headings}1,1,11,{first}\n1,2,12,{second}\n").fingerprint()
}

test "a fingerprint keeps each name apart from the next" {
  joint = each("", " ", ":", "1:")
  expect fingerprint_of("a{joint}b", "c") != fingerprint_of("a", "b{joint}c")
}

test "a fingerprint is still what saved records hold" {
  expect codec.hex(fingerprint_of("Midnight", "ZÉ"))
    == "369c867293cf307523bfd31e455b0703c520eb2eb1af94fe81a0dc56f60d4dd1"
}
