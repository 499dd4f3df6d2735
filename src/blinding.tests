fn hidden(note: Str, varieties: List<Text>) -> Text { Names.new(varieties).hide_in(note) }

test "a name is hidden wherever it stands, in any capitals" {
  (note, shown) = each(
    ("Baron", "[variety]"),
    ("BARON creeping in from midnight", "[variety] creeping in from [variety]"),
    ("Baron's seed (tx-4417/Baron2)", "[variety]'s seed ([variety]/[variety]2)"),
    ("Like “ZE\u{301}”", "Like “[variety]”"),
    ("Ba\u{200e}ron", "[variety]"),
    ("北に高麗あり", "北に[variety]あり"),
  )
  expect hidden(note, ["Midnight", "Baron", "TX-4417", "Zé", "Baron", "高麗"]) == shown
}

test "a word that only has a name inside it, or is part of one, is left alone" {
  note = each("", "Ant hill, seaward edge", "Awarded", "Stake 107", "TX-44170", "TX valve", "ze")
  expect hidden(note, ["A", "Award", "7", "TX-4417", "Zé"]) == note
}

test "no part is left of a name that has several words, or overlaps another" {
  note = each("Blue Moon", "Blue Moon Light", "Blue Moon Light Star", "Moon")
  varieties: List<Text> = ["Blue \n Moon", "Moon", "Moon Light", "Moon Light Star"]
  expect hidden("By {note} here", varieties) == "By [variety] here"
}

// Some of these begin or end with others.
type Word = a | ab | b | ba
type Phrase = List<Word> where 1 <= it.size <= 3

fn spelled(words: [Word]) -> Text { words.map(word => word.name).join(" ") }

test "the words that are left are just those that are in no name" (
  note: List<Word>,
  names: [Phrase; 3],
) {
  var kept: List<Word?> = note.map(word => some(word))
  for name in names {
    for start in 0..note.size {
      if note[start..].first_items(name.size) != name { continue }
      for at in start..start + name.size { kept[at] = none }
    }
  }

  shown = hidden(spelled(note), names.map(name => spelled(name).upper_ascii()))
  expect shown.words().filter(word => word != "[variety]").join(" ")
    == spelled(kept.filter_map(word => word))
}

fn any_mark() -> Str { each(" ", "-", " – ", "’", "ʼ", "™", "Ⓡ", "_", "\x01") }

test "a name is hidden whatever is between or around its runs, in the note or the field" {
  (first, second) =
    each(("Blue", "Moon"), ("TX", "4417"), ("4", "17"), ("Zé", "Ω"), ("高麗", "１２"))
  (in_name, in_note) = (any_mark(), any_mark())
  name = "{in_name}{first}{in_name}{second}{in_name}"
  shown = hidden("({unicode.upper(first)}{in_note}{unicode.lower(second)})", [name])
  expect shown == "([variety])"
}

test "a run has to be whole, and a letter of any script is no mark" {
  note = each("BlueMoon", "Kings Blue", "Bar on", "417", "TX 44 17", "TX 北 4417", "北 2", "１２３")
  expect hidden(note, ["Blue Moon", "King's Blue", "Baron", "4-17", "TX-4417", "高麗 2", "#１２"])
    == note
}

test "a character that she can't see doesn't split a run, unless it's a space" {
  expect hidden("Blue\u{200b}Moon", ["Blue Moon"]) == "[variety]"
  expect hidden("Baron, A\u{200e}ward", ["Ba\u{ad}ron®", "'Award'"]) == "[variety], [variety]"
}

// Two of these in a row may make one run.
table Bit    | text: Str {
  small      | "a"
  capital    | "A"
  one        | "1"
  space      | " "
  hyphen     | "-"
  registered | "®"
}

type NameBits = List<Bit> where 1 <= it.size <= 4
type NoteBits = List<Bit> where it.size <= 10

fn written(bits: [Bit]) -> Text { bits.map(bit => bit.text).join("").words().list().join(" ") }

// The runs, with a space between them.
fn plain_runs(text: Str) -> Text {
  spaced = text.lower_ascii().replace("-", " ").replace("®", " ")
  spaced.replace("a1", "a 1").replace("1a", "1 a").words().list().join(" ")
}

// Tries each stretch of the note that cuts no run in two.
fn plainly_hidden(note: Str, names: [Text]) -> Text {
  chars = note.char_list().map(char => "{char}")
  runs = chars.map(char => plain_runs(char))
  var is_hidden = List.filled(chars.size, false), is_continued = List.filled(chars.size, false)
  for start in 0..chars.size {
    for end in start + 1..=chars.size {
      if [start, end].any(
        at => 0 < at < runs.size and runs[at] != "" and runs[at - 1] == runs[at]
      ) {
        continue
      }

      stretch = chars[start..end].join("")
      has_bare_ends = runs[start] != "" and runs[end - 1] != ""
      is_name = names.any(name => {
        stretch.equals_no_case_ascii(name)
          or (has_bare_ends and plain_runs(stretch) == plain_runs(name))
      })

      if not is_name { continue }
      for at in start..end { is_hidden[at] = true }
      for at in start + 1..end { is_continued[at] = true }
    }
  }

  var shown = ""
  for at, char in chars {
    if not is_continued[at] {
      shown.add(if is_hidden[at] { "[variety]" } else { char })
    }
  }

  shown
}

test "just a name's runs, or the name as it's written, are hidden" (
  before: NoteBits,
  after: NoteBits,
  names: [NameBits; 3],
) {
  set_time_limit(120s)
  varieties = names.map(name => written(name))
  remarked: List<Bit> =
    names[0].map(bit => if bit is :hyphen | :registered { Bit.space } else { bit })
  note = written(before + remarked + after)
  expect hidden(note, varieties) == plainly_hidden(note, varieties)
}
