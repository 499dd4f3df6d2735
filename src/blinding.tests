fn hidden(note: Str, varieties: List<Text>) -> Text { Names.new(varieties).hide_in(note) }

test "a name is hidden wherever it stands, in any capitals" {
  (note, shown) = each(
    ("Baron", "[variety]"),
    ("BARON creeping in from midnight", "[variety] creeping in from [variety]"),
    ("Baron's seed (tx-4417/Baron2)", "[variety]'s seed ([variety]/[variety]2)"),
    ("Like “ZE\u{301}”", "Like “[variety]”"),
    ("Ba\u{200e}ron", "[variety]"),
    ("北に高麗あり", "北に[variety]あり"),
  )
  expect hidden(note, ["Midnight", "Baron", "TX-4417", "Zé", "Baron", "高麗"]) == shown
}

test "a word that only has a name inside it, or is part of one, is left alone" {
  note = each("", "Ant hill, seaward edge", "Awarded", "Stake 107", "TX-44170", "TX valve", "ze")
  expect hidden(note, ["A", "Award", "7", "TX-4417", "Zé"]) == note
}

test "no part is left of a name that has several words, or overlaps another" {
  note = each("Blue Moon", "Blue Moon Light", "Blue Moon Light Star", "Moon")
  varieties: List<Text> = ["Blue \n Moon", "Moon", "Moon Light", "Moon Light Star"]
  expect hidden("By {note} here", varieties) == "By [variety] here"
}

// Some of these begin or end with others.
type Word = a | ab | b | ba
type Phrase = List<Word> where 1 <= it.size <= 3

fn spelled(words: [Word]) -> Text { words.map(word => word.name).join(" ") }

test "the words that are left are just those that are in no name" (
  note: List<Word>,
  names: [Phrase; 3],
) {
  var kept: List<Word?> = note.map(word => some(word))
  for name in names {
    for start in 0..note.size {
      if note[start..].first_items(name.size) != name { continue }
      for at in start..start + name.size { kept[at] = none }
    }
  }

  shown = hidden(spelled(note), names.map(name => spelled(name).upper_ascii()))
  expect shown.words().filter(word => word != "[variety]").join(" ")
    == spelled(kept.filter_map(word => word))
}
