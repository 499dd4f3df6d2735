// Takes the varieties' names out of a note, since she reads it while she's rating.
import unicode

const placeholder = "[variety]"

// `keys` is sorted, so that a search can stop as soon as no name begins with what it has read.
pub type Names { keys: List<Text> }
  claim @keys.is_sorted()

pub fn Names.new(varieties: [Text]) -> Names {
  keys = Set.of(varieties).map(name => unicode.words(name).map(word => key_of(word)).join(" "))
  Names { keys: keys.sorted() }
}

// Replaces each name in a single-spaced note. Names that overlap are replaced together.
pub fn Names.hide_in(self, note: Str) -> Text {
  tokens = tokens_of(note)
  keys = tokens.map(token => key_of(token))
  var shown = "", hidden_until = 0
  for at, token in tokens {
    if @longest_name(keys[at..]) is some(size) {
      if at >= hidden_until { shown.add(placeholder) }
      hidden_until = max(hidden_until, at + size)
    }

    if at >= hidden_until { shown.add(token) }
  }

  shown
}

// How many tokens are in the longest name that these begin with.
fn Names.longest_name(self, token_keys: [Text]) -> Size? {
  var prefix = "", longest: Size? = none
  for at, key in token_keys {
    prefix.add(key)
    nearest = @keys.get(@keys.partition_point(name => name < prefix)) else break
    if prefix.is_empty() or not nearest.starts_with(prefix) { break }
    if nearest == prefix { longest = at + 1 }
  }

  longest
}

type CharKind = letter | digit | other

// Only scripts with capitals count as letters, since many others put no spaces between words.
fn kind_of(char: Char) -> CharKind {
  if unicode.is_lower(char) or unicode.is_upper(char) { return :letter }
  if char.is_digit() { :digit } else { :other }
}

// Splits text into runs of letters, runs of digits, and single characters of any other kind. A name
// has to match whole tokens, so that Award isn't found in "seaward".
fn tokens_of(text: Str) -> List<Text> {
  var tokens = List<Text>(), previous = CharKind.other
  for grapheme in unicode.graphemes(text) {
    kind = kind_of(grapheme.chars.first() else panic("a grapheme is never empty"))
    if kind is :other or kind != previous { tokens.push("") }
    tokens[tokens.size - 1].add(grapheme)
    previous = kind
  }

  tokens
}

// Capitals make no difference, and neither do characters that she couldn't see.
fn key_of(text: Str) -> Text {
  if text.is_ascii() { return text.lower_ascii() }
  var visible = ""
  for char in text.chars {
    if not unicode.is_default_ignorable(char) { visible.push_char(char) }
  }

  unicode.name_key(visible)
}
