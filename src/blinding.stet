// Takes the varieties' names out of a note, since she reads it while she's rating.
import unicode

const placeholder = "[variety]"
const zero_width_space: Char = '\u{200b}'

// A way to split text into tokens, and to compare them with a name. A name is found where the keys
// of some tokens in a row make up its key.
trait Reading {
  kind_of(self, char: Char) -> CharKind
  token_key(self, token: Str) -> Text
  name_key(self, name: Str) -> Text
}

type CharKind =
  | letter
  | digit
  | single     // It's a token by itself.
  | separator  // It ends a run, and is in no token.
  | invisible  // It doesn't even end a run.

// Every character counts, so a name's marks are hidden with it, and it needn't have any letter.
type AsWritten {}

AsWritten is Reading {
  fn kind_of(self, char: Char) -> CharKind {
    if unicode.is_lower(char) or unicode.is_upper(char) { return :letter }
    if char.is_digit() { :digit } else { :single }
  }

  fn token_key(self, token: Str) -> Text { folded(token) }

  // The tokens' keys leave nothing out and add nothing, so a name needn't be split into tokens. It
  // only has to be single-spaced, as a note is.
  fn name_key(self, name: Str) -> Text { unicode.words(name).map(word => folded(word)).join(" ") }
}

// Only the runs of letters and of digits count, whatever is between or around them.
type ByRuns {}

ByRuns is Reading {
  // Only scripts with capitals have runs of letters, since many others put no spaces between words.
  fn kind_of(self, char: Char) -> CharKind {
    if unicode.is_default_ignorable(char) and char != zero_width_space { return :invisible }
    match unicode.category(char) {
      :uppercase_letter | :lowercase_letter | :titlecase_letter | :letter_number => :letter
      :decimal_number => :digit
      :other_letter => :single
      else => :separator
    }
  }

  // A space ends each run's key, so that 4-17 isn't found in "417".
  fn token_key(self, token: Str) -> Text { folded(token) + " " }

  // A name is split just as a note is, to drop its marks and find where its runs end.
  fn name_key(self, name: Str) -> Text { keys_of(name, tokens_of(name, self), self).join("") }
}

// `keys` is sorted, so that a search can stop as soon as no name begins with what it has read.
type Index<R: Reading> { reading: R, keys: List<Text> }
  claim @keys.is_sorted()

// A name is looked for in both ways.
pub type Names { as_written: Index<AsWritten>, by_runs: Index<ByRuns> }

// A part of a text, in bytes.
data Span { start: Int, end: Int }

pub fn Names.new(varieties: [Text]) -> Names {
  names = Set.of(varieties)
  Names { as_written: index_of(names, AsWritten {}), by_runs: index_of(names, ByRuns {}) }
}

fn index_of<R: Reading>(names: Set<Text>, take reading: R) -> Index<R> {
  keys = names.map(name => reading.name_key(name))
  Index { reading, keys: keys.sorted() }
}

// Replaces each name in a single-spaced note. Names that overlap are replaced together.
pub fn Names.hide_in(self, note: Str) -> Text {
  claim if note.is_empty() { result.is_empty() }

  found = @as_written.find_in(note) + @by_runs.find_in(note)
  var shown = "", hidden_until = 0
  for name in found.sorted_by(span => span.start) {
    if name.start >= hidden_until { shown.add("{note[hidden_until..name.start]}{placeholder}") }
    hidden_until = max(hidden_until, name.end)
  }

  shown + note[hidden_until..]
}

// Finds the longest name that begins at each token.
fn Index.find_in(self, note: Str) -> List<Span> {
  tokens = tokens_of(note, @reading)
  keys = keys_of(note, tokens, @reading)
  var found = List<Span>()
  for at, token in tokens {
    size = @longest_name(keys[at..]) else continue
    found.push(Span { start: token.start, end: tokens[at + size - 1].end })
  }

  found
}

// How many tokens are in the longest name that these begin with.
fn Index.longest_name(self, token_keys: [Text]) -> Size? {
  var prefix = "", longest: Size? = none
  for at, key in token_keys {
    prefix.add(key)
    nearest = @keys.get(@keys.partition_point(name => name < prefix)) else break
    if prefix.is_empty() or not nearest.starts_with(prefix) { break }
    if nearest == prefix { longest = at + 1 }
  }

  longest
}

// Splits text into runs of letters, runs of digits, and single characters. A name has to match
// whole tokens, so that Award isn't found in "seaward".
fn tokens_of<R: Reading>(text: Str, reading: R) -> List<Span> {
  var tokens = List<Span>(), previous = CharKind.separator, end = 0
  for grapheme in unicode.graphemes(text) {
    end += grapheme.size
    kind = reading.kind_of(grapheme.chars.first() else panic("a grapheme is never empty"))
    match kind {
      :letter | :digit if kind == previous => tokens[tokens.size - 1].end = end
      :letter | :digit | :single => tokens.push(Span { start: end - grapheme.size, end })
      :separator => {}
      :invisible => continue
    }

    previous = kind
  }

  tokens
}

fn keys_of<R: Reading>(text: Str, tokens: [Span], reading: R) -> List<Text> {
  tokens.map(token => reading.token_key(text[token.start..token.end]))
}

// Capitals make no difference, and neither do characters that she couldn't see.
fn folded(text: Str) -> Text {
  if text.is_ascii() { return text.lower_ascii() }
  var visible = ""
  for char in text.chars {
    if not unicode.is_default_ignorable(char) { visible.push_char(char) }
  }

  unicode.name_key(visible)
}
