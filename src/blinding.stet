// Takes the varieties' names out of a note, since she reads it while she's rating.
import unicode

const placeholder = "[variety]"
const zero_width_space: Char = '\u{200b}'

// A name is looked for in both of these ways.
type Reading =
  | as_written  // Its marks are hidden with it, and it needn't have any letter or digit.
  | by_runs     // Only its runs of letters and of digits count.

// `keys` is sorted, so that a search can stop as soon as no name begins with what it has read.
type Index { reading: Reading, keys: List<Text> }
  claim @keys.is_sorted()

pub type Names { as_written: Index, by_runs: Index }

// A part of a text, in bytes.
data Span { start: Int, end: Int }

pub fn Names.new(varieties: [Text]) -> Names {
  names = Set.of(varieties)
  written = names.map(name => unicode.words(name).map(word => key_of(word)).join(" "))
  runs = names.map(name => keys_of(name, tokens_of(name, :by_runs), :by_runs).join(""))
  Names {
    as_written: Index { reading: :as_written, keys: written.sorted() },
    by_runs: Index { reading: :by_runs, keys: runs.sorted() },
  }
}

// Replaces each name in a single-spaced note. Names that overlap are replaced together.
pub fn Names.hide_in(self, note: Str) -> Text {
  claim if note.is_empty() { result.is_empty() }

  found = @as_written.find_in(note) + @by_runs.find_in(note)
  var shown = "", hidden_until = 0
  for name in found.sorted_by(span => span.start) {
    if name.start >= hidden_until { shown.add("{note[hidden_until..name.start]}{placeholder}") }
    hidden_until = max(hidden_until, name.end)
  }

  shown + note[hidden_until..]
}

// Finds the longest name that begins at each token.
fn Index.find_in(self, note: Str) -> List<Span> {
  tokens = tokens_of(note, @reading)
  keys = keys_of(note, tokens, @reading)
  var found = List<Span>()
  for at, token in tokens {
    size = @longest_name(keys[at..]) else continue
    found.push(Span { start: token.start, end: tokens[at + size - 1].end })
  }

  found
}

// How many tokens are in the longest name that these begin with.
fn Index.longest_name(self, token_keys: [Text]) -> Size? {
  var prefix = "", longest: Size? = none
  for at, key in token_keys {
    prefix.add(key)
    nearest = @keys.get(@keys.partition_point(name => name < prefix)) else break
    if prefix.is_empty() or not nearest.starts_with(prefix) { break }
    if nearest == prefix { longest = at + 1 }
  }

  longest
}

type CharKind =
  | letter
  | digit
  | single     // It's a token by itself.
  | separator  // It ends a run, and is in no token.
  | invisible  // It doesn't even end a run.

// Only scripts with capitals have runs of letters, since many others put no spaces between words.
fn kind_of(char: Char, reading: Reading) -> CharKind {
  if reading is :as_written {
    if unicode.is_lower(char) or unicode.is_upper(char) { return :letter }
    return if char.is_digit() { :digit } else { :single }
  }

  if unicode.is_default_ignorable(char) and char != zero_width_space { return :invisible }
  match unicode.category(char) {
    :uppercase_letter | :lowercase_letter | :titlecase_letter | :letter_number => :letter
    :decimal_number => :digit
    :other_letter => :single
    else => :separator
  }
}

// Splits text into runs of letters, runs of digits, and single characters. A name has to match
// whole tokens, so that Award isn't found in "seaward".
fn tokens_of(text: Str, reading: Reading) -> List<Span> {
  var tokens = List<Span>(), previous = CharKind.separator, end = 0
  for grapheme in unicode.graphemes(text) {
    end += grapheme.size
    kind = kind_of(grapheme.chars.first() else panic("a grapheme is never empty"), reading)
    match kind {
      :letter | :digit if kind == previous => tokens[tokens.size - 1].end = end
      :letter | :digit | :single => tokens.push(Span { start: end - grapheme.size, end })
      :separator => {}
      :invisible => continue
    }

    previous = kind
  }

  tokens
}

// A space ends each run's key, so that 4-17 isn't found in "417".
fn keys_of(text: Str, tokens: [Span], reading: Reading) -> List<Text> {
  ending = if reading is :by_runs { " " } else { "" }
  tokens.map(token => key_of(text[token.start..token.end]) + ending)
}

// Capitals make no difference, and neither do characters that she couldn't see.
fn key_of(text: Str) -> Text {
  if text.is_ascii() { return text.lower_ascii() }
  var visible = ""
  for char in text.chars {
    if not unicode.is_default_ignorable(char) { visible.push_char(char) }
  }

  unicode.name_key(visible)
}
