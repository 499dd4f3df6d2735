// The field file, which says what grows where, and the route that winds through it.
part field_proofs

import csv
import json { Json }
import sha256 { Sha256 }
import unicode
import ./blinding { Names }

// The number on a plot's stake.
pub type Stake = Int where it >= 0

// Rows and columns are counted from 1.
pub type Coordinate = Int where it >= 1

// A plot has no variety in it, so that the code for rating can't show one.
pub data Plot { row: Coordinate, column: Coordinate, stake: Stake }
Plot is Json

// `route` has the planted plots in walking order, `varieties` has what grows in each, and `notes`
// has what she wrote of each, which may be nothing. `empty_plots` has the others that have a stake.
pub type Field {
  pub readonly route: List<Plot>,
  varieties: List<Text>,
  notes: List<Text>,
  pub readonly empty_plots: List<Plot>,
} where route.size == varieties.size and route.size == notes.size
  // No plot is on the route twice, a stake names just one, and none is empty.
  claim @route.all_distinct(plot => (plot.row, plot.column))
  claim @route.all_distinct(plot => plot.stake)
  claim every name in @varieties { not name.is_empty() }

// These never quote the file, since any cell might hold a variety's name.
pub table Problem | message: LogLine {
  missing_heading | "the headings must include row, column, stake and variety"
  bad_row         | "the row must be a whole number, from 1 up"
  bad_column      | "the column must be a whole number, from 1 up"
  bad_stake       | "the stake must be a whole number, from 0 up"
  same_place      | "an earlier line has the same row and column"
  same_stake      | "an earlier line has the same stake"
  nothing_planted | "no plot has a variety"
}

pub data BadField { line: Size, problem: Problem }

data Planting { plot: Plot, variety: Text, note: Text }

// The field file's plots, in the order of its lines. `empty_plots` has only those with a stake.
data Listing { plantings: List<Planting>, empty_plots: List<Plot> }

// Whether she walks the last row toward lower columns. Each change of row turns her around.
spec fn ends_heading_back(route: [Plot]) -> Bool {
  if route.size < 2 { return false }
  last = route.size - 1
  ends_heading_back(route[..last]) != (route[last].row != route[last - 1].row)
}

// Each step goes on along the row in the way that she's heading, or else to a later row.
spec fn winds(route: [Plot]) -> Bool {
  if route.size < 2 { return true }
  last = route.size - 1
  (from, to) = (route[last - 1], route[last])
  winds(route[..last])
    and if from.row != to.row {
      from.row < to.row
    } else if ends_heading_back(route[..last]) {
      to.column < from.column
    } else {
      from.column < to.column
    }
}

pub fn Field.parse(text: Str) -> Field {
  // The route has each planted plot that was read, beside its own variety and note, and no other.
  claim if read_listing(text) returns Listing { plantings: listed, .. } {
    succeeds and result.route.size == listed.size and every planting in listed {
      any at in 0..listed.size {
        result.route[at] == planting.plot
          and result.variety(at) == planting.variety
          and result.notes[at] == planting.note
      }
    }
  }

  claim if succeeds { winds(result.route) }

  listing = read_listing(text)
  plantings = in_walking_order(listing.plantings)
  Field {
    route: plantings.map(planting => planting.plot),
    varieties: plantings.map(planting => planting.variety),
    notes: plantings.map(planting => planting.note),
    empty_plots: listing.empty_plots,
  }
}

fn read_listing(text: Str) -> Listing {
  claim if succeeds {
    result.plantings.all_distinct(planting => (planting.plot.row, planting.plot.column))
      and result.plantings.all_distinct(planting => planting.plot.stake)
      and result.plantings.all(planting => not planting.variety.is_empty())
  }

  var reader = read_headings(text, separator_of(text))
  var plantings = List<Planting>(), empty_plots = List<Plot>()
  var places = Set<(Int, Int)>(), stakes = Set<Int>()
  while reader.next() {
    invariant every planting in plantings {
      places.has((planting.plot.row, planting.plot.column)) and stakes.has(planting.plot.stake)
    }

    invariant plantings.all_distinct(planting => (planting.plot.row, planting.plot.column))

    if reader.row.all(text_in_cell => text_in_cell.is_blank()) { continue }
    line = reader.line
    row = coordinate(cell(reader, "row")) else fail BadField { line, problem: :bad_row }
    column = coordinate(cell(reader, "column")) else fail BadField { line, problem: :bad_column }
    if not places.add((row, column)) { fail BadField { line, problem: :same_place } }

    // An empty plot needn't have a stake, but if it has one, no other plot may share it.
    variety = cell(reader, "variety")
    if variety.is_empty() and cell(reader, "stake").is_empty() { continue }
    stake = parse_stake(cell(reader, "stake")) else fail BadField { line, problem: :bad_stake }
    if not stakes.add(stake) { fail BadField { line, problem: :same_stake } }
    plot = Plot { row, column, stake }
    if variety.is_empty() {
      empty_plots.push(plot)
    } else {
      note = single_spaced(reader.get("note") else "")  // The column is optional.
      plantings.push(Planting { plot, variety, note })
    }
  }

  if plantings.is_empty() { fail BadField { line: 1, problem: :nothing_planted } }
  Listing { plantings, empty_plots }
}

fn read_headings(text: Str, separator: csv.Separator) -> csv.Reader {
  var reader = csv.named_reader(text, separator)
  reader.rename_columns(name => name.trim().lower_ascii())
  if not ["row", "column", "stake", "variety"].all(name => reader.names.has(name)) {
    fail BadField { line: 1, problem: :missing_heading }
  }

  reader
}

const separators: List<csv.Separator> = [',', ';', '\t', '|']

// The headings decide, since a note of several lines can mislead a guess. If they fit no separator,
// the guess only chooses which mistake is reported.
fn separator_of(text: Str) -> csv.Separator {
  for separator in separators {
    _ = read_headings(text, separator) catch _ { continue }
    return separator
  }

  csv.guess_separator(text)
}

fn cell(reader: csv.Reader, heading: Str) -> Text {
  unicode.trim(reader.get(heading) else panic("the headings were checked"))
}

fn single_spaced(text: Str) -> Text { unicode.words(text).join(" ") }

fn coordinate(text: Str) -> Coordinate? { Coordinate.of(try text.to_int()) }

pub fn parse_stake(text: Str) -> Stake? { Stake.of(try text.to_int()) }

// She doesn't walk a row that has nothing planted, so it doesn't turn her around.
fn in_walking_order(plantings: [Planting]) -> List<Planting> {
  proved require plantings.all_distinct(planting => (planting.plot.row, planting.plot.column))

  claim is_permutation(result, plantings)
  claim winds(plots_of(result))

  by_place = plantings.sorted_by(planting => (planting.plot.row, planting.plot.column))
  var ordered = List<Planting>(), is_heading_back = false
  rows = by_place.chunks_by(planting => planting.plot.row)
  prove by_place.all_distinct(planting => (planting.plot.row, planting.plot.column))
  proof rows_are_in_order(by_place)
  for walked, row in rows {
    invariant is_permutation(ordered, rows[..walked].flat_map(each_row => each_row))
    invariant winds(plots_of(ordered))
    invariant (ordered.size == 0) == (walked == 0)
    invariant is_heading_back == (walked > 0 and not ends_heading_back(plots_of(ordered)))
    invariant walked == 0 or ordered[ordered.size - 1].plot.row == rows[walked - 1][0].plot.row

    prove is_one_row(row)
    prove walked == 0 or rows[walked - 1][0].plot.row < row[0].plot.row
    proof add_row(
      plots_of(ordered),
      plots_of(if is_heading_back { row.reversed() } else { row }),
      is_heading_back,
    )

    if is_heading_back { ordered.append(row.reversed()) } else { ordered.extend(row) }
    is_heading_back = not is_heading_back
  }

  ordered
}

// package.stet lets only the results call this.
pub fn Field.variety(self, plot: Size) -> Str {
  require plot < @route.size

  @varieties[plot]
}

// The note of each plot on the route, as she may see it while she's rating.
pub fn Field.blind_notes(self) -> List<Text> {
  claim result.size == @route.size
  claim every at, note in @notes {
    if note.is_empty() {
      result[at].is_empty()
    } else {
      result[at] == Names.new(@varieties).hide_in(note)
    }
  }

  // A field without notes needn't sort its names.
  if @notes.all(note => note.is_empty()) { return @notes }
  names = Names.new(@varieties)
  @notes.map(note => names.hide_in(note))
}

// Stands for what grows along a route. It's one hash of all the names, since a hash for each plot
// would show which plots share a variety.
pub type Fingerprint = [u8; 32]

// Records hold this, so a change to how it's worked out would have them all refused.
pub fn Field.fingerprint(self) -> Fingerprint {
  var hash = Sha256.new()
  for name in @varieties {
    key = unicode.name_key(name)
    hash.add("{key.size}:{key}")
  }

  hash.digest()
}
