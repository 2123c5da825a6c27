// Reads the CSV file of lifters.
import csv
import format { Flat }
import unicode
import ./lifter {
  AnkleRange, BarPosition, BarWeight, BodyWeight, Entry, HeelHeight, HingeRange, Length, Lifter,
  Tempo,
}
import ./name { Name, padding }

// The ignored columns are given by their headings, once each and in the file's order.
pub data Team { entries: List<Entry>, ignored_columns: List<Text> }

// The columns that every row has to fill.
data Measurements {
  name: Name,
  shin_cm: Length,
  thigh_cm: Length,
  torso_cm: Length,
  foot_cm: Length,
  body_kg: BodyWeight,
  bar_kg: BarWeight,
  ankle_deg: AnkleRange,
  knee_deg: HingeRange,
  hip_deg: HingeRange,
}

// The columns that may be missing or blank. A blank cell doesn't take a field's default, which is
// why a row isn't read straight into a Lifter.
data Setup { heel_mm: HeelHeight?, bar_position: BarPosition?, down_s: Tempo? }

// These are read in order, so a row with a fault in each is refused for the one in its setup.
data Row { setup: Flat<Setup>, measurements: Flat<Measurements> }

Measurements is csv.Csv
Setup is csv.Csv
Row is csv.Csv

fn Measurements.with_default_setup(self) -> Entry {
  lifter = Lifter {
    name: @name,
    shin_cm: @shin_cm,
    thigh_cm: @thigh_cm,
    torso_cm: @torso_cm,
    foot_cm: @foot_cm,
    body_kg: @body_kg,
    bar_kg: @bar_kg,
    ankle_deg: @ankle_deg,
    knee_deg: @knee_deg,
    hip_deg: @hip_deg,
  }

  Entry { lifter }
}

fn Row.entry(self) -> Entry {
  setup = @setup.value
  var entry = @measurements.value.with_default_setup()
  if setup.bar_position is some(position) { entry.lifter.bar_position = position }
  if setup.heel_mm is some(heel_mm) {
    entry.lifter = entry.lifter.with_footing(heel_mm, entry.lifter.ankle_deg)
  }

  if setup.down_s is some(down_s) { entry.down_s = down_s }
  entry
}

// The headings are as they're written, with any padding.
data Header { headings: List<Text>, line: Size }

fn header_of(text: Str) -> Header {
  var reader = csv.reader(text, ',')
  if not reader.next() { return Header { headings: [], line: 1 } }
  Header { headings: reader.row, line: reader.line }
}

fn is_known(heading: Str) -> Bool { csv.column_names<Row>().has(heading.trim_chars(padding)) }

// A known column may not repeat, and that's caught in two places, each with its own message. The
// library has to allow repeats for the sake of unknown columns, so an exact repeat is caught here.
// One that's padded differently gets past this, and the library then says that it "appears twice".
fn Header.has_exact_repeat(self) -> Bool {
  known = @headings.filter(heading => is_known(heading))
  Set.of(known).size < known.size
}

// A blank heading has nothing to be named by.
fn Header.ignored_columns(self) -> List<Text> {
  unknown =
    @headings.filter(heading => not is_known(heading) and not unicode.trim(heading).is_empty())
  Set.of(unknown.map(heading => "{heading.trim_chars(padding)}")).keys()
}

fn rows_of(text: Str) -> List<Row> {
  layout = csv.Options {
    header_rules: csv.HeaderRules { duplicate_names: :first },
    max_row_bytes: text.size,  // A row may be of any length.
  }

  optional = csv.column_names<Setup>()
  records = csv.RecordOptions { allow_missing: optional.map(name => name[..]), trim_cells: true }
  csv.decode_with<Row>(text, layout, records: records)
}

pub data NoLifters {}

pub NoLifters is Shown {
  fn text(self) -> LogLine { "there are no lifters: add a row for each below the header" }
}

pub fn read_team(text: Str) -> Team {
  claim if succeeds { result.entries.size > 0 }

  header = header_of(text)
  if header.has_exact_repeat() {
    fail csv.ParseError { line: header.line, kind: :duplicate_column }
  }

  rows = rows_of(text)
  if rows.is_empty() { fail NoLifters {} }
  Team { entries: rows.map(row => row.entry()), ignored_columns: header.ignored_columns() }
}
