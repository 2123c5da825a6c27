// What the coach enters about each lifter, and how it's read from a CSV file.
import csv
import format { Flat }
import unicode

// The ranges are wide enough for any person, and catch a length in meters or millimeters.
pub type Length = F64 where 5.0 <= it <= 200.0, "must be 5 to 200 cm"
pub type BodyWeight = F64 where 1.0 <= it <= 1000.0, "must be 1 to 1000 kg"
pub type BarWeight = F64 where 0.0 <= it <= 1000.0, "must be 0 to 1000 kg"

pub type Degrees = Decimal(2)
pub type AnkleRange = Degrees where 0 <= it <= 90, "must be 0 to 90 degrees"
pub type HingeRange = Degrees where 0 <= it <= 180, "must be 0 to 180 degrees"

pub type Name = Text where is_name(it), "must be one line, and not blank"

fn is_name(text: Str) -> Bool {
  not unicode.trim(text).is_empty() and not text.chars.any(c => c.is_unsafe_to_print())
}

pub type BarPosition = high | low | front

// Lengths run from joint to joint, and each bend is measured from standing straight.
pub data Lifter {
  name: Name,
  shin_cm: Length,
  thigh_cm: Length,
  torso_cm: Length,
  foot_cm: Length,
  body_kg: BodyWeight,
  bar_kg: BarWeight,
  ankle_deg: AnkleRange,
  knee_deg: HingeRange,
  hip_deg: HingeRange,
  bar_position: BarPosition = :high,
}

// A blank cell doesn't take a field's default, so the setup is read beside the rest.
data Row { lifter: Flat<Lifter>, bar_position: BarPosition? }

Row is csv.Csv
Lifter is csv.Csv { skip bar_position }

fn Row.with_setup(self) -> Lifter {
  Lifter { ..@lifter.value, bar_position: @bar_position else :high }
}

pub data NoLifters {}

pub NoLifters is Shown {
  fn text(self) -> LogLine { "there are no lifters: add a row for each below the header" }
}

pub fn read_lifters(text: Str) -> List<Lifter> {
  claim if succeeds { result.size > 0 }

  options = csv.RecordOptions { allow_missing: ["bar_position"], trim_cells: true }
  rows = csv.decode<Row>(text, ',', options)
  if rows.is_empty() { fail NoLifters {} }
  rows.map(row => row.with_setup())
}
