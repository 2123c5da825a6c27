// What the coach enters about each lifter, and the wedge that they may stand on.
import ./name { Name }

// The ranges are wide enough for any person, and catch a length in meters or millimeters.
pub type Length = F64 where 5.0 <= it <= 200.0, "must be 5 to 200 cm"
pub type BodyWeight = F64 where 1.0 <= it <= 1000.0, "must be 1 to 1000 kg"
pub type BarWeight = F64 where 0.0 <= it <= 1000.0, "must be 0 to 1000 kg"

pub type Degrees = Decimal(2)
pub type AnkleRange = Degrees where 0 <= it <= 90, "must be 0 to 90 degrees"
pub type HingeRange = Degrees where 0 <= it <= 180, "must be 0 to 180 degrees"

pub type HeelHeight = Int where 0 <= it <= highest_heel_mm, "must be 0 to 50 mm"
pub const highest_heel_mm = 50

pub type BarPosition = high | low | front

// Lengths run from joint to joint, and each bend is measured from standing straight.
pub data Lifter {
  name: Name,
  shin_cm: Length,
  thigh_cm: Length,
  torso_cm: Length,
  foot_cm: Length,
  body_kg: BodyWeight,
  bar_kg: BarWeight,
  ankle_deg: AnkleRange,
  knee_deg: HingeRange,
  hip_deg: HingeRange,
  heel_mm: HeelHeight = 0,
  bar_position: BarPosition = :high,
} where wedge_tilt(heel_mm, foot_cm) is some(tilt) and tilt + ankle_deg.units <= 9000

// In hundredths of a degree, up to that of a heel a third as high as the foot is long.
pub type Tilt = Int where 0 <= it <= 1947

// Returns how far a wedge tips the foot forward, or none if it's over a third of the foot's length.
fn wedge_tilt(heel_mm: HeelHeight, foot_cm: Length) -> Tilt? {
  if heel_mm == 0 { return 0 }  // The solver asks for every pose that it tries.

  // Dividing last keeps a heel of exactly a third from rounding over it.
  if F64(3 * heel_mm) / 10.0 > foot_cm { return none }
  ((F64(heel_mm) / 10.0 / foot_cm).asin().to_degrees() * 100.0).round().to_int(0, 1947)
}

pub fn Lifter.tilt(self) -> Tilt {
  wedge_tilt(@heel_mm, @foot_cm) else panic("a lifter's heel fits their foot")
}

pub type BadHeel = too_high(name: Name) | too_steep(name: Name)

pub BadHeel is Shown {
  fn text(self) -> Text {
    match self {
      :too_high(name) => "{name} has a heel_mm of over a third of the foot's length"
      :too_steep(name) => "{name} has a heel_mm whose tilt plus ankle_deg is over 90 degrees"
    }
  }
}

// Returns the lifter with this heel and this range at the ankle, which have to suit each other.
pub fn Lifter.with_footing(self, heel_mm: HeelHeight, ankle_deg: AnkleRange) -> Lifter {
  tilt = wedge_tilt(heel_mm, @foot_cm) else fail BadHeel.too_high(@name)
  if tilt + ankle_deg.units > 9000 { fail BadHeel.too_steep(@name) }
  Lifter { ..self, heel_mm, ankle_deg }
}

// The whole seconds from standing to the bottom.
pub type Tempo = Int where 1 <= it <= 10, "must be 1 to 10 seconds"
pub const default_tempo = 2

// The tempo is kept out of Lifter, so that nothing which solves or measures a pose can read it.
pub data Entry { lifter: Lifter, down_s: Tempo = default_tempo }
