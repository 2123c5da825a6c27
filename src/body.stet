// A lifter seen from the side: where a pose puts each joint, and where it puts the weight.
//
// Points are in centimeters from the floor under the middle of the sole. The lifter faces toward
// positive x, and y is up.
part proofs/body, proofs/shift, proofs/weight

import vectors { Vec2, vec2 }
import ./lifter { BarPosition, Lifter }

pub type Point = Vec2<F64>

// An angle in hundredths of a degree. It's whole so that a joint's limit is kept exactly.
pub type Angle = Int

pub const degree = 100

pub fn in_degrees(angle: Angle) -> F64 { F64(angle) / F64(degree) }

// Each bone's angle from upright. The shin and the back lean forward and the thigh leans backward,
// so a thigh at 90 degrees is parallel to the floor. A pose has no lengths and nothing for the
// foot, so it can't stretch a bone or lift a heel.
pub data Pose { shin: Angle, thigh: Angle, back: Angle }

// Where the ankle is, in foot lengths along the sole from the back of the heel, and square to it.
const ankle_from_heel = 0.25
const ankle_height = 0.28

// Where the bar is carried, in torso lengths from the shoulder: ahead of the back, and up along it.
pub table bar_place(position: BarPosition) -> Point {
  :high  => vec2(-0.1, 0.0)
  :low   => vec2(-0.1, -0.15)
  :front => vec2(0.1, 0.0)
}

pub data Skeleton {
  heel: Point,
  toe: Point,
  ankle: Point,
  knee: Point,
  hip: Point,
  shoulder: Point,
  bar: Point,
}

// Returns a unit vector that leans this far forward of straight up.
fn leaning(angle: Angle) -> Point {
  if angle == 0 { return vec2(0.0, 1.0) }  // A flat foot asks for this in every pose.

  // The sine of π rounds to just over 0, which could tip a lifter who only just stands.
  if angle.abs() == 180 * degree { return vec2(0.0, -1.0) }

  radians = in_degrees(angle).to_radians()
  vec2(radians.sin(), radians.cos())
}

// The foot tips forward as one piece, with its toe on the floor. Returns a point of it that's this
// many foot lengths along the sole from its middle, and this many above the sole, toward `up`.
fn on_foot(lifter: Lifter, up: Point, along: F64, above: F64) -> Point {
  vec2(along * up.y + above * up.x, (0.5 - along) * up.x + above * up.y) * lifter.foot_cm
}

pub fn skeleton(lifter: Lifter, pose: Pose) -> Skeleton {
  up = leaning(lifter.tilt())
  (heel, toe) = (on_foot(lifter, up, -0.5, 0.0), on_foot(lifter, up, 0.5, 0.0))
  ankle = on_foot(lifter, up, ankle_from_heel - 0.5, ankle_height)
  knee = ankle + leaning(pose.shin) * lifter.shin_cm
  hip = knee + leaning(-pose.thigh) * lifter.thigh_cm
  spine = leaning(pose.back) * lifter.torso_cm
  shoulder = hip + spine
  place = bar_place(lifter.bar_position)
  bar = shoulder + vec2(spine.y, -spine.x) * place.x + spine * place.y
  Skeleton { heel, toe, ankle, knee, hip, shoulder, bar }
}

pub data Load { kg: F64, center: Point }

fn Load.plus(self, other: Load) -> Load {
  kg = @kg + other.kg
  Load { kg, center: (@center * @kg + other.center * other.kg) / kg }
}

// `share` is a part's fraction of the body's weight, after Dempster's table, with left and right
// together. `center` is how far along its bone that weight sits, from the end nearer the floor. The
// head and the arms, which hold the bar, ride on the torso.
table Part | share: F64 | center: F64 {
  feet     | 0.029      | 0.5
  shins    | 0.093      | 0.567
  thighs   | 0.2        | 0.567
  trunk    | 0.497      | 0.5
  arms     | 0.1        | 0.8
  head     | 0.081      | 1.3
}

fn Part.load(self, lifter: Lifter, low_end: Point, high_end: Point) -> Load {
  Load { kg: @share * lifter.body_kg, center: low_end.mix(high_end, @center) }
}

fn load_above_hip(lifter: Lifter, bones: Skeleton) -> Load {
  var load = Load { kg: lifter.bar_kg, center: bones.bar }
  for part in [Part.trunk, :arms, :head] {
    load = load.plus(part.load(lifter, bones.hip, bones.shoulder))
  }

  load
}

fn load_above_knee(lifter: Lifter, bones: Skeleton) -> Load {
  load_above_hip(lifter, bones).plus(Part.thighs.load(lifter, bones.knee, bones.hip))
}

fn whole_load(lifter: Lifter, bones: Skeleton) -> Load {
  shins = Part.shins.load(lifter, bones.ankle, bones.knee)
  feet = Part.feet.load(lifter, bones.heel, bones.toe)
  load_above_knee(lifter, bones).plus(shins).plus(feet)
}

// Returns the combined center of weight, of the body and the bar.
pub fn center_of_weight(lifter: Lifter, pose: Pose) -> Point {
  whole_load(lifter, skeleton(lifter, pose)).center
}

// Returns how far that center is ahead of the middle of the foot, in centimeters.
pub fn weight_offset(lifter: Lifter, pose: Pose) -> F64 {
  // It's right to within rounding.
  claim if is_within_half_turn(pose) {
    (result - plain_offset(lifter, sway_of(lifter, pose))).abs() <= 1e-9
  } by {
    offset_is_plain(lifter, pose)
  }

  center_of_weight(lifter, pose).x
}

pub spec fn is_within_half_turn(pose: Pose) -> Bool {
  pose.shin.abs() <= 180 * degree
    and pose.thigh.abs() <= 180 * degree
    and pose.back.abs() <= 180 * degree
}

// How far the foot and each bone carry what's above them forward, for each centimeter of their
// length, and how much of the bar's distance from the back is level.
spec data Sway { foot: F64, shin: F64, thigh: F64, back: F64, setback: F64 }

spec fn sway_of(lifter: Lifter, pose: Pose) -> Sway {
  (tilt, back) = (leaning(lifter.tilt()), leaning(pose.back))
  Sway {
    foot: -0.25 * tilt.y + 0.28 * tilt.x,
    shin: leaning(pose.shin).x,
    thigh: leaning(-pose.thigh).x,
    back: back.x,
    setback: back.y,
  }
}

// How far the bar is ahead of the hip, in torso lengths.
spec fn bar_sway(lifter: Lifter, sway: Sway) -> F64 {
  match lifter.bar_position {
    :high => sway.back - 0.1 * sway.setback
    :low => 0.85 * sway.back - 0.1 * sway.setback
    :front => sway.back + 0.1 * sway.setback
  }
}

// The same offset as one formula, by how much weight each bone carries. It's for claims.
spec fn plain_offset(lifter: Lifter, sway: Sway) -> F64 {
  (body, bar) = (lifter.body_kg, lifter.bar_kg)
  moment = lifter.foot_cm * sway.foot * (0.971 * body + bar)
    + lifter.shin_cm * sway.shin * ((0.878 + 0.093 * 0.567) * body + bar)
    + lifter.thigh_cm * sway.thigh * ((0.678 + 0.2 * 0.567) * body + bar)
    + lifter.torso_cm * sway.back * (0.497 * 0.5 + 0.1 * 0.8 + 0.081 * 1.3) * body
    + lifter.torso_cm * bar_sway(lifter, sway) * bar
  moment / (body + bar)
}

const gravity = 9.80665

// The level distance from a joint to the line of all the weight above it, and the torque that this
// gives both legs together. Both are positive when the weight works to fold the joint.
pub data Lever { joint: Point, load: Load, arm_cm: F64 }

pub fn Lever.torque_nm(self) -> F64 { @load.kg * gravity * @arm_cm / 100.0 }

pub fn hip_lever(lifter: Lifter, pose: Pose) -> Lever {
  bones = skeleton(lifter, pose)
  load = load_above_hip(lifter, bones)
  Lever { joint: bones.hip, load, arm_cm: load.center.x - bones.hip.x }
}

pub fn knee_lever(lifter: Lifter, pose: Pose) -> Lever {
  bones = skeleton(lifter, pose)
  load = load_above_knee(lifter, bones)
  Lever { joint: bones.knee, load, arm_cm: bones.knee.x - load.center.x }
}

// The joints whose leverage is shown, in that order. Each is a class in style.html.
pub type LeverJoint = hip | knee

pub fn LeverJoint.lever(self, lifter: Lifter, pose: Pose) -> Lever {
  match self {
    :hip => hip_lever(lifter, pose)
    :knee => knee_lever(lifter, pose)
  }
}
