// Lifters for the tests, and a plain model of their balance.
import ./body { Pose }
import ./lifter { BarPosition, Degrees, HeelHeight, Lifter }

// The columns that every file needs.
pub const header =
  "name,shin_cm,thigh_cm,torso_cm,foot_cm,body_kg,bar_kg,ankle_deg,knee_deg,hip_deg"

pub const average = Lifter {
  name: "Avery",
  shin_cm: 40.0,
  thigh_cm: 44.0,
  torso_cm: 50.0,
  foot_cm: 24.0,
  body_kg: 80.0,
  bar_kg: 100.0,
  ankle_deg: 40,
  knee_deg: 145,
  hip_deg: 135,
}

// Returns the wedge's tilt, in hundredths of a degree.
pub fn model_tilt(lifter: Lifter) -> Int {
  rise = F64(lifter.heel_mm) / 10.0
  run = (lifter.foot_cm * lifter.foot_cm - rise * rise).sqrt()
  (rise.atan2(run).to_degrees() * 100.0).round().to_int() else panic("it's an angle")
}

// Returns how far the weight is ahead of the middle of the foot, in centimeters. It calls nothing
// of the program's, and works the other way round: by how much weight each bone carries sideways.
pub fn model_offset(lifter: Lifter, pose: Pose) -> F64 {
  shin = (F64(pose.shin) / 100.0).to_radians()
  thigh = (F64(pose.thigh) / 100.0).to_radians()
  back = (F64(pose.back) / 100.0).to_radians()
  (body, bar) = (lifter.body_kg, lifter.bar_kg)
  bar_height = if lifter.bar_position is :low { 0.85 } else { 1.0 }
  bar_ahead = if lifter.bar_position is :front { 0.1 } else { -0.1 }
  tilt = (F64(model_tilt(lifter)) / 100.0).to_radians()
  moment = (0.28 * tilt.sin() - 0.25 * tilt.cos()) * lifter.foot_cm * (0.971 * body + bar)
    + lifter.shin_cm * shin.sin() * ((0.878 + 0.093 * 0.567) * body + bar)
    - lifter.thigh_cm * thigh.sin() * ((0.678 + 0.2 * 0.567) * body + bar)
    + lifter.torso_cm * back.sin() * ((0.497 * 0.5 + 0.1 * 0.8 + 0.081 * 1.3) * body)
    + lifter.torso_cm * (back.sin() * bar_height + back.cos() * bar_ahead) * bar
  moment / (body + bar)
}

// Returns the torques at the hip and the knee in newton meters, worked out in the same way.
pub fn model_torques(lifter: Lifter, pose: Pose) -> (F64, F64) {
  thigh = (F64(pose.thigh) / 100.0).to_radians()
  back = (F64(pose.back) / 100.0).to_radians()
  (body, bar) = (lifter.body_kg, lifter.bar_kg)
  bar_height = if lifter.bar_position is :low { 0.85 } else { 1.0 }
  bar_ahead = if lifter.bar_position is :front { 0.1 } else { -0.1 }
  by_back = lifter.torso_cm * back.sin() * ((0.497 * 0.5 + 0.1 * 0.8 + 0.081 * 1.3) * body)
    + lifter.torso_cm * (back.sin() * bar_height + back.cos() * bar_ahead) * bar
  by_thigh = lifter.thigh_cm * thigh.sin() * ((0.678 + 0.2 * 0.567) * body + bar)
  (by_back * 0.0980665, (by_thigh - by_back) * 0.0980665)
}

// Returns how far the hip is above the ankle, in centimeters.
pub fn model_hip_height(lifter: Lifter, pose: Pose) -> F64 {
  lifter.shin_cm * (F64(pose.shin) / 100.0).to_radians().cos()
    + lifter.thigh_cm * (F64(pose.thigh) / 100.0).to_radians().cos()
}

// Tries the shin and the back at every whole degree that the limits allow, and at the limits
// themselves. The weight moves smoothly, so if it can be on each side, it can be balanced.
pub fn model_can_balance(lifter: Lifter, thigh: Int) -> Bool {
  low = max(0, -thigh)
  shin_high = min(lifter.ankle_deg.units + model_tilt(lifter), lifter.knee_deg.units - thigh)
  back_cap = if lifter.bar_position is :front { 4500 } else { 9000 }
  back_high = min(back_cap, lifter.hip_deg.units - thigh)
  if shin_high < low or back_high < low { return false }

  var reaches_forward = false, reaches_back = false
  for shin in low..shin_high + 100 by 100 {
    for back in low..back_high + 100 by 100 {
      pose = Pose { shin: min(shin, shin_high), thigh, back: min(back, back_high) }
      offset = model_offset(lifter, pose)
      if offset >= -0.2 { reaches_forward = true }
      if offset <= 0.2 { reaches_back = true }
    }
  }

  reaches_forward and reaches_back
}

// Generated Lifters are mostly absurd, which is worth trying too. These are shaped like people.
pub data Person {
  shin: Limb,
  thigh: Limb,
  torso: Limb,
  bar: Plates,
  ankle: Ankle,
  knee: Hinge,
  hip: Hinge,
  heel_mm: HeelHeight,
  bar_position: BarPosition,
}

pub type Limb = Int where 30 <= it <= 60
pub type Plates = Int where 0 <= it <= 300
pub type Ankle = Int where 10 <= it <= 55
pub type Hinge = Int where 70 <= it <= 160

pub fn Person.lifter(self) -> Lifter {
  Lifter {
    ..average,
    shin_cm: F64(@shin),
    thigh_cm: F64(@thigh),
    torso_cm: F64(@torso),
    bar_kg: F64(@bar),
    ankle_deg: Degrees.units(@ankle * 100),
    knee_deg: Degrees.units(@knee * 100),
    hip_deg: Degrees.units(@hip * 100),
    heel_mm: @heel_mm,
    bar_position: @bar_position,
  }
}

// A heavy front bar on a high wedge can put the weight too far forward even when they stand
// upright.
pub fn Person.is_top_heavy(self) -> Bool {
  model_offset(@lifter(), Pose { shin: 0, thigh: 0, back: 0 }) > 0.2
}
