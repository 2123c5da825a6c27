import ./samples { average, model_offset }

type AnyAngle = Int where -180 * degree <= it <= 180 * degree

fn is_at(point: Point, x: F64, y: F64) -> Bool { (point - vec2(x, y)).length() < 1e-9 }

test "the parts add up to the whole body" {
  expect Part.all.sum(part => part.share).is_near(1.0, 1e-12)
}

test "each joint is in its place when a lifter sits as if on a chair" {
  bones = skeleton(average, Pose { shin: 0, thigh: 90 * degree, back: 0 })
  expect is_at(bones.ankle, -6.0, 6.72)
  expect is_at(bones.knee, -6.0, 46.72)
  expect is_at(bones.hip, -50.0, 46.72)
  expect is_at(bones.shoulder, -50.0, 96.72)
  expect is_at(bones.bar, -55.0, 96.72)
}

test "the bar lies on top of a flat back" {
  expect is_at(skeleton(average, Pose { shin: 0, thigh: 0, back: 90 * degree }).bar, 44.0, 95.72)
}

test "a low bar is further down the back, and a front bar is square to it" {
  (low, front) =
    (Lifter { ..average, bar_position: :low }, Lifter { ..average, bar_position: :front })
  upright = Pose { shin: 0, thigh: 0, back: 0 }
  expect is_at(skeleton(low, upright).bar, -11.0, 133.22)
  expect is_at(skeleton(front, upright).bar, -1.0, 140.72)

  flat = Pose { ..upright, back: 90 * degree }
  expect is_at(skeleton(low, flat).bar, 36.5, 95.72)
  expect is_at(skeleton(front, flat).bar, 44.0, 85.72)
}

// The sole of 24 cm rises 4.8 cm, so its tilt has a sine of 0.2 and a cosine of 0.98.
test "a wedge tips the foot and its ankle as one piece" {
  lifter = Lifter { ..average, heel_mm: 48 }
  expect lifter.tilt() == 1154

  bones = skeleton(lifter, Pose { shin: 0, thigh: 0, back: 0 })
  for (point, x, y) in [
    (bones.heel, -11.758, 4.8),
    (bones.toe, 11.758, 0.0),
    (bones.ankle, -4.535, 10.184),
  ] {
    expect (point - vec2(x, y)).length() < 0.002
  }
}

test "bones keep their length, and the foot stays put" (
  lifter: Lifter,
  shin: AnyAngle,
  thigh: AnyAngle,
  back: AnyAngle,
) {
  bones = skeleton(lifter, Pose { shin, thigh, back })
  expect (bones.knee - bones.ankle).length().is_near(lifter.shin_cm, 1e-9)
  expect (bones.hip - bones.knee).length().is_near(lifter.thigh_cm, 1e-9)
  expect (bones.shoulder - bones.hip).length().is_near(lifter.torso_cm, 1e-9)
  expect bones.ankle == skeleton(lifter, Pose { shin: 0, thigh: 0, back: 0 }).ankle
}

test "the center of weight matches the plain model" (
  lifter: Lifter,
  shin: AnyAngle,
  thigh: AnyAngle,
  back: AnyAngle,
) {
  pose = Pose { shin, thigh, back }
  expect weight_offset(lifter, pose).is_near(model_offset(lifter, pose), 1e-9)
}

// The trunk, arms and head weigh 54.24 kg and the thighs 16 kg. The bar is 100 kg, 5 cm behind.
test "the leverage of sitting as if on a chair is as worked out by hand" {
  pose = Pose { shin: 0, thigh: 90 * degree, back: 0 }
  hip = hip_lever(average, pose)
  expect hip.arm_cm.is_near(-500.0 / 154.24, 1e-9)
  expect hip.torque_nm().is_near(-49.03, 0.01)

  knee = knee_lever(average, pose)
  expect knee.arm_cm.is_near((100.0 * 49.0 + 54.24 * 44.0 + 16.0 * 0.567 * 44.0) / 170.24, 1e-9)
  expect knee.torque_nm().is_near(753.71, 0.01)
}

test "the leverage of a flat back is as worked out by hand" {
  pose = Pose { shin: 0, thigh: 0, back: 90 * degree }
  kg_cm = 100.0 * 50.0 + 39.76 * 25.0 + 8.0 * 40.0 + 6.48 * 65.0
  expect hip_lever(average, pose).arm_cm.is_near(kg_cm / 154.24, 1e-9)
  expect hip_lever(average, pose).torque_nm().is_near(660.50, 0.01)
  expect knee_lever(average, pose).torque_nm().is_near(-660.50, 0.01)
}
