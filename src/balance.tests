import ./samples { average, model_can_balance, model_offset }

type Thigh = Int where -90 * degree <= it <= 180 * degree

fn at_parallel(lifter: Lifter) -> Pose {
  balanced_pose(lifter, 90 * degree) else panic("this lifter can reach parallel")
}

test "with room to spare, the shins and the back are parallel" {
  pose = at_parallel(Lifter { ..average, ankle_deg: 50 })
  expect pose.shin == pose.back
}

test "the back covers for a stiff ankle, and the shin for a stiff hip" {
  free = at_parallel(Lifter { ..average, ankle_deg: 50 })
  stiff_ankle = at_parallel(Lifter { ..average, ankle_deg: 30, hip_deg: 160 })
  expect stiff_ankle.shin == 30 * degree and stiff_ankle.back > free.back

  stiff_hip = at_parallel(Lifter { ..average, ankle_deg: 55, hip_deg: 120 })
  expect stiff_hip.back == 30 * degree and stiff_hip.shin > free.shin
}

test "the back covers for a shin that something else holds, as for a stiff ankle" {
  supple = Lifter { ..average, ankle_deg: 50, hip_deg: 160 }
  held = balanced_pose(supple, 90 * degree, 30 * degree)
  expect held == at_parallel(Lifter { ..supple, ankle_deg: 30 })
}

test "under a front bar the back stops at 45 degrees, and the shin goes on alone" {
  leggy = Lifter { ..average, thigh_cm: 52.0, ankle_deg: 70, knee_deg: 170, hip_deg: 170 }
  expect at_parallel(Lifter { ..leggy, torso_cm: 36.0 }).back > 45 * degree
  front = at_parallel(Lifter { ..leggy, torso_cm: 36.0, bar_position: :front })
  expect front.back == 45 * degree and front.shin > 45 * degree
}

test "longer thighs need more lean" {
  supple = Lifter { ..average, ankle_deg: 60, knee_deg: 160, hip_deg: 160 }
  expect at_parallel(Lifter { ..supple, thigh_cm: 50.0 }).back > at_parallel(supple).back
}

test "with a stiff ankle and a stiff hip, there's no pose at parallel" {
  expect balanced_pose(Lifter { ..average, ankle_deg: 30, hip_deg: 120 }, 90 * degree) is none
}

test "a pose is found just when a search of all poses finds one" (lifter: Lifter, thigh: Thigh) {
  found = balanced_pose(lifter, thigh)
  expect (found is not none) == model_can_balance(lifter, thigh)
  if found is some(pose) { expect model_offset(lifter, pose).abs() <= 0.2 + 1e-9 }
}
