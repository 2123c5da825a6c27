// Lemmas about where a pose puts the joints and the weight.
part of body

const right_angle = 90 * degree
const half_turn = 180 * degree

// All that the proofs use of the sine and the cosine, at one angle and the next.
fn is_well_behaved(angle: Angle) -> Bool {
  (here, next) = (leaning(angle), leaning(angle + 1))
  is_bounded = here.x.abs() <= 1.0 and here.y.abs() <= 1.0
  points_up = angle.abs() > right_angle or here.y >= 0.0
  points_back = not (-half_turn < angle < 0) or here.x <= -1e-8
  tilts_little = not (0 <= angle <= 20 * degree) or 0.0 <= here.x <= 0.35
  is_smooth = (next.x - here.x).abs() <= 0.000175 and (next.y - here.y).abs() <= 0.000175
  tips_forward = not (0 <= angle < right_angle) or (next.x - here.x >= 1e-8 and next.y <= here.y)
  gains_more_than_it_drops = not (0 <= angle < 45 * degree) or here.x + here.y <= next.x + next.y
  is_bounded
    and points_up
    and points_back
    and tilts_little
    and is_smooth
    and tips_forward
    and gains_more_than_it_drops
}

// The prover can't follow `sin` or `cos`. But angles are whole, so the compiler tries every one of
// them when it makes this constant, and refuses the program if one fails.
type Tried { widest: Angle }
  where 0 <= widest <= half_turn and every angle in -widest..=widest { is_well_behaved(angle) }

// As a literal, it would take more steps than the compiler allows.
fn try_angles(widest: Angle) -> Tried { Tried { widest } }

const all_angles = try_angles(half_turn)

proof fn leaning_is_well_behaved(angle: Angle) {
  require angle.abs() <= half_turn
  claim is_well_behaved(angle)

  spec tried = all_angles
  prove tried.widest == half_turn
}

pub proof fn hip_is_up_until_parallel(lifter: Lifter, pose: Pose) {
  require pose.shin.abs() <= right_angle, pose.thigh.abs() <= right_angle
  claim skeleton(lifter, pose).hip.y >= skeleton(lifter, pose).ankle.y

  leaning_is_well_behaved(lifter.tilt())
  leaning_is_well_behaved(pose.shin)
  leaning_is_well_behaved(-pose.thigh)
  heights_add_up(
    lifter,
    skeleton(lifter, pose).ankle.y,
    leaning(pose.shin).y,
    leaning(-pose.thigh).y,
  )
}

// `shin` and `thigh` are cosines.
proof fn heights_add_up(lifter: Lifter, ankle: F64, shin: F64, thigh: F64) {
  require ankle.abs() <= 210.0, 0.0 <= shin <= 1.0, 0.0 <= thigh <= 1.0
  claim ankle + shin * lifter.shin_cm + thigh * lifter.thigh_cm >= ankle
}

// With the thigh at one angle, leaning the shin further never lifts the hip.
pub proof fn lean_lowers_hip(lifter: Lifter, less: Pose, more: Pose) {
  require 0 <= less.shin <= more.shin <= right_angle
  require less.thigh == more.thigh, less.thigh.abs() <= half_turn
  claim skeleton(lifter, more).hip.y <= skeleton(lifter, less).hip.y

  leaning_is_well_behaved(lifter.tilt())
  leaning_is_well_behaved(less.shin)
  leaning_is_well_behaved(more.shin)
  leaning_is_well_behaved(-less.thigh)
  if less.shin < more.shin { bone_tips_forward(less.shin, more.shin) }
  heights_keep_order(
    lifter,
    skeleton(lifter, less).ankle.y,
    leaning(more.shin).y,
    leaning(less.shin).y,
    leaning(-less.thigh).y,
  )
}

// Each rounding keeps the order of two numbers. `low`, `high` and `thigh` are cosines.
proof fn heights_keep_order(lifter: Lifter, ankle: F64, low: F64, high: F64, thigh: F64) {
  require -1.0 <= low <= high <= 1.0, thigh.abs() <= 1.0, ankle.abs() <= 210.0
  claim ankle + low * lifter.shin_cm + thigh * lifter.thigh_cm
    <= ankle + high * lifter.shin_cm + thigh * lifter.thigh_cm
}
