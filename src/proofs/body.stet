// Lemmas about where a pose puts the joints and the weight.
part of body

const right_angle = 90 * degree
const half_turn = 180 * degree

// All that the proofs use of the sine and the cosine, at one angle and the next.
fn is_well_behaved(angle: Angle) -> Bool {
  (here, next) = (leaning(angle), leaning(angle + 1))
  is_bounded = here.x.abs() <= 1.0 and here.y.abs() <= 1.0
  points_up = angle.abs() > right_angle or here.y >= 0.0
  points_back = angle > 0 or here.x <= 0.0
  is_smooth = (next.x - here.x).abs() <= 0.000175 and (next.y - here.y).abs() <= 0.000175
  tips_forward = not (0 <= angle < right_angle) or (next.x - here.x >= 1e-8 and next.y <= here.y)
  is_bounded and points_up and points_back and is_smooth and tips_forward
}

// The prover can't follow `sin` or `cos`. But angles are whole, so the compiler tries every one of
// them when it makes this constant, and refuses the program if one fails.
type Tried { widest: Angle }
  where 0 <= widest <= half_turn and every angle in -widest..=widest { is_well_behaved(angle) }

// As a literal, it would take more steps than the compiler allows.
fn try_angles(widest: Angle) -> Tried { Tried { widest } }

const all_angles = try_angles(half_turn)

proof fn leaning_is_well_behaved(angle: Angle) {
  require angle.abs() <= half_turn
  claim is_well_behaved(angle)

  spec tried = all_angles
  prove tried.widest == half_turn
}

pub proof fn hip_is_up_until_parallel(lifter: Lifter, pose: Pose) {
  require pose.shin.abs() <= right_angle, pose.thigh.abs() <= right_angle
  claim skeleton(lifter, pose).hip.y >= skeleton(lifter, pose).ankle.y

  leaning_is_well_behaved(pose.shin)
  leaning_is_well_behaved(-pose.thigh)
}
