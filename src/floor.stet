// Keeps the hip from sinking below the ankle, which is where a lifter sits on the floor.
part proofs/floor

import ./balance { balanced_pose, flat_shin, is_balanced, last_passing }
import ./body { Angle, Pose, degree, skeleton }
import ./joints { Joint, is_parallel_unless_held, is_within_limits }
import ./lifter { Lifter }

pub fn is_through_floor(lifter: Lifter, pose: Pose) -> Bool {
  bones = skeleton(lifter, pose)
  bones.hip.y < bones.ankle.y
}

// Returns a balanced pose with the thigh at this angle, or none if the limits and the floor leave
// no such pose. `most_shin` is as for `balanced_pose`.
pub fn pose_above_floor(lifter: Lifter, thigh: Angle, most_shin: Angle = flat_shin) -> Pose? {
  require -360 * degree <= thigh <= 360 * degree, 0 <= most_shin <= flat_shin
  claim never panics
  claim terminates
  claim if result is some(pose) {
    pose.thigh == thigh and is_fit_for_floor(lifter, pose, most_shin)
  }

  claim if result is none and most_shin == flat_shin { is_too_deep(lifter, thigh) }

  upright = Pose { shin: 0, thigh, back: 0 }
  proof more_lean_is_through_too(lifter, upright)
  if is_through_floor(lifter, upright) { return none }

  // Leaning the shin lowers the hip, so the floor holds the shin just as a stiffer ankle would.
  room =
    last_passing(0, most_shin, shin => { not is_through_floor(lifter, Pose { ..upright, shin }) })

  proof more_lean_is_through_too(lifter, Pose { ..upright, shin: room + 1 })
  pose = try balanced_pose(lifter, thigh, room)
  proof body.lean_lowers_hip(lifter, pose, Pose { ..upright, shin: room })
  pose
}

// Along the floor the thigh only gets steeper as the knee opens again, so the hip would land early
// and slide. With the knee never bent more than at the bottom, it lands last.
pub fn landing_last(lifter: Lifter, pose: Pose, bottom: Pose) -> Pose {
  proved require is_fit_for_floor(lifter, pose, flat_shin) and is_within_limits(lifter, bottom)
  proved require pose.thigh <= bottom.thigh
  claim never panics
  claim terminates
  claim result.thigh == pose.thigh
  claim is_fit_for_floor(lifter, result, bottom.shin + bottom.thigh - pose.thigh)
  claim if pose == bottom { result == bottom }

  most_bend = Joint.knee.bend(lifter, bottom)
  if Joint.knee.bend(lifter, pose) <= most_bend { return pose }

  // That there's always such a pose is only tested. Without one, the hip would just land early.
  pose_above_floor(lifter, pose.thigh, most_bend - pose.thigh) else pose
}

// The rest is for claims.

pub spec fn is_hip_below_ankle(lifter: Lifter, pose: Pose) -> Bool {
  skeleton(lifter, pose).hip.y < skeleton(lifter, pose).ankle.y
}

// With the shin leaning a step further, the hip would be below the ankle.
pub spec fn is_held_by_floor(lifter: Lifter, pose: Pose) -> Bool {
  0 <= pose.shin < 90 * degree and is_hip_below_ankle(lifter, Pose { ..pose, shin: pose.shin + 1 })
}

// A pose on the way to the floor is like any other, but the floor or `most_shin` may hold its shin.
pub spec fn is_fit_for_floor(lifter: Lifter, pose: Pose, most_shin: Angle) -> Bool {
  is_within_limits(lifter, pose)
    and is_balanced(lifter, pose)
    and not is_hip_below_ankle(lifter, pose)
    and (is_parallel_unless_held(lifter, pose)
      or (pose.shin < pose.back and (is_held_by_floor(lifter, pose) or pose.shin == most_shin)))
}

// No pose with the thigh at this angle is within the limits, above the floor and balanced.
pub spec fn is_too_deep(lifter: Lifter, thigh: Angle) -> Bool {
  every pose: Pose {
    if pose.thigh == thigh and is_within_limits(lifter, pose) and is_balanced(lifter, pose) {
      is_hip_below_ankle(lifter, pose)
    }
  }
}
