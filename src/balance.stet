// Solves for the balanced pose at one depth.
part proofs/balance

import ./body { Angle, Pose, degree, weight_offset }
import ./joints { Joint, has_run_out, is_parallel_unless_held, is_within_limits }
import ./lifter { Lifter }

// Keep this above the 0.105 cm that the weight can move when each of the longest bones turns by one
// unit of Angle. Then no balanced pose falls between two steps, and a lifter who's about to tip
// over backward has used all of their lean first.
const tolerance_cm = 0.2

// Nobody squats with the shoulders below the hips, where the bar would roll off.
const flat_back = 90 * degree

// A front bar would roll off much sooner.
fn most_back_lean(lifter: Lifter) -> Angle {
  if lifter.bar_position is :front { 45 * degree } else { flat_back }
}

pub fn is_balanced(lifter: Lifter, pose: Pose) -> Bool {
  // The weight is within 2 mm of the middle of the foot.
  claim result == (-0.2 <= weight_offset(lifter, pose) <= 0.2)

  weight_offset(lifter, pose).abs() <= tolerance_cm
}

// Returns the last number in `low..=high` that passes, or `low` if none does. Those that pass have
// to come first.
pub fn last_passing(low: Angle, high: Angle, passes: fn(Angle) -> Bool) -> Angle {
  require 0 <= low <= high
  claim low <= result <= high
  claim result == low or passes(result)
  claim result == high or not passes(result + 1)

  var best = low, bound = high
  while best < bound {
    middle = bound - (bound - best) / 2
    if passes(middle) { best = middle } else { bound = middle - 1 }
  }

  best
}

// A shin that may lean this far is held by nothing but the joints.
pub const flat_shin = 90 * degree

// Returns the pose with the shin and the back each leaning as far as it may.
fn most_lean(lifter: Lifter, thigh: Angle, most_shin: Angle) -> Pose {
  Pose {
    shin: min(most_shin, min(Joint.ankle.room(lifter, thigh), Joint.knee.room(lifter, thigh))),
    thigh,
    back: min(most_back_lean(lifter), Joint.hip.room(lifter, thigh)),
  }
}

// The shin and the back lean together. Once one of them is held, the other goes on alone.
fn leaning_pose(most: Pose, lean: Angle) -> Pose {
  Pose { shin: min(lean, most.shin), thigh: most.thigh, back: min(lean, most.back) }
}

// No pose with the thigh at this angle is both within the limits and balanced.
pub spec fn cannot_balance(lifter: Lifter, thigh: Angle) -> Bool {
  every pose: Pose {
    if pose.thigh == thigh and is_within_limits(lifter, pose) { not is_balanced(lifter, pose) }
  }
}

// The same, of the poses whose shin leans no more than this.
pub spec fn cannot_balance_held(lifter: Lifter, thigh: Angle, most_shin: Angle) -> Bool {
  every pose: Pose {
    if pose.thigh == thigh and pose.shin <= most_shin and is_within_limits(lifter, pose) {
      not is_balanced(lifter, pose)
    }
  }
}

// The ways that a depth can have no balanced pose: a joint doesn't bend that far, the weight is
// ahead even with the least lean, or it's behind even with the most.
spec fn is_out_of_reach(lifter: Lifter, thigh: Angle, most_shin: Angle) -> Bool {
  most = most_lean(lifter, thigh, most_shin)
  not has_room(most)
    or weight_offset(lifter, leaning_pose(most, max(0, -thigh))) > 0.2
    or weight_offset(lifter, most) < -0.2
}

// Returns a balanced pose with the thigh at this angle, or none if the limits leave no such pose.
// `most_shin` is for something other than a joint that holds the shin.
pub fn balanced_pose(lifter: Lifter, thigh: Angle, most_shin: Angle = flat_shin) -> Pose? {
  require -360 * degree <= thigh <= 360 * degree
  claim never panics
  claim terminates
  claim if result is some(pose) {
    pose.thigh == thigh and is_within_limits(lifter, pose) and is_balanced(lifter, pose)
  }

  claim if result is some(pose) {
    pose.shin <= most_shin
      and (is_parallel_unless_held(lifter, pose) or most_shin == pose.shin < pose.back)
  }

  claim if result is none {
    cannot_balance_held(lifter, thigh, most_shin) and is_out_of_reach(lifter, thigh, most_shin)
  }

  // Lean is only held back from someone who'd be too far forward with all of it.
  claim if result is some(pose) and pose != most_lean(lifter, thigh, most_shin) {
    weight_offset(lifter, most_lean(lifter, thigh, most_shin)) > 0.0
  }

  // Someone who stands straight leans a little from the ankles, so the thigh starts out negative.
  // With any less lean than that, the knee and the hip would bend backward.
  least_lean = max(0, -thigh)
  most = most_lean(lifter, thigh, most_shin)
  if min(most.shin, most.back) < least_lean { return none }

  // More lean never moves the weight backward, so this search covers the whole range of balance.
  lean = last_passing(least_lean, flat_back, tried => {
    weight_offset(lifter, leaning_pose(most, tried)) <= 0.0
  })

  pose = leaning_pose(most, lean)
  proof search_misses_nothing(lifter, thigh, most_shin, lean)
  if is_balanced(lifter, pose) { pose } else { none }
}
