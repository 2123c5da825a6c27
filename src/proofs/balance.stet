// Why a search along one line of poses settles whether any pose at that depth is balanced.
part of balance

// Every joint leaves room for the least lean that keeps the knee and the hip from bending backward.
spec fn has_room(most: Pose) -> Bool { min(most.shin, most.back) >= max(0, -most.thigh) }

// The search for a lean ends where the weight crosses the middle of the foot, or at either end.
spec fn is_end_of_search(lifter: Lifter, most: Pose, lean: Angle) -> Bool {
  has_room(most)
    and max(0, -most.thigh) <= lean <= flat_back
    and (lean == max(0, -most.thigh) or weight_offset(lifter, leaning_pose(most, lean)) <= 0.0)
    and (lean == flat_back or not (weight_offset(lifter, leaning_pose(most, lean + 1)) <= 0.0))
}

// A crossing is always balanced, since one step moves the weight so little. So an unbalanced end is
// too far forward with the least lean, or too far back with the most, and other poses are worse.
proof fn search_misses_nothing(lifter: Lifter, thigh: Angle, most_shin: Angle, lean: Angle) {
  require thigh.abs() <= 360 * degree

  spec most = most_lean(lifter, thigh, most_shin)

  require is_end_of_search(lifter, most, lean)

  spec found = leaning_pose(most, lean)
  claim is_balanced(lifter, found) or cannot_balance_held(lifter, thigh, most_shin)
  claim is_balanced(lifter, found) or is_out_of_reach(lifter, thigh, most_shin)
  claim lean == flat_back or weight_offset(lifter, most) > 0.0

  body.lean_moves_weight_forward(lifter, found, found)
  if lean < flat_back {
    body.one_step_moves_weight_little(lifter, leaning_pose(most, lean + 1), found)
    body.lean_moves_weight_forward(lifter, leaning_pose(most, lean + 1), most)
  }

  if weight_offset(lifter, found) > 0.2 {
    prove every pose: Pose {
      if pose.thigh == thigh and pose.shin <= most_shin and is_within_limits(lifter, pose) {
        weight_offset(lifter, pose) > 0.2
      }
    } by {
      body.lean_moves_weight_forward(lifter, found, pose)
    }
  } else if weight_offset(lifter, found) < -0.2 {
    prove every pose: Pose {
      if pose.thigh == thigh and pose.shin <= most_shin and is_within_limits(lifter, pose) {
        weight_offset(lifter, pose) < -0.2
      }
    } by {
      body.lean_moves_weight_forward(lifter, pose, found)
    }
  }
}

// The weight isn't too far forward with every bone upright. Only a front bar could put it there.
pub spec fn is_steady_upright(lifter: Lifter) -> Bool {
  weight_offset(lifter, Pose { shin: 0, thigh: 0, back: 0 }) <= 0.2
}

pub proof fn who_stands_is_steady(lifter: Lifter, standing: Pose) {
  require is_within_limits(lifter, standing), is_balanced(lifter, standing), standing.thigh <= 0
  claim is_steady_upright(lifter)

  body.lean_moves_weight_forward(lifter, Pose { shin: 0, thigh: 0, back: 0 }, standing)
}

// At the last depth that has a balanced pose, a joint has run out. Either the next step bends one
// too far, or it leaves the weight behind even with all the lean there is. One step moves the
// weight so little that it was then behind already, so that lean was all in use.
pub proof fn a_joint_runs_out_first(lifter: Lifter, last: Pose) {
  require is_within_limits(lifter, last), is_steady_upright(lifter)
  require balanced_pose(lifter, last.thigh) == last, balanced_pose(lifter, last.thigh + 1) is none
  claim any joint: Joint { has_run_out(lifter, last, joint) }

  spec lower = last.thigh + 1
  if has_room(most_lean(lifter, lower, flat_shin)) {
    spec upright = leaning_pose(most_lean(lifter, lower, flat_shin), max(0, -lower))
    if lower <= 0 {
      body.lean_moves_weight_forward(lifter, upright, last)
    } else {
      body.sitting_moves_weight_back(lifter, lower)
    }

    body.one_step_moves_weight_little(
      lifter,
      most_lean(lifter, last.thigh, flat_shin),
      most_lean(lifter, lower, flat_shin),
    )

    // With all the lean in use, the ankle or the knee holds the shin.
    prove last == most_lean(lifter, last.thigh, flat_shin)
  }
}
