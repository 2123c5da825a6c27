// How far each joint bends in a pose, and how far it may.
import ./body { Angle, Pose, degree }
import ./lifter { Degrees, Lifter }

pub type Joint = ankle | knee | hip

pub fn Joint.bend(self, lifter: Lifter, pose: Pose) -> Angle {
  match self {
    :ankle => pose.shin - lifter.tilt()
    :knee => pose.shin + pose.thigh
    :hip => pose.thigh + pose.back
  }
}

pub fn Joint.range(self, lifter: Lifter) -> Angle {
  match self {
    :ankle => lifter.ankle_deg.units
    :knee => lifter.knee_deg.units
    :hip => lifter.hip_deg.units
  }
}

// Returns whether the joint has run out, which takes the whole of its range.
pub fn Joint.is_at_limit(self, lifter: Lifter, pose: Pose) -> Bool {
  @bend(lifter, pose) == @range(lifter)
}

// Returns how far this joint lets its bone lean forward when the thigh is at this angle. The ankle
// and the knee hold the shin, and the hip holds the back.
pub fn Joint.room(self, lifter: Lifter, thigh: Angle) -> Angle {
  @range(lifter) - @bend(lifter, Pose { shin: 0, thigh, back: 0 })
}

// The rest is for claims, so it's spelled out and shares nothing with the methods above.

// The code and the claims both take a limit's units as an Angle, so the two have to count alike.
claim Degrees.units(degree) == 1

// No joint is past its limit, the knee and the hip don't bend backward, and the shin doesn't lean
// backward. The back is between upright and level, or within 45 degrees of upright under a front
// bar.
pub spec fn is_within_limits(lifter: Lifter, pose: Pose) -> Bool {
  0 <= pose.shin <= lifter.tilt() + lifter.ankle_deg.units
    and 0 <= pose.shin + pose.thigh <= lifter.knee_deg.units
    and 0 <= pose.thigh + pose.back <= lifter.hip_deg.units
    and 0 <= pose.back <= 90 * degree
    and (lifter.bar_position is not :front or pose.back <= 45 * degree)
}

pub spec fn has_run_out(lifter: Lifter, pose: Pose, joint: Joint) -> Bool {
  match joint {
    :ankle => pose.shin - lifter.tilt() == lifter.ankle_deg.units
    :knee => pose.shin + pose.thigh == lifter.knee_deg.units
    :hip => pose.thigh + pose.back == lifter.hip_deg.units
  }
}

// The shin and the back are parallel, unless a joint that has run out holds the more upright one,
// or a front bar holds the back.
pub spec fn is_parallel_unless_held(lifter: Lifter, pose: Pose) -> Bool {
  is_shin_held = has_run_out(lifter, pose, :ankle) or has_run_out(lifter, pose, :knee)
  is_back_held =
    has_run_out(lifter, pose, :hip) or (lifter.bar_position is :front and pose.back == 45 * degree)
  (pose.shin >= pose.back or is_shin_held) and (pose.back >= pose.shin or is_back_held)
}

// Of the joints that have run out, the one to name holds its bone most upright. In a tie it's the
// knee, then the hip.
pub spec fn is_the_one_to_name(lifter: Lifter, pose: Pose, joint: Joint) -> Bool {
  ankle = has_run_out(lifter, pose, :ankle)
  knee = has_run_out(lifter, pose, :knee)
  hip = has_run_out(lifter, pose, :hip)
  match joint {
    :knee => knee and (not hip or pose.shin <= pose.back)
    :hip => hip and (not knee or pose.back < pose.shin) and (not ankle or pose.back <= pose.shin)
    :ankle => ankle and not knee and (not hip or pose.shin < pose.back)
  }
}
