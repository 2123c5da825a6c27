// How far each joint bends in a pose, and how far it may.
import ./body { Angle, Pose }
import ./lifter { Lifter }

pub type Joint = ankle | knee | hip

pub fn Joint.bend(self, pose: Pose) -> Angle {
  match self {
    :ankle => pose.shin
    :knee => pose.shin + pose.thigh
    :hip => pose.thigh + pose.back
  }
}

pub fn Joint.range(self, lifter: Lifter) -> Angle {
  match self {
    :ankle => lifter.ankle_deg.units
    :knee => lifter.knee_deg.units
    :hip => lifter.hip_deg.units
  }
}

// Returns how far this joint lets its bone lean forward when the thigh is at this angle. The ankle
// and the knee hold the shin, and the hip holds the back.
pub fn Joint.room(self, lifter: Lifter, thigh: Angle) -> Angle {
  @range(lifter) - @bend(Pose { shin: 0, thigh, back: 0 })
}

// This is for claims, so it's spelled out and shares nothing with the methods above.
pub spec fn is_within_limits(lifter: Lifter, pose: Pose) -> Bool {
  0 <= pose.shin <= lifter.ankle_deg.units
    and 0 <= pose.shin + pose.thigh <= lifter.knee_deg.units
    and 0 <= pose.thigh + pose.back <= lifter.hip_deg.units
}
