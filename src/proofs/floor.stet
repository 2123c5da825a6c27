// Why a limit on the shin's lean tells the poses above the floor from those that go through it.
part of floor

// If one pose has the hip below the ankle, so has every pose at that depth with as much lean or
// more.
proof fn more_lean_is_through_too(lifter: Lifter, through: Pose) {
  require through.shin >= 0
  claim if is_hip_below_ankle(lifter, through) {
    every pose: Pose {
      if pose.thigh == through.thigh
          and is_within_limits(lifter, pose)
          and pose.shin >= through.shin {
        is_hip_below_ankle(lifter, pose)
      }
    }
  }

  if is_hip_below_ankle(lifter, through) {
    prove every pose: Pose {
      if pose.thigh == through.thigh
          and is_within_limits(lifter, pose)
          and pose.shin >= through.shin {
        is_hip_below_ankle(lifter, pose)
      }
    } by {
      body.lean_lowers_hip(lifter, through, pose)
    }
  }
}
