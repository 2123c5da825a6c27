// Finds the most that a squat puts on the hip and on the knee, which is often on the way down.
import ./body { LeverJoint, hip_lever, knee_lever }
import ./descent { Squat }

// Returns the joint's largest torque, whichever way it acts, with its sign.
pub fn peak_nm(squat: Squat, joint: LeverJoint) -> F64 {
  // No pose puts more on a joint than its peak, and some pose puts just that.
  spec lifter = squat.lifter
  claim every pose in squat.poses { joint.lever(lifter, pose).torque_nm().abs() <= result.abs() }
  claim any pose in squat.poses { joint.lever(lifter, pose).torque_nm() == result }

  prove every pose in squat.poses { body.has_finite_torques(lifter, pose) } by {
    body.torques_are_finite(lifter, pose)
  }

  // The joint is chosen outside the loop, since the compiler can't vectorize one with a match in
  // it.
  torques = match joint {
    :hip => squat.poses.map(pose => hip_lever(squat.lifter, pose).torque_nm())
    :knee => squat.poses.map(pose => knee_lever(squat.lifter, pose).torque_nm())
  }

  torques.max_by(torque => torque.abs()) else panic("a squat has a pose")
}
