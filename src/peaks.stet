// Finds the most that a squat puts on the hip and on the knee, which is often on the way down.
import ./body { LeverJoint, Pose, hip_lever, knee_lever }
import ./descent { Squat }
import ./lifter { Lifter }

// Returns the joint's largest torque, whichever way it acts, with its sign.
pub fn peak_nm(squat: Squat, joint: LeverJoint) -> F64 {
  // No pose puts more on a joint than its peak, and some pose puts just that.
  spec lifter = squat.lifter
  claim every pose in squat.poses { torque_on(joint, lifter, pose).abs() <= result.abs() }
  claim any pose in squat.poses { torque_on(joint, lifter, pose) == result }

  prove every pose in squat.poses { body.has_finite_torques(lifter, pose) } by {
    body.torques_are_finite(lifter, pose)
  }

  torques = squat.poses.map(pose => joint.lever(squat.lifter, pose).torque_nm())
  torques.max_by(torque => torque.abs()) else panic("a squat has a pose")
}

// This is for claims. It doesn't call LeverJoint.lever, so that they'd fail if that mixed up the
// two.
spec fn torque_on(joint: LeverJoint, lifter: Lifter, pose: Pose) -> F64 {
  match joint {
    :hip => hip_lever(lifter, pose).torque_nm()
    :knee => knee_lever(lifter, pose).torque_nm()
  }
}
