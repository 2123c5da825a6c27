// Finds the most that a squat puts on the hip and on the knee, which is often on the way down.
import ./body { hip_lever, knee_lever }
import ./descent { Squat }

// Each is the joint's largest torque, whichever way it acts, and keeps its sign.
pub data Peaks { hip_nm: F64, knee_nm: F64 }

fn largest(torques: [F64]) -> F64 {
  torques.max_by(torque => torque.abs()) else panic("a squat has a pose")
}

pub fn peaks_of(squat: Squat) -> Peaks {
  // No pose puts more on a joint than its peak, and some pose puts just that.
  spec lifter = squat.lifter
  claim every pose in squat.poses {
    hip_lever(lifter, pose).torque_nm().abs() <= result.hip_nm.abs()
      and knee_lever(lifter, pose).torque_nm().abs() <= result.knee_nm.abs()
  }

  claim any pose in squat.poses { hip_lever(lifter, pose).torque_nm() == result.hip_nm }
  claim any pose in squat.poses { knee_lever(lifter, pose).torque_nm() == result.knee_nm }

  prove every pose in squat.poses { body.has_finite_torques(lifter, pose) } by {
    body.torques_are_finite(lifter, pose)
  }

  Peaks {
    hip_nm: largest(squat.poses.map(pose => hip_lever(squat.lifter, pose).torque_nm())),
    knee_nm: largest(squat.poses.map(pose => knee_lever(squat.lifter, pose).torque_nm())),
  }
}
