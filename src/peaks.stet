// Finds the most that a squat puts on the hip and on the knee, which is often on the way down.
import ./body { hip_lever, knee_lever }
import ./descent { Squat }

// Each is the joint's largest torque, whichever way it acts, and keeps its sign.
pub data Peaks { hip_nm: F64, knee_nm: F64 }

fn largest(torques: [F64]) -> F64 {
  torques.max_by(torque => torque.abs()) else panic("a squat has a pose")
}

pub fn peaks_of(squat: Squat) -> Peaks {
  Peaks {
    hip_nm: largest(squat.poses.map(pose => hip_lever(squat.lifter, pose).torque_nm())),
    knee_nm: largest(squat.poses.map(pose => knee_lever(squat.lifter, pose).torque_nm())),
  }
}
