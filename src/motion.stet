// One lifter's squat, played on their timeline. Everything that moves is drawn from this.
import ./body { Lever, LeverJoint, Pose, Skeleton, skeleton }
import ./descent { Squat }
import ./timeline { Frame, Timeline }

// Several parts of a panel read each frame's pose and levers, so those are worked out once.
pub type Motion {
  pub readonly squat: read Squat,
  pub readonly timeline: Timeline,
  poses: List<Pose>,
  levers_by_joint: List<List<Lever>>,
}

pub fn Motion.new(squat: Squat, timeline: Timeline) -> Motion {
  poses = List.filled_by(timeline.last_frame() + 1, frame => timeline.pose_at(squat, frame))
  levers_by_joint = LeverJoint.all.map(joint => poses.map(pose => joint.lever(squat.lifter, pose)))
  Motion { squat, timeline, poses, levers_by_joint }
}

pub fn Motion.pose(self, frame: Frame) -> Pose { @poses[frame] }
pub fn Motion.bones(self, frame: Frame) -> Skeleton { skeleton(@squat.lifter, @pose(frame)) }

// Returns the joint's lever in each frame.
pub fn Motion.levers(self, joint: LeverJoint) -> [Lever] { @levers_by_joint[Int(joint)] }
