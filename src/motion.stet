// One lifter's squat, played on their timeline. Everything that moves is drawn from this.
import ./body { Lever, LeverJoint, Pose, Skeleton, skeleton }
import ./descent { Squat }
import ./timeline { Frame, Timeline }

pub data Motion { squat: read Squat, timeline: Timeline }

pub fn Motion.pose(self, frame: Frame) -> Pose { @timeline.pose_at(@squat, frame) }
pub fn Motion.bones(self, frame: Frame) -> Skeleton { skeleton(@squat.lifter, @pose(frame)) }

pub fn Motion.lever(self, joint: LeverJoint, frame: Frame) -> Lever {
  joint.lever(@squat.lifter, @pose(frame))
}
