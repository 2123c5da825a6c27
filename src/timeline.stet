// The one clock that all lifters move by: stand, go down, pause at the bottom, and come back up.
import ./body { Pose }
import ./descent { Squat }

pub const frames_per_second = 25

const standing_frames = 12
const moving_frames = 50  // each way
const pause_frames = 38

pub const bottom_frame = standing_frames + moving_frames
pub const rising_frame = bottom_frame + pause_frames
pub const last_frame = rising_frame + moving_frames

pub type Frame = Int where 0 <= it <= last_frame

const full_depth = moving_frames * moving_frames * moving_frames

// Returns how far down everyone is, out of `full_depth`. It eases in and out, by smoothstep.
fn progress(frame: Frame) -> Int {
  claim 0 <= result <= full_depth
  claim (result == full_depth) == (bottom_frame <= frame <= rising_frame)

  step = min(frame - standing_frames, last_frame - frame).clamp(0, moving_frames)
  step * step * (3 * moving_frames - 2 * step)
}

pub fn pose_at(squat: Squat, frame: Frame) -> Pose {
  // Every frame shows a solved pose, so it's balanced and within the limits.
  claim squat.poses.has(result)

  // These name no frame of the lifter's own, so everyone arrives and leaves together. Someone who
  // can't go down at all is at the bottom throughout.
  claim if bottom_frame <= frame <= rising_frame { result == squat.bottom() }
  claim if (frame < bottom_frame or frame > rising_frame) and squat.poses.size > 1 {
    result.thigh < squat.bottom().thigh
  }

  // The loop has no jump in it.
  claim if frame == 0 or frame == last_frame { result == squat.standing() }

  squat.poses[(squat.poses.size - 1) * progress(frame) / full_depth]
}
