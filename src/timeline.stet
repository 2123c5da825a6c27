// When each lifter stands, goes down, pauses at the bottom, and comes back up.
import ./body { Pose }
import ./descent { Squat }
import ./lifter { Tempo }

pub const frames_per_second = 25

const standing_frames = 12  // for whoever is slowest
const pause_frames = 38
const rising_frames = 50

pub type Frame = Int where 0 <= it

// One lifter's part in the loop. The slowest sets its length, and anyone quicker sets off later, so
// that all reach the bottom together.
pub data Timeline { down_s: Tempo, slowest_s: Tempo } where down_s <= slowest_s

pub fn Timeline.bottom_frame(self) -> Frame { standing_frames + @slowest_s * frames_per_second }
fn Timeline.rising_frame(self) -> Frame { @bottom_frame() + pause_frames }
pub fn Timeline.last_frame(self) -> Frame { @rising_frame() + rising_frames }

// Returns a timeline for each of the lifters who are compared.
pub fn timelines_for(tempos: [Tempo]) -> List<Timeline> {
  slowest_s = tempos.max() else return []
  tempos.map(down_s => Timeline { down_s, slowest_s })
}

// Returns how much of `depth` is covered after `step` of a move's frames. It eases in and out, by
// smoothstep.
fn eased(depth: Size, step: Int, frames: Int) -> Int {
  require 0 <= step <= frames, 0 < frames
  claim 0 <= result <= depth
  claim (result == depth) == (step == frames or depth == 0)

  depth * (step * step * (3 * frames - 2 * step)) / (frames * frames * frames)
}

pub fn Timeline.pose_at(self, squat: Squat, frame: Frame) -> Pose {
  require frame <= @last_frame()

  // Every frame shows a solved pose, so it's balanced and within the limits.
  claim squat.poses.has(result)

  // These don't depend on the lifter's own tempo, so everyone arrives and leaves together. Someone
  // who can't go down at all is at the bottom throughout.
  claim if @bottom_frame() <= frame <= @rising_frame() { result == squat.bottom() }
  claim if (frame < @bottom_frame() or frame > @rising_frame()) and squat.poses.size > 1 {
    result.thigh < squat.bottom().thigh
  }

  // The loop has no jump in it.
  claim if frame == 0 or frame == @last_frame() { result == squat.standing() }

  (step, frames) = if frame <= @bottom_frame() {
    down_frames = @down_s * frames_per_second
    (max(frame - (@bottom_frame() - down_frames), 0), down_frames)
  } else {
    (min(@last_frame() - frame, rising_frames), rising_frames)
  }

  squat.poses[eased(squat.poses.size - 1, step, frames)]
}
