// When each lifter stands, goes down, pauses at the bottom, and comes back up.
part proofs/timeline

import ./body { Pose }
import ./descent { Squat }
import ./lifter { Tempo }

pub const frames_per_second = 25

const standing_frames = 12  // for whoever is slowest
const pause_frames = 38
const rising_frames = 50

pub type Frame = Int where 0 <= it

// One lifter's part in the loop. The slowest sets its length, and anyone quicker sets off later, so
// that all reach the bottom together.
pub data Timeline { down_s: Tempo, slowest_s: Tempo } where down_s <= slowest_s

pub fn Timeline.bottom_frame(self) -> Frame { standing_frames + @slowest_s * frames_per_second }
fn Timeline.rising_frame(self) -> Frame { @bottom_frame() + pause_frames }
pub fn Timeline.last_frame(self) -> Frame { @rising_frame() + rising_frames }

// The whole descent fits in the loop, and no tempo changes the pause or the time to come up.
claim every one: Timeline {
  one.bottom_frame() > 25 * one.down_s
    and one.rising_frame() == one.bottom_frame() + 38
    and one.last_frame() == one.rising_frame() + 50
}

// Returns a timeline for each of the lifters who are compared.
pub fn timelines_for(tempos: [Tempo]) -> List<Timeline> {
  // Each keeps their own tempo, and all reach the bottom, leave it and end on the same frames.
  claim result.size == tempos.size
  claim every at in 0..tempos.size { result[at].down_s == tempos[at] }
  claim every one in result {
    one.bottom_frame() == result[0].bottom_frame()
      and one.rising_frame() == result[0].rising_frame()
      and one.last_frame() == result[0].last_frame()
  }

  // The loop is no longer than the slowest needs.
  claim every one in result {
    any down_s in tempos { one.last_frame() == 25 * (down_s + 4) }
  }

  slowest_s = tempos.max() else return []
  tempos.map(down_s => Timeline { down_s, slowest_s })
}

// Returns how much of `depth` is covered after `step` of a move's frames. It eases in and out, by
// smoothstep.
fn eased(depth: Size, step: Int, frames: Int) -> Int {
  require 0 <= step <= frames, 0 < frames
  claim 0 <= result <= depth
  claim (result == depth) == (step == frames or depth == 0)
  claim result == turn_due(depth, step, frames)
  claim if 2 * step <= frames { result <= depth / 2 }
  claim if 2 * step >= frames { result >= depth / 2 }

  (share, whole) = (step * step * (3 * frames - 2 * step), frames * frames * frames)
  proof share_keeps_pace(step, frames, share, whole)
  depth * share / whole
}

pub fn Timeline.pose_at(self, squat: Squat, frame: Frame) -> Pose {
  require frame <= @last_frame()

  // Every frame shows a solved pose, so it's balanced and within the limits.
  claim squat.poses.has(result)

  // These don't depend on the lifter's own tempo, so everyone arrives and leaves together. Someone
  // who can't go down at all is at the bottom throughout.
  claim if @bottom_frame() <= frame <= @rising_frame() { result == squat.bottom() }
  claim if (frame < @bottom_frame() or frame > @rising_frame()) and squat.poses.size > 1 {
    result.thigh < squat.bottom().thigh
  }

  // A lifter stands until just their own seconds are left, and eases down through all of them.
  spec start = @bottom_frame() - 25 * @down_s
  claim if frame <= start { result == squat.standing() }
  claim if start <= frame <= @bottom_frame() {
    is_on_time(squat, result, frame - start, 25 * @down_s)
  }

  // Nobody waits and then drops, or drops and then waits: at half time they're halfway down.
  claim if 2 * frame <= start + @bottom_frame() {
    result.thigh - squat.standing().thigh <= (squat.poses.size - 1) / 2
  }

  claim if start + @bottom_frame() <= 2 * frame <= 2 * @bottom_frame() {
    result.thigh - squat.standing().thigh >= (squat.poses.size - 1) / 2
  }

  // Whatever the tempo, coming up takes the loop's last two seconds.
  claim if frame >= @rising_frame() { is_on_time(squat, result, @last_frame() - frame, 50) }

  // The loop has no jump in it.
  claim if frame == 0 or frame == @last_frame() { result == squat.standing() }

  (step, frames) = if frame <= @bottom_frame() {
    down_frames = @down_s * frames_per_second
    (max(frame - (@bottom_frame() - down_frames), 0), down_frames)
  } else {
    (min(@last_frame() - frame, rising_frames), rising_frames)
  }

  squat.poses[eased(squat.poses.size - 1, step, frames)]
}

// The rest is for claims.

// With a share t of the time gone, the thigh has turned 3t² - 2t³ of the way from standing to the
// bottom, rounded down to 0.01°.
spec fn is_on_time(squat: Squat, pose: Pose, gone: Int, whole: Int) -> Bool {
  top = squat.standing().thigh
  pose.thigh == top + turn_due(squat.bottom().thigh - top, gone, whole)
}

spec fn turn_due(depth: Int, gone: Int, whole: Int) -> Int {
  depth * (3 * gone * gone * whole - 2 * gone * gone * gone) / (whole * whole * whole)
}
