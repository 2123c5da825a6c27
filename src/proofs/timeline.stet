// Why easing keeps pace with the time.
part of timeline

// Smoothstep's share of the whole is under, at or over a half just as the time is, and ends with
// it.
proof fn share_keeps_pace(step: Int, frames: Int, share: Int, whole: Int) {
  require 0 <= step <= frames, 0 < frames
  require share == step * step * (3 * frames - 2 * step), whole == frames * frames * frames
  claim 0 <= share <= whole and 0 < whole
  claim (share == whole) == (step == frames)
  claim if 2 * step <= frames { 2 * share <= whole }
  claim if 2 * step >= frames { 2 * share >= whole }

  // The second factor is positive, so the first gives the sign.
  prove 2 * share - whole == (2 * step - frames) * (frames * frames + 2 * step * (frames - step))
}
