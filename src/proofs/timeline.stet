// Why easing keeps pace with the time.
part of timeline

// Smoothstep's share of the whole is under, at or over a half just as the time is, and ends with
// it.
proof fn share_keeps_pace(step: Int, frames: Int, share: Int, whole: Int) {
  require 0 <= step <= frames, 0 < frames
  require share == step * step * (3 * frames - 2 * step), whole == frames * frames * frames
  claim 0 <= share <= whole and 0 < whole
  claim (share == whole) == (step == frames)
  claim if 2 * step <= frames { 2 * share <= whole }
  claim if 2 * step >= frames { 2 * share >= whole }

  prove whole - share == (frames - step) * (frames - step) * (frames + 2 * step)
  prove 2 * share - whole == (2 * step - frames) * (frames * frames + 2 * step * (frames - step))
}

// The same goes for that share of a depth, though it's rounded down.
proof fn portion_keeps_pace(depth: Int, share: Int, whole: Int) {
  require 0 <= depth, 0 <= share <= whole, 0 < whole
  claim 0 <= depth * share / whole <= depth
  claim (depth * share / whole == depth) == (share == whole or depth == 0)
  claim if 2 * share <= whole { depth * share / whole <= depth / 2 }
  claim if 2 * share >= whole { depth * share / whole >= depth / 2 }

  prove if 2 * share <= whole { 2 * (depth * share) <= depth * whole }
  prove if 2 * share >= whole { 2 * (depth * share) >= depth * whole }
}
