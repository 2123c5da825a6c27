// Finds each change that alone would get a lifter down to a depth.
import ./body { Angle, degree }
import ./descent { descend }
import ./floor { pose_above_floor }
import ./lifter { AnkleRange, BarPosition, Degrees, HeelHeight, HingeRange, Lifter }

// What can be changed, in the order that it's suggested.
pub type Dial = ankle | knee | hip | heel | high_bar | low_bar | front_bar

// A step is a degree more at a joint, a millimeter more of heel, or the one move of the bar.
pub data Change { dial: Dial, steps: Steps }

const most_steps = 180  // No range is wider.

pub type Steps = Int where 1 <= it <= most_steps

// Returns the lifter with the change entered, or none if that would be refused.
fn changed(lifter: Lifter, change: Change) -> Lifter? {
  more = Degrees.units(change.steps * degree)
  match change.dial {
    :ankle => with_footing(lifter, lifter.heel_mm, try AnkleRange.of(lifter.ankle_deg + more))
    :knee => Lifter { ..lifter, knee_deg: try HingeRange.of(lifter.knee_deg + more) }
    :hip => Lifter { ..lifter, hip_deg: try HingeRange.of(lifter.hip_deg + more) }
    :heel =>
      with_footing(lifter, try HeelHeight.of(lifter.heel_mm + change.steps), lifter.ankle_deg)
    :high_bar => with_bar(lifter, :high, change.steps)
    :low_bar => with_bar(lifter, :low, change.steps)
    :front_bar => with_bar(lifter, :front, change.steps)
  }
}

fn with_footing(lifter: Lifter, heel_mm: HeelHeight, ankle_deg: AnkleRange) -> Lifter? {
  lifter.with_footing(heel_mm, ankle_deg) catch _ { return none }
}

fn with_bar(lifter: Lifter, bar_position: BarPosition, steps: Steps) -> Lifter? {
  if steps == 1 and bar_position != lifter.bar_position {
    Lifter { ..lifter, bar_position }
  } else {
    none
  }
}

// Returns the thigh's angle at the bottom, or none for someone who can't stand.
fn deepest(lifter: Lifter) -> Angle? {
  squat = descend(lifter) catch _ { return none }
  squat.bottom().thigh
}

// Tries every number of steps, and so doesn't rely on more being better: a higher heel can tip a
// lifter over.
fn least_change(lifter: Lifter, dial: Dial, target: Angle) -> Change? {
  require 0 <= target <= 180 * degree

  // A descent passes through every depth, so one with no pose rules it out at far less cost. These
  // are the depths to try first: the target, each whole degree, and wherever another attempt
  // stopped.
  var depths = [target] + List.filled_by(target / degree, above => above * degree).reversed()
  for steps in 1..=most_steps {
    invariant every thigh in depths { 0 <= thigh <= target }

    change = Change { dial, steps }
    other = changed(lifter, change) else continue
    if depths.any(thigh => pose_above_floor(other, thigh) is none) { continue }

    bottom = deepest(other) else continue
    if bottom >= target { return change }
    if bottom >= 0 { depths.push(bottom + 1) }
  }

  none
}

// `target` is the thigh's angle to get down to.
pub fn remedies(lifter: Lifter, target: Angle) -> List<Change> {
  require 0 <= target <= 180 * degree

  Dial.all.filter_map(dial => least_change(lifter, dial, target))
}
