// Finds each change that alone would get a lifter down to a depth.
import ./body { Angle, Pose, degree }
import ./descent { Squat, descend }
import ./floor { is_too_deep, pose_above_floor }
import ./lifter { AnkleRange, BarPosition, Degrees, HeelHeight, HingeRange, Lifter }

// What can be changed, in the order that it's suggested.
pub type Dial = ankle | knee | hip | heel | high_bar | low_bar | front_bar

// A step is a degree more at a joint, a millimeter more of heel, or the one move of the bar.
pub data Change { dial: Dial, steps: Steps }

const most_steps = 180  // No range is wider.

pub type Steps = Int where 1 <= it <= most_steps

// A change that reaches the goal, and the pose that the lifter has there once it's entered.
pub data Suggestion { change: Change, at_goal: Pose }

// Returns the lifter with the change entered, or none if that would be refused.
fn changed(lifter: Lifter, change: Change) -> Lifter? {
  claim if result is some(other) { is_entered(lifter, change, other) }
  claim every other: Lifter {
    if is_entered(lifter, change, other) { result is some(made) and identical(made, other) }
  }

  more = Degrees.units(change.steps * degree)
  match change.dial {
    :ankle => {
      ankle_deg = try AnkleRange.of(lifter.ankle_deg + more)
      lifter.with_footing(lifter.heel_mm, ankle_deg) catch _ { return none }
    }
    :knee => Lifter { ..lifter, knee_deg: try HingeRange.of(lifter.knee_deg + more) }
    :hip => Lifter { ..lifter, hip_deg: try HingeRange.of(lifter.hip_deg + more) }
    :heel => {
      heel_mm = try HeelHeight.of(lifter.heel_mm + change.steps)
      lifter.with_footing(heel_mm, lifter.ankle_deg) catch _ { return none }
    }
    :high_bar => with_bar(lifter, :high, change.steps)
    :low_bar => with_bar(lifter, :low, change.steps)
    :front_bar => with_bar(lifter, :front, change.steps)
  }
}

fn with_bar(lifter: Lifter, bar_position: BarPosition, steps: Steps) -> Lifter? {
  if steps == 1 and bar_position != lifter.bar_position {
    Lifter { ..lifter, bar_position }
  } else {
    none
  }
}

// Returns what `descend` does, or none for someone who can't stand. It exists for its last claim: a
// squat has a pose at every depth down to its bottom. That's what lets `least_change` rule a change
// out by one depth with no pose, without running the descent.
fn squat_of(lifter: Lifter) -> Squat? {
  claim never panics
  claim terminates
  claim if descend(lifter) returns squat {
    result is some(made) and identical(made, squat)
  } else {
    result is none
  }

  claim if result is some(squat) {
    every thigh in 0..=squat.bottom().thigh { not is_too_deep(lifter, thigh) }
  }

  squat = descend(lifter) catch _ { return none }
  prove every thigh in 0..=squat.bottom().thigh { not is_too_deep(lifter, thigh) } by {
    prove squat.poses[thigh - squat.standing().thigh].thigh == thigh
  }

  squat
}

// Tries every number of steps, and so doesn't rely on more being better: a higher heel can tip a
// lifter over.
fn least_change(lifter: Lifter, dial: Dial, target: Angle) -> Suggestion? {
  require 0 <= target <= 180 * degree
  claim if result is some(one) {
    one.change.dial == dial and would_reach(lifter, one.change, target)
  }

  claim if result is some(one) { has_true_pose(lifter, one, target) }
  claim every steps: Steps {
    if would_reach(lifter, Change { dial, steps }, target) {
      result is some(one) and one.change.steps <= steps
    }
  }

  // A descent passes through every depth, so one with no pose rules it out at far less cost. These
  // are the depths to try first: the target, each whole degree, and wherever another attempt
  // stopped.
  var depths = [target] + List.filled_by(target / degree, above => above * degree).reversed()
  for steps in 1..=most_steps {
    invariant every thigh in depths { 0 <= thigh <= target }
    invariant every fewer: Steps {
      if fewer < steps {
        not would_reach(lifter, Change { dial, steps: fewer }, target)
      }
    }

    change = Change { dial, steps }
    other = changed(lifter, change) else continue
    if depths.any(thigh => pose_above_floor(other, thigh) is none) { continue }

    squat = squat_of(other) else continue
    bottom = squat.bottom().thigh
    if bottom >= target {
      return Suggestion { change, at_goal: squat.at_depth(target) }
    }

    if bottom >= 0 { depths.push(bottom + 1) }
  }

  none
}

// `target` is the thigh's angle to get down to.
pub fn suggestions_for(lifter: Lifter, target: Angle) -> List<Suggestion> {
  require 0 <= target <= 180 * degree
  claim is_all_that_helps(lifter, result, target)
  claim every one in result { has_true_pose(lifter, one, target) }

  Dial.all.filter_map(dial => least_change(lifter, dial, target))
}

// The rest is for claims.

// Each change that's listed gets there, and wouldn't with fewer steps. Any change that gets there
// is listed, or else a smaller one of its kind is.
pub spec fn is_all_that_helps(lifter: Lifter, listed: [Suggestion], target: Angle) -> Bool {
  (every one in listed { would_reach(lifter, one.change, target) })
    and (every one in listed {
      every fewer: Steps {
        if fewer < one.change.steps {
          not would_reach(lifter, Change { ..one.change, steps: fewer }, target)
        }
      }
    })
    and every change: Change {
      if would_reach(lifter, change, target) {
        any one in listed {
          one.change.dial == change.dial and one.change.steps <= change.steps
        }
      }
    }
}

// Whoever enters the change passes through the suggestion's pose, at just the target's depth.
pub spec fn has_true_pose(lifter: Lifter, suggestion: Suggestion, target: Angle) -> Bool {
  suggestion.at_goal.thigh == target and every other: Lifter {
    if is_entered(lifter, suggestion.change, other) {
      squat_of(other) is some(squat) and squat.poses.has(suggestion.at_goal)
    }
  }
}

// A Lifter is just what the file of lifters accepts, so there's none for a change that it'd refuse.
spec fn would_reach(lifter: Lifter, change: Change, target: Angle) -> Bool {
  any other: Lifter {
    is_entered(lifter, change, other)
      and squat_of(other) is some(squat)
      and squat.bottom().thigh >= target
  }
}

// The other lifter is the same in all but this change.
pub spec fn is_entered(lifter: Lifter, change: Change, other: Lifter) -> Bool {
  is_same_bar = other.bar_position == lifter.bar_position
  is_bar_right = match change.dial {
    :ankle | :knee | :hip | :heel => is_same_bar
    :high_bar => other.bar_position is :high and not is_same_bar and change.steps == 1
    :low_bar => other.bar_position is :low and not is_same_bar and change.steps == 1
    :front_bar => other.bar_position is :front and not is_same_bar and change.steps == 1
  }

  is_bar_right
    and other.ankle_deg.units == lifter.ankle_deg.units + 100 * steps_at(change, :ankle)
    and other.knee_deg.units == lifter.knee_deg.units + 100 * steps_at(change, :knee)
    and other.hip_deg.units == lifter.hip_deg.units + 100 * steps_at(change, :hip)
    and other.heel_mm == lifter.heel_mm + steps_at(change, :heel)
    and other.name == lifter.name
    and identical((other.shin_cm, other.thigh_cm), (lifter.shin_cm, lifter.thigh_cm))
    and identical((other.torso_cm, other.foot_cm), (lifter.torso_cm, lifter.foot_cm))
    and identical((other.body_kg, other.bar_kg), (lifter.body_kg, lifter.bar_kg))
}

spec fn steps_at(change: Change, dial: Dial) -> Int {
  if change.dial == dial { change.steps } else { 0 }
}
