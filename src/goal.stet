// Compares a finished squat with the depth that the coach is after.
import ./body { Angle, Pose, degree }
import ./descent { Squat, descend }
import ./lifter { Lifter }
import ./suggestions { Suggestion, has_true_pose, is_all_that_helps, is_entered, suggestions_for }

// A depth, in whole degrees below parallel.
pub type Goal = Int where 0 <= it <= 45, "must be 0 to 45 degrees below parallel"

pub fn thigh_at(goal: Goal) -> Angle { (90 + goal) * degree }

pub type Outcome = reached(Pose) | missed(shortfall: Angle, suggestions: List<Suggestion>)

pub fn outcome(squat: Squat, goal: Goal) -> Outcome {
  claim never panics

  // The pose at the goal is one of the squat's own, so every rule holds of it.
  claim match result {
    :reached(pose) => squat.poses.has(pose) and pose.thigh == 9000 + 100 * goal
    :missed(shortfall, _) => shortfall > 0 and squat.bottom().thigh + shortfall == 9000 + 100 * goal
  }

  claim if result is :missed(_, suggestions) {
    is_all_that_helps(squat.lifter, suggestions, 9000 + 100 * goal)
      and every one in suggestions { has_true_pose(squat.lifter, one, 9000 + 100 * goal) }
  }

  shortfall = thigh_at(goal) - squat.bottom().thigh
  if shortfall > 0 {
    return :missed(shortfall, suggestions_for(squat.lifter, thigh_at(goal)))
  }

  :reached(squat.at_depth(thigh_at(goal)))
}

// Entering a suggestion gets the lifter to the goal, in just the pose that came with it.
pub proof fn suggestion_comes_true(
  squat: Squat,
  goal: Goal,
  suggestion: Suggestion,
  other: Lifter,
) {
  require outcome(squat, goal) is :missed(_, suggestions) and suggestions.has(suggestion)
  require is_entered(squat.lifter, suggestion.change, other)
  claim descend(other) returns entered and outcome(entered, goal) == :reached(suggestion.at_goal)
}
