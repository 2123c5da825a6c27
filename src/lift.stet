// All that's reported and drawn of one lifter: the squat, its tempo, and the answer to any goal.
import ./descent { Squat }
import ./goal { Goal, Outcome, outcome }
import ./lifter { Tempo, default_tempo }

pub data Attempt { goal: Goal, outcome: Outcome }

pub data Lift { squat: Squat, down_s: Tempo = default_tempo, attempt: Attempt? = none }

pub fn lift(take squat: Squat, down_s: Tempo, goal: Goal?) -> Lift {
  // Neither a goal nor a tempo ever changes the squat.
  claim identical(result.squat, old squat)
  claim result.down_s == down_s

  attempt = goal.map(depth => Attempt { goal: depth, outcome: outcome(squat, depth) })
  Lift { squat, down_s, attempt }
}

// At any two tempos, a lifter has the same pose at the goal, or the same shortfall and suggestions.
pub proof fn tempo_changes_no_outcome(squat: Squat, goal: Goal?, one: Tempo, other: Tempo) {
  claim identical(lift(squat, one, goal).attempt, lift(squat, other, goal).attempt)
}
