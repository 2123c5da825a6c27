import ./samples { Person, average }

type Target = Int where 90 <= it <= 135

fn gets_there(lifter: Lifter, change: Change, target: Angle) -> Bool {
  other = changed(lifter, change) else return false
  squat = descend(other) catch _ { return false }
  squat.bottom().thigh >= target
}

// Runs the whole descent for every change in turn.
fn model_changes(lifter: Lifter, target: Angle) -> List<Change> {
  var found = List<Change>()
  for dial in Dial.all {
    for steps in 1..=180 {
      if gets_there(lifter, Change { dial, steps }, target) {
        found.push(Change { dial, steps })
        break
      }
    }
  }

  found
}

test "each suggestion gets a person to the depth, and a step less doesn't" (
  person: Person,
  depth: Target,
) {
  (lifter, target) = (person.lifter(), depth * degree)
  for Suggestion { change, .. } in suggestions_for(lifter, target) {
    expect gets_there(lifter, change, target)
    if change.steps > 1 {
      expect not gets_there(lifter, Change { ..change, steps: change.steps - 1 }, target)
    }
  }
}

// Balance is lost for less than half a degree, just past 92, and comes back below that.
const narrow_gap = Lifter {
  ..average,
  shin_cm: 60.0,
  thigh_cm: 46.9282,
  torso_cm: 20.0,
  ankle_deg: 35,
  knee_deg: 160,
  hip_deg: 180,
}

test "a freer knee doesn't get anyone across a narrow stretch with no balance" {
  expect 92 * degree < descend(narrow_gap).bottom().thigh < 9230
  expect every thigh in 0..=100 { pose_above_floor(narrow_gap, thigh * degree) is not none }
  expect suggestions_for(narrow_gap, 100 * degree).all(one => one.change.dial is not :knee)
}

test "the shortcuts lose no change that a full search finds" {
  set_time_limit(120s)

  (lifter, depth) = each(
    (narrow_gap, 100),
    (Lifter { ..average, ankle_deg: 33.5, heel_mm: 10, bar_position: :low }, 95),
    // One of these ends on the floor, and the other tips over on a high heel.
    (Lifter { ..average, shin_cm: 30.0, ankle_deg: 55, knee_deg: 175, hip_deg: 150 }, 125),
    (Lifter { ..average, torso_cm: 62.0, bar_kg: 300.0, ankle_deg: 10, bar_position: :front }, 100),
  )
  expect suggestions_for(lifter, depth * degree).map(one => one.change)
    == model_changes(lifter, depth * degree)
}

test "a change that would be refused isn't made" {
  (lifter, dial, most) = each(
    (Lifter { ..average, ankle_deg: 40.5 }, Dial.ankle, 49),
    (Lifter { ..average, heel_mm: 48 }, Dial.ankle, 38),
    (average, Dial.knee, 35),
    (average, Dial.hip, 45),
    (Lifter { ..average, heel_mm: 20 }, Dial.heel, 30),
    (Lifter { ..average, foot_cm: 14.0 }, Dial.heel, 46),
    (Lifter { ..average, ankle_deg: 80 }, Dial.heel, 41),
  )
  expect changed(lifter, Change { dial, steps: most }) is not none
  expect changed(lifter, Change { dial, steps: most + 1 }) is none
}
