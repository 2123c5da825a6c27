import ./descent { descend }
import ./lift { lift }
import ./lifter { Lifter, Tempo }
import ./samples { average }

test "any lifter who can stand is drawn with finite numbers" (
  lifter: Lifter,
  down_s: Tempo,
  goal: Goal?,
) {
  squat = descend(Lifter { ..lifter, name: "Avery" }) catch _ { return }
  svg = picture([lift(squat, down_s, goal)])
  expect not svg.contains("NaN") and not svg.contains("inf")
}

// Only the foot's length puts any torque on these joints, and it's as short as can be.
test "a lifter with the least torque still has gauges" {
  stiff = Lifter { ..average, foot_cm: 5.0, body_kg: 1.0, bar_kg: 0.0, knee_deg: 0 }
  squat = descend(each(Lifter { ..stiff, ankle_deg: 0 }, Lifter { ..stiff, hip_deg: 0 }))
  expect not picture([Lift { squat }]).contains("NaN")
}

test "there's a panel for each lifter, and one legend" {
  one = Lift { squat: descend(average) }
  svg = picture([one, one, one])
  expect svg.count("class='stage'") == 3 and svg.count("class='legend'") == 1
}
