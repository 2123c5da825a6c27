import ./descent { descend }
import ./lifter { Lifter }
import ./samples { average }

test "any lifter who can stand is drawn with finite numbers" (lifter: Lifter) {
  squat = descend(Lifter { ..lifter, name: "Avery" }) catch _ { return }
  svg = picture([squat])
  expect not svg.contains("NaN") and not svg.contains("inf")
}

test "there's a panel for each lifter, and one legend" {
  squat = descend(average)
  svg = picture([squat, squat, squat])
  expect svg.count("class='stage'") == 3 and svg.count("class='legend'") == 1
}
