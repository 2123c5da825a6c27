import ./descent { descend }
import ./lifter { Lifter }
import ./remedies { Dial }
import ./samples { average }

// With no bend at the ankle, the thigh gets exactly as far as the knee bends.
test "depth is told from parallel" {
  short_thighs = Lifter { ..average, thigh_cm: 20.0, ankle_deg: 0, hip_deg: 180 }
  expect depth_text(descend(Lifter { ..short_thighs, knee_deg: 80 })) == "10° above parallel"
  expect depth_text(descend(Lifter { ..short_thighs, knee_deg: 89.6 })) == "at parallel"
  expect depth_text(descend(Lifter { ..short_thighs, knee_deg: 101 })) == "11° below parallel"
}

test "no joint is blamed for the floor" {
  free = Lifter { ..average, shin_cm: 30.0, ankle_deg: 70, knee_deg: 180, hip_deg: 180 }
  text = summary(Lift { squat: descend(free) })
  expect text.starts_with("Avery is limited by the floor")
  expect not text.contains("<- the limit")
}

test "a tiny negative lever doesn't print as -0" {
  lever = hip_lever(Lifter { ..average, bar_kg: 0.1 }, body.Pose { shin: 0, thigh: 0, back: 0 })
  expect lever.arm_cm < 0.0 and lever_text(lever) == "0 cm, 0 N·m"
}

test "nor does a tiny negative bend" {
  expect degrees_text(-3) == "0°" and degrees_text(-1109) == "-11.1°"
}

test "a shortfall is rounded up to a tenth of a degree" {
  (shortfall, text) = each((1, "0.1°"), (10, "0.1°"), (11, "0.2°"), (7491, "75°"))
  expect miss_text(shortfall, []) == "misses the goal by {text}; no one change would reach it"
}

test "each kind of change is put into words, and a heel by its whole height" {
  shod = Lifter { ..average, heel_mm: 12 }
  texts = Dial.all.map(dial => change_text(shod, Change { dial, steps: 1 }))
  expect texts.join(", ")
    == "1° more at the ankle, 1° more at the knee, 1° more at the hip, "
      + "heel of 13 mm, high bar, low bar, front bar"
}
