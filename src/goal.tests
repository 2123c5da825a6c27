import ./descent { descend }
import ./lifter { Lifter }
import ./samples { average }

// With no bend at the ankle, the thigh gets exactly as far as the knee bends.
test "a goal is reached at exactly its depth, and missed a step above it" {
  short_thighs = Lifter { ..average, thigh_cm: 20.0, ankle_deg: 0, hip_deg: 180 }
  exact = descend(Lifter { ..short_thighs, knee_deg: 100 })
  expect outcome(exact, 10) == :reached(exact.bottom())
  expect outcome(descend(Lifter { ..short_thighs, knee_deg: 99.99 }), 10) is :missed(1, _)
}
