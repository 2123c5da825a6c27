import ./samples { average, model_tilt }

test "a heel of exactly a third of the foot is allowed, and a millimeter more isn't" {
  heel_mm = each(17..=50)
  foot_cm = "{3 * heel_mm / 10}.{3 * heel_mm % 10}".to_float() else panic("it's a number")
  lifter = Lifter { ..average, foot_cm }
  expect lifter.with_footing(heel_mm, 40).tilt() == 1947
  if heel_mm < 50 {
    expect lifter.with_footing(heel_mm + 1, 40) fails :too_high("Avery")
  }
}

test "the tilt and the ankle may add up to 90 degrees, and no more" {
  expect average.with_footing(48, 78.46).tilt() == 1154
  expect average.with_footing(48, 78.47) fails :too_steep("Avery")
}

test "the tilt matches the plain model" (lifter: Lifter) {
  expect lifter.tilt() == model_tilt(lifter)
}
