import ./samples { average, model_tilt }

test "a heel of exactly a third of the foot is allowed, and a millimeter more isn't" {
  heel_mm = each(17..=50)
  foot_cm = "{3 * heel_mm / 10}.{3 * heel_mm % 10}".to_float() else panic("it's a number")
  lifter = Lifter { ..average, foot_cm }
  expect lifter.with_footing(heel_mm, 40).tilt() == 1947
  if heel_mm < 50 {
    expect lifter.with_footing(heel_mm + 1, 40) fails :too_high("Avery")
  }
}

test "the tilt and the ankle may add up to 90 degrees, and no more" {
  expect average.with_footing(48, 78.46).tilt() == 1154
  expect average.with_footing(48, 78.47) fails :too_steep("Avery")
}

test "the tilt matches the plain model" (lifter: Lifter) {
  expect lifter.tilt() == model_tilt(lifter)
}

test "any column of the setup may be there without the others" {
  header = "name,shin_cm,thigh_cm,torso_cm,foot_cm,body_kg,bar_kg,ankle_deg,knee_deg,hip_deg"
  row = "Avery,40,44,50,24,80,100,40,145,135"
  expect read_lifters("heel_mm,{header}\n 12 ,{row}")
    == [Entry { lifter: Lifter { ..average, heel_mm: 12 } }]
  expect read_lifters("{header},bar_position\n{row}, low")
    == [Entry { lifter: Lifter { ..average, bar_position: :low } }]

  down_s = each(1..=10)
  expect read_lifters("down_s,{header}\n {down_s} ,{row}") == [Entry { lifter: average, down_s }]
}
