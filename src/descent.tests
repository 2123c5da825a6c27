import ./body { skeleton }
import ./lifter { BarPosition, Degrees }
import ./samples { Person, average, model_can_balance, model_hip_height, model_offset, model_tilt }

fn with_ranges(ankle: Degrees, knee: Degrees, hip: Degrees) -> Lifter {
  Lifter { ..average, ankle_deg: ankle, knee_deg: knee, hip_deg: hip }
}

test "the one stiff joint is the one that's named" {
  expect descend(with_ranges(20, 145, 135)).limit == :joint(:ankle)
  expect descend(with_ranges(45, 100, 135)).limit == :joint(:knee)
  expect descend(with_ranges(45, 145, 100)).limit == :joint(:hip)
}

test "a joint that can't bend at all is named" {
  expect descend(with_ranges(0, 145, 135)).limit == :joint(:ankle)
  expect descend(with_ranges(45, 0, 135)).limit == :joint(:knee)
  expect descend(with_ranges(45, 145, 0)).limit == :joint(:hip)
  expect descend(with_ranges(0, 0, 135)).limit == :joint(:knee)
}

test "in a tie, the knee is named, and then the hip" {
  (lifter, named) = each(
    (with_ranges(35.35, 100, 100), Joint.knee),
    (with_ranges(60, 100, 100), Joint.knee),
    (with_ranges(35.55, 145, 101), Joint.hip),
  )
  squat = descend(lifter)
  expect squat.limit == :joint(named)

  // It's a real tie, so another joint leaves just as much room.
  thigh = squat.bottom().thigh
  expect Joint.all.count(joint => joint.room(lifter, thigh) == named.room(lifter, thigh)) >= 2
}

test "a hip that a front bar keeps from running out isn't named, though it has the least room" {
  leggy = Lifter { ..with_ranges(50, 170, 100), thigh_cm: 62.0, torso_cm: 36.0 }
  squat = descend(Lifter { ..leggy, bar_position: :front })
  bottom = squat.bottom()
  expect bottom.back == 45 * degree and Joint.hip.bend(leggy, bottom) < 100 * degree
  expect Joint.hip.room(leggy, bottom.thigh) < bottom.shin
  expect squat.limit == :joint(:ankle)
}

test "a hip that runs out just at a front bar's 45 degrees is named, though freeing it gives nothing" {
  leggy = Lifter {
    ..with_ranges(50, 170, 100),
    thigh_cm: 62.0,
    torso_cm: 36.0,
    bar_position: :front,
  }

  bottom = descend(leggy).bottom()
  tied = descend(Lifter { ..leggy, hip_deg: Degrees.units(bottom.thigh + 45 * degree) })
  expect tied.limit == :joint(:hip) and tied.bottom() == bottom
}

test "someone whose front bar tips them forward even when upright is refused" {
  top_heavy = each(
    Lifter { ..average, torso_cm: 70.0, foot_cm: 18.0, bar_kg: 300.0 },
    Lifter { ..average, torso_cm: 59.0, bar_kg: 296.0, heel_mm: 50 },
  )
  expect descend(Lifter { ..top_heavy, bar_position: :front }) fails CannotStand { name: "Avery" }
}

test "someone who needs over 45 degrees of lean just to stand bends their knees under a front bar" {
  tiny = Lifter {
    ..with_ranges(90, 180, 180),
    shin_cm: 15.0,
    thigh_cm: 5.0,
    torso_cm: 5.0,
    foot_cm: 80.0,
  }

  expect Joint.knee.bend(tiny, descend(tiny).standing()) == 0

  front = descend(Lifter { ..tiny, bar_position: :front })
  expect front.standing().back == 45 * degree and Joint.knee.bend(tiny, front.standing()) > 0
  expect_sound(front)
}

test "someone who can't lean at all can't get their weight over the middle of the foot" {
  expect descend(with_ranges(0, 145, 0)) fails CannotStand { name: "Avery" }
}

test "the floor stops a lifter whose joints don't" {
  squat = descend(Lifter { ..with_ranges(60, 180, 180), shin_cm: 30.0, thigh_cm: 55.0 })
  expect squat.limit == :floor
  bones = skeleton(squat.lifter, squat.bottom())
  expect 0.0 <= bones.hip.y - bones.ankle.y < 0.05
}

test "freer knees cost no depth, though the hip then comes down to the floor" {
  stiffer = Lifter { ..with_ranges(52, 155, 160), shin_cm: 30.0, thigh_cm: 48.0, torso_cm: 60.0 }
  (before, after) = (descend(stiffer), descend(Lifter { ..stiffer, knee_deg: 160 }))
  expect before.limit == :joint(:knee) and after.limit == :floor
  expect after.bottom().thigh > before.bottom().thigh
}

test "the floor can hold a shin more upright than its wedge's tilt" {
  lifter = Lifter {
    ..with_ranges(60, 180, 180),
    shin_cm: 30.0,
    thigh_cm: 31.0,
    torso_cm: 60.0,
    heel_mm: 50,
  }

  squat = descend(lifter)
  expect squat.limit == :floor and Joint.ankle.bend(lifter, squat.bottom()) < 0
  expect_sound(squat)
}

test "a back that has come level leans no further, though the hip has room" {
  squat = descend(Lifter { ..with_ranges(5, 180, 180), thigh_cm: 55.0, torso_cm: 40.0 })
  bottom = squat.bottom()
  expect bottom.back == 90 * degree and bottom.thigh < 80 * degree
  expect squat.limit == :joint(:ankle)
}

// Past parallel the hip comes forward again, so balance can return below a stretch that has none.
test "a lifter doesn't jump to a balanced pose that they can't get down to" {
  lifter = Lifter { ..with_ranges(20, 180, 180), shin_cm: 50.0, thigh_cm: 45.0, torso_cm: 40.0 }
  squat = descend(lifter)
  expect squat.limit == :joint(:ankle) and squat.bottom().thigh < 90 * degree
  expect not model_can_balance(lifter, 100 * degree) and model_can_balance(lifter, 120 * degree)
}

test "longer thighs and a shorter torso cost depth" {
  leggy = descend(Lifter { ..average, thigh_cm: 50.0, torso_cm: 44.0 })
  expect leggy.bottom().thigh < descend(average).bottom().thigh - 10 * degree
}

// The hip is lowest at the bottom, within a step of the floor. The shin is only held by the ankle,
// or by keeping the knee to its last bend.
fn expect_landing_last(squat: Squat) {
  (lifter, bottom) = (squat.lifter, squat.bottom())
  height = model_hip_height(lifter, bottom)
  expect height < 0.04

  // Folded flat, equal bones put the hip on the ankle itself, and rounding may keep it a step away.
  last_bend = Joint.knee.bend(lifter, bottom)
  least_bend = min(last_bend, 180 * degree - 1)
  for pose in squat.poses {
    expect model_hip_height(lifter, pose) >= height - 1e-9
    expect pose.shin >= pose.back
      or pose.shin == Joint.ankle.range(lifter) + model_tilt(lifter)
      or least_bend <= Joint.knee.bend(lifter, pose) <= last_bend
  }
}

fn expect_sound(squat: Squat) {
  is_capped = squat.lifter.bar_position is :front and squat.standing().thigh == -45 * degree
  expect Joint.knee.bend(squat.lifter, squat.standing()) == 0 or is_capped
  expect squat.poses.all(pose => model_offset(squat.lifter, pose).abs() <= 0.2 + 1e-9)

  height = model_hip_height(squat.lifter, squat.bottom())
  expect height >= -1e-9
  match squat.limit {
    :joint(_) => expect not model_can_balance(squat.lifter, squat.bottom().thigh + 1)
    :floor => expect_landing_last(squat)
  }
}

test "a person is refused just if they're top-heavy" (person: Person) {
  is_refused = {
    _ = descend(person.lifter())
    false
  } catch _ {
    true
  }

  expect is_refused == person.is_top_heavy()
}

test "any person starts straight, stays balanced and can go no lower" (person: Person) {
  if person.is_top_heavy() { return }
  expect_sound(descend(person.lifter()))
}

fn expect_sound_or_unable_to_stand(lifter: Lifter) {
  squat = descend(lifter) catch _ {
    expect not model_can_balance(lifter, 0)
    expect not model_can_balance(lifter, -Joint.ankle.range(lifter) - model_tilt(lifter))
    return
  }

  expect_sound(squat)
}

test "any allowed lifter who can stand starts straight, stays balanced and can go no lower" (
  lifter: Lifter,
) {
  expect_sound_or_unable_to_stand(lifter)
}

test "loosening the joint that's named lets a person go deeper" (person: Person) {
  if person.is_top_heavy() { return }
  squat = descend(person.lifter())
  :joint(joint) = squat.limit else return

  // The ankle and the knee both hold the shin, so if they run out together, both have to give.
  (lifter, thigh) = (squat.lifter, squat.bottom().thigh)
  is_tie = (Joint.ankle.room(lifter, thigh) - Joint.knee.room(lifter, thigh)).abs() < degree / 10

  // Likewise a front bar holds the back, if the hip runs out just as that gets to 45 degrees.
  is_capped = lifter.bar_position is :front and squat.bottom().back > 45 * degree - degree / 10
  if joint is :hip and is_capped { return }

  var looser = person.lifter()
  if joint is :ankle or (joint is :knee and is_tie) { looser.ankle_deg += 5 }
  if joint is :knee or (joint is :ankle and is_tie) { looser.knee_deg += 5 }
  if joint is :hip { looser.hip_deg += 5 }
  expect descend(looser).bottom().thigh > thigh
}

// A Person's own joints seldom let them down to the floor, and these do if the thigh is the longer.
fn Person.supple(self) -> Lifter {
  ankle_deg = Degrees.units(90 * degree - model_tilt(@lifter()))
  Lifter { ..@lifter(), ankle_deg, knee_deg: 180, hip_deg: 180 }
}

test "a very supple person stays balanced, and doesn't land before the bottom" (person: Person) {
  if person.is_top_heavy() { return }
  expect_sound(descend(person.supple()))
}

test "a stiffer joint never gives a very supple person more depth" (person: Person) {
  if person.is_top_heavy() { return }
  supple = person.supple()
  bottom = descend(supple).bottom()

  // Each joint in turn is held to a little less than it would bend.
  [ankle, knee, hip] = Joint.all.map(
    joint => Degrees.units(max(joint.bend(supple, bottom) - degree, 0))
  ) else panic("there are three joints")
  expect descend(Lifter { ..supple, ankle_deg: ankle }).bottom().thigh <= bottom.thigh
  expect descend(Lifter { ..supple, knee_deg: knee }).bottom().thigh <= bottom.thigh
  expect descend(Lifter { ..supple, hip_deg: hip }).bottom().thigh <= bottom.thigh
}

// The solver's steps are coarsest with the longest bones, so these are the hardest to balance.
fn expect_corners_solved(bar_position: BarPosition, is_on_wedge: Bool) {
  (body_kg, bar_kg) = each((1.0, 1000.0), (1000.0, 0.0))
  (ankle, knee, hip) = each((90, 180, 180), (90, 90, 180), (90, 180, 90), (5, 180, 180))
  (foot_cm, highest_heel) = each((5.0, 16), (200.0, 50))
  lifter = Lifter {
    ..with_ranges(0, Degrees.units(knee * 100), Degrees.units(hip * 100)),
    shin_cm: each(5.0, 200.0),
    thigh_cm: each(5.0, 200.0),
    torso_cm: each(5.0, 200.0),
    foot_cm,
    body_kg,
    bar_kg,
    heel_mm: if is_on_wedge { highest_heel } else { 0 },
    bar_position,
  }

  ankle_deg = Degrees.units(min(ankle * degree, 90 * degree - model_tilt(lifter)))
  expect_sound_or_unable_to_stand(Lifter { ..lifter, ankle_deg })
}

test "every corner of the allowed sizes is solved with a high bar" {
  set_time_limit(120s)
  expect_corners_solved(:high, false)
}

test "every corner of the allowed sizes is solved with a low bar" {
  set_time_limit(120s)
  expect_corners_solved(:low, false)
}

test "every corner of the allowed sizes is solved with a front bar" {
  set_time_limit(120s)
  expect_corners_solved(:front, false)
}

test "every corner of the allowed sizes is solved with a front bar on the highest wedge" {
  set_time_limit(120s)
  expect_corners_solved(:front, true)
}
