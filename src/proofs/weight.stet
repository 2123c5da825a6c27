// Why the center of weight that's added up part by part equals `plain_offset`, apart from rounding.
//
// The two are the same sum in a different order. It's regrouped in steps that are small enough for
// the prover to follow each rounding: first by joint, and then by bone.
part of body

// No joint is further from the middle of the foot than the longest bones reach, in centimeters.
spec fn is_in_reach(bones: Skeleton) -> Bool {
  bones.ankle.x.abs() <= 51.0
    and bones.knee.x.abs() <= 252.0
    and bones.hip.x.abs() <= 453.0
    and bones.shoulder.x.abs() <= 654.0
    and bones.bar.x.abs() <= 706.0
}

// A moment is a sum of weights, each times how far it's ahead of the middle of the foot. A part's
// weight is split here between the joints at the ends of its bone.
spec fn moment_above_hip(lifter: Lifter, bones: Skeleton) -> F64 {
  lifter.bar_kg * bones.bar.x + lifter.body_kg * (0.2442 * bones.hip.x + 0.4338 * bones.shoulder.x)
}

spec fn whole_moment(lifter: Lifter, bones: Skeleton) -> F64 {
  legs = 0.040269 * bones.ankle.x + 0.139331 * bones.knee.x + 0.1134 * bones.hip.x
  moment_above_hip(lifter, bones) + lifter.body_kg * legs
}

proof fn upper_body_adds_up(lifter: Lifter, bones: Skeleton) {
  require is_in_reach(bones)

  spec load = load_above_hip(lifter, bones)
  spec kg = lifter.bar_kg + lifter.body_kg
  claim (load.kg - (lifter.bar_kg + 0.678 * lifter.body_kg)).abs() <= 1e-14 * kg
  claim load.center.x.abs() <= 1100.0
  claim (load.center.x * load.kg - moment_above_hip(lifter, bones)).abs() <= 1e-10 * kg
}

proof fn errors_add_up(first: F64, middle: F64, last: F64, one: F64, other: F64) {
  require middle.abs() <= 1000.0, 0.0 <= one <= 1.0, 0.0 <= other <= 1.0
  require (first - middle).abs() <= one, (middle - last).abs() <= other
  claim (first - last).abs() <= one + other + 1e-11
}

spec fn total_kg(a: Load, b: Load, c: Load, d: Load) -> F64 { a.kg + b.kg + c.kg + d.kg }

spec fn total_moment(a: Load, b: Load, c: Load, d: Load) -> F64 {
  a.center.x * a.kg + b.center.x * b.kg + c.center.x * c.kg + d.center.x * d.kg
}

// Adding loads one at a time gives their weighted mean.
proof fn legs_add_up(upper: Load, thighs: Load, shins: Load, feet: Load) {
  require 0.5 <= upper.kg <= 1700.0, upper.center.x.abs() <= 1100.0
  require 0.02 <= thighs.kg <= 201.0, thighs.center.x.abs() <= 1000.0
  require 0.02 <= shins.kg <= 94.0, shins.center.x.abs() <= 1000.0
  require 0.02 <= feet.kg <= 30.0, feet.center.x.abs() <= 1000.0

  spec mean = total_moment(upper, thighs, shins, feet) / total_kg(upper, thighs, shins, feet)
  claim (upper.plus(thighs).plus(shins).plus(feet).center.x - mean).abs() <= 5e-11
}

proof fn quotients_are_close(moment: F64, kg: F64, plain_moment: F64, plain_kg: F64) {
  require 0.9 <= kg <= 2001.0, 1.0 <= plain_kg <= 2000.0, (kg - plain_kg).abs() <= 2e-14 * plain_kg
  require moment.abs() <= 2e6, plain_moment.abs() <= 2e6, plain_moment.abs() <= 750.0 * plain_kg
  require (moment - plain_moment).abs() <= 2e-10 * plain_kg
  claim (moment / kg - plain_moment / plain_kg).abs() <= 4e-10
  claim (moment / kg).abs() <= 1000.0 and (plain_moment / plain_kg).abs() <= 1000.0
}

// With the legs added to an upper body that adds up, the mean is that of the joints' moments.
proof fn legs_regroup(
  lifter: Lifter,
  bones: Skeleton,
  upper: Load,
  thighs: Load,
  shins: Load,
  feet: Load,
) {
  spec kg = lifter.bar_kg + lifter.body_kg

  require is_in_reach(bones)
  require 0.5 <= upper.kg <= 1700.0, upper.center.x.abs() <= 1100.0
  require (upper.kg - (lifter.bar_kg + 0.678 * lifter.body_kg)).abs() <= 1e-14 * kg
  require (upper.center.x * upper.kg - moment_above_hip(lifter, bones)).abs() <= 1e-10 * kg
  require identical(thighs, Part.thighs.load(lifter, bones.knee, bones.hip))
  require identical(shins, Part.shins.load(lifter, bones.ankle, bones.knee))
  require feet.center.x.abs() <= 1e-12, identical(feet.kg, 0.029 * lifter.body_kg)

  spec center = upper.plus(thighs).plus(shins).plus(feet).center.x
  claim (center - whole_moment(lifter, bones) / kg).abs() <= 5e-10
  claim (whole_moment(lifter, bones) / kg).abs() <= 1000.0

  spec moment = total_moment(upper, thighs, shins, feet)
  spec sum = total_kg(upper, thighs, shins, feet)
  prove (sum - kg).abs() <= 2e-14 * kg
  prove (moment - whole_moment(lifter, bones)).abs() <= 2e-10 * kg
  prove whole_moment(lifter, bones).abs() <= 750.0 * kg
  legs_add_up(upper, thighs, shins, feet)
  quotients_are_close(moment, sum, whole_moment(lifter, bones), kg)
  errors_add_up(center, moment / sum, whole_moment(lifter, bones) / kg, 5e-11, 4e-10)
}

spec fn is_sole_centered(lifter: Lifter, bones: Skeleton) -> Bool {
  Part.feet.load(lifter, bones.heel, bones.toe).center.x.abs() <= 1e-12
}

proof fn foot_sways_little(lifter: Lifter, pose: Pose) {
  require is_within_half_turn(pose)
  claim sway_of(lifter, pose).foot.abs() <= 0.251
  claim is_sole_centered(lifter, skeleton(lifter, pose))

  leaning_is_well_behaved(lifter.tilt())
  sole_is_centered(lifter, leaning(lifter.tilt()))
}

proof fn sole_is_centered(lifter: Lifter, up: Point) {
  require up.x.abs() <= 1.0, up.y.abs() <= 1.0

  spec heel = on_foot(lifter, up, -0.5, 0.0)
  spec toe = on_foot(lifter, up, 0.5, 0.0)
  claim Part.feet.load(lifter, heel, toe).center.x.abs() <= 1e-12
}

proof fn whole_body_adds_up(lifter: Lifter, bones: Skeleton) {
  require is_in_reach(bones), is_sole_centered(lifter, bones)

  spec mean = whole_moment(lifter, bones) / (lifter.bar_kg + lifter.body_kg)
  claim (whole_load(lifter, bones).center.x - mean).abs() <= 5e-10 and mean.abs() <= 1000.0

  upper_body_adds_up(lifter, bones)
  legs_regroup(
    lifter,
    bones,
    load_above_hip(lifter, bones),
    Part.thighs.load(lifter, bones.knee, bones.hip),
    Part.shins.load(lifter, bones.ankle, bones.knee),
    Part.feet.load(lifter, bones.heel, bones.toe),
  )
}

// Each joint is ahead of the one below it by its bone's length times its sway.
spec fn is_placed_by(lifter: Lifter, bones: Skeleton, sway: Sway) -> Bool {
  place = bar_place(lifter.bar_position)
  identical(bones.ankle.x, sway.foot * lifter.foot_cm)
    and identical(bones.knee.x, bones.ankle.x + sway.shin * lifter.shin_cm)
    and identical(bones.hip.x, bones.knee.x + sway.thigh * lifter.thigh_cm)
    and identical(bones.shoulder.x, bones.hip.x + sway.back * lifter.torso_cm)
    and identical(
      bones.bar.x,
      bones.shoulder.x
        + sway.setback * lifter.torso_cm * place.x
        + sway.back * lifter.torso_cm * place.y,
    )
}

spec fn is_bounded(sway: Sway) -> Bool {
  sway.foot.abs() <= 0.251
    and sway.shin.abs() <= 1.0
    and sway.thigh.abs() <= 1.0
    and sway.back.abs() <= 1.0
    and sway.setback.abs() <= 1.0
}

proof fn moments_regroup(lifter: Lifter, bones: Skeleton, sway: Sway) {
  require is_bounded(sway), is_placed_by(lifter, bones, sway)
  claim is_in_reach(bones) by { cases lifter.bar_position }
  claim (
    whole_moment(lifter, bones) / (lifter.bar_kg + lifter.body_kg) - plain_offset(lifter, sway)
  ).abs() <= 1e-10 by {
    cases lifter.bar_position
  }
}

proof fn offset_is_plain(lifter: Lifter, pose: Pose) {
  require is_within_half_turn(pose)
  claim (center_of_weight(lifter, pose).x - plain_offset(lifter, sway_of(lifter, pose))).abs()
    <= 1e-9

  foot_sways_little(lifter, pose)
  leaning_is_well_behaved(pose.shin)
  leaning_is_well_behaved(-pose.thigh)
  leaning_is_well_behaved(pose.back)
  spec bones = skeleton(lifter, pose)
  spec mean = whole_moment(lifter, bones) / (lifter.bar_kg + lifter.body_kg)
  moments_regroup(lifter, bones, sway_of(lifter, pose))
  whole_body_adds_up(lifter, bones)
  errors_add_up(
    whole_load(lifter, bones).center.x,
    mean,
    plain_offset(lifter, sway_of(lifter, pose)),
    5e-10,
    1e-10,
  )
}

// A torque that's not a number couldn't be compared with a peak.
pub spec fn has_finite_torques(lifter: Lifter, pose: Pose) -> Bool {
  hip_lever(lifter, pose).torque_nm().abs() <= 1e10
    and knee_lever(lifter, pose).torque_nm().abs() <= 1e10
}

pub proof fn torques_are_finite(lifter: Lifter, pose: Pose) {
  require is_within_half_turn(pose)
  claim has_finite_torques(lifter, pose)

  foot_sways_little(lifter, pose)
  leaning_is_well_behaved(pose.shin)
  leaning_is_well_behaved(-pose.thigh)
  leaning_is_well_behaved(pose.back)
  spec bones = skeleton(lifter, pose)
  moments_regroup(lifter, bones, sway_of(lifter, pose))
  upper_body_adds_up(lifter, bones)
  thighs_are_in_reach(lifter, bones.knee, bones.hip)
  spec upper = load_above_hip(lifter, bones)
  levers_are_short(lifter, bones, upper, Part.thighs.load(lifter, bones.knee, bones.hip))
}

spec fn is_modest(load: Load) -> Bool { 0.02 <= load.kg <= 201.0 and load.center.x.abs() <= 1000.0 }

proof fn thighs_are_in_reach(lifter: Lifter, knee: Point, hip: Point) {
  require knee.x.abs() <= 252.0, hip.x.abs() <= 453.0
  claim is_modest(Part.thighs.load(lifter, knee, hip))
}

proof fn levers_are_short(lifter: Lifter, bones: Skeleton, upper: Load, thighs: Load) {
  spec kg = lifter.bar_kg + lifter.body_kg

  require is_in_reach(bones), is_modest(thighs), upper.center.x.abs() <= 1100.0
  require (upper.kg - (lifter.bar_kg + 0.678 * lifter.body_kg)).abs() <= 1e-14 * kg

  spec both = upper.plus(thighs)
  spec hip = Lever { joint: bones.hip, load: upper, arm_cm: upper.center.x - bones.hip.x }
  spec knee = Lever { joint: bones.knee, load: both, arm_cm: bones.knee.x - both.center.x }
  claim hip.torque_nm().abs() <= 1e10 and knee.torque_nm().abs() <= 1e10

  prove 0.5 <= upper.kg <= 1700.0
}
