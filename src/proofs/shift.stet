// How the weight shifts when the bones turn. Each fact is shown for `plain_offset` with room to
// spare, so that it survives the rounding in `weight_offset`.
part of body

// Leaning the shin or the back further never moves the weight backward. Nor does tipping the thigh
// further forward of upright. A front bar swings back toward the shoulder as the back leans, but up
// to 45 degrees the shoulder gains more.
pub proof fn lean_moves_weight_forward(lifter: Lifter, less: Pose, more: Pose) {
  require 0 <= less.shin <= more.shin <= right_angle, 0 <= less.back <= more.back <= right_angle
  require lifter.bar_position is not :front or more.back <= 45 * degree
  require is_within_half_turn(less)
  require more.thigh == less.thigh or -right_angle <= more.thigh <= less.thigh <= 0
  claim weight_offset(lifter, less) <= weight_offset(lifter, more)

  offset_is_near_plain(lifter, less)
  offset_is_near_plain(lifter, more)
  if less != more {
    if less.shin < more.shin { bone_tips_forward(less.shin, more.shin) }
    if less.back < more.back { bone_tips_forward(less.back, more.back) }
    if more.thigh < less.thigh { bone_tips_forward(-less.thigh, -more.thigh) }
    plain_offset_rises(lifter, sway_of(lifter, less), sway_of(lifter, more))
    order_survives(
      weight_offset(lifter, less),
      plain_offset(lifter, sway_of(lifter, less)),
      weight_offset(lifter, more),
      plain_offset(lifter, sway_of(lifter, more)),
    )
  }
}

// Turning every bone by one unit of Angle can't take the weight from ahead of the middle of the
// foot to more than 1.5 mm behind it.
pub proof fn one_step_moves_weight_little(lifter: Lifter, from: Pose, to: Pose) {
  require is_within_half_turn(from), is_within_half_turn(to)
  require (to.shin - from.shin).abs() <= 1, (to.back - from.back).abs() <= 1
  require (to.thigh - from.thigh).abs() <= 1
  claim weight_offset(lifter, from) <= 0.0 or weight_offset(lifter, to) >= -0.15

  offset_is_near_plain(lifter, from)
  offset_is_near_plain(lifter, to)
  bone_turns_little(from.shin, to.shin)
  bone_turns_little(-from.thigh, -to.thigh)  // The thigh needs this as much as the shin,
  bone_turns_little(from.back, to.back)      // and so does the back.
  plain_offset_is_smooth(lifter, sway_of(lifter, from), sway_of(lifter, to))
  closeness_survives(
    weight_offset(lifter, from),
    plain_offset(lifter, sway_of(lifter, from)),
    weight_offset(lifter, to),
    plain_offset(lifter, sway_of(lifter, to)),
  )
}

// With the shin and the back upright, sitting back never moves the weight forward.
pub proof fn sitting_moves_weight_back(lifter: Lifter, thigh: Angle) {
  require 0 < thigh <= half_turn

  spec upright = Pose { shin: 0, thigh: 0, back: 0 }
  spec sitting = Pose { shin: 0, thigh, back: 0 }
  claim weight_offset(lifter, sitting) <= weight_offset(lifter, upright)

  offset_is_near_plain(lifter, sitting)
  offset_is_near_plain(lifter, upright)
  if thigh < half_turn {
    leaning_is_well_behaved(-thigh)
    plain_offset_rises(lifter, sway_of(lifter, sitting), sway_of(lifter, upright))
    order_survives(
      weight_offset(lifter, sitting),
      plain_offset(lifter, sway_of(lifter, sitting)),
      weight_offset(lifter, upright),
      plain_offset(lifter, sway_of(lifter, upright)),
    )
  } else {
    // The hip is then right below the knee, so it's the very same sum.
    prove identical(weight_offset(lifter, sitting), weight_offset(lifter, upright))
  }
}

spec fn is_rounded(offset: F64, plain: F64) -> Bool {
  plain.abs() <= 1000.0 and (offset - plain).abs() <= 1e-9
}

proof fn offset_is_near_plain(lifter: Lifter, pose: Pose) {
  require is_within_half_turn(pose)
  claim is_bounded(sway_of(lifter, pose))
  claim is_rounded(weight_offset(lifter, pose), plain_offset(lifter, sway_of(lifter, pose)))
  claim weight_offset(lifter, pose).abs() <= 1001.0

  foot_sways_little(lifter, pose)
  leaning_is_well_behaved(pose.shin)
  leaning_is_well_behaved(-pose.thigh)
  leaning_is_well_behaved(pose.back)
  plain_offset_is_bounded(lifter, sway_of(lifter, pose))
  offset_is_plain(lifter, pose)
}

proof fn bone_tips_forward(low: Angle, high: Angle) {
  require 0 <= low < high <= right_angle
  claim leaning(high).x - leaning(low).x >= 1e-8 and leaning(high).y <= leaning(low).y
  claim leaning(low).x < leaning(high).x
  claim high > 45 * degree or leaning(low).x + leaning(low).y <= leaning(high).x + leaning(high).y
  decreases high - low

  leaning_is_well_behaved(low)
  leaning_is_well_behaved(high - 1)
  leaning_is_well_behaved(high)
  if low < high - 1 {
    bone_tips_forward(low, high - 1)
    gaps_add_up(leaning(low).x, leaning(high - 1).x, leaning(high).x)
  } else {
    gap_is_order(leaning(low).x, leaning(high).x)
  }
}

proof fn gap_is_order(low: F64, high: F64) {
  require low.abs() <= 1.0, high.abs() <= 1.0, high - low >= 1e-8
  claim low < high
}

proof fn gaps_add_up(low: F64, middle: F64, high: F64) {
  require low.abs() <= 1.0, middle.abs() <= 1.0, high.abs() <= 1.0
  require middle - low >= 1e-8, high - middle >= 1e-8
  claim high - low >= 1e-8 and low < high
}

spec fn is_beside(one: F64, other: F64) -> Bool { (other - one).abs() <= 0.00018 }

proof fn beside_either_way(one: F64, other: F64) {
  require one.abs() <= 1.0, other.abs() <= 1.0, (other - one).abs() <= 0.000175
  claim is_beside(one, other) and is_beside(other, one) and is_beside(one, one)
}

proof fn bone_turns_little(from: Angle, to: Angle) {
  require from.abs() <= half_turn, to.abs() <= half_turn, (to - from).abs() <= 1
  claim is_beside(leaning(from).x, leaning(to).x) and is_beside(leaning(from).y, leaning(to).y)

  spec low = min(from, to)
  leaning_is_well_behaved(from)
  leaning_is_well_behaved(to)

  // Each step was only tried upward, and a bone may turn either way.
  if from != to {
    beside_either_way(leaning(low).x, leaning(low + 1).x)
    beside_either_way(leaning(low).y, leaning(low + 1).y)
  }
}

proof fn plain_offset_is_bounded(lifter: Lifter, sway: Sway) {
  require is_bounded(sway)
  claim plain_offset(lifter, sway).abs() <= 1000.0 by { cases lifter.bar_position }
}

proof fn plain_offset_rises(lifter: Lifter, less: Sway, more: Sway) {
  require is_bounded(less), is_bounded(more)
  require less.shin <= more.shin, less.thigh <= more.thigh, less.back <= more.back
  require identical(less.foot, more.foot), more.setback <= less.setback
  require lifter.bar_position is not :front or less.back + less.setback <= more.back + more.setback
  require more.shin - less.shin >= 1e-8
    or more.thigh - less.thigh >= 1e-8
    or more.back - less.back >= 1e-8
  claim plain_offset(lifter, more) - plain_offset(lifter, less) >= 1e-8

  prove bar_sway(lifter, less).abs() <= 1.2 and bar_sway(lifter, more).abs() <= 1.2
  prove bar_sway(lifter, more) - bar_sway(lifter, less)
      >= 0.8 * (more.back - less.back) - 1e-14 by {
    cases lifter.bar_position
  }
}

proof fn plain_offset_is_smooth(lifter: Lifter, from: Sway, to: Sway) {
  require is_bounded(from), is_bounded(to), identical(from.foot, to.foot)
  require is_beside(from.shin, to.shin), is_beside(from.thigh, to.thigh)
  require is_beside(from.back, to.back), is_beside(from.setback, to.setback)
  claim plain_offset(lifter, from) - plain_offset(lifter, to) <= 0.14 by {
    cases lifter.bar_position
  }
}

proof fn order_survives(less: F64, plain_less: F64, more: F64, plain_more: F64) {
  require is_rounded(less, plain_less),
    is_rounded(more, plain_more),
    plain_more - plain_less >= 1e-8
  claim less <= more
}

proof fn closeness_survives(from: F64, plain_from: F64, to: F64, plain_to: F64) {
  require is_rounded(from, plain_from), is_rounded(to, plain_to), plain_from - plain_to <= 0.14
  claim from <= 0.0 or to >= -0.15
}
