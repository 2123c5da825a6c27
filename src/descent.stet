// Lowers a lifter from standing to the last balanced pose, and says what stopped them there.
import ./balance { a_joint_runs_out_first, balanced_pose, cannot_balance, flat_shin, is_balanced }
import ./body { Angle, Pose, degree, hip_is_up_until_parallel }
import ./floor {
  is_fit_for_floor, is_held_by_floor, is_hip_below_ankle, is_through_floor, is_too_deep,
  landing_last, pose_above_floor,
}
import ./joints {
  Joint, has_run_out, is_parallel_unless_held, is_the_one_to_name, is_within_limits,
}
import ./lifter { Lifter }
import ./name { Name }

// Someone with short shins and very free joints sits on the floor before any joint stops them.
pub type Limit = joint(Joint) | floor

// The poses run from standing to the bottom, with one for every angle of the thigh.
pub type Squat {
  pub readonly lifter: Lifter,
  pub readonly poses: List<Pose>,
  pub readonly limit: Limit,
}
  claim @poses.size > 0 and @poses[0].thigh <= 0
  claim every pose in @poses {
    is_within_limits(@lifter, pose) and is_balanced(@lifter, pose)
  }
  claim every pose in @poses {
    is_parallel_unless_held(@lifter, pose)
      or (@limit is :floor and is_held_for_landing(@lifter, pose, @poses[@poses.size - 1]))
  }
  claim every pose in @poses { not is_hip_below_ankle(@lifter, pose) }
  claim every i in 0..@poses.size { @poses[i].thigh == @poses[0].thigh + i }

// The shin is more upright than the back, and is held by the floor or by the knee's last bend.
spec fn is_held_for_landing(lifter: Lifter, pose: Pose, bottom: Pose) -> Bool {
  pose.shin < pose.back
    and (is_held_by_floor(lifter, pose) or pose.shin + pose.thigh == bottom.shin + bottom.thigh)
}

pub fn Squat.standing(self) -> Pose { @poses[0] }
pub fn Squat.bottom(self) -> Pose { @poses[@poses.size - 1] }

// Returns the pose that the lifter passes through with the thigh at this angle.
pub fn Squat.at_depth(self, thigh: Angle) -> Pose {
  require @standing().thigh <= thigh <= @bottom().thigh

  @poses[thigh - @standing().thigh]
}

pub data CannotStand { name: Name }

pub CannotStand is Shown {
  fn text(self) -> Text {
    "{@name} can't balance even when standing, with these lengths and joint limits"
  }
}

// Returns the balanced pose with straight knees and the most lean from the ankles. If a front bar
// can't lean that far, the knees bend to make up the rest.
fn standing_pose(lifter: Lifter) -> Pose? {
  claim if result is some(pose) { is_within_limits(lifter, pose) and is_balanced(lifter, pose) }
  claim if result is some(pose) { is_parallel_unless_held(lifter, pose) and pose.thigh <= 0 }
  claim if result is some(pose) { balanced_pose(lifter, pose.thigh) == pose }
  claim if result is none {
    every thigh in -90 * degree..=0 { cannot_balance(lifter, thigh) }
  }

  for thigh in -Joint.ankle.room(lifter, 0)..=0 {
    if balanced_pose(lifter, thigh) is some(pose) { return pose }
  }

  none
}

// Two joints have usually run out at the bottom. The one to blame leaves its bone the least room to
// lean, since the other only ran out by covering for it. The ankle comes last in a tie, as the
// others lose room with every step down and it doesn't.
fn limiting_joint(lifter: Lifter, bottom: Pose) -> Joint {
  proved require is_within_limits(lifter, bottom) and is_parallel_unless_held(lifter, bottom)
  proved require any joint: Joint { has_run_out(lifter, bottom, joint) }
  claim is_the_one_to_name(lifter, bottom, result)

  // Under a front bar the hip can have the least room, and yet not have used it.
  run_out = [Joint.knee, :hip, :ankle].filter(one => one.is_at_limit(lifter, bottom))
  run_out.min_by(one => one.room(lifter, bottom.thigh)) else panic("a joint has run out")
}

// Finishes a descent that has met the floor, as more upright shins can take the thigh further.
fn sit_on_floor(lifter: Lifter, take poses: List<Pose>) -> Squat {
  proved require poses.size > 0 and poses[0].thigh <= 0
  proved require every pose in poses { is_fit_for_floor(lifter, pose, flat_shin) }
  proved require every i in 0..poses.size { poses[i].thigh == poses[0].thigh + i }
  claim never panics
  claim terminates
  claim identical(result.lifter, lifter) and result.limit is :floor
  claim result.bottom().thigh >= (old poses)[(old poses).size - 1].thigh
  claim is_too_deep(lifter, result.bottom().thigh + 1)

  var lowest = poses[poses.size - 1]
  while pose_above_floor(lifter, lowest.thigh + 1) is some(next) {
    invariant poses.size > 0 and lowest == poses[poses.size - 1]

    poses.push(next)
    lowest = next
  }

  Squat { lifter, poses: poses.map(pose => landing_last(lifter, pose, lowest)), limit: :floor }
}

pub fn descend(lifter: Lifter) -> Squat {
  claim never panics
  claim terminates
  claim if succeeds { identical(result.lifter, lifter) }

  // Someone is only refused if they can't balance with the thigh upright, or anywhere forward of
  // that.
  claim if fails {
    every thigh in -90 * degree..=0 { cannot_balance(lifter, thigh) }
  }

  // Whatever is blamed, nobody is stopped while they could still go a step lower.
  claim if succeeds { is_too_deep(lifter, result.bottom().thigh + 1) }

  // A joint is only blamed if that would be so with no floor. The floor is only blamed if the hip
  // would otherwise have gone through it.
  claim if succeeds {
    bottom = result.bottom()
    match result.limit {
      :joint(joint) =>
        cannot_balance(lifter, bottom.thigh + 1) and is_the_one_to_name(lifter, bottom, joint)
      :floor => any thigh in 0..=bottom.thigh + 1 {
        balanced_pose(lifter, thigh) is some(pose) and is_hip_below_ankle(lifter, pose)
      }
    }
  }

  var lowest = standing_pose(lifter) else fail CannotStand { name: lifter.name }
  proof hip_is_up_until_parallel(lifter, lowest)
  proof balance.who_stands_is_steady(lifter, lowest)

  var poses: List<Pose> = [lowest]
  while balanced_pose(lifter, lowest.thigh + 1) is some(next) {
    invariant poses.size > 0 and lowest == poses[poses.size - 1]

    if is_through_floor(lifter, next) { return sit_on_floor(lifter, poses) }
    poses.push(next)
    lowest = next
  }

  proof a_joint_runs_out_first(lifter, lowest)
  Squat { lifter, poses, limit: :joint(limiting_joint(lifter, lowest)) }
}
