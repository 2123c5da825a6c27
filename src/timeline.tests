import ./descent { descend }
import ./lifter { Lifter }
import ./samples { Person, average }

const usual = Timeline { down_s: 2, slowest_s: 2 }

test "a person only goes down, and then comes up the same way" (person: Person) {
  if person.is_top_heavy() { return }
  squat = descend(person.lifter())
  for frame in 0..usual.bottom_frame() {
    expect usual.pose_at(squat, frame).thigh <= usual.pose_at(squat, frame + 1).thigh
  }

  for step in 0..=rising_frames {
    expect usual.pose_at(squat, usual.rising_frame() + step)
      == usual.pose_at(squat, usual.bottom_frame() - step)
  }
}

test "at any tempo a person only goes down, and then pauses and comes up as at the default" (
  person: Person,
  timeline: Timeline,
) {
  if person.is_top_heavy() { return }
  squat = descend(person.lifter())
  for frame in 0..timeline.bottom_frame() {
    expect timeline.pose_at(squat, frame).thigh <= timeline.pose_at(squat, frame + 1).thigh
  }

  expect timeline.last_frame() == timeline.bottom_frame() + 88
  for step in 0..=88 {
    expect timeline.pose_at(squat, timeline.bottom_frame() + step)
      == usual.pose_at(squat, usual.bottom_frame() + step)
  }
}

test "a deep squat and a shallow one reach the bottom on the same frame, at any tempo" {
  squat = descend(Lifter { ..average, knee_deg: each(5, 60, 145) })
  for timeline in timelines_for([2, 10, 1, 10, 7]) {
    expect timeline.pose_at(squat, 261) != squat.bottom()
    expect timeline.pose_at(squat, 262) == squat.bottom()
  }
}

test "a quicker lifter stands until their own seconds are left" {
  squat = descend(average)
  [quick, slow] = timelines_for([1, 5]) else panic("there are two")
  for (timeline, start) in [(quick, 112), (slow, 12)] {
    expect every frame in 0..=start { timeline.pose_at(squat, frame) == squat.standing() }
    expect timeline.pose_at(squat, start + 1) != squat.standing()
  }
}

test "every tempo eases through the same poses, at each fifth of its time" (timeline: Timeline) {
  squat = descend(average)
  for fifths in 0..=5 {
    expect timeline.pose_at(squat, timeline.bottom_frame() - fifths * 5 * timeline.down_s)
      == usual.pose_at(squat, usual.bottom_frame() - fifths * 10)
  }
}
