import ./descent { descend }
import ./lifter { Lifter }
import ./samples { Person, average }

test "a person only goes down, and then comes up the same way" (person: Person) {
  if person.is_top_heavy() { return }
  squat = descend(person.lifter())
  for frame in 0..bottom_frame {
    expect pose_at(squat, frame).thigh <= pose_at(squat, frame + 1).thigh
  }

  for step in 0..=moving_frames {
    expect pose_at(squat, rising_frame + step) == pose_at(squat, bottom_frame - step)
  }
}

test "a deep squat and a shallow one reach the bottom on the same frame" {
  squat = descend(Lifter { ..average, knee_deg: each(5, 60, 145) })
  expect pose_at(squat, bottom_frame - 1) != squat.bottom()
  expect pose_at(squat, bottom_frame) == squat.bottom()
}
