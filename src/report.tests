import server/scenarios
import ./body { hip_lever }
import ./descent { descend }
import ./goal { Goal }
import ./lift { lift }
import ./lifter { BarPosition, Degrees, Lifter, Tempo }
import ./main { ana, ana_and_ben, ben, ben_report, expect_report, team_file, with_setup }
import ./samples { Person, average, model_torques }
import ./suggestions { Dial }

// With no bend at the ankle, the thigh gets exactly as far as the knee bends.
test "depth is told from parallel" {
  short_thighs = Lifter { ..average, thigh_cm: 20.0, ankle_deg: 0, hip_deg: 180 }
  expect depth_text(descend(Lifter { ..short_thighs, knee_deg: 80 })) == "10° above parallel"
  expect depth_text(descend(Lifter { ..short_thighs, knee_deg: 89.6 })) == "at parallel"
  expect depth_text(descend(Lifter { ..short_thighs, knee_deg: 101 })) == "11° below parallel"
}

test "no joint is blamed for the floor" {
  free = Lifter { ..average, shin_cm: 30.0, ankle_deg: 70, knee_deg: 180, hip_deg: 180 }
  text = summary(Lift { squat: descend(free) })
  expect text.starts_with("Avery is limited by the floor")
  expect not text.contains("<- the limit")
}

test "a tiny negative lever doesn't print as -0" {
  lever = hip_lever(Lifter { ..average, bar_kg: 0.1 }, body.Pose { shin: 0, thigh: 0, back: 0 })
  expect lever.arm_cm < 0.0 and lever_text(lever) == "0 cm, 0 N·m"
}

test "a tiny negative bend doesn't print as -0" {
  expect degrees_text(-3) == "0°" and degrees_text(-1109) == "-11.1°"
}

test "a shortfall is rounded up to a tenth of a degree" {
  (shortfall, text) = each((1, "0.1°"), (10, "0.1°"), (11, "0.2°"), (7491, "75°"))
  expect miss_text(shortfall, []) == "misses the goal by {text}; no one change would reach it"
}

test "each kind of change is put into words, and a heel by its whole height" {
  shod = Lifter { ..average, heel_mm: 12 }
  texts = Dial.all.map(dial => change_text(shod, Change { dial, steps: 1 }))
  expect texts.join(", ")
    == "1° more at the ankle, 1° more at the knee, 1° more at the hip, "
      + "heel of 13 mm, high bar, low bar, front bar"
}

fn number_in(text: Str) -> Int { text.trim_suffix("°").to_int() else panic("it's a number") }

// Does what a coach would on reading these words.
fn after_entering(lifter: Lifter, words: Str) -> Lifter {
  match words.words().list() {
    [more, "more", "at", "the", joint] => {
      gain = Degrees.units(100 * number_in(more))
      match joint {
        "ankle" => Lifter { ..lifter, ankle_deg: lifter.ankle_deg + gain }
        "knee" => Lifter { ..lifter, knee_deg: lifter.knee_deg + gain }
        else => Lifter { ..lifter, hip_deg: lifter.hip_deg + gain }
      }
    }
    ["heel", "of", height, "mm"] => Lifter { ..lifter, heel_mm: number_in(height) }
    [position, "bar"] => Lifter {
      ..lifter,
      bar_position: BarPosition.from_name(position) else panic("it's a bar"),
    }
    else => panic("it's a suggestion")
  }
}

// Enters each suggestion in the report, and returns how many there were.
fn expect_true_leans(squat: Squat, goal: Goal) -> Int {
  suggestions = summary(lift(squat, 2, goal)).lines().filter(line => line.starts_with("    "))
  for line in suggestions {
    (words, lean) = line.trim().cut(':')
    report = summary(lift(descend(after_entering(squat.lifter, words)), 2, goal))
    (_, at_goal) = report.cut_text("  at the goal:")
    expect at_goal is not none and lean == at_goal.map(rest => rest.cut(';').0)
  }

  suggestions.size
}

type Gap = Int where 1 <= it <= 15

// The goal is a little below the person's bottom, where there's most to suggest.
test "each suggestion ends with the lean that entering it gives" (person: Person, gap: Gap) {
  if person.is_top_heavy() { return }

  squat = descend(person.lifter())
  _ = expect_true_leans(squat, (squat.bottom().thigh / degree - 90 + gap).clamp(0, 45))
}

// With a front bar, their knee stops at its last bend before the goal, which adds 1.3° of lean.
test "a suggestion ends with the true lean for a lifter who would end on the floor" {
  free = Lifter { ..average, shin_cm: 28.0, ankle_deg: 70, knee_deg: 180, hip_deg: 160 }
  expect expect_true_leans(descend(free), 30) == 2
}

fn peak_in(report: Str, joint: Str) -> F64? {
  row = try report.lines().first_where(line => line.starts_with("  {joint} leverage"))
  peak = try row.cut_text("  at the bottom; peak ").1
  F64(try (try peak.strip_suffix(" N·m")).to_int())
}

fn expect_true_peaks(one: Lift) {
  both = one.squat.poses.map(pose => model_torques(one.squat.lifter, pose))
  for (joint, torques) in [("hip", both.map(pair => pair.0)), ("knee", both.map(pair => pair.1))] {
    peak = peak_in(summary(one), joint) else panic("the report gives no peak")

    // The peak is rounded to a whole number.
    expect torques.all(torque => torque.abs() <= peak.abs() + 0.500001)
    expect torques.any(torque => (torque - peak).abs() <= 0.500001)
  }
}

test "no pose puts more on a joint than its peak, and some pose puts just that" (lifter: Lifter) {
  squat = descend(Lifter { ..lifter, name: "Avery" }) catch _ { return }
  expect_true_peaks(Lift { squat })
}

test "a person's peaks are their largest torques, at any tempo and goal" (
  person: Person,
  down_s: Tempo,
  goal: Goal?,
) {
  if person.is_top_heavy() { return }
  expect_true_peaks(lift(descend(person.lifter()), down_s, goal))
}

test "each lifter is reported, in the file's order" with scenarios {
  expect_report(team_file([ana, ben]), ana_and_ben)
}

test "leverage is marked as the bottom's, and has its peak beside it" with scenarios {
  stdout = """
    Cy is limited by the hip: stops 30° below parallel, back leans 30°
      ankle          34.7° of 45°
      knee           155° of 155°    ran out too
      hip            150° of 150°    <- the limit
      hip leverage   19 cm, 239 N·m  at the bottom; peak 300 N·m
      knee leverage  18 cm, 256 N·m  at the bottom; peak 274 N·m

    Cy is limited by the knee: stops at parallel, back leans 60°
      ankle          19.9° of 45°
      knee           110° of 110°    <- the limit
      hip            150° of 150°    ran out too
      hip leverage   36 cm, 458 N·m  at the bottom; peak 459 N·m
      knee leverage  8 cm, 116 N·m   at the bottom; peak 263 N·m

    """
  rows = ["Cy,42,42,50,26,75,80,45,155,150", "Cy,42,42,50,26,75,80,45,110,150"]
  expect_report(team_file(rows), stdout)
}

const ben_in_other_setups = """
  Ben (20 mm heel) is limited by the ankle: stops 3° above parallel, back leans 48°
    ankle          36° of 36°      <- the limit
    knee           127.7° of 145°
    hip            135° of 135°    ran out too
    hip leverage   28 cm, 345 N·m  at the bottom; peak 348 N·m
    knee leverage  21 cm, 291 N·m  at the bottom; peak 291 N·m

  Ben (low bar) is limited by the ankle: stops 15° above parallel, back leans 60°
    ankle          36° of 36°      <- the limit
    knee           110.7° of 145°
    hip            135° of 135°    ran out too
    hip leverage   29 cm, 368 N·m  at the bottom; peak 369 N·m
    knee leverage  18 cm, 247 N·m  at the bottom; peak 247 N·m

  Ben (front bar) is limited by the ankle: stops 12° above parallel, back leans 45°
    ankle          36° of 36°      <- the limit
    knee           114.5° of 145°
    hip            123.5° of 135°
    hip leverage   30 cm, 378 N·m  at the bottom; peak 378 N·m
    knee leverage  18 cm, 247 N·m  at the bottom; peak 247 N·m

  Ben (low bar, 20 mm heel) is limited by the ankle: stops 9° above parallel, back leans 54°
    ankle          36° of 36°      <- the limit
    knee           121.5° of 145°
    hip            135° of 135°    ran out too
    hip leverage   27 cm, 338 N·m  at the bottom; peak 340 N·m
    knee leverage  21 cm, 291 N·m  at the bottom; peak 291 N·m

  """

test "a setup that isn't the default follows the name" with scenarios {
  rows = ["{ben},,", "{ben},20,", "{ben},,low", "{ben},0,front", "{ben},20,low"]
  expect_report(team_file(rows, with_setup), "{ben_report}\n{ben_in_other_setups}")
}
