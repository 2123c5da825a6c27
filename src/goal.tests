import server/scenarios { CommandResult, read_file, run_command }
import ./descent { descend }
import ./lifter { Lifter }
import ./main {
  ana, ana_report, ben, ben_report, expect_report, saved_svg, team_file, with_setup, with_team,
}
import ./samples { average }

// With no bend at the ankle, the thigh gets exactly as far as the knee bends.
test "a goal is reached at exactly its depth, and missed a step above it" {
  short_thighs = Lifter { ..average, thigh_cm: 20.0, ankle_deg: 0, hip_deg: 180 }
  exact = descend(Lifter { ..short_thighs, knee_deg: 100 })
  expect outcome(exact, 10) == :reached(exact.bottom())
  expect outcome(descend(Lifter { ..short_thighs, knee_deg: 99.99 }), 10) is :missed(1, _)
}

test "a goal adds to each report, and changes nothing in it" with scenarios {
  stdout = """
    {ana_report}  at the goal: back leans 32°; hip 22 cm, 276 N·m; knee 16 cm, 228 N·m

    {ben_report}  misses the goal by 9.2°; any one of these would reach it:
        9° more at the ankle: back leans 45°
        11° more at the hip: back leans 56°
        heel of 30 mm: back leans 45°

    """
  expect_report(team_file([ana, ben]), stdout, "--goal 0")
}

test "a millimeter decides whether the goal is reached" with scenarios {
  rows = [
    "{ben},29,high",
    "{ben},30,high",
    "{ben},20,front",
    "Ben,40,48,46,25,70,80,33,145,135,0,front",
  ]
  stdout = """
    Ben (29 mm heel) is limited by the ankle: stops at parallel, back leans 45°
      ankle          36° of 36°      <- the limit
      knee           132.6° of 145°
      hip            135° of 135°    ran out too
      hip leverage   26 cm, 327 N·m  at the bottom; peak 330 N·m
      knee leverage  22 cm, 310 N·m  at the bottom; peak 310 N·m
      misses the goal by 0.1°; any one of these would reach it:
        1° more at the ankle: back leans 44°
        1° more at the hip: back leans 45°
        heel of 30 mm: back leans 45°
        front bar: back leans 40°

    Ben (30 mm heel) is limited by the ankle: stops at parallel, back leans 45°
      ankle          36° of 36°      <- the limit
      knee           133.2° of 145°
      hip            135° of 135°    ran out too
      hip leverage   26 cm, 325 N·m  at the bottom; peak 328 N·m
      knee leverage  23 cm, 313 N·m  at the bottom; peak 313 N·m
      at the goal: back leans 45°; hip 26 cm, 327 N·m; knee 22 cm, 311 N·m

    Ben (front bar, 20 mm heel) is limited by the hip: stops 6° below parallel, back leans 39°
      ankle          36° of 36°      ran out too
      knee           136.3° of 145°
      hip            135° of 135°    <- the limit
      hip leverage   27 cm, 343 N·m  at the bottom; peak 350 N·m
      knee leverage  21 cm, 291 N·m  at the bottom; peak 291 N·m
      at the goal: back leans 40°; hip 28 cm, 350 N·m; knee 21 cm, 287 N·m

    Ben (front bar) is limited by the ankle: stops 20° above parallel, back leans 45°
      ankle          33° of 33°      <- the limit
      knee           103.3° of 145°
      hip            115.3° of 135°
      hip leverage   30 cm, 378 N·m  at the bottom; peak 378 N·m
      knee leverage  16 cm, 222 N·m  at the bottom; peak 222 N·m
      misses the goal by 19.8°; any one of these would reach it:
        5° more at the ankle: back leans 45°
        heel of 17 mm: back leans 45°

    """
  expect_report(team_file(rows, with_setup), stdout, "--goal 0")
}

test "only the changes that reach the goal are listed, in order" with scenarios {
  rows = [
    "Cy,42,38,54,25,70,60,45,112,150,0,high", "Di,40,50,44,24,62,60,22,118,108,0,high",
    "Ana,42,38,54,25,70,80,34,145,128,0,low",
  ]
  stdout = """
    Cy is limited by the knee: stops 7° below parallel, back leans 53°
      ankle          15.5° of 45°
      knee           112° of 112°    <- the limit
      hip            150° of 150°    ran out too
      hip leverage   35 cm, 366 N·m  at the bottom; peak 367 N·m
      knee leverage  5 cm, 62 N·m    at the bottom; peak 196 N·m
      misses the goal by 3.5°; any one of these would reach it:
        6° more at the knee: back leans 49°
        9° more at the hip: back leans 59°

    Di is limited by the ankle: stops 40° above parallel, back leans 58°
      ankle          22° of 22°      <- the limit
      knee           71.9° of 118°
      hip            108° of 108°    ran out too
      hip leverage   30 cm, 305 N·m  at the bottom; peak 305 N·m
      knee leverage  9 cm, 105 N·m   at the bottom; peak 105 N·m
      misses the goal by 50.1°; no one change would reach it

    Ana (low bar) is limited by the ankle: stops 4° below parallel, back leans 34°
      ankle          34° of 34°      <- the limit
      knee           127.9° of 145°
      hip            128° of 128°    ran out too
      hip leverage   21 cm, 257 N·m  at the bottom; peak 261 N·m
      knee leverage  18 cm, 247 N·m  at the bottom; peak 247 N·m
      misses the goal by 6.1°; any one of these would reach it:
        6° more at the ankle: back leans 28°
        6° more at the hip: back leans 34°
        heel of 19 mm: back leans 28°
        front bar: back leans 28°

    """
  expect_report(team_file(rows, with_setup), stdout, "--goal 10")
}

test "a goal is answered for lifters on wedges, even with an ankle that's bent back"
    with scenarios {
  rows = ["Eve,41,43,50,26,66,20,30,20,120,50,high", "Flo,44,40,52,26,75,100,48,150,140,25,front"]
  stdout = """
    Eve (50 mm heel) is limited by the knee: stops 70° above parallel, back leans 40°
      ankle          -11.1° of 30°
      knee           20° of 20°      <- the limit
      hip            59.8° of 120°
      hip leverage   23 cm, 145 N·m  at the bottom; peak 145 N·m
      knee leverage  -5 cm, -41 N·m  at the bottom; peak -41 N·m
      misses the goal by 75°; no one change would reach it

    Flo (front bar, 25 mm heel) is limited by the hip: stops 31° below parallel, back leans 19°
      ankle          23.9° of 48°
      knee           150° of 150°    ran out too
      hip            140° of 140°    <- the limit
      hip leverage   18 cm, 273 N·m  at the bottom; peak 370 N·m
      knee leverage  16 cm, 265 N·m  at the bottom; peak 265 N·m
      at the goal: back leans 29°; hip 25 cm, 369 N·m; knee 16 cm, 254 N·m

    """
  expect_report(team_file(rows, with_setup), stdout, "--goal 5")
}

test "a lifter who ends on the floor passes through the goal on the way" with scenarios {
  stdout = """
    Ivy is limited by the floor: stops 32° below parallel, back leans 43°
      ankle          34.7° of 55°
      knee           156.8° of 165°
      hip            165° of 165°    ran out too
      hip leverage   30 cm, 239 N·m  at the bottom; peak 258 N·m
      knee leverage  12 cm, 110 N·m  at the bottom; peak 154 N·m
      at the goal: back leans 44°; hip 31 cm, 243 N·m; knee 16 cm, 144 N·m

    """
  expect_report(team_file(["Ivy,31,48,58,24,60,40,55,165,165"]), stdout, "--goal 20")
}

test "a goal below a stretch with no balance is missed, and a small change reaches it"
    with scenarios {
  stdout = """
    Gus is limited by the ankle: stops 19° above parallel, back leans 90°
      ankle          20° of 20°      <- the limit
      knee           91.2° of 180°
      hip            161.2° of 180°
      hip leverage   33 cm, 363 N·m  at the bottom; peak 363 N·m
      knee leverage  11 cm, 136 N·m  at the bottom; peak 136 N·m
      misses the goal by 48.8°; any one of these would reach it:
        3° more at the ankle: back leans 57°
        heel of 12 mm: back leans 57°

    """
  expect_report(team_file(["Gus,50,45,40,26,75,60,20,180,180"]), stdout, "--goal 30")
}

test "a suggestion shows the lean that it takes, in the report and the panel" with scenarios {
  stdout = """
    Nia is limited by the knee: stops 5° above parallel, back leans 63°
      ankle          20.2° of 33°
      knee           105° of 105°    <- the limit
      hip            148° of 148°    ran out too
      hip leverage   31 cm, 174 N·m  at the bottom; peak 175 N·m
      knee leverage  9 cm, 58 N·m    at the bottom; peak 112 N·m
      misses the goal by 5.2°; any one of these would reach it:
        8° more at the knee: back leans 58°
        29° more at the hip: back leans 87°

    Nia is limited by the knee: stops at parallel, back leans 87°
      ankle          15° of 33°
      knee           105° of 105°    <- the limit
      hip            177° of 177°    ran out too
      hip leverage   35 cm, 199 N·m  at the bottom; peak 199 N·m
      knee leverage  5 cm, 34 N·m    at the bottom; peak 112 N·m
      at the goal: back leans 87°; hip 35 cm, 199 N·m; knee 5 cm, 34 N·m

    """
  team = team_file(["Nia,39,37,46,21,56,20,33,105,148", "Nia,39,37,46,21,56,20,33,105,177"])
  with_team(team, () => {
    expect run_command("team.csv --goal 0") == CommandResult { stdout }

    svg = saved_svg()
    expect svg.contains(">8° more at the knee: back leans 58°<")
    expect svg.contains(">29° more at the hip: back leans 87°<")
  })
}

test "a goal that isn't 0 to 45 whole degrees is a wrong command" with scenarios {
  goal = each("46", "-1", "2.5", "deep", "")
  with_team(team_file([ana]), () => {
    result = run_command("team.csv --goal {goal}")
    expect result.exit_code == 2 and result.stdout == "" and result.stderr.contains("--goal")
    expect read_file("squat.svg") is none
  })
}
