// What a tempo does to the command. timeline.tests has the poses in each frame.
import server/scenarios { run_command }
import ./main {
  ana, ana_and_ben, ben, expect_refusal, expect_report, saved_svg, team_file, with_setup_and_tempo,
  with_team,
}

test "a tempo other than 2 follows the name, and changes nothing else in the report"
    with scenarios {
  (ana_s, ben_s, ana_is, ben_is) = each(
    ("", "2", "Ana is", "Ben is"),
    ("5", " ", "Ana (5 s down) is", "Ben is"),
    ("10", "10", "Ana (10 s down) is", "Ben (10 s down) is"),
    ("1", "3", "Ana (1 s down) is", "Ben (3 s down) is"),
  )
  stdout = ana_and_ben.replace("Ana is", ana_is).replace("Ben is", ben_is)
  expect_report(team_file(["{ana},{ana_s}", "{ben},{ben_s}"], ",down_s"), stdout)
}

test "a tempo comes last in the setup, and is never suggested" with scenarios {
  stdout = """
    Ben (low bar, 20 mm heel, 4 s down) is limited by the ankle: stops 9° above parallel, back leans 54°
      ankle          36° of 36°      <- the limit
      knee           121.5° of 145°
      hip            135° of 135°    ran out too
      hip leverage   27 cm, 338 N·m  at the bottom; peak 340 N·m
      knee leverage  21 cm, 291 N·m  at the bottom; peak 291 N·m
      misses the goal by 9.1°; any one of these would reach it:
        9° more at the ankle: back leans 45°
        11° more at the hip: back leans 56°
        heel of 48 mm: back leans 45°
        front bar: back leans 40°

    Ben (front bar, 25 mm heel, 1 s down) is limited by the hip: stops 8° below parallel, back leans 37°
      ankle          36° of 36°      ran out too
      knee           139.6° of 145°
      hip            135° of 135°    <- the limit
      hip leverage   26 cm, 329 N·m  at the bottom; peak 349 N·m
      knee leverage  22 cm, 302 N·m  at the bottom; peak 302 N·m
      at the goal: back leans 40°; hip 28 cm, 349 N·m; knee 21 cm, 288 N·m

    """
  team = team_file(["{ben},20,low,4", "{ben},25,front,1"], with_setup_and_tempo)
  expect_report(team, stdout, "--goal 0")
}

test "a tempo that isn't 1 to 10 whole seconds is refused" with scenarios {
  (down_s, problem) = each(
    ("0", "must be 1 to 10 seconds"),
    ("11", "must be 1 to 10 seconds"),
    ("-2", "must be 1 to 10 seconds"),
    ("2.5", "must be a whole number"),
    ("slow", "must be a whole number"),
  )
  team = team_file(["{ana},,,5", "{ben},,,{down_s}"], with_setup_and_tempo)
  expect_refusal(team, "down_s: {problem}, on line 3")
}

test "the loop is four seconds longer than the slowest tempo, at 25 frames a second"
    with scenarios {
  (tempos, seconds) = each(("5", 9), ("1", 5), ("", 6), ("1,", 6), ("1,10,3", 14))
  rows = tempos.split(',').map(down_s => "{ana},,,{down_s}")
  with_team(team_file(rows.map(row => row[..]), with_setup_and_tempo), () => {
    expect run_command("team.csv").exit_code == 0
    svg = saved_svg()
    animations = svg.split('<').filter(tag => tag.starts_with("animate"))
    expect animations.size > 0
    for tag in animations {
      expect tag.contains(" dur='{seconds}s' ") and tag.count(";") == 25 * seconds
    }
  })
}
