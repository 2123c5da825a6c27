// Where and how the animation is saved. test/streams.sh sends it to real pipes and streams.
import server/scenarios { check_all_or_nothing, read_file, run_command }
import ./main { ana, ben, expect_refusal, saved_svg, team_file, with_team }

test "the animation is saved as squat.svg, or where --out says" with scenarios {
  with_team(team_file([ana, ben]), () => {
    expect run_command("team.csv --out other.svg").exit_code == 0
    expect read_file("squat.svg") is none
    expect run_command("team.csv").exit_code == 0
    expect read_file("squat.svg") == read_file("other.svg")

    svg = saved_svg()
    expect svg.contains(">limited by the hip<") and svg.contains(">limited by the ankle<")
  })
}

test "the animation never overwrites the lifters" with scenarios {
  message = "the animation would overwrite the lifters"
  expect_refusal(team_file([ana]), message, "--out ./team.csv", exit_code: 2)
}

test "a kill, a power cut or a failing disk leaves the old animation or the new one"
    with scenarios {
  // With stiff knees there are few poses to solve, in each of the many runs.
  with_team(team_file(["Cy,42,38,54,25,70,80,5,1,135"]), () => {
    scenarios.write_file("squat.svg", "the old animation")
    check_all_or_nothing("team.csv")
  })
}

test "an animation that can't be saved exits with 3" with scenarios {
  message = "\"gone/a.svg\": no such file or folder"
  expect_refusal(team_file([ana]), message, "--out gone/a.svg", exit_code: 3)
}
