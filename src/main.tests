// Runs the real main on a simulated machine. Most tests that do so are with their subject, and
// import these helpers: see the tests of team, name, nameplate, report, goal, tempo and saving.
import server/scenarios { CommandResult, read_file, run_command }
import ./samples { header }

pub const ana = "Ana,42,38,54,25,70,80,36,145,135"
pub const ben = "Ben,40,48,46,25,70,80,36,145,135"

// These go after the required columns.
pub const with_setup = ",heel_mm,bar_position"
pub const with_setup_and_tempo = ",heel_mm,bar_position,down_s"

pub fn team_file(rows: [Str], more_columns: Str = "") -> Text {
  "{header}{more_columns}\n{rows.join("\n")}\n"
}

// Runs a test's commands on a machine where team.csv has this text.
pub fn with_team(team: Str, scene: fn()) {
  scenarios.run(main, autostart: false, files: [("team.csv", team)], scene)
}

pub fn saved_svg() -> Text { read_file("squat.svg") else panic("it was saved") }

pub fn expect_report(team: Str, stdout: Str, options: Str = "", stderr: Str = "") {
  with_team(team, () => {
    expect run_command("team.csv {options}") == CommandResult { stdout, stderr }
  })
}

// The message is all that's printed, nothing is saved, and the file of lifters is left alone.
pub fn expect_refusal(team: Str, message: Str, options: Str = "", exit_code: Int = 1) {
  with_team(team, () => {
    expect run_command("team.csv {options}")
      == CommandResult { exit_code, stderr: "squat: {message}\n" }
    expect read_file("squat.svg") is none and read_file("team.csv") == team
  })
}

pub const ana_report = """
  Ana is limited by the hip: stops 19° below parallel, back leans 26°
    ankle          35.7° of 36°
    knee           145° of 145°    ran out too
    hip            135° of 135°    <- the limit
    hip leverage   17 cm, 215 N·m  at the bottom; peak 276 N·m
    knee leverage  19 cm, 261 N·m  at the bottom; peak 261 N·m

  """

pub const ben_report = """
  Ben is limited by the ankle: stops 9° above parallel, back leans 54°
    ankle          36° of 36°      <- the limit
    knee           116.9° of 145°
    hip            135° of 135°    ran out too
    hip leverage   31 cm, 382 N·m  at the bottom; peak 385 N·m
    knee leverage  18 cm, 247 N·m  at the bottom; peak 247 N·m

  """

pub const ana_and_ben = "{ana_report}\n{ben_report}"

test "a lifter who can't stand is refused by name" with scenarios {
  expect_refusal(
    team_file([ana, "Cy,42,38,54,25,70,80,0,145,0"]),
    "Cy can't balance even when standing, with these lengths and joint limits",
  )
}

test "a missing file exits with 2" with scenarios {
  with_team(team_file([ana]), () => {
    expect run_command("x")
      == CommandResult { exit_code: 2, stderr: "squat: \"x\": no such file or folder\n" }
  })
}
