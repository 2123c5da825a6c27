// These tests run the real main on a simulated machine.
import unicode
import server/scenarios { CommandResult, check_all_or_nothing, read_file, run_command }
import ./samples { header }

const ana = "Ana,42,38,54,25,70,80,36,145,135"
const ben = "Ben,40,48,46,25,70,80,36,145,135"

// These go after the required columns.
const with_setup = ",heel_mm,bar_position"
const with_setup_and_tempo = ",heel_mm,bar_position,down_s"

fn team_file(rows: [Str], more_columns: Str = "") -> Text {
  "{header}{more_columns}\n{rows.join("\n")}\n"
}

// Runs a test's commands on a machine where team.csv has this text.
fn with_team(team: Str, scene: fn()) {
  scenarios.run(main, autostart: false, files: [("team.csv", team)], scene)
}

fn saved_svg() -> Text { read_file("squat.svg") else panic("it was saved") }

fn expect_report(team: Str, stdout: Str, options: Str = "", stderr: Str = "") {
  with_team(team, () => {
    expect run_command("team.csv {options}") == CommandResult { stdout, stderr }
  })
}

// The message is all that's printed, nothing is saved, and the file of lifters is left alone.
fn expect_refusal(team: Str, message: Str, options: Str = "", exit_code: Int = 1) {
  with_team(team, () => {
    expect run_command("team.csv {options}")
      == CommandResult { exit_code, stderr: "squat: {message}\n" }
    expect read_file("squat.svg") is none and read_file("team.csv") == team
  })
}

const ana_report = """
  Ana is limited by the hip: stops 19° below parallel, back leans 26°
    ankle          35.7° of 36°
    knee           145° of 145°    ran out too
    hip            135° of 135°    <- the limit
    hip leverage   17 cm, 215 N·m  at the bottom; peak 276 N·m
    knee leverage  19 cm, 261 N·m  at the bottom; peak 261 N·m

  """

const ben_report = """
  Ben is limited by the ankle: stops 9° above parallel, back leans 54°
    ankle          36° of 36°      <- the limit
    knee           116.9° of 145°
    hip            135° of 135°    ran out too
    hip leverage   31 cm, 382 N·m  at the bottom; peak 385 N·m
    knee leverage  18 cm, 247 N·m  at the bottom; peak 247 N·m

  """

const ana_and_ben = "{ana_report}\n{ben_report}"

test "each lifter is reported, in the file's order" with scenarios {
  expect_report(team_file([ana, ben]), ana_and_ben)
}

test "leverage is marked as the bottom's, and has its peak beside it" with scenarios {
  stdout = """
    Cy is limited by the hip: stops 30° below parallel, back leans 30°
      ankle          34.7° of 45°
      knee           155° of 155°    ran out too
      hip            150° of 150°    <- the limit
      hip leverage   19 cm, 239 N·m  at the bottom; peak 300 N·m
      knee leverage  18 cm, 256 N·m  at the bottom; peak 274 N·m

    Cy is limited by the knee: stops at parallel, back leans 60°
      ankle          19.9° of 45°
      knee           110° of 110°    <- the limit
      hip            150° of 150°    ran out too
      hip leverage   36 cm, 458 N·m  at the bottom; peak 459 N·m
      knee leverage  8 cm, 116 N·m   at the bottom; peak 263 N·m

    """
  rows = ["Cy,42,42,50,26,75,80,45,155,150", "Cy,42,42,50,26,75,80,45,110,150"]
  expect_report(team_file(rows), stdout)
}

test "a setup that isn't the default follows the name" with scenarios {
  rows = ["{ben},,", "{ben},20,", "{ben},,low", "{ben},0,front", "{ben},20,low"]
  expect_report(team_file(rows, with_setup), "{ben_report}\n{ben_in_other_setups}")
}

const ben_in_other_setups = """
  Ben (20 mm heel) is limited by the ankle: stops 3° above parallel, back leans 48°
    ankle          36° of 36°      <- the limit
    knee           127.7° of 145°
    hip            135° of 135°    ran out too
    hip leverage   28 cm, 345 N·m  at the bottom; peak 348 N·m
    knee leverage  21 cm, 291 N·m  at the bottom; peak 291 N·m

  Ben (low bar) is limited by the ankle: stops 15° above parallel, back leans 60°
    ankle          36° of 36°      <- the limit
    knee           110.7° of 145°
    hip            135° of 135°    ran out too
    hip leverage   29 cm, 368 N·m  at the bottom; peak 369 N·m
    knee leverage  18 cm, 247 N·m  at the bottom; peak 247 N·m

  Ben (front bar) is limited by the ankle: stops 12° above parallel, back leans 45°
    ankle          36° of 36°      <- the limit
    knee           114.5° of 145°
    hip            123.5° of 135°
    hip leverage   30 cm, 378 N·m  at the bottom; peak 378 N·m
    knee leverage  18 cm, 247 N·m  at the bottom; peak 247 N·m

  Ben (low bar, 20 mm heel) is limited by the ankle: stops 9° above parallel, back leans 54°
    ankle          36° of 36°      <- the limit
    knee           121.5° of 145°
    hip            135° of 135°    ran out too
    hip leverage   27 cm, 338 N·m  at the bottom; peak 340 N·m
    knee leverage  21 cm, 291 N·m  at the bottom; peak 291 N·m

  """

test "a bad setup is refused" with scenarios {
  (row, message) = each(
    (
      "{ben},0,overhead",
      "bar_position: must be one of the allowed values (high, low, front), on line 3",
    ),
    (
      "{ben},0,Low",
      "bar_position: must be one of the allowed values (high, low, front), on line 3",
    ),
    ("{ben},51,", "heel_mm: must be 0 to 50 mm, on line 3"),
    ("{ben},-1,", "heel_mm: must be 0 to 50 mm, on line 3"),
    ("{ben},2.5,", "heel_mm: must be a whole number, on line 3"),
    (
      "Kit,20,21,26,14,18,0,40,150,140,47,high",
      "Kit has a heel_mm of over a third of the foot's length",
    ),
    (
      "Cy,40,48,46,25,70,80,85.42,145,135,20,",
      "Cy has a heel_mm whose tilt plus ankle_deg is over 90 degrees",
    ),
  )
  expect_refusal(team_file(["{ana},0,high", row], with_setup), message)
}

test "a tempo other than 2 follows the name, and changes nothing else in the report"
    with scenarios {
  (ana_s, ben_s, ana_is, ben_is) = each(
    ("", "2", "Ana is", "Ben is"),
    ("5", " ", "Ana (5 s down) is", "Ben is"),
    ("10", "10", "Ana (10 s down) is", "Ben (10 s down) is"),
    ("1", "3", "Ana (1 s down) is", "Ben (3 s down) is"),
  )
  stdout = ana_and_ben.replace("Ana is", ana_is).replace("Ben is", ben_is)
  expect_report(team_file(["{ana},{ana_s}", "{ben},{ben_s}"], ",down_s"), stdout)
}

test "a tempo comes last in the setup, and is never suggested" with scenarios {
  stdout = """
    Ben (low bar, 20 mm heel, 4 s down) is limited by the ankle: stops 9° above parallel, back leans 54°
      ankle          36° of 36°      <- the limit
      knee           121.5° of 145°
      hip            135° of 135°    ran out too
      hip leverage   27 cm, 338 N·m  at the bottom; peak 340 N·m
      knee leverage  21 cm, 291 N·m  at the bottom; peak 291 N·m
      misses the goal by 9.1°; any one of these would reach it:
        9° more at the ankle: back leans 45°
        11° more at the hip: back leans 56°
        heel of 48 mm: back leans 45°
        front bar: back leans 40°

    Ben (front bar, 25 mm heel, 1 s down) is limited by the hip: stops 8° below parallel, back leans 37°
      ankle          36° of 36°      ran out too
      knee           139.6° of 145°
      hip            135° of 135°    <- the limit
      hip leverage   26 cm, 329 N·m  at the bottom; peak 349 N·m
      knee leverage  22 cm, 302 N·m  at the bottom; peak 302 N·m
      at the goal: back leans 40°; hip 28 cm, 349 N·m; knee 21 cm, 288 N·m

    """
  team = team_file(["{ben},20,low,4", "{ben},25,front,1"], with_setup_and_tempo)
  expect_report(team, stdout, "--goal 0")
}

test "a tempo that isn't 1 to 10 whole seconds is refused" with scenarios {
  (down_s, problem) = each(
    ("0", "must be 1 to 10 seconds"),
    ("11", "must be 1 to 10 seconds"),
    ("-2", "must be 1 to 10 seconds"),
    ("2.5", "must be a whole number"),
    ("slow", "must be a whole number"),
  )
  team = team_file(["{ana},,,5", "{ben},,,{down_s}"], with_setup_and_tempo)
  expect_refusal(team, "down_s: {problem}, on line 3")
}

test "a goal adds to each report, and changes nothing in it" with scenarios {
  stdout = """
    {ana_report}  at the goal: back leans 32°; hip 22 cm, 276 N·m; knee 16 cm, 228 N·m

    {ben_report}  misses the goal by 9.2°; any one of these would reach it:
        9° more at the ankle: back leans 45°
        11° more at the hip: back leans 56°
        heel of 30 mm: back leans 45°

    """
  expect_report(team_file([ana, ben]), stdout, "--goal 0")
}

test "a millimeter decides whether the goal is reached" with scenarios {
  rows = [
    "{ben},29,high",
    "{ben},30,high",
    "{ben},20,front",
    "Ben,40,48,46,25,70,80,33,145,135,0,front",
  ]
  stdout = """
    Ben (29 mm heel) is limited by the ankle: stops at parallel, back leans 45°
      ankle          36° of 36°      <- the limit
      knee           132.6° of 145°
      hip            135° of 135°    ran out too
      hip leverage   26 cm, 327 N·m  at the bottom; peak 330 N·m
      knee leverage  22 cm, 310 N·m  at the bottom; peak 310 N·m
      misses the goal by 0.1°; any one of these would reach it:
        1° more at the ankle: back leans 44°
        1° more at the hip: back leans 45°
        heel of 30 mm: back leans 45°
        front bar: back leans 40°

    Ben (30 mm heel) is limited by the ankle: stops at parallel, back leans 45°
      ankle          36° of 36°      <- the limit
      knee           133.2° of 145°
      hip            135° of 135°    ran out too
      hip leverage   26 cm, 325 N·m  at the bottom; peak 328 N·m
      knee leverage  23 cm, 313 N·m  at the bottom; peak 313 N·m
      at the goal: back leans 45°; hip 26 cm, 327 N·m; knee 22 cm, 311 N·m

    Ben (front bar, 20 mm heel) is limited by the hip: stops 6° below parallel, back leans 39°
      ankle          36° of 36°      ran out too
      knee           136.3° of 145°
      hip            135° of 135°    <- the limit
      hip leverage   27 cm, 343 N·m  at the bottom; peak 350 N·m
      knee leverage  21 cm, 291 N·m  at the bottom; peak 291 N·m
      at the goal: back leans 40°; hip 28 cm, 350 N·m; knee 21 cm, 287 N·m

    Ben (front bar) is limited by the ankle: stops 20° above parallel, back leans 45°
      ankle          33° of 33°      <- the limit
      knee           103.3° of 145°
      hip            115.3° of 135°
      hip leverage   30 cm, 378 N·m  at the bottom; peak 378 N·m
      knee leverage  16 cm, 222 N·m  at the bottom; peak 222 N·m
      misses the goal by 19.8°; any one of these would reach it:
        5° more at the ankle: back leans 45°
        heel of 17 mm: back leans 45°

    """
  expect_report(team_file(rows, with_setup), stdout, "--goal 0")
}

test "only the changes that get there are listed, in order" with scenarios {
  rows = [
    "Cy,42,38,54,25,70,60,45,112,150,0,high", "Di,40,50,44,24,62,60,22,118,108,0,high",
    "Ana,42,38,54,25,70,80,34,145,128,0,low",
  ]
  stdout = """
    Cy is limited by the knee: stops 7° below parallel, back leans 53°
      ankle          15.5° of 45°
      knee           112° of 112°    <- the limit
      hip            150° of 150°    ran out too
      hip leverage   35 cm, 366 N·m  at the bottom; peak 367 N·m
      knee leverage  5 cm, 62 N·m    at the bottom; peak 196 N·m
      misses the goal by 3.5°; any one of these would reach it:
        6° more at the knee: back leans 49°
        9° more at the hip: back leans 59°

    Di is limited by the ankle: stops 40° above parallel, back leans 58°
      ankle          22° of 22°      <- the limit
      knee           71.9° of 118°
      hip            108° of 108°    ran out too
      hip leverage   30 cm, 305 N·m  at the bottom; peak 305 N·m
      knee leverage  9 cm, 105 N·m   at the bottom; peak 105 N·m
      misses the goal by 50.1°; no one change would reach it

    Ana (low bar) is limited by the ankle: stops 4° below parallel, back leans 34°
      ankle          34° of 34°      <- the limit
      knee           127.9° of 145°
      hip            128° of 128°    ran out too
      hip leverage   21 cm, 257 N·m  at the bottom; peak 261 N·m
      knee leverage  18 cm, 247 N·m  at the bottom; peak 247 N·m
      misses the goal by 6.1°; any one of these would reach it:
        6° more at the ankle: back leans 28°
        6° more at the hip: back leans 34°
        heel of 19 mm: back leans 28°
        front bar: back leans 28°

    """
  expect_report(team_file(rows, with_setup), stdout, "--goal 10")
}

test "a goal on a wedge, with an ankle that's bent back" with scenarios {
  rows = ["Eve,41,43,50,26,66,20,30,20,120,50,high", "Flo,44,40,52,26,75,100,48,150,140,25,front"]
  stdout = """
    Eve (50 mm heel) is limited by the knee: stops 70° above parallel, back leans 40°
      ankle          -11.1° of 30°
      knee           20° of 20°      <- the limit
      hip            59.8° of 120°
      hip leverage   23 cm, 145 N·m  at the bottom; peak 145 N·m
      knee leverage  -5 cm, -41 N·m  at the bottom; peak -41 N·m
      misses the goal by 75°; no one change would reach it

    Flo (front bar, 25 mm heel) is limited by the hip: stops 31° below parallel, back leans 19°
      ankle          23.9° of 48°
      knee           150° of 150°    ran out too
      hip            140° of 140°    <- the limit
      hip leverage   18 cm, 273 N·m  at the bottom; peak 370 N·m
      knee leverage  16 cm, 265 N·m  at the bottom; peak 265 N·m
      at the goal: back leans 29°; hip 25 cm, 369 N·m; knee 16 cm, 254 N·m

    """
  expect_report(team_file(rows, with_setup), stdout, "--goal 5")
}

test "a suggestion shows the lean that it takes, in the report and the panel" with scenarios {
  stdout = """
    Nia is limited by the knee: stops 5° above parallel, back leans 63°
      ankle          20.2° of 33°
      knee           105° of 105°    <- the limit
      hip            148° of 148°    ran out too
      hip leverage   31 cm, 174 N·m  at the bottom; peak 175 N·m
      knee leverage  9 cm, 58 N·m    at the bottom; peak 112 N·m
      misses the goal by 5.2°; any one of these would reach it:
        8° more at the knee: back leans 58°
        29° more at the hip: back leans 87°

    Nia is limited by the knee: stops at parallel, back leans 87°
      ankle          15° of 33°
      knee           105° of 105°    <- the limit
      hip            177° of 177°    ran out too
      hip leverage   35 cm, 199 N·m  at the bottom; peak 199 N·m
      knee leverage  5 cm, 34 N·m    at the bottom; peak 112 N·m
      at the goal: back leans 87°; hip 35 cm, 199 N·m; knee 5 cm, 34 N·m

    """
  team = team_file(["Nia,39,37,46,21,56,20,33,105,148", "Nia,39,37,46,21,56,20,33,105,177"])
  with_team(team, () => {
    expect run_command("team.csv --goal 0") == CommandResult { stdout }

    svg = saved_svg()
    expect svg.contains(">8° more at the knee: back leans 58°<")
    expect svg.contains(">29° more at the hip: back leans 87°<")
  })
}

test "a goal that isn't 0 to 45 whole degrees is a wrong command" with scenarios {
  goal = each("46", "-1", "2.5", "deep", "")
  with_team(team_file([ana]), () => {
    result = run_command("team.csv --goal {goal}")
    expect result.exit_code == 2 and result.stdout == "" and result.stderr.contains("--goal")
    expect read_file("squat.svg") is none
  })
}

test "a lifter who can't stand is refused by name" with scenarios {
  expect_refusal(
    team_file([ana, "Cy,42,38,54,25,70,80,0,145,0"]),
    "Cy can't balance even when standing, with these lengths and joint limits",
  )
}

test "a bad cell is refused with its line and column" with scenarios {
  (row, message) = each(
    ("Cy,0.42,38,54,25,70,80,36,145,135", "shin_cm: must be 5 to 200 cm"),
    ("Cy,42,380,54,25,70,80,36,145,135", "thigh_cm: must be 5 to 200 cm"),
    ("Cy,42,38,NaN,25,70,80,36,145,135", "torso_cm: must be 5 to 200 cm"),
    ("Cy,42,38,54,25,0,80,36,145,135", "body_kg: must be 1 to 1000 kg"),
    ("Cy,42,38,54,25,70,-1,36,145,135", "bar_kg: must be 0 to 1000 kg"),
    ("Cy,42,38,54,25,70,80,90.01,145,135", "ankle_deg: must be 0 to 90 degrees"),
    ("Cy,42,38,54,25,70,80,36,181,135", "knee_deg: must be 0 to 180 degrees"),
    ("Cy,42,38,54,25,70,80,36,145,-1", "hip_deg: must be 0 to 180 degrees"),
    (" ,42,38,54,25,70,80,36,145,135", "name: must be one line, and not blank"),
    ("\u{202a}\u{202c},40,48,46,25,70,80,36,145,135", "name: must be one line, and not blank"),
    ("\u{1b}[2J,42,38,54,25,70,80,36,145,135", "name: must be one line, and not blank"),
  )
  expect_refusal(team_file([ana, row]), "{message}, on line 3")
}

fn ignoring(columns: Str) -> Text { "squat: ignoring unknown columns: {columns}\n" }

test "a misspelled column is ignored, and named" with scenarios {
  team = team_file(["{ben},30,5"], ",Heel_mm,Down_s")
  expect_report(team, ben_report, stderr: ignoring("Heel_mm, Down_s"))
}

test "so is one in other units, beside one that's read" with scenarios {
  team = team_file(["{ben},3,5"], ",heel_cm,down_s")
  stdout = ben_report.replace("Ben is", "Ben (5 s down) is")
  expect_report(team, stdout, stderr: ignoring("heel_cm"))
}

test "two columns called notes are accepted, and named once" with scenarios {
  team = "notes,{header},notes\nleft knee sore,{ben},retest in May\n"
  expect_report(team, ben_report, stderr: ignoring("notes"))
}

const all_columns = "{header}{with_setup_and_tempo}"

// Every cell differs from its default. With stiff knees there are few poses to solve.
const all_cells = "Cy,42,38,54,25,70,80,5,1,135,3,low,1"

type Place = Int where 0 <= it < 13
type Heading = capitals(Place) | plural(Place) | cut_short(Place) | blank | spaces | other(Text)

fn Heading.written(self) -> Text {
  known = all_columns.split(',').list()
  match self {
    :capitals(at) => known[at].upper_ascii()
    :plural(at) => " {known[at]}s"
    :cut_short(at) => known[at].first_bytes(2)
    :blank => ""
    :spaces => " \t\u{a0}"
    :other(text) => if known.has(text.trim()) { "my {text}" } else { text }
  }
}

test "unknown columns change nothing, and all that have a heading are named" (
  extras: List<(Heading, Place)>,
  repeats: Place,
) with scenarios {
  var headings = all_columns.split(',').map(name => "{name}")
  var cells = all_cells.split(',').map(cell => "{cell}")
  for (heading, at) in extras + extras.first_items(repeats) {
    headings.insert(at, heading.written())
    cells.insert(at, "7")
  }

  var named = List<Text>()
  for heading in headings {
    name = heading.trim_chars(ascii_set(" \t"))
    is_known = all_columns.split(',').has(name)
    if not is_known and not unicode.trim(name).is_empty() { named.push_unique(name) }
  }

  line = system.unquoted_line("squat: ignoring unknown columns: {named.join(", ")}")
  quoted = headings.map(heading => "\"{heading.replace("\"", "\"\"")}\"")
  team = "{quoted.join(",")}\n{cells.join(",")}\n"
  with_team(team, () => {
    scenarios.write_file("plain.csv", "{all_columns}\n{all_cells}\n")
    plain = run_command("plain.csv --out plain.svg")
    expect plain.exit_code == 0 and plain.stderr == ""

    result = run_command("team.csv")
    expect result
      == CommandResult { ..plain, stderr: if named.is_empty() { "" } else { "{line}\n" } }
    expect result.stderr.count("\n") <= 1 and read_file("squat.svg") == read_file("plain.svg")
  })
}

test "a known column that's repeated is refused" with scenarios {
  at = each(0..13)
  (column, cell) = (all_columns.split(',').list()[at], all_cells.split(',').list()[at])
  (again, message) = each(
    (column, "two columns have the same name, on line 1"),
    ("{column} ", "{column} : appears twice, on line 2"),
  )
  expect_refusal("{all_columns},{again}\n{all_cells},{cell}\n", message)
}

test "a file with no lifters is refused" with scenarios {
  expect_refusal(team_file([]), "there are no lifters: add a row for each below the header")
}

test "a missing file exits with 2" with scenarios {
  with_team(team_file([ana]), () => {
    expect run_command("x")
      == CommandResult { exit_code: 2, stderr: "squat: \"x\": no such file or folder\n" }
  })
}

test "the animation is saved as squat.svg, or where --out says" with scenarios {
  with_team(team_file([ana, ben]), () => {
    expect run_command("team.csv --out other.svg").exit_code == 0
    expect read_file("squat.svg") is none
    expect run_command("team.csv").exit_code == 0
    expect read_file("squat.svg") == read_file("other.svg")

    svg = saved_svg()
    expect svg.contains(">limited by the hip<") and svg.contains(">limited by the ankle<")
  })
}

test "the loop is four seconds longer than the slowest tempo, at 25 frames a second"
    with scenarios {
  (tempos, seconds) = each(("5", 9), ("1", 5), ("", 6), ("1,", 6), ("1,10,3", 14))
  rows = tempos.split(',').map(down_s => "{ana},,,{down_s}")
  with_team(team_file(rows.map(row => row[..]), with_setup_and_tempo), () => {
    expect run_command("team.csv").exit_code == 0
    svg = saved_svg()
    animations = svg.split('<').filter(tag => tag.starts_with("animate"))
    expect animations.size > 0
    for tag in animations {
      expect tag.contains(" dur='{seconds}s' ") and tag.count(";") == 25 * seconds
    }
  })
}

test "names that differ only at the end are told apart, and a wide one is set smaller"
    with scenarios {
  names = ["Alexandra Richardson (May)", "Alexandra Richardson (June)", "WWWWWWWWWWWWWWWWWWWWWW"]
  rows = names.map(name => ana.replace("Ana", name))
  with_team(team_file(rows.map(row => row[..])), () => {
    result = run_command("team.csv")
    svg = saved_svg()
    for name in names {
      expect result.stdout.contains("{name} is limited by the hip")
        and svg.contains(">{name}</text>")
    }

    // 22 Ws are 20.8 em wide, and a card is 408 pixels.
    expect svg.contains("font-size: 19.06px'>WWW")
  })
}

test "a pasted name loses its direction marks" with scenarios {
  hebrew = "\u{5d3}\u{5e0}\u{5d4}"
  team =
    team_file([ana.replace("Ana", "\u{202a}Jo\u{202c}"), ben.replace("Ben", "{hebrew}\u{200f}")])
  with_team(team, () => {
    expect run_command("team.csv")
      == CommandResult { stdout: ana_and_ben.replace("Ana", "Jo").replace("Ben", hebrew) }

    svg = saved_svg()
    expect svg.contains(">Jo</text>") and svg.contains(">{hebrew}</text>")
  })
}

test "a name can't add markup" with scenarios {
  with_team(team_file(["<b>Cy & Di,42,38,54,25,70,80,36,145,135"]), () => {
    expect run_command("team.csv").exit_code == 0
    expect saved_svg().contains(">&lt;b&gt;Cy &amp; Di<")
  })
}

test "the animation never overwrites the lifters" with scenarios {
  message = "the animation would overwrite the lifters"
  expect_refusal(team_file([ana]), message, "--out ./team.csv", exit_code: 2)
}

test "a kill, a power cut or a failing disk leaves the old animation or the new one"
    with scenarios {
  // With stiff knees there are few poses to solve, in each of the many runs.
  with_team(team_file(["Cy,42,38,54,25,70,80,5,1,135"]), () => {
    scenarios.write_file("squat.svg", "the old animation")
    check_all_or_nothing("team.csv")
  })
}

test "an animation that can't be saved exits with 3" with scenarios {
  message = "\"gone/a.svg\": no such file or folder"
  expect_refusal(team_file([ana]), message, "--out gone/a.svg", exit_code: 3)
}
