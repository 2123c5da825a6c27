import system
import server/scenarios { CommandResult, read_file, run_command }
import ./main {
  ana, ben, ben_report, expect_refusal, expect_report, team_file, with_setup, with_setup_and_tempo,
  with_team,
}
import ./samples { average, header }

test "any column of the setup may be there without the others" {
  row = "Avery,40,44,50,24,80,100,40,145,135"
  expect read_team("heel_mm,{header}\n 12 ,{row}").entries
    == [Entry { lifter: Lifter { ..average, heel_mm: 12 } }]
  expect read_team("{header},bar_position\n{row}, low").entries
    == [Entry { lifter: Lifter { ..average, bar_position: :low } }]

  down_s = each(1..=10)
  expect read_team("down_s,{header}\n {down_s} ,{row}").entries
    == [Entry { lifter: average, down_s }]
}

test "a spreadsheet's export is read, with its BOM, CR LF, padding, quotes and own order"
    with scenarios {
  headings = "down_s, hip_deg, knee_deg, ankle_deg,name,bar_position,bar_kg,body_kg,foot_cm,torso_cm,thigh_cm,shin_cm,heel_mm"
  cells = `3, 127.83, 138.5, 37.22,"Lee, Jo", low,67.5,72.4,25.5,51,44.5,41.5,12`
  stdout = """
    Lee, Jo (low bar, 12 mm heel, 3 s down) is limited by the ankle: stops 4° above parallel, back leans 42°
      ankle          37.2° of 37.2°    <- the limit
      knee           126.1° of 138.5°
      hip            127.8° of 127.8°  ran out too
      hip leverage   24 cm, 270 N·m    at the bottom; peak 272 N·m
      knee leverage  21 cm, 273 N·m    at the bottom; peak 273 N·m

    """
  expect_report("\u{feff}{headings}\r\n{cells}\r\n", stdout, "--out lee.svg")
}

test "a file with no lifters is refused" with scenarios {
  team = each("{header}\n", "{header}\n\n")
  expect_refusal(team, "there are no lifters: add a row for each below the header")
}

test "a bad cell is refused with its line and column" with scenarios {
  (row, message) = each(
    ("Cy,0.42,38,54,25,70,80,36,145,135", "shin_cm: must be 5 to 200 cm"),
    ("Cy,42,380,54,25,70,80,36,145,135", "thigh_cm: must be 5 to 200 cm"),
    ("Cy,42,38,NaN,25,70,80,36,145,135", "torso_cm: must be 5 to 200 cm"),
    ("Cy,42,38,54,25,0,80,36,145,135", "body_kg: must be 1 to 1000 kg"),
    ("Cy,42,38,54,25,70,-1,36,145,135", "bar_kg: must be 0 to 1000 kg"),
    ("Cy,42,38,54,25,70,80,90.01,145,135", "ankle_deg: must be 0 to 90 degrees"),
    ("Cy,42,38,54,25,70,80,36,181,135", "knee_deg: must be 0 to 180 degrees"),
    ("Cy,42,38,54,25,70,80,36,145,-1", "hip_deg: must be 0 to 180 degrees"),
    (" ,42,38,54,25,70,80,36,145,135", "name: must be one line, and not blank"),
    ("\u{202a}\u{202c},40,48,46,25,70,80,36,145,135", "name: must be one line, and not blank"),
    ("\u{1b}[2J,42,38,54,25,70,80,36,145,135", "name: must be one line, and not blank"),
  )
  expect_refusal(team_file([ana, row]), "{message}, on line 3")
}

test "a bad setup is refused" with scenarios {
  (row, message) = each(
    (
      "{ben},0,overhead",
      "bar_position: must be one of the allowed values (high, low, front), on line 3",
    ),
    (
      "{ben},0,Low",
      "bar_position: must be one of the allowed values (high, low, front), on line 3",
    ),
    ("{ben},51,", "heel_mm: must be 0 to 50 mm, on line 3"),
    ("{ben},-1,", "heel_mm: must be 0 to 50 mm, on line 3"),
    ("{ben},2.5,", "heel_mm: must be a whole number, on line 3"),
    (
      "Kit,20,21,26,14,18,0,40,150,140,47,high",
      "Kit has a heel_mm of over a third of the foot's length",
    ),
    (
      "Cy,40,48,46,25,70,80,85.42,145,135,20,",
      "Cy has a heel_mm whose tilt plus ankle_deg is over 90 degrees",
    ),
  )
  expect_refusal(team_file(["{ana},0,high", row], with_setup), message)
}

test "a heel that's too steep is refused when it's the only column of the setup" with scenarios {
  team = team_file(["Di,40,48,46,25,70,80,85.42,145,135,20"], ",heel_mm")
  expect_refusal(team, "Di has a heel_mm whose tilt plus ankle_deg is over 90 degrees")
}

fn ignoring(columns: Str) -> Text { "squat: ignoring unknown columns: {columns}\n" }

test "a misspelled column is ignored, and named" with scenarios {
  team = team_file(["{ben},30,5"], ",Heel_mm,Down_s")
  expect_report(team, ben_report, stderr: ignoring("Heel_mm, Down_s"))
}

test "a column in other units is ignored and named, and the one beside it is still read"
    with scenarios {
  team = team_file(["{ben},3,5"], ",heel_cm,down_s")
  stdout = ben_report.replace("Ben is", "Ben (5 s down) is")
  expect_report(team, stdout, stderr: ignoring("heel_cm"))
}

test "two columns called notes are accepted, and named once" with scenarios {
  team = "notes,{header},notes\nleft knee sore,{ben},retest in May\n"
  expect_report(team, ben_report, stderr: ignoring("notes"))
}

const all_columns = "{header}{with_setup_and_tempo}"

// Every cell differs from its default. With stiff knees there are few poses to solve.
const all_cells = "Cy,42,38,54,25,70,80,5,1,135,3,low,1"

type Place = Int where 0 <= it < 13
type Heading = capitals(Place) | plural(Place) | cut_short(Place) | blank | spaces | other(Text)

fn Heading.written(self) -> Text {
  known = all_columns.split(',').list()
  match self {
    :capitals(at) => known[at].upper_ascii()
    :plural(at) => " {known[at]}s"
    :cut_short(at) => known[at].first_bytes(2)
    :blank => ""
    :spaces => " \t\u{a0}"
    :other(text) => if known.has(text.trim()) { "my {text}" } else { text }
  }
}

test "unknown columns change nothing, and all that have a heading are named" (
  extras: List<(Heading, Place)>,
  repeats: Place,
) with scenarios {
  var headings = all_columns.split(',').map(name => "{name}")
  var cells = all_cells.split(',').map(cell => "{cell}")
  for (heading, at) in extras + extras.first_items(repeats) {
    headings.insert(at, heading.written())
    cells.insert(at, "7")
  }

  var named = List<Text>()
  for heading in headings {
    name = heading.trim_chars(ascii_set(" \t"))
    is_known = all_columns.split(',').has(name)
    if not is_known and not unicode.trim(name).is_empty() { named.push_unique(name) }
  }

  line = system.unquoted_line("squat: ignoring unknown columns: {named.join(", ")}")
  quoted = headings.map(heading => "\"{heading.replace("\"", "\"\"")}\"")
  team = "{quoted.join(",")}\n{cells.join(",")}\n"
  with_team(team, () => {
    scenarios.write_file("plain.csv", "{all_columns}\n{all_cells}\n")
    plain = run_command("plain.csv --out plain.svg")
    expect plain.exit_code == 0 and plain.stderr == ""

    result = run_command("team.csv")
    expect result
      == CommandResult { ..plain, stderr: if named.is_empty() { "" } else { "{line}\n" } }
    expect result.stderr.count("\n") <= 1 and read_file("squat.svg") == read_file("plain.svg")
  })
}

test "a known column that's repeated is refused" with scenarios {
  at = each(0..13)
  (column, cell) = (all_columns.split(',').list()[at], all_cells.split(',').list()[at])
  (again, message) = each(
    (column, "two columns have the same name, on line 1"),
    ("{column} ", "{column} : appears twice, on line 2"),
  )
  expect_refusal("{all_columns},{again}\n{all_cells},{cell}\n", message)
}

test "two heels that differ are refused, and neither is chosen" with scenarios {
  team = team_file(["{ana},10,20"], ",heel_mm,heel_mm")
  expect_refusal(team, "two columns have the same name, on line 1")
}
