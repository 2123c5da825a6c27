import server/scenarios { run_command }
import ./descent { descend }
import ./lift { Lift }
import ./lifter { Lifter }
import ./main { ana, saved_svg, team_file, with_team }
import ./picture { picture }
import ./samples { average }

// Each is one character to a reader, however many bytes or code points it has.
table Letter | written: Str {
  narrow     | "i"
  wide       | "W"
  digit      | "7"
  accented   | "e\u{301}"
  hebrew     | "\u{5d3}"
  chinese    | "山"
  family     | "👨\u{200d}👩\u{200d}👧"
}

type NameSize = Int where 1 <= it <= 80

fn name_on_panel(name: Str) -> Text {
  squat = descend(Lifter { ..average, name: Name(name), knee_deg: 0 }) catch _ {
    panic("they can stand")
  }

  svg = picture([Lift { squat }])
  rest = svg.cut_text("class='name'").1 else panic("a panel has a name")
  (rest.cut('>').1 else panic("its tag ends")).cut('<').0
}

test "a name of up to 40 characters is whole, and a longer one keeps both ends" (
  pattern: [Letter; 7],
  drawn_size: NameSize,
) {
  size = each(drawn_size, 40, 41)
  letters = List.filled_by(size, at => pattern[at % 7].written)
  name = letters.join("")
  shown = name_on_panel(name)
  if size <= 40 {
    expect shown == name
    return
  }

  (start, some(end)) = shown.cut_text("…") else panic("a cut is marked")
  expect name.starts_with(start) and name.ends_with(end) and unicode.grapheme_count(shown) == 40
  expect start.starts_with(letters[..15].join("")) and end.ends_with(letters[size - 15..].join(""))
}

test "names that differ only at the end are told apart, and a wide one is set smaller"
    with scenarios {
  names = ["Alexandra Richardson (May)", "Alexandra Richardson (June)", "WWWWWWWWWWWWWWWWWWWWWW"]
  rows = names.map(name => ana.replace("Ana", name))
  with_team(team_file(rows.map(row => row[..])), () => {
    result = run_command("team.csv")
    svg = saved_svg()
    for name in names {
      expect result.stdout.contains("{name} is limited by the hip")
        and svg.contains(">{name}</text>")
    }

    // 22 Ws are 20.8 em wide, and a card is 408 pixels.
    expect svg.contains("font-size: 19.06px'>WWW")
  })
}

test "a name can't add markup" with scenarios {
  with_team(team_file(["<b>Cy & Di,42,38,54,25,70,80,36,145,135"]), () => {
    expect run_command("team.csv").exit_code == 0
    expect saved_svg().contains(">&lt;b&gt;Cy &amp; Di<")
  })
}
