import server/scenarios { CommandResult, run_command }
import ./main { ana, ana_and_ben, ben, saved_svg, team_file, with_team }
import ./samples { header }
import ./team { read_team }

const marks =
  "\u{61c}\u{200e}\u{200f}\u{202a}\u{202b}\u{202c}\u{202d}\u{202e}\u{2066}\u{2067}\u{2068}\u{2069}"

type Mark = Int where 0 <= it < 12
type Piece = mark(Mark) | space | joiner | letter | other(Char)

fn Piece.written(self) -> Text {
  match self {
    :mark(at) => "{marks.char_list()[at]}"
    :space => " "
    :joiner => "\u{200d}"
    :letter => "J"
    :other(c) => "{c}"
  }
}

// Returns the name that's read from this cell, or why the file is refused.
fn reading_of(cell: Str) -> Text {
  team = read_team(
    "{header}\n\"{cell.replace("\"", "\"\"")}\",40,44,50,24,80,100,40,145,135"
  ) catch e {
    return "refused: {e}"
  }

  "named: {team.entries[0].lifter.name}"
}

test "a name is read just as it would be without its direction marks" (pieces: List<Piece>) {
  pasted = pieces.map(piece => piece.written()).join("")
  typed = pasted.char_list().filter(c => not marks.chars.has(c)).map(c => "{c}").join("")
  expect reading_of(pasted) == reading_of(typed)
}

test "a name loses each direction mark, keeps its joiners, and is refused if blank or not one line" {
  mark = marks.char_list()[each(0..12)]
  expect reading_of("{mark} J{mark}o\u{200d}\u{2060} {mark}") == "named: Jo\u{200d}\u{2060}"

  bad = each("", " ", "\u{a0}", "J\no", "J\u{2028}o", "J\to")
  expect reading_of("{mark}{bad}") == "refused: name: must be one line, and not blank, on line 2"
}

test "a pasted name loses its direction marks" with scenarios {
  hebrew = "\u{5d3}\u{5e0}\u{5d4}"
  team =
    team_file([ana.replace("Ana", "\u{202a}Jo\u{202c}"), ben.replace("Ben", "{hebrew}\u{200f}")])
  with_team(team, () => {
    expect run_command("team.csv")
      == CommandResult { stdout: ana_and_ben.replace("Ana", "Jo").replace("Ben", hebrew) }

    svg = saved_svg()
    expect svg.contains(">Jo</text>") and svg.contains(">{hebrew}</text>")
  })
}
