import ./samples { average, model_tilt }

test "a heel of exactly a third of the foot is allowed, and a millimeter more isn't" {
  heel_mm = each(17..=50)
  foot_cm = "{3 * heel_mm / 10}.{3 * heel_mm % 10}".to_float() else panic("it's a number")
  lifter = Lifter { ..average, foot_cm }
  expect lifter.with_footing(heel_mm, 40).tilt() == 1947
  if heel_mm < 50 {
    expect lifter.with_footing(heel_mm + 1, 40) fails :too_high("Avery")
  }
}

test "the tilt and the ankle may add up to 90 degrees, and no more" {
  expect average.with_footing(48, 78.46).tilt() == 1154
  expect average.with_footing(48, 78.47) fails :too_steep("Avery")
}

test "the tilt matches the plain model" (lifter: Lifter) {
  expect lifter.tilt() == model_tilt(lifter)
}

test "any column of the setup may be there without the others" {
  header = "name,shin_cm,thigh_cm,torso_cm,foot_cm,body_kg,bar_kg,ankle_deg,knee_deg,hip_deg"
  row = "Avery,40,44,50,24,80,100,40,145,135"
  expect read_lifters("heel_mm,{header}\n 12 ,{row}")
    == [Entry { lifter: Lifter { ..average, heel_mm: 12 } }]
  expect read_lifters("{header},bar_position\n{row}, low")
    == [Entry { lifter: Lifter { ..average, bar_position: :low } }]

  down_s = each(1..=10)
  expect read_lifters("down_s,{header}\n {down_s} ,{row}") == [Entry { lifter: average, down_s }]
}

const marks =
  "\u{61c}\u{200e}\u{200f}\u{202a}\u{202b}\u{202c}\u{202d}\u{202e}\u{2066}\u{2067}\u{2068}\u{2069}"

type Mark = Int where 0 <= it < 12
type Piece = mark(Mark) | space | joiner | letter | other(Char)

fn Piece.written(self) -> Text {
  match self {
    :mark(at) => "{marks.char_list()[at]}"
    :space => " "
    :joiner => "\u{200d}"
    :letter => "J"
    :other(c) => "{c}"
  }
}

// Returns the name that's read from this cell, or why the file is refused.
fn reading_of(cell: Str) -> Text {
  header = "name,shin_cm,thigh_cm,torso_cm,foot_cm,body_kg,bar_kg,ankle_deg,knee_deg,hip_deg"
  entries = read_lifters(
    "{header}\n\"{cell.replace("\"", "\"\"")}\",40,44,50,24,80,100,40,145,135"
  ) catch e {
    return "refused: {e}"
  }

  "named: {entries[0].lifter.name}"
}

test "a name is read just as it would be without its direction marks" (pieces: List<Piece>) {
  pasted = pieces.map(piece => piece.written()).join("")
  typed = pasted.char_list().filter(c => not marks.chars.has(c)).map(c => "{c}").join("")
  expect reading_of(pasted) == reading_of(typed)
}

test "each direction mark is dropped, and other invisible characters are kept or refused as ever" {
  mark = marks.char_list()[each(0..12)]
  expect reading_of("{mark} J{mark}o\u{200d}\u{2060} {mark}") == "named: Jo\u{200d}\u{2060}"

  bad = each("", " ", "\u{a0}", "J\no", "J\u{2028}o", "J\to")
  expect reading_of("{mark}{bad}") == "refused: name: must be one line, and not blank, on line 2"
}
