// Fits a lifter's name to its panel. Widths are in thousandths of the type's size.
import unicode

const most_characters = 40

// Returns the name whole, or its two ends if it's too long. An accent or an emoji is never split.
pub fn shortened(name: Str) -> Text {
  characters = unicode.graphemes(name).list()
  if characters.size <= most_characters { return name }

  half = most_characters / 2
  "{characters.first_items(half).join("")}…{characters.last_items(half - 1).join("")}"
}

// The common characters of bold Helvetica and Arial, each in the first row that's wide enough.
const widths: List<(Int, Text)> = [
  (280, " ',./I\\ijl|ΙιıłіјІ‘’"),
  (333, "!()-:;[]`ft"),
  (389, "*r\{}"),
  (500, "\"zεζξτгзкт"),
  (556, "#$0123456789J_aceksvxyγθλνςаесухэєЈ–"),
  (611, "+<=>?FLTZ^bdghnopqu~ΓΖΣΤβδηκουχГКТнопрчяßøðþđŁ"),
  (667, "EPSVXYΕΛΞΡΥΧαμρЕЗРУХбвдийлць"),
  (722, "&ABCDHKNRUΑΒΔΗΚΝΠσφАБВДИЙЛНПСЧЬЭЯжĐЄ"),
  (778, "GOQwΘΟπψОЦмъØ"),
  (833, "MΜΦΨΩМш"),
  (889, "%mωФЪфщыюæ"),
  (944, "WЖœ"),
  (980, "@Ы"),
  (1031, "ШЩЮÆŒ…"),
]

fn listed_width(c: Char) -> Int? {
  widths.first_where(((_, characters)) => characters.chars.has(c)).map(((width, _)) => width)
}

// The viewer chooses a font for most characters that aren't listed, so this errs on the wide side.
fn width_of(c: Char) -> Int {
  if listed_width(c) is some(width) { return width }
  if unicode.char_width(c) == 0 { return 400 }  // A font that lacks a mark draws a box for it.

  // An accent can stand beside its letter, as in ť.
  base = unicode.nfd("{c}").chars.first() else panic("a character decomposes into at least one")
  if unicode.script(c) is :latin and listed_width(base) is some(width) { return width + 150 }

  match c {
    '\u{5d0}'..='\u{5ea}' => 750                             // Hebrew
    '\u{633}'..='\u{636}' => 1300                            // Arabic's widest letters
    '\u{370}'..='\u{45f}' | '\u{530}'..='\u{aff}' => 1100    // Greek to Gujarati
    '\u{e00}'..='\u{eff}' | '\u{10a0}'..='\u{10ff}' => 1100  // Thai, Lao and Georgian
    else => if unicode.is_letter(c) and unicode.char_width(c) == 2 { 1100 } else { 1750 }
  }
}

// Returns the largest type, to a hundredth of a pixel, in which the text fits this many pixels.
pub fn size_to_fit(text: Str, room: Int) -> F64 {
  require not text.is_empty()

  F64(100 * 1000 * room / text.char_list().sum(c => width_of(c))) / 100.0
}
