// Draws a lifter's name at the top of their card. It's shortened if it's too long, set smaller if
// it's too wide, and clipped if a viewer still draws it wider.
import markup
import unicode
import ./card { card_left, card_top, card_width }
import ./name { Name }

const most_characters = 40

// These are in pixels.
const side_padding = 6
const room = card_width - 2 * side_padding
const usual_size = 24.0  // as in style.html
const baseline_y = 38
const clip_height = 72

pub fn nameplate(name: Name) -> Html {
  shown = shortened(Str(name))
  size = size_to_fit(shown)
  if size >= usual_size { return "<text class='name' y='{baseline_y}'>{shown}</text>" }
  "<text class='name' y='{baseline_y}' style='font-size: {size}px'>{shown}</text>"
}

// A viewer's font may be wider than any that was allowed for, so names also end at the card's edge.
// The picture needs this once, and style.html applies it to every name.
pub fn name_clip() -> Html {
  "<clipPath id='name-room'><rect x='{card_left}' y='{card_top}' width='{card_width}' height='{clip_height}'/></clipPath>"
}

// Returns the name whole, or its two ends if it's too long. An accent or an emoji is never split.
fn shortened(name: Str) -> Text {
  characters = unicode.graphemes(name).list()
  if characters.size <= most_characters { return name }

  half = most_characters / 2
  "{characters.first_items(half).join("")}…{characters.last_items(half - 1).join("")}"
}

// The common characters of bold Helvetica and Arial, each in the first row that's wide enough.
// Widths are in thousandths of the type's size.
const widths: List<(Int, Text)> = [
  (280, " ',./I\\ijl|ΙιıłіјІ‘’"),
  (333, "!()-:;[]`ft"),
  (389, "*r\{}"),
  (500, "\"zεζξτгзкт"),
  (556, "#$0123456789J_aceksvxyγθλνςаесухэєЈ–"),
  (611, "+<=>?FLTZ^bdghnopqu~ΓΖΣΤβδηκουχГКТнопрчяßøðþđŁ"),
  (667, "EPSVXYΕΛΞΡΥΧαμρЕЗРУХбвдийлць"),
  (722, "&ABCDHKNRUΑΒΔΗΚΝΠσφАБВДИЙЛНПСЧЬЭЯжĐЄ"),
  (778, "GOQwΘΟπψОЦмъØ"),
  (833, "MΜΦΨΩМш"),
  (889, "%mωФЪфщыюæ"),
  (944, "WЖœ"),
  (980, "@Ы"),
  (1031, "ШЩЮÆŒ…"),
]

fn listed_width(c: Char) -> Int? {
  widths.first_where(((_, characters)) => characters.chars.has(c)).map(((width, _)) => width)
}

// The viewer chooses a font for most characters that aren't listed, so this errs on the wide side.
fn width_of(c: Char) -> Int {
  if listed_width(c) is some(width) { return width }
  if unicode.char_width(c) == 0 { return 400 }  // A font that lacks a mark draws a box for it.

  // An accent can stand beside its letter, as in ť.
  base = unicode.nfd("{c}").chars.first() else panic("a character decomposes into at least one")
  if unicode.script(c) is :latin and listed_width(base) is some(width) { return width + 150 }

  match c {
    '\u{5d0}'..='\u{5ea}' => 750                             // Hebrew
    '\u{633}'..='\u{636}' => 1300                            // Arabic's widest letters
    '\u{370}'..='\u{45f}' | '\u{530}'..='\u{aff}' => 1100    // Greek to Gujarati
    '\u{e00}'..='\u{eff}' | '\u{10a0}'..='\u{10ff}' => 1100  // Thai, Lao and Georgian
    else => if unicode.is_letter(c) and unicode.char_width(c) == 2 { 1100 } else { 1750 }
  }
}

// Returns the largest type, to a hundredth of a pixel, in which the text fits the room.
fn size_to_fit(text: Str) -> F64 {
  require not text.is_empty()

  F64(100 * 1000 * room / text.char_list().sum(c => width_of(c))) / 100.0
}
