// A lifter's name, and how it's cleaned as it's read.
import unicode

pub type Name = distinct Text where is_name(it)

fn is_name(text: Str) -> Bool {
  not unicode.trim(text).is_empty() and not text.chars.any(c => c.is_unsafe_to_print())
}

// Pasted text can have these, which don't show.
fn is_direction_mark(c: Char) -> Bool {
  c is '\u{61c}' | '\u{200e}' | '\u{200f}' | '\u{202a}'..='\u{202e}' | '\u{2066}'..='\u{2069}'
}

// What's trimmed from around a cell or a heading, as by the CSV reader's `trim_cells`.
pub const padding = ascii_set(" \t")

pub Name is Shown {
  fn text(self) -> Text { Text(self) }
}

pub Name is FromText {
  misfit = "must be one line, and not blank"

  // The marks can hide spaces from the trimming of the cell.
  fn read(text: Str) -> Name? {
    var visible = ""
    for c in text.chars {
      if not is_direction_mark(c) { visible.push_char(c) }
    }

    Name.of(visible.trim_chars(padding))
  }
}
