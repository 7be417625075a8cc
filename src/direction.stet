// The direction of text, which is right to left in Arabic and Hebrew.

// These are invisible, and common in text that's pasted from those languages. Each acts as a letter
// of one direction would, so unlike an override, it can't turn the rest of a line around.
pub fn is_mark(c: Char) -> Bool { c is '\u{200e}' | '\u{200f}' | '\u{61c}' }

pub fn without_marks(text: Str) -> Text {
  var kept = ""
  for c in text.chars {
    if not is_mark(c) { kept.push_char(c) }
  }

  kept
}
