// The direction of text, which is right to left in Arabic and Hebrew.
import unicode

// These are invisible, and common in text that's pasted from those languages. Each acts as a letter
// of one direction would, so unlike an override, it can't turn the rest of a line around.
pub fn is_direction_mark(c: Char) -> Bool { c is '\u{200e}' | '\u{200f}' | '\u{61c}' }

pub fn without_direction_marks(text: Str) -> Text {
  var kept = ""
  for c in text.chars {
    if not is_direction_mark(c) { kept.push_char(c) }
  }

  kept
}

// Keeps right-to-left text from moving anything else on its line, and returns other text as it is.
// The isolate lets it read in its own direction. The direction marks around that keep the line
// left-to-right, even in a viewer that goes by the first letter, or doesn't know isolates.
pub fn isolated(text: Str) -> Text {
  if is_right_to_left(text) { "\u{200e}\u{2068}{text}\u{2069}\u{200e}" } else { text }
}

fn is_right_to_left(text: Str) -> Bool {
  not text.is_ascii() and text.char_list().any(c => runs_from_right(c))
}

// These are Unicode's classes R, AL and AN. The last is the Arabic digits, since two numbers in
// them change places as two words do.
fn runs_from_right(c: Char) -> Bool {
  match Int(c) {
    // Persian digits, and the signs that have no direction, are among the blocks below.
    0x606 | 0x607 | 0x609 | 0x60a | 0x60c | 0x60e | 0x60f | 0x66a | 0x6de | 0x6e9 => false
    0x6f0..=0x6f9 | 0x7f6..=0x7f9 | 0xfb29 | 0xfd3e..=0xfd4f | 0xfdcf..=0xfdef => false
    0xfdfd..=0xfdff | 0xfeff | 0x1091f | 0x10b39..=0x10b3f | 0x1eef0 | 0x1eef1 => false

    // Unicode keeps these blocks for right-to-left scripts.
    0x590..=0x8ff | 0xfb1d..=0xfdff | 0xfe70..=0xfeff | 0x10800..=0x10fff | 0x1e800..=0x1efff =>
      unicode.category(c) is not :nonspacing_mark
    else => c == '\u{200f}'
  }
}
