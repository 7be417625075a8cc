// Text that's printed on a paper.
import json
import unicode
import ./direction { is_direction_mark }

// It can't break a line, and so can't forge one.
pub type Label = Text
  where first_unprintable(it) is none, "can't be printed",
    not it.is_empty() and unicode.trim(it) == it,
    "must be one line of text, with no space at either end"

fn first_unprintable(text: Str) -> Char? {
  for c in text.chars {
    if c.is_unsafe_to_print() and not is_direction_mark(c) { return c }
  }

  none
}

// The JSON decoder's reason for the first rule above, which `why_unprintable` improves on. A
// `where` can't take its message from a constant, so this takes it from the `where`.
pub const unprintable_reason: Text =
  "{(json.find_read_error<Label>(json.quote("\n")) else panic("that's no label")).reason}"

pub fn why_unprintable(text: Str) -> Text {
  c = first_unprintable(text) else panic("that's why it was refused")
  "can't hold the character U+{Int(c).hex(4).upper_ascii()}, so type it again without that"
}
