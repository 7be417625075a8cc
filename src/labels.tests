import ./samples { example_with }
import ./verdicts { check_values }

test "a label can't forge a line or hide a difference" {
  number = each("000A", "0009", "2028", "202E", "001B")
  expect check_values(example_with("Stoneware mug", "a\\u{number}b"))
    .contains("can't hold the character U+{number},")
  expect check_values(example_with("Stoneware mug", each(" a", `a\u00a0`, "")))
    .ends_with("with no space at either end")
  expect check_values(example_with("Stoneware mug", "陶器 mug, größe 2")) == "accepted"
}

// A character as it's written in JSON, and its number if a label can't hold it.
table Piece     | written: Str | refused_as: Str? {
  letter        | "a"          | none
  space         | " "          | none
  no_break      | `\u00a0`     | none
  zero_width    | `\u200b`     | none
  left_to_right | `\u200e`     | none
  right_to_left | "\u{200f}"   | none
  arabic_mark   | `\u061c`     | none
  tab           | `\t`         | "U+0009"
  line_break    | `\n`         | "U+000A"
  next_line     | `\u0085`     | "U+0085"
  paragraph     | "\u{2029}"   | "U+2029"
  override      | `\u202e`     | "U+202E"
  isolate       | "\u{2066}"   | "U+2066"
  bad_byte      | "\u{10fe80}" | "U+10FE80"
}

type Pieces = List<Piece> where it.size <= 4

test "a label is refused just for a reason that's true of it" (pieces: Pieces) {
  (text, place) = each(
    ("Stoneware mug", "line 20, customers[0].orders[0].items[0].description"),
    ("Kade 4", "line 15, customers[0].buyer.address[0]"),
    ("448710", "line 53, containers[0].seal"),
  )
  has_bare_ends = [pieces.first(), pieces.last()].all(end => end is not none | :space | :no_break)
  expect check_values(example_with(text, pieces.map(piece => piece.written).join("")))
    == match pieces.filter_map(piece => piece.refused_as).first() {
      some(number) => "{place}: can't hold the character {number}, so type it again without that"
      none if has_bare_ends => "accepted"
      none => "{place}: must be one line of text, with no space at either end"
    }
}
