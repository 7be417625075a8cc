table Piece  | text: Str {
  letter     | "a"
  space      | " "
  wide       | "陶"
  accent     | "\u{301}"
  zero_width | "\u{200b}"
  joiner     | "\u{200d}"
  heart      | "\u{2764}\u{fe0f}"
}

type Cell = List<Piece> where it.size <= 3

test "other text is laid out just as the library does it" (
  cells: List<List<Cell>>,
  alignments: List<Align>,
) {
  rows = cells.map(row => row.map(cell => cell.map(piece => piece.text).join("")))
  expect format(rows, alignments) == unicode.format_table(rows, alignments)
}
