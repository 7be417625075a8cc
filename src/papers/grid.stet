// Lines up cells in columns. `unicode.format_table` would leave out their direction marks.
import unicode { Align }
import ../direction { isolated }

// Columns are two spaces apart, and those past the end of `alignments` are aligned left. A row may
// end early, and no line is padded at its end. Each cell stays in its column, whatever its
// direction, but one that's made of several texts has to isolate each of them itself.
pub fn format(rows: [List<Text>], alignments: [Align]) -> Text {
  var widths = List<Int>()
  for row in rows {
    widths.grow_to(row.size, 0)
    for at, cell in row { widths[at] = max(widths[at], unicode.display_width(cell)) }
  }

  var text = ""
  for row in rows {
    var column_start = 0, written = 0
    for at, cell in row {
      if not cell.is_empty() {
        width = unicode.display_width(cell)
        start = column_start + if alignments.get(at) == :right { widths[at] - width } else { 0 }
        for _ in written..start { text.push(' ') }
        text.add(isolated(cell))
        written = start + width
      }

      column_start += widths[at] + 2
    }

    text.push('\n')
  }

  text
}
