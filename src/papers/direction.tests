// Reads papers that have Arabic and Hebrew text as a viewer shows them.
import unicode
import ../description { Description }
import ../samples
import ./printed { cells, table_lines, visible }
import ./sketches { Sketch, reword }
import ./viewer { any_viewer }

test "Hebrew and Arabic goods keep each figure under its heading" {
  var described = samples.mugs_to_aqaba([10, 10])
  described.customers[0].orders[0].items[0].description = "פעמון אופניים"
  described.customers[1].orders[0].items[0].description = "جرس دراجة"
  described.customers[1].orders[0].number = "طلب 77"
  described.charges.push(samples.charge("شحن بحري", 200, :weight))
  papers = printed.print(described)
  bill = papers.customers["birch"].invoice

  // Each # is a cell of Hebrew or Arabic.
  customs_line = "6912.00 CN # 200 80.000 85.000 400.00 100.00"
  (line, expected) = each(
    (table_lines(papers.customers["alder"].customs, "Code", "Origin")[0], customs_line),
    (table_lines(papers.manifests["BOX1"], "Code", "Origin")[1], customs_line),
    (table_lines(bill, "Order", "SKU")[0], "# MUG # 6912.00 CN 200 2.00 400.00"),
    (table_lines(bill, "Charge", "Container")[0], "# 100.00"),
    (
      table_lines(papers.manifests["BOX1"], "Order", "Part")[1],
      "# 1 of 1 200 80.000 85.000 400.00 100.00",
    ),
  )
  shown = cells(any_viewer().show(line))
  expect shown.map(cell => if cell.is_ascii() { cell } else { "#" }).join(" ") == expected
}

// Each has ten characters in a row, starting at `first`. Persian digits run left to right.
table Script     | first: Int {
  hebrew         | 0x5d0
  arabic         | 0x641
  arabic_digits  | 0x660
  persian_digits | 0x6f0
  greek          | 0x3b1
}

table Edge      | text: Str {
  nothing       | ""
  hebrew        | "\u{5ea}"
  arabic        | "\u{628}"
  greek         | "Ω"
  dot           | "·"
  left_to_right | "\u{200e}"
  right_to_left | "\u{200f}"
  arabic_mark   | "\u{61c}"
}

data Style { before: Edge, script: Script, after: Edge }

fn character(number: Int) -> Char { Char.of(u32(number)) else panic("that's a character") }

// Turns each text into a word with no ASCII in it, so that it can be told from the rest of a paper.
fn translate(described: Description, styles: [Style]) -> Description {
  var numbers = Map<Text, Int>()
  reword(described, text => {
    number = copy numbers.get_or_insert(text, numbers.size)
    Style { before, script, after } = styles[number % styles.size]
    letters = number.zero_pad(2).bytes.map(digit => "{character(script.first + digit - '0')}")
    "{before.text}{letters.join("")}{after.text}"
  })
}

fn lines_of(described: Description) -> List<Text> {
  Set.of(printed.print(described).all().flat_map(paper => paper.lines().map(line => "{line}")))
    .keys()
}

test "whichever texts are right-to-left, nothing on any paper leaves its place" (
  sketch: Sketch,
  styles: [Style; 7],
) {
  viewer = any_viewer()
  for line in lines_of(translate(sketch.describe(), styles)).filter(each => not each.is_ascii()) {
    // A word's letters may change places with each other, so they all count as its first.
    chars = line.char_list()
    var places = List<Int>()
    for at, c in chars {
      places.push(
        if Int(c) < 128 or at == 0 or Int(chars[at - 1]) < 128 { at } else { places[at - 1] }
      )
    }

    expect viewer.order(chars).map(at => places[at]).is_sorted()
  }
}

// Moves each visible letter to the private use area, where it's left-to-right and just as wide.
fn left_to_right(text: Str) -> Text {
  visible(text)
    .char_list()
    .map(c => "{if Int(c) < 128 { c } else { character(0xe000 + Int(c)) }}")
    .join("")
}

test "right-to-left text adds nothing visible, and its columns line up" (
  sketch: Sketch,
  styles: [Style; 7],
) {
  described = translate(sketch.describe(), styles)
  expect Set.of(lines_of(described).map(line => left_to_right(line)))
    == Set.of(lines_of(reword(described, text => left_to_right(text))))
}
