import ../description
import ../mistakes { Mistake }
import ../samples { example }
import ./printed { Papers, values, visible }
import ./sketches { Sketch }

fn example_papers() -> Papers { printed.print(description.read(example())) }
fn alder_marks() -> List<Text> { example_papers().customers["alder"].marks }

test "every pallet and carton has a mark" { expect alder_marks().size == 2 + 63 }

test "a run of cartons fills its pallets in order" {
  (carton, pallet) = each(("C20", "P1"), ("C21", "P2"), ("C40", "P2"), ("C41", "S1"))
  expect alder_marks().count(mark => mark.contains("{carton} of 63\nOn pallet  {pallet}\n")) == 1
}

test "a pallet's mark covers its own cartons and no others" {
  expect alder_marks()[0].contains("Made in    CN\nNet        168.000 kg\nGross      199.000 kg\n")
}

test "a shared pallet has one mark, with its whole weight and no customer's name" {
  marks = example_papers().shared_marks
  expect marks.size == 1 and marks[0].contains("Cartons        8\nGross          85.920 kg\n")
  expect not marks[0].lower_ascii().contains(each("alder", "birch"))
}

// Part of a mark as it's written, and what's left of it when marks are compared.
table Letter     | written: Str | compared: Str {
  small_z        | "z"          | "z"
  capital_z      | "Z"          | "z"
  space          | " "          | ""
  no_break_space | "\u{a0}"     | ""
  left_to_right  | "\u{200e}"   | ""
  right_to_left  | "\u{200f}"   | ""
  arabic_mark    | "\u{61c}"    | ""
  zero_width     | "\u{200b}"   | "\u{200b}"
  small_umlaut   | "ä"          | "ä"
  capital_umlaut | "Ä"          | "Ä"
  hyphen         | "-"          | "-"
}

type Letters = List<Letter> where it.size <= 2

// If it isn't given as the mark, it's the buyer's name.
data Spelling { letters: Letters, is_given: Bool }

fn Spelling.written(self) -> Text { "A{@letters.map(letter => letter.written).join("")}1" }
fn Spelling.compared(self) -> Text { @letters.map(letter => letter.compared).join("") }

test "marks are refused just if they're alike, so no two packages have one mark and number" (
  sketch: Sketch,
  spellings: [Spelling; 3],
) {
  var described = sketch.describe()
  described.forwarder = spellings[0].written()  // This is the mark on shared pallets.
  for at, edit customer in described.customers {
    spelling = spellings[at]
    customer.mark = if spelling.is_given { spelling.written() } else { none }
    customer.buyer.name = if spelling.is_given { "A1" } else { spelling.written() }
  }

  for at, later in described.customers {
    twin =
      spellings[..at].find_where(each => each.compared() == spellings[at].compared()) else continue
    shown = visible(spellings[at].written(), but: '\u{200b}')
    reason = "{described.customers[twin].id} and {later.id} both have the mark "
      + "{shown}, ignoring spaces and case, so give one of them a different mark"
    expect printed.print(described) fails Mistake { place: "customers[{at}]", reason }
    return
  }

  papers = printed.print(described)
  var seen = papers.shared_marks.map(mark => title_and_number(mark, "Shared pallet"))
  for at, customer in described.customers {
    own = papers.customers[customer.id].marks.map(mark => title_and_number(mark, "Package"))
    written = spellings[at].written()
    is_from_right = spellings[at].letters.any(letter => letter is :right_to_left | :arabic_mark)
    expected = if is_from_right { "\u{200e}\u{2068}{written}\u{2069}\u{200e}" } else { written }
    expect own.all(((title, _)) => title == expected)
    seen.append(own)
  }

  expect Set.of(seen).size == seen.size
}

// The number is without its "of 3", which is no help to someone who asks for C1.
fn title_and_number(mark: Str, row: Str) -> (Text, Text) {
  ("{mark.lines()[0]}", "{values(mark, row)[0].cut(' ').0}")
}
