// Prints a description's papers, and reads them back as a clerk would.
import unicode
import ../consignment
import ../description { Description }
import ../shipment { Shipment }
import ./customs
import ./invoice
import ./layout { Row }
import ./manifest
import ./marks
import ./packing_list
import ./summary

pub data OwnPapers { invoice: Text, packing_list: Text, customs: Text, marks: List<Text> }

// `customers` are by id, and `manifests` by container number.
pub data Papers {
  customers: Map<Text, OwnPapers>,
  manifests: Map<Text, Text>,
  shared_marks: List<Text>,
  summary: Text,
}

pub fn print(described: Description) -> Papers {
  checked = Shipment(described)
  voyage = checked.voyage
  consignments = consignment.separate(checked)
  gathered = manifest.gather(consignments)

  var customers = Map<Text, OwnPapers>(), shared_marks = List<Text>()
  for own in consignments {
    var own_marks = List<Text>()
    marks.write(voyage, own, mark => own_marks.push(mark.utf8_lossy()))
    customers[own.customer.id] = OwnPapers {
      invoice: invoice.render(voyage, own),
      packing_list: packing_list.render(voyage, own),
      customs: customs.render(voyage, own),
      marks: own_marks,
    }
  }

  marks.write_shared(checked, mark => shared_marks.push(mark.utf8_lossy()))
  manifests = Map.of(checked.containers, each => {
    ("{each.number}", manifest.render(voyage, each, gathered[each.number]))
  })

  Papers { customers, manifests, shared_marks, summary: summary.render(checked, gathered) }
}

// All of a customer's papers but its marks.
pub fn OwnPapers.pages(self) -> List<Text> { [@invoice, @packing_list, @customs] }

// All the papers but the marks.
pub fn Papers.pages(self) -> List<Text> {
  @customers.values().flat_map(own => own.pages()) + @manifests.values() + [@summary]
}

// Every paper, and every mark.
pub fn Papers.all(self) -> List<Text> {
  @pages() + @customers.values().flat_map(own => own.marks) + @shared_marks
}

pub fn visible(text: Str, but: Char? = none) -> Text {
  var kept = ""
  for c in text.chars {
    if c == but or not unicode.is_default_ignorable(c) { kept.push_char(c) }
  }

  kept
}

pub fn cells(line: Str) -> Row {
  line.split_text("  ").filter(cell => cell != "").map(cell => "{cell.trim()}")
}

// Reads 1,234.500 kg as grams, 0.754 as litres, 12.50 as cents, and 1,250 as yen.
pub fn number(cell: Str) -> Int {
  cell.trim_suffix(" kg").replace(",", "").replace(".", "").to_int() else panic("that's a number")
}

// Returns what follows `name` on each line that begins with it.
pub fn values(paper: Str, name: Str) -> List<Text> {
  paper.lines().filter(line => line.starts_with("{name}  ")).map(line => cells(line)[1])
}

pub fn stated(paper: Str, name: Str) -> Int { number(values(paper, name)[0]) }

// Returns the rows of the tables whose headers begin with these, without their totals or their
// empty cells.
pub fn rows_under(paper: Str, first: Str, second: Str) -> List<Row> {
  table_lines(paper, first, second).map(line => cells(line))
}

pub fn table_lines(paper: Str, first: Str, second: Str) -> List<Text> {
  var found = List<Text>()
  for section in paper.split_text("\n\n") {
    lines = section.lines()
    [a, b, ..] = cells(lines.first() else "") else continue
    if a != first or b != second { continue }

    for line in lines[2..] {
      if line.starts_with("---") { break }
      found.push(line)
    }
  }

  found
}

// Returns the part of a manifest that's about one customer.
pub fn section_of(manifest_text: Str, customer: Str) -> Text? {
  rest = try manifest_text.cut_text("\nCUSTOMER {customer}\n\n").1
  "{rest.cut_text("\nCUSTOMER ").0}"
}

// These write a figure as it should be printed, without the program's help.
pub fn kg(grams: Int) -> Text {
  "{(grams / 1000).with_commas()}.{(grams % 1000).zero_pad(3)}"
}

pub fn m3(litres: Int) -> Text { kg(litres) }

pub fn money(units: Int, currency: Str) -> Text {
  if currency == "JPY" { return units.with_commas() }
  "{(units / 100).with_commas()}.{(units % 100).zero_pad(2)}"
}
