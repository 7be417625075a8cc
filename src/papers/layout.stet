// The parts that several papers share. Papers are plain text, in aligned columns.
import decimal
import unicode
import ../currencies
import ../description { Customer, Dimensions, Party }
import ../lots { Amounts }
import ../runs { Counts }
import ../shipment { Voyage }
import ./grid

pub type Row = List<Text>

pub fn kg(grams: Int) -> Text { decimal.text(grams, 3).with_commas() }
pub fn m3(litres: Int) -> Text { decimal.text(litres, 3).with_commas() }
pub fn cm(size: Dimensions) -> Text { "{size[0]}x{size[1]}x{size[2]}" }

pub fn money(minor_units: Int, currency: Str) -> Text {
  // A sum in a currency that has no cents never shows a fraction.
  claim if not currencies.has_cents(currency) {
    every byte in result.bytes { byte is '0'..='9' | ',' | '-' }
  }

  if currencies.has_cents(currency) {
    decimal.text(minor_units, 2).with_commas()
  } else {
    minor_units.with_commas()
  }
}

expect kg(1_234_005) == "1,234.005" and kg(7) == "0.007"
expect money(100_050, "USD") == "1,000.50" and money(432_000, "JPY") == "432,000"

// Joins sections, which each end with a line break, with a blank line between them.
pub fn page(sections: [Text]) -> Text { sections.join("\n") }

// The first `text_columns` columns are aligned left, and the rest hold numbers. A row may end
// early.
pub fn columns(header: Row, text_columns: Int, rows: [Row], total: Row? = none) -> Text {
  footer: List<Row> = if total is some(row) { [row] } else { [] }
  filled = [header] + rows + footer
  rule = List.filled_by(header.size, at => {
    widest = filled.map(row => unicode.display_width(row.get(at) else "")).max()
      else panic("there's a header")
    "-".repeat(widest)
  })

  var lines = [header, rule] + rows
  if total is some(row) { lines.append([rule, row]) }
  alignments: List<unicode.Align> =
    List.filled_by(header.size, at => if at < text_columns { :left } else { :right })
  grid.format(lines, alignments)
}

// Names, each with a text beside it.
pub fn fields(rows: [Row]) -> Text { grid.format(rows, []) }

// Names, each with a number and perhaps a unit.
pub fn figures(rows: [Row]) -> Text { grid.format(rows, [:left, :right]) }

pub fn heading(title: Str, voyage: Voyage, more: [Row]) -> Text {
  rows: List<Row> = [
    ["Shipment", voyage.reference],
    ["Date", "{voyage.date}"],
    ["Forwarder", voyage.forwarder],
    ["Vessel", voyage.vessel],
    ["From", voyage.from],
    ["To", voyage.to],
  ]
  "{title}\n\n{fields(rows + more)}"
}

pub fn customer_heading(title: Str, voyage: Voyage, customer: Customer) -> Text {
  page([heading(title, voyage, []), customer_fields(customer)])
}

pub fn customer_fields(customer: Customer) -> Text {
  var rows: List<Row> = [["Invoice", customer.invoice]]
  if customer.terms is some(terms) { rows.push(["Terms", terms]) }
  rows.push(["Mark", customer.shipping_mark()])
  fields(rows + party_rows("Seller", customer.seller) + party_rows("Buyer", customer.buyer))
}

fn party_rows(role: Str, party: Party) -> List<Row> {
  // Every line of the address follows the name, in order.
  claim result.size == 1 + party.address.size
    and every at, line in party.address { result[1 + at] == ["", line] }

  var rows: List<Row> = [[role, party.name]]
  for line in party.address { rows.push(["", line]) }
  rows
}

// Every paper gives its totals in these words, so that they're easy to compare.
pub fn cargo_totals(counts: Counts, amounts: Amounts, voyage: Voyage) -> List<Row> {
  var rows: List<Row> = [
    ["Outer packages", counts.outer_packages.with_commas()],
    ["Pallets", counts.pallets.with_commas()],
    ["Cartons", counts.cartons.with_commas()],
    ["Inner cartons", counts.inner_cartons.with_commas()],
    ["Pieces", amounts.pieces.with_commas()],
    ["Net weight", kg(amounts.net), "kg"],
    ["Packaging", kg(amounts.tare), "kg"],
    ["Gross weight", kg(amounts.gross()), "kg"],
  ]
  if voyage.has_sizes { rows.push(["Volume", m3(counts.litres), "m3"]) }
  rows
}

pub fn money_totals(amounts: Amounts, currency: Str) -> List<Row> {
  [
    ["Goods value", money(amounts.value, currency), currency],
    ["Freight", money(amounts.freight, currency), currency],
    ["Goods and freight", money(amounts.value + amounts.freight, currency), currency],
  ]
}

pub fn totals(counts: Counts, amounts: Amounts, voyage: Voyage) -> Text {
  figures(cargo_totals(counts, amounts, voyage) + money_totals(amounts, voyage.currency))
}

// Each row is a name and its `overview_cells`.
pub fn overview(kind: Str, rows: [Row], total: Row, voyage: Voyage) -> Text {
  var header: Row = [kind, "Outer packages", "Pallets", "Cartons"] + cargo_headers
  if voyage.has_sizes { header.push("Volume m3") }
  columns(header + money_headers(voyage.currency), text_columns: 1, rows, total)
}

pub fn overview_cells(counts: Counts, amounts: Amounts, voyage: Voyage) -> Row {
  var cells = count_cells(counts) + cargo_cells(amounts)
  if voyage.has_sizes { cells.push(m3(counts.litres)) }
  cells + money_cells(amounts, voyage.currency)
}

fn count_cells(counts: Counts) -> Row {
  [counts.outer_packages.with_commas(), counts.pallets.with_commas(), counts.cartons.with_commas()]
}

pub fn amount_headers(currency: Str) -> Row { cargo_headers + money_headers(currency) }

pub fn amount_cells(amounts: Amounts, currency: Str) -> Row {
  cargo_cells(amounts) + money_cells(amounts, currency)
}

const cargo_headers: Row = ["Pieces", "Net kg", "Gross kg"]

fn cargo_cells(amounts: Amounts) -> Row {
  [amounts.pieces.with_commas(), kg(amounts.net), kg(amounts.gross())]
}

fn money_headers(currency: Str) -> Row { ["Value {currency}", "Freight {currency}"] }

fn money_cells(amounts: Amounts, currency: Str) -> Row {
  [money(amounts.value, currency), money(amounts.freight, currency)]
}
