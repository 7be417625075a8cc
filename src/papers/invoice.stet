// A commercial invoice has one line for each item of each order, wherever its pieces are packed.
import ../charges { Basis }
import ../consignment { Consignment }
import ../lots
import ../runs
import ../shipment { Voyage }
import ./layout { Row, money }

pub fn render(voyage: Voyage, consignment: Consignment) -> Text {
  currency = voyage.currency
  var sections: List<Text> = [
    layout.customer_heading("COMMERCIAL INVOICE", voyage, consignment.customer),
    goods(consignment, currency),
  ]
  if not consignment.charges.is_empty() { sections.push(charge_shares(consignment, voyage)) }
  sections.push(orders(consignment, currency))
  sections.push(
    layout.totals(runs.counts(consignment.runs()), lots.total(consignment.lots()), voyage)
  )
  layout.page(sections)
}

fn goods(consignment: Consignment, currency: Str) -> Text {
  lines = lots.by_item(consignment.lots())
  total = lots.total(lines)
  layout.columns(
    ["Order", "SKU", "Description", "Code", "Origin", "Pieces", "Price", "Value {currency}"],
    text_columns: 5,
    lines.map(line => [
      line.item.order,
      line.item.sku,
      line.item.description,
      line.item.code,
      line.item.origin,
      line.amounts.pieces.with_commas(),
      money(line.item.price, currency),
      money(line.amounts.value, currency),
    ]),
    total: ["Total", "", "", "", "", total.pieces.with_commas(), "", money(total.value, currency)],
  )
}

fn charge_shares(consignment: Consignment, voyage: Voyage) -> Text {
  shares = consignment.charges
  var header: Row = ["Charge", "Container", "Share {voyage.currency}"]
  var rows: List<Row> =
    shares.map(share => [share.name, share.container else "", money(share.amount, voyage.currency)])
  if voyage.has_sizes {
    header.push("Basis")
    for at, share in shares { rows[at].push(basis_cell(share.basis)) }
  }

  layout.columns(header, text_columns: 2, rows, total: [
    "Total",
    "",
    money(shares.sum(share => share.amount), voyage.currency),
  ])
}

fn basis_cell(basis: Basis) -> Text {
  match basis.unit {
    :grams => "{layout.kg(basis.quantity)} kg"
    :litres => "{layout.m3(basis.quantity)} m3"
    :equal_parts => "equal"
  }
}

// Shows how each order is divided between containers.
fn orders(consignment: Consignment, currency: Str) -> Text {
  var rows = List<Row>()
  for load in consignment.loads {
    for line in lots.group(load.lots, lot => lot.item.order) {
      rows.push([line.key, load.container] + layout.amount_cells(line.amounts, currency))
    }
  }

  layout.columns(
    ["Order", "Container"] + layout.amount_headers(currency),
    text_columns: 2,
    rows.sorted_by(row => row[0]),
    total: ["Total", ""] + layout.amount_cells(lots.total(consignment.lots()), currency),
  )
}
