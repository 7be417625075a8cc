// Customs lines combine goods across items, orders and containers, by their code and origin.
import ../consignment { Consignment }
import ../lots { Field, Line, Lot, sum_of }
import ../runs
import ../shipment { Voyage }
import ./layout { Row }

// A line's key is its code and its origin. Codes are compared exactly as they were supplied.
pub fn lines(goods: [Lot]) -> List<Line<(Text, Text)>> {
  // Goods share a line only if both their code and their origin match, and then they always do.
  claim every line in result {
    identical(line.lots, goods.filter(lot => (lot.item.code, lot.item.origin) == line.key))
  }

  // No goods are declared under another code or origin than their own.
  claim every line in result {
    every lot in line.lots {
      lot.item.code == line.key.0 and lot.item.origin == line.key.1
    }
  }

  // A line declares just what's on it, and together the lines declare everything once.
  claim every line in result {
    every field: Field { line.amounts.of(field) == sum_of(line.lots, field) }
  }

  claim every field: Field {
    result.sum(line => line.amounts.of(field)) == sum_of(goods, field)
  }

  lots.group(goods, lot => (lot.item.code, lot.item.origin))
}

pub fn render(voyage: Voyage, consignment: Consignment) -> Text {
  goods = consignment.lots()
  layout.page([
    layout.customer_heading("CUSTOMS LINES", voyage, consignment.customer),
    layout.fields(consignment.loads.map(load => ["Container", load.container])),
    columns(goods, voyage.currency),
    layout.totals(runs.counts(consignment.runs()), lots.total(goods), voyage),
  ])
}

pub fn columns(goods: [Lot], currency: Str) -> Text {
  var rows = List<Row>()
  for line in lines(goods) {
    (code, origin) = line.key
    descriptions = Set.of(lots.by_item(line.lots).map(lot => lot.item.description)).keys()
    rows.push([code, origin, descriptions[0]] + layout.amount_cells(line.amounts, currency))
    for description in descriptions[1..] { rows.push(["", "", description]) }
  }

  layout.columns(
    ["Code", "Origin", "Goods"] + layout.amount_headers(currency),
    text_columns: 3,
    rows,
    total: ["Total", "", ""] + layout.amount_cells(lots.total(goods), currency),
  )
}
