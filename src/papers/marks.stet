// One shipping mark for each pallet and carton. Anyone who handles a package can read its mark, so
// a mark doesn't say what the goods are or what they cost.
import ../consignment { Consignment }
import ../description { Dimensions }
import ../direction { isolated }
import ../runs { Run, Span }
import ../shipment { Shipment, Voyage }
import ./layout { Row, kg }

// Passes the marks on one at a time, since a short description can call for a great many.
pub fn write<E>(voyage: Voyage, consignment: Consignment, add: fn([u8]) fails E) {
  counts = runs.counts(consignment.runs())
  for load in consignment.loads {
    for at, run in load.runs {
      out_of = match run.span.kind {
        :pallet => counts.pallets
        :carton => counts.cartons
        :inner_carton | :pallet_share(_) => continue
      }

      common = [["Container", load.container]] + contents(run, runs.inside(load.runs, at))
      for index in 0..run.span.count {
        var rows: List<Row> = [["Package", "{run.span.number(index)} of {out_of}"]]
        if run.holder is some(pallets) {
          rows.push(["On pallet", pallets.number(index / (run.span.count / pallets.count))])
        }

        add(mark(consignment.customer.shipping_mark(), voyage, rows + copy common))
      }
    }
  }
}

// A shared pallet is the forwarder's, and its mark names no customer.
pub fn write_shared<E>(shipment: Shipment, add: fn([u8]) fails E) {
  voyage = shipment.voyage
  out_of = shipment.containers.sum(container => container.shared_pallet_count())
  for container in shipment.containers {
    for pallets in container.shared_pallets {
      span = Span {
        kind: :pallet_share(pallets.first_number),
        first: pallets.first_number,
        count: pallets.count,
      }

      cartons = pallets.cartons.sum(carton => carton.count)
      gross = pallets.tare + pallets.cartons.sum(carton => carton.gross())
      for index in 0..span.count {
        rows: List<Row> = [
          ["Shared pallet", "{span.number(index)} of {out_of}"],
          ["Container", container.number],
          ["Cartons", (cartons / span.count).with_commas()],
          ["Gross", "{kg(gross / span.count)} kg"],
        ]
        add(mark(voyage.forwarder, voyage, rows + size_rows(pallets.size)))
      }
    }
  }
}

const cut_line = "- - - - - - - - - - - - - - - - - - - -\n"

fn mark(title: Str, voyage: Voyage, details: [Row]) -> Text {
  rows: List<Row> = [["To", voyage.to], ["Shipment", voyage.reference]]
  layout.page(["{isolated(title)}\n", layout.fields(rows + details), cut_line, ""])
}

fn contents(run: Run, inside: [Run]) -> List<Row> {
  goods = run.goods + inside.flat_map(inner => inner.goods)
  net = goods.sum(each => each.pieces * each.item.net)
  [
    ["Order", Set.of(goods.map(each => isolated(each.item.order))).keys().join(", ")],
    ["Made in", Set.of(goods.map(each => each.item.origin)).keys().join(", ")],
    ["Net", "{kg(net / run.span.count)} kg"],
    ["Gross", "{kg(run.gross / run.span.count)} kg"],
  ] + size_rows(run.size)
}

fn size_rows(size: Dimensions?) -> List<Row> {
  if size is some(sides) { [["Size", "{layout.cm(sides)} cm"]] } else { [] }
}
