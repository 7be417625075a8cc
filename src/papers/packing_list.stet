// A packing list shows how a customer's goods are nested in each container, and no prices.
import ../consignment { Consignment, Load }
import ../direction { isolated }
import ../lots
import ../packing { Goods }
import ../runs { Run }
import ../shipment { Voyage }
import ./layout { Row, kg, m3 }

pub fn render(voyage: Voyage, consignment: Consignment) -> Text {
  heading = layout.customer_heading("PACKING LIST", voyage, consignment.customer)
  totals =
    layout.cargo_totals(runs.counts(consignment.runs()), lots.total(consignment.lots()), voyage)
  sections = consignment.loads.map(load => container_section(load, voyage.has_sizes))
  layout.page([heading] + sections + [layout.figures(totals)])
}

// Each weight and volume is in one row of its column, so that every column with a total adds up to
// it.
fn container_section(load: Load, has_sizes: Bool) -> Text {
  var rows = List<Row>()
  for run in load.runs {
    rows.push(if has_sizes { package_row(run) + size_cells(run) } else { package_row(run) })
    for goods in run.goods { rows.push(goods_row(run, goods)) }
  }

  counts = runs.counts(load.runs)
  amounts = lots.total(load.lots)
  var header: Row = [
    "Numbers", "Contents", "Pieces", "Net kg", "Packaging kg", "Gross kg", "Gross kg each",
  ]
  var total: Row = [
    "Total",
    counts.outer_packages.with_noun("outer package", "outer packages"),
    amounts.pieces.with_commas(),
    kg(amounts.net),
    kg(amounts.tare),
    kg(amounts.gross()),
  ]
  if has_sizes {
    header.append(["Size cm", "Volume m3"])
    total.append(["", "", m3(counts.litres)])
  }

  seal = if load.seal is some(number) { ", seal {isolated(number)}" } else { "" }
  "Container {load.container}{seal}\n\n" + layout.columns(header, text_columns: 2, rows, total)
}

fn package_row(run: Run) -> Row {
  span = run.span
  in_each_holder = span.count / (run.holder?.count else 1)
  name = span.kind.name()
  holding = if in_each_holder == 1 { "holding" } else { "each holding" }
  [
    span.numbers(),
    "{indent(run.depth)}{in_each_holder.with_noun(name, "{name}s")}, {holding}",
    "",
    "",
    kg(run.tare),
    if run.holder is none { kg(run.gross) } else { "" },
    // A shared pallet's real weight includes other customers' goods.
    if span.kind is :pallet_share(_) { "" } else { kg(run.gross / span.count) },
  ]
}

fn size_cells(run: Run) -> Row {
  [run.size.map(layout.cm) else "", if run.holder is none { m3(run.litres) } else { "" }]
}

fn goods_row(run: Run, goods: Goods) -> Row {
  Goods { item, pieces } = goods
  in_each = (pieces / run.span.count).with_commas()
  what = "{isolated(item.sku)} {isolated(item.description)}, order {isolated(item.order)}"
  ["", "{indent(run.depth + 1)}{in_each} x {what}", pieces.with_commas(), kg(pieces * item.net)]
}

fn indent(depth: Int) -> Text { "  ".repeat(depth) }
