// A container's manifest combines every customer in it, so it's for the forwarder alone.
import ../consignment { Consignment, Load, carried, occupied }
import ../description { Customer }
import ../lots { Amounts, sum_of }
import ../packing { Measure }
import ../runs { Counts, Span, space }
import ../shipment { Voyage }
import ../stowage { Container }
import ./customs
import ./layout { Row, kg }

// One customer's section of a manifest. `parts` says for each order which of its containers this
// is, as in "1 of 2".
pub data Entry { customer: Frozen<Customer>, load: Load, parts: Map<Text, Text> }

// Returns the entries of each container, by its number.
pub fn gather(consignments: [Consignment]) -> Map<Text, List<Entry>> {
  // The manifests together come to just what the customers' papers do.
  claim every measure: Measure {
    result.entry_list()
        .sum(manifest => manifest.value.sum(entry => sum_of(entry.load.lots, measure)))
      == consignments.sum(each => carried(each.loads, measure))
  }

  claim result.entry_list().sum(manifest => manifest.value.sum(entry => space(entry.load.runs)))
    == consignments.sum(each => occupied(each.loads))

  claim every number, entries in result {
    every entry in entries { entry.load.container == number }
  }

  // Each entry is one of a customer's own loads, under that customer's name.
  claim every _, entries in result {
    every entry in entries {
      any own in consignments { entry.customer == own.customer and own.loads.has(entry.load) }
    }
  }

  var entries = List<Entry>()
  for each in consignments {
    containers = containers_by_order(each)
    entries.append(each.loads.map(load => Entry {
      customer: each.customer,
      load,
      parts: parts(load, containers),
    }))
  }

  manifests = entries.group_by(entry => entry.load.container)
  prove every measure: Measure {
    manifests.entry_list()
        .sum(manifest => manifest.value.sum(entry => sum_of(entry.load.lots, measure)))
      == entries.sum(entry => sum_of(entry.load.lots, measure))
  } by {
    sum_by_groups(
      entries,
      entry => entry.load.container,
      manifests,
      entry => sum_of(entry.load.lots, measure),
    )
  }

  prove manifests.entry_list().sum(manifest => manifest.value.sum(entry => space(entry.load.runs)))
      == entries.sum(entry => space(entry.load.runs)) by {
    sum_by_groups(
      entries,
      entry => entry.load.container,
      manifests,
      entry => space(entry.load.runs),
    )
  }

  manifests
}

fn orders_in(load: Load) -> List<Text> { Set.of(load.lots.map(lot => lot.item.order)).keys() }

fn containers_by_order(consignment: Consignment) -> Map<Text, List<Text>> {
  var containers = Map<Text, List<Text>>()
  for load in consignment.loads {
    for order in orders_in(load) { containers.get_or_insert(order, []).push(load.container) }
  }

  containers
}

fn parts(load: Load, containers: Map<Text, List<Text>>) -> Map<Text, Text> {
  Map.of(orders_in(load), order => {
    at = containers[order].find(load.container) else panic("the order is in this container")
    (order, "{at + 1} of {containers[order].size}")
  })
}

pub fn counts(entries: [Entry]) -> Counts {
  claim result.litres == entries.sum(entry => space(entry.load.runs))

  runs.counts(entries.flat_map(entry => entry.load.runs))
}

pub fn amounts(entries: [Entry]) -> Amounts {
  lots.total(entries.flat_map(entry => entry.load.lots))
}

pub fn render(voyage: Voyage, container: Container, entries: [Entry]) -> Text {
  var details: List<Row> = [["Container", container.number]]
  if container.seal is some(seal) { details.push(["Seal", seal]) }

  var sections: List<Text> = [
    layout.heading("CONTAINER MANIFEST", voyage, details),
    layout.overview(
      "Customer",
      entries.map(entry => overview_line(entry.customer.id, [entry], voyage)),
      overview_line("Total", entries, voyage),
      voyage,
    ),
    totals([container], entries, voyage),
  ]
  if not container.shared_pallets.is_empty() { sections.push(shared_pallets(entries)) }
  for entry in entries { sections.append(customer_sections(entry, voyage.currency)) }
  layout.page(sections)
}

pub fn overview_line(name: Str, entries: [Entry], voyage: Voyage) -> Row {
  [name] + layout.overview_cells(counts(entries), amounts(entries), voyage)
}

// Adds to the customers' totals the things that are no one customer's.
pub fn totals(containers: [Container], entries: [Entry], voyage: Voyage) -> Text {
  cargo = amounts(entries)
  shared = containers.sum(container => container.shared_pallet_count())
  tare = containers.sum(container => container.tare)
  own: List<Row> = [
    ["Shared pallets", shared.with_commas()],
    ["Container tare", kg(tare), "kg"],
    ["Cargo and container", kg(cargo.gross() + tare), "kg"],
  ]
  layout.figures(
    layout.cargo_totals(counts(entries), cargo, voyage)
      + layout.money_totals(cargo, voyage.currency)
      + own
  )
}

// Says whose cartons are on each shared pallet, and who carries how much of its weight.
fn shared_pallets(entries: [Entry]) -> Text {
  var rows = List<(Int, Row)>()
  for entry in entries {
    for at, run in entry.load.runs {
      if run.span.kind is not :pallet_share(_) { continue }

      // Nothing else is numbered between them, so they make one range.
      cartons = runs.inside(entry.load.runs, at).filter(inner => inner.span.kind is :carton)
      numbers = Span { ..cartons[0].span, count: cartons.sum(each => each.span.count) }.numbers()
      rows.push((run.span.first, [run.span.numbers(), entry.customer.id, numbers, kg(run.tare)]))
    }
  }

  layout.columns(
    ["Shared pallet", "Customer", "Cartons", "Share of pallet kg"],
    text_columns: 3,
    rows.sorted_by(row => row.0).map(row => row.1),
  )
}

fn customer_sections(entry: Entry, currency: Str) -> List<Text> {
  load = entry.load
  packages = load.runs.filter(run => run.is_outermost()).map(run => run.span.numbers())
  orders = lots.group(load.lots, lot => lot.item.order)
  [
    "CUSTOMER {entry.customer.id}\n",
    layout.customer_fields(entry.customer),
    layout.fields([["Outer package numbers", packages.join(", ")]]),
    layout.columns(
      ["Order", "Part"] + layout.amount_headers(currency),
      text_columns: 2,
      orders.map(
        line => [line.key, entry.parts[line.key]] + layout.amount_cells(line.amounts, currency)
      ),
    ),
    customs.columns(load.lots, currency),
  ]
}
