// Compares every single row of figures with the model's, to the gram and the cent.
import ../description
import ../mistakes { Mistake }
import ../samples { example, example_with }
import ./layout { Row }
import ./ledger { Ledger, Part, litres_with }
import ./printed { kg, m3, money, rows_under, section_of, stated }
import ./sketches { Sketch }

fn figures(parts: [Part], currency: Str) -> Row {
  [
    parts.sum(part => part.pieces).with_commas(),
    kg(parts.sum(part => part.net())),
    kg(parts.sum(part => part.gross())),
    money(parts.sum(part => part.value()), currency),
    money(parts.sum(part => part.freight), currency),
  ]
}

// With sizes, the volume follows the gross weight.
fn overview_figures(ledger: Ledger, parts: [Part]) -> Row {
  var row = figures(parts, ledger.currency)
  if not ledger.spaces.is_empty() { row.insert(3, m3(litres_with(ledger.spaces, parts))) }
  row
}

// The paper's totals give the volume once, just after the gross weight, or else never mention it.
fn expect_volume(paper: Str, ledger: Ledger, parts: [Part]) {
  if ledger.spaces.is_empty() {
    expect not paper.contains("Volume")
    return
  }

  lines = paper.lines()
  at = lines.find_where(line => line.starts_with("Gross weight  ")) else panic("that's a total")
  expect printed.cells(lines[at + 1]) == ["Volume", m3(litres_with(ledger.spaces, parts)), "m3"]
  expect printed.values(paper, "Volume").size == 1
}

// A line names each kind of goods on it, in the order of the description.
fn customs_rows(customer: description.Customer, parts: [Part], currency: Str) -> List<Row> {
  var rows = List<Row>()
  lines = parts.group_by(part => (part.item.code, part.item.origin))
  for key in lines.keys().sorted() {
    names = Set.of(by_item(customer, lines[key]).map(own => own[0].item.description)).keys()
    rows.push([key.0, key.1, names[0]] + figures(lines[key], currency))
    for name in names[1..] { rows.push([name]) }
  }

  rows
}

fn by_item(customer: description.Customer, parts: [Part]) -> List<List<Part>> {
  customer.orders
    .flat_map(order => order.items.map(item => {
      parts.filter(part => part.order == order.number and part.item.sku == item.sku)
    }))
    .filter(own => not own.is_empty())
}

fn invoice_row(parts: [Part], currency: Str) -> Row {
  Part { order, item, price, .. } = parts[0]
  [
    order,
    item.sku,
    item.description,
    item.code,
    item.origin,
    parts.sum(part => part.pieces).with_commas(),
    money(price, currency),
    money(parts.sum(part => part.value()), currency),
  ]
}

fn charge_rows(ledger: Ledger, customer: Str) -> List<Row> {
  own = ledger.payments.filter(each => each.customer == customer)
  own.group_by(each => (each.charge.name, each.charge.container)).values().map(payments => {
    charge = payments[0].charge
    owed = payments.sum(each => each.amount)
    basis: Text = match payments[0].basis {
      _ if ledger.spaces.is_empty() => ""
      :grams(grams) => "{kg(grams)} kg"
      :litres(litres) => "{m3(litres)} m3"
      :equal => "equal"
    }

    row: Row = [charge.name, charge.container else "", money(owed, ledger.currency), basis]
    row.filter(cell => cell != "")
  })
}

fn expect_own_rows(described: description.Description) {
  ledger = Ledger(described)
  currency = described.currency
  papers = printed.print(described)
  for customer in described.customers {
    own = papers.customers[customer.id]
    parts = ledger.parts.filter(part => part.customer == customer.id)
    expect rows_under(own.invoice, "Order", "SKU")
      == by_item(customer, parts).map(each => invoice_row(each, currency))
    expect rows_under(own.invoice, "Charge", "Container") == charge_rows(ledger, customer.id)
    expect rows_under(own.customs, "Code", "Origin") == customs_rows(customer, parts, currency)

    orders = parts.sorted_by(part => part.order).group_by(part => (part.order, part.container))
    expect rows_under(own.invoice, "Order", "Container")
      == orders.map((key, order) => [key.0, key.1] + figures(order, currency))

    for paper in own.pages() {
      expect stated(paper, "Packaging") == parts.sum(part => part.tare)
      expect stated(paper, "Gross weight") == parts.sum(part => part.gross())
      expect_volume(paper, ledger, parts)
    }
  }
}

fn expect_forwarder_rows(described: description.Description) {
  ledger = Ledger(described)
  currency = described.currency
  papers = printed.print(described)
  for container, paper in papers.manifests {
    stowed = ledger.parts.filter(part => part.container == container)
    expect overview(paper, "Customer") == stowed
      .group_by(part => part.customer)
      .map((id, parts) => [id] + overview_figures(ledger, parts))
    expect_volume(paper, ledger, stowed)

    for customer in described.customers {
      everywhere = ledger.parts.filter(part => part.customer == customer.id)
      parts = everywhere.filter(part => part.container == container)
      section = section_of(paper, customer.id) else ""
      expect rows_under(section, "Code", "Origin") == customs_rows(customer, parts, currency)

      orders = parts.sorted_by(part => part.order).group_by(part => part.order)
      expect rows_under(section, "Order", "Part") == orders.map((order, own) => {
        spanned = everywhere.filter(part => part.order == order).group_by(part => part.container)
        at = spanned.keys().find(container) else panic("the order is in this container")
        [order, "{at + 1} of {spanned.size}"] + figures(own, currency)
      })
    }
  }

  accounts = ledger.parts.group_by(part => part.customer)
  expect overview(papers.summary, "Customer")
    == described.customers.map(each => ["{each.id}"] + overview_figures(ledger, accounts[each.id]))
  expect overview(papers.summary, "Container") == ledger.parts
    .group_by(part => part.container)
    .map((name, parts) => [name] + overview_figures(ledger, parts))
  expect_volume(papers.summary, ledger, ledger.parts)
}

// Leaves out the package counts.
fn overview(paper: Str, kind: Str) -> List<Row> {
  rows_under(paper, kind, "Outer packages").map(row => row[..1] + row[4..])
}

test "each row of a customer's invoice and customs lines has its own figures" (sketch: Sketch) {
  expect_own_rows(sketch.describe())
}

test "each row of the manifests and the summary has its own figures" (sketch: Sketch) {
  expect_forwarder_rows(sketch.describe())
}

test "the rows are the model's for each split of any cargo" (sketch: Sketch, units: u16) {
  var described = Sketch { ..sketch, has_sizes: true }.describe()
  described.charges.clear()
  for split in description.Split.all {
    amount = sketch.money(units)
    whole = description.Charge { name: split.name, amount, split, container: none, customer: none }
    described.charges.push(whole)
    for each in described.containers {
      described.charges.push(description.Charge { ..whole, container: each.number })
    }

    for each in described.customers {
      described.charges.push(description.Charge {
        ..whole,
        name: "{split.name} of {each.id}",
        customer: each.id,
      })
    }
  }

  expect_own_rows(described)
}

test "a share of a pallet that's under a litre pays by weight only for its own charges" {
  var described = samples.two_shared_pallets()
  described.containers[0].packages[0].packages[1].size_cm = [1, 1, 1]
  described.charges[1] = description.Charge {
    ..described.charges[1],
    split: :volume,
    customer: "birch",
  }

  bill = printed.print(described).customers["birch"].invoice
  expect rows_under(bill, "Charge", "Container").map(row => row.join(" | "))
    == ["Ocean freight | 0.00 | 0.000 m3", "Haulage | 100.00 | 303.609 kg"]
  expect_own_rows(described)
}

test "the example's rows are the model's" {
  described = description.read(example())
  expect_own_rows(described)
  expect_forwarder_rows(described)
}

test "one SKU in two orders keeps each order's price, code and origin" {
  source = example()
    .replace(`"alder", "sku": "MUG"`, `"alder", "order": "PO-1001", "sku": "MUG"`)
    .replace(`"alder", "sku": "JUG"`, `"alder", "order": "PO-1002", "sku": "MUG"`)
    .replace("JUG", "MUG")
    .replace("Stoneware jug", "Stoneware mug")
  described = description.read(source)
  rows = rows_under(printed.print(described).customers["alder"].invoice, "Order", "SKU")
  expect rows.filter(row => row[1] == "MUG").map(row => row.join(" | ")) == [
    "PO-1001 | MUG | Stoneware mug | 6912.00 | CN | 1,200 | 2.40 | 2,880.00",
    "PO-1002 | MUG | Stoneware mug | 6912.00 | VN | 30 | 6.80 | 204.00",
  ]
  expect_own_rows(described)
}

// The model's own arithmetic would overflow here, so the shares were worked out separately.
test "the heaviest and dearest shipment that's accepted is shared out exactly" {
  source =
    example_with(": 25000,", ": 9223372036849573667,").replace("1850.00", "92233720368533223.46")
  papers = printed.print(description.read(source))
  expect stated(papers.summary, "Cargo and container") == Int.max_value()
  expect stated(papers.summary, "Goods and freight") == Int.max_value()

  shares = rows_under(papers.manifests["HLFU1000013"], "Shared pallet", "Customer")
  expect shares.map(row => row[3]) == [kg(5_753_252_419_571_303_338), kg(3_470_119_617_278_270_329)]
  expect papers.customers.map((_, own) => copy rows_under(own.invoice, "Charge", "Container")[0][2])
    == [money(5_753_252_419_573_791_387, "USD"), money(3_470_119_617_279_530_959, "USD")]

  (from, to) = each(("2200000", "2200001"), ("95.01", "95.02"))
  expect printed.print(description.read(source.replace(from, to))) fails Mistake {
    reason: "the shipment is too large to add up",
    ..,
  }
}

test "the dearest shipment in yen that's accepted is shared out exactly" {
  var described = samples.mugs_and_bells(
    "JPY",
    "Kobe",
    mug_price: 45_655_691_582_431_140,
    bell_price: 1,
    bell_cartons: 10,
    freight: 92_233_720_368_547_407,
  )
  papers = printed.print(described)
  expect printed.values(papers.summary, "Goods and freight") == ["9,223,372,036,854,775,807"]
  expect papers.customers.map((_, own) => copy rows_under(own.invoice, "Charge", "Container")[0][1])
    == ["69,175,290,276,410,555", "23,058,430,092,136,852"]

  described.charges[0].amount += 1
  expect printed.print(described) fails Mistake {
    reason: "the shipment is too large to add up",
    ..,
  }
}
