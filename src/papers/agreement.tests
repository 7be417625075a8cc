// Reads the figures back from the printed papers, and compares them with a count by hand.
import ../consignment
import ../description { Description, Package }
import ../shipment { Shipment }
import ./printed { cells, number, stated, values }
import ./sketches { Sketch, goods_in, units_of }

// The model opens every single package, and notes what it finds. A shared pallet is nobody's.
data Found { container: Text, customer: Text, figure: Text, amount: Int }

fn count_by_hand(described: Description) -> List<Found> {
  var found = List<Found>()
  for container in described.containers {
    for package in container.packages {
      open(described, container.number, package, "Container", edit found)
    }
  }

  found
}

fn open(
  described: Description,
  container: Str,
  package: Package,
  holder: Str,
  edit found: List<Found>,
) {
  owners = Set.of(goods_in(package).map(goods => goods.customer)).keys()
  customer: Text = if owners.size == 1 { owners[0] } else { "" }
  kind = if owners.size > 1 {
    "Shared pallets"
  } else if package.kind is :pallet {
    "Pallets"
  } else if holder.ends_with("artons") {
    "Inner cartons"
  } else {
    "Cartons"
  }

  for _ in 0..package.count {
    var figures: List<(Text, Int)> = [
      (kind, 1),
      ("Packaging", package.tare_grams),
      ("Gross weight", package.tare_grams),
    ]
    if owners.size == 1 and holder is "Container" | "Shared pallets" {
      figures.push(("Outer packages", 1))
    }

    for goods in package.goods {
      items = described.customers
        .filter(each => each.id == customer)[0].orders
        .filter(order => goods.order is none or goods.order == order.number)
        .flat_map(order => order.items)
      item = items.filter(each => each.sku == goods.sku)[0]
      for _ in 0..goods.quantity {
        figures.append([
          ("Pieces", 1),
          ("Net weight", item.net_grams),
          ("Gross weight", item.net_grams),
        ])
        price = units_of(item.price, described.currency)
        figures.append([("Goods value", price), ("{item.code} {item.origin}", 1)])
      }
    }

    for (figure, amount) in figures { found.push(Found { container, customer, figure, amount }) }
    for inner in package.packages { open(described, container, inner, kind, edit found) }
  }
}

fn counted(found: [Found], figure: Str) -> Int {
  found.filter(each => each.figure == figure).sum(each => each.amount)
}

// Checks that each figure in a table's Total row is the sum of the column above it.
fn expect_tables_add_up(paper: Str) {
  for section in paper.split_text("\n\n") {
    lines = section.lines()
    if not lines[lines.size - 1].starts_with("Total ") { continue }

    var start = 0
    for rule in cells(lines[1]) {
      column = lines.map(line => "{line.pad_end(200)[start..start + rule.size].trim()}")
      start += rule.size + 2
      total = column[column.size - 1]
      if total is "" | "Total" or total.contains("package") { continue }
      expect column[2..column.size - 2].filter(cell => cell != "").sum(cell => number(cell))
        == number(total)
    }
  }
}

const exact: List<Text> = [
  "Outer packages", "Pallets", "Cartons", "Inner cartons", "Pieces", "Net weight",
]

const shared_out: List<Text> = ["Packaging", "Gross weight"]

test "a customer's papers match a count by hand, and each other" (sketch: Sketch) {
  described = sketch.describe()
  papers = printed.print(described)
  everything = count_by_hand(described)
  for customer in described.customers {
    own = papers.customers[customer.id]
    found = everything.filter(each => each.customer == customer.id)
    (bill, declared) = (own.invoice, own.customs)
    for paper in own.pages() {
      expect_tables_add_up(paper)
      for figure in exact { expect stated(paper, figure) == counted(found, figure) }
      for figure in shared_out { expect stated(paper, figure) == stated(bill, figure) }
    }

    expect stated(bill, "Packaging") >= counted(found, "Packaging")
    expect stated(declared, "Freight") == stated(bill, "Freight")
    for paper in [bill, declared] {
      expect stated(paper, "Goods value") == counted(found, "Goods value")
    }

    kinds = Set.of(found.map(each => each.figure).filter(figure => figure.starts_with("6"))).keys()
    lines = declared.lines().filter(line => line.starts_with("6")).map(line => cells(line))
    expect lines.map(row => ("{row[0]} {row[1]}", number(row[3])))
      == kinds.sorted().map(kind => (kind, counted(found, kind)))
  }
}

test "the manifests match a count by hand, and add up to the invoices" (sketch: Sketch) {
  described = sketch.describe()
  papers = printed.print(described)
  everything = count_by_hand(described)
  manifests = papers.manifests.values()
  invoices = papers.customers.values().map(own => own.invoice)
  whole = papers.summary
  expect_tables_add_up(whole)

  for container in described.containers {
    paper = papers.manifests[container.number]
    found = everything.filter(each => each.container == container.number)
    expect_tables_add_up(paper)
    for figure in exact + shared_out + ["Goods value", "Shared pallets"] {
      expect stated(paper, figure) == counted(found, figure)
    }

    expect stated(paper, "Cargo and container")
      == counted(found, "Gross weight") + container.tare_grams
  }

  volume: List<Text> = if sketch.has_sizes { ["Volume"] } else { [] }
  for figure in exact + shared_out + volume + ["Goods value", "Freight", "Goods and freight"] {
    expect manifests.sum(paper => stated(paper, figure)) == stated(whole, figure)
    expect invoices.sum(paper => stated(paper, figure)) == stated(whole, figure)
  }

  expect stated(whole, "Freight")
    == described.charges.sum(charge => units_of(charge.amount, described.currency))

  // A customer's rows on the manifests add up to its own invoice.
  for id, own in papers.customers {
    rows = manifests.flat_map(
      paper => paper.lines().filter(line => line.starts_with("{id}  ")).map(line => cells(line))
    )
    cargo: List<Text> = [
      "Outer packages", "Pallets", "Cartons", "Pieces", "Net weight", "Gross weight",
    ]
    figures = cargo + volume + ["Goods value", "Freight"]
    for column, figure in figures {
      expect rows.sum(row => number(row[column + 1])) == stated(own.invoice, figure)
    }
  }
}

test "every package has its own mark, and the marks weigh what the cargo does" (sketch: Sketch) {
  described = sketch.describe()
  papers = printed.print(described)
  everything = count_by_hand(described)
  var all_marks = papers.shared_marks
  expect all_marks.map(mark => values(mark, "Shared pallet")[0])
    == series("S", counted(everything, "Shared pallets"))

  for customer in described.customers {
    own = papers.customers[customer.id]
    found = everything.filter(each => each.customer == customer.id)
    numbers = own.marks.map(mark => values(mark, "Package")[0])
    expect numbers.filter(each => each.starts_with("P")) == series("P", counted(found, "Pallets"))
    expect numbers.filter(each => not each.starts_with("P"))
      == series("C", counted(found, "Cartons"))

    outer = own.marks.filter(mark => not mark.contains("On pallet  P"))
    expect outer.sum(mark => stated(mark, "Net")) == counted(found, "Net weight")
    expect outer.sum(mark => stated(mark, "Gross")) == counted(found, "Gross weight")
    all_marks.append(own.marks)
  }

  for container in described.containers {
    found = everything.filter(each => each.container == container.number)
    on_floor =
      all_marks.filter(mark => mark.contains(container.number) and not mark.contains("On pallet"))
    expect on_floor.sum(mark => stated(mark, "Gross")) == counted(found, "Gross weight")
  }
}

fn series(letter: Str, count: Int) -> List<Text> {
  List.filled_by(count, at => "{letter}{at + 1} of {count}")
}

test "each customer's share of each charge is within a cent of its exact part" (sketch: Sketch) {
  described = sketch.describe()
  consignments = consignment.separate(Shipment(described))

  for charge in described.charges {
    cargo = consignments.map(own => {
      charged = own.loads.filter(
        load => (charge.container is none or charge.container == load.container)
          and (charge.customer is none or charge.customer == own.customer.id)
      )
      grams = charged.sum(load => load.lots.sum(lot => lot.amounts.net + lot.amounts.tare))
      (grams, charged.sum(load => load.runs.sum(run => run.litres)))
    })

    weights = cargo.map(((grams, litres)) => match charge.split {
      :weight => grams
      :equal => grams.sign()
      :volume => if cargo.any(each => each.1 > 0) { litres } else { grams }
      :weight_or_volume => max(grams, 1000 * litres)
    })

    amount = units_of(charge.amount, described.currency)
    for at, own in consignments {
      shares = own.charges.filter(share => share.name == charge.name)
      expect shares.size == cargo[at].0.sign()
      expect (shares.sum(share => share.amount) * weights.sum() - amount * weights[at]).abs()
        < weights.sum()
    }
  }
}
