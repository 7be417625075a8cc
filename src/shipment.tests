import ./papers/ledger { Ledger }
import ./papers/parcels { parcels }
import ./papers/sketches { Sketch, goods_in }
import ./samples { example, example_with }
import ./verdicts { check_description, check_file }
import ./money

const first_carton = "containers[0].packages[0].packages[0]"
const mugs = `{ "customer": "alder", "sku": "MUG", "quantity": 24 }`

test "counts multiply through the nesting" {
  pallets = Shipment(description.read(example())).containers[0].packages[0]
  cartons = pallets.packages[0]
  expect (pallets.count, cartons.count, cartons.goods[0].pieces) == (2, 40, 960)
  expect pallets.gross() == 2 * (22_000 + 20 * (450 + 24 * 350))
}

test "goods have to name exactly one of their customer's items" {
  place = "{first_carton}.goods[0]"
  expect check_file(example_with(mugs, mugs.replace("alder", "birch")))
    == "{place}: no customer birch has an item MUG"
  expect check_file(example_with(mugs, mugs.replace(`"sku"`, `"order": "PO-1002", "sku"`)))
    == "{place}: alder has no order PO-1002 with an item MUG"
  expect check_file(example_with(`"JUG"`, `"MUG"`))
    == "{place}: alder has MUG in several orders, so name the order"
}

test "two orders may have the same SKU, at different prices" {
  source = example()
    .replace(`"alder", "sku": "MUG"`, `"alder", "order": "PO-1001", "sku": "MUG"`)
    .replace(`"alder", "sku": "JUG"`, `"alder", "order": "PO-1002", "sku": "MUG"`)
    .replace("JUG", "MUG")
  packages = Shipment(description.read(source)).containers[0].packages
  expect packages[..2].map(pallet => pallet.packages[0].goods[0].item.price) == [240, 680]
}

test "an item that's never packed is refused" {
  expect check_file(example_with(`"BOWL", "quantity"`, `"MUG", "quantity"`))
    == "customers[0].orders[0].items[1]: this item isn't in any package"
}

test "of three items that are never packed, the first is reported" {
  var described = description.read(example())
  edit items = described.customers[0].orders[1].items
  for sku in ["LID", "SPOON", "TRAY"] { items.push(description.Item { ..items[0], sku }) }
  expect check_description(described)
    == "customers[0].orders[1].items[2]: this item isn't in any package"
}

test "whichever items are never packed, the first of them is reported" (
  sketch: Sketch,
  spots: List<(u8, u8, u8)>,
) {
  var described = sketch.describe()
  for at, (a, b, c) in spots {
    edit orders = described.customers[a % described.customers.size].orders
    edit items = orders[b % orders.size].items
    items.insert(c % (items.size + 1), description.Item { ..items[0], sku: "spare {at}" })
  }

  var reasons = List<Text>()
  for a, customer in described.customers {
    for b, order in customer.orders {
      for c, item in order.items {
        if not item.sku.starts_with("spare") { continue }
        reasons.push("customers[{a}].orders[{b}].items[{c}]: this item isn't in any package")
      }
    }
  }

  expect check_description(described) == (reasons.first() else "accepted")
}

type Hundredths = Int where 1 <= it <= 99

test "any price or charge with a fraction of a yen is refused at its place" (
  sketch: Sketch,
  spot: (u8, u8, u8),
  hundredths: Hundredths,
) {
  var described = Sketch { ..sketch, is_in_yen: true }.describe()
  fraction = money.Money.units(hundredths)
  var place = ""
  if each(true, false) and not described.charges.is_empty() {
    at = spot.0 % described.charges.size
    described.charges[at].amount += fraction
    place = "charges[{at}].amount"
  } else {
    a = spot.0 % described.customers.size
    b = spot.1 % described.customers[a].orders.size
    c = spot.2 % described.customers[a].orders[b].items.size
    described.customers[a].orders[b].items[c].price += fraction
    place = "customers[{a}].orders[{b}].items[{c}].price"
  }

  expect check_description(described) == "{place}: must be a whole number, since JPY has no cents"
}

test "packages that make no sense are refused" {
  expect check_file(example_with(mugs, "")) == "{first_carton}: this package is empty"
  expect check_file(example_with(`"carton"`, `"pallet"`))
    == "{first_carton}: a pallet can't be inside another package"
}

test "customers can't share a carton, or a pallet with loose goods" {
  reason = "customers may only share a pallet, with all of its goods in their own cartons"
  expect check_file(
    example_with(mugs, mugs + `, { "customer": "birch", "sku": "BELL", "quantity": 1 }`)
  ) == "{first_carton}: {reason}"
  expect check_file(example_with(": 25000,", `: 25000, "goods": [` + mugs + "],"))
    == "containers[0].packages[1]: {reason}"
}

test "a shared pallet's weight is split by the gross weight of each customer's cartons" {
  container = Shipment(description.read(example())).containers[0]
  expect container.shared_pallets.map(pallets => (pallets.first_number, pallets.count)) == [(1, 1)]

  // Alder's cartons weigh 38,000 g, and Birch's 22,920 g.
  shares = container.packages.filter(package => package.kind == :pallet_share(1))
  expect shares.map(share => (share.customer, share.tare)) == [(0, 15_594), (1, 9_406)]
  expect shares.map(share => share.packages.map(carton => carton.count)) == [[5], [3]]
}

test "nothing may be empty" {
  var described = description.read(example())
  place = each("containers", "containers[1]", "customers[1].orders", "customers[0].orders[1].items")
  match place {
    "containers" => described.containers.clear()
    "containers[1]" => described.containers[1].packages.clear()
    "customers[1].orders" => described.customers[1].orders.clear()
    else => described.customers[0].orders[1].items.clear()
  }

  expect check_description(described).starts_with("{place}: ")
}

test "totals that would overflow are refused" {
  (from, to) = each(
    (`"count": 4`, `"count": 9000000000000000000`),
    (`"quantity": 24`, `"quantity": 9000000000000000`),
    ("2.40", "90000000000000000"),
    ("1850.00", "92233720368547758.07"),
    ("2200000", "9223372036854775807"),
  )
  expect check_file(example_with(from, to)).ends_with("the shipment is too large to add up")
}

const over_the_limit =
  "this takes the shipment over its limit of 1,000,000 pallets and cartons, so check the counts"

test "however it's packed, a shipment can have a million marks and no more" (sketch: Sketch) {
  var described = sketch.describe()
  total = each(1_000_000, 1_000_001)
  filler = description.Package {
    kind: :carton,
    count: total - parcels(described).size,
    tare_grams: 0,
    size_cm: if sketch.has_sizes { [2000, 2000, 2000] } else { none },
    goods: [goods_in(described.containers[0].packages[0])[0]],
  }

  // If it's first, it's one of the drawn packages that reaches the limit.
  described.containers[each(0, described.containers.size - 1)].packages.insert(0, filler)
  expect check_description(described)
    .ends_with(if total == 1_000_000 { "accepted" } else { over_the_limit })
}

test "a mistyped count is refused at its place, even if it's too large to multiply" {
  (count, place) = each(
    (`"count": 2,`, "containers[0].packages[0]"),
    (`"count": 20,`, first_carton),
    (`"count": 3,`, "containers[0].packages[1].packages[1]"),
    (`"count": 8,`, "containers[1].packages[1]"),
  )
  mistyped = each(1_000_000_000, Int.max_value())
  expect check_file(example_with(count, "\"count\": {mistyped},")) == "{place}: {over_the_limit}"
}

test "inner cartons and pieces don't count toward the limit" {
  expect check_file(example_with(`"count": 4,`, `"count": 1000000000,`)) == "accepted"
  expect check_file(example_with(`"quantity": 24`, `"quantity": 1000000000`)) == "accepted"
}

test "a capacity needs sizes" {
  expect check_file(example_with("2250000", `2250000, "capacity_litres": 33000`))
    == "containers[1].capacity_litres: a capacity needs sizes, but no package has a size_cm"
}

// How far a limit is above what the container holds.
type Room = Int where -1 <= it <= 1

test "just the first container that's over a limit of its own is refused" (
  sketch: Sketch,
  rooms: [(Room?, Room?); 3],
) {
  var described = sketch.describe(), reasons = List<Text>()
  ledger = Ledger(described)
  for at, edit container in described.containers {
    number = copy container.number
    litres = ledger.spaces.filter(each => each.container == number).sum(each => each.litres)
    if rooms[at].0 is some(room) and sketch.has_sizes and litres + room > 0 {
      container.capacity_litres = litres + room
      if room < 0 {
        reasons.push("containers[{at}]: {number} holds {litres.with_commas()} litres")
      }
    }

    cargo = ledger.parts.filter(part => part.container == number).sum(part => part.gross())
    grams = container.tare_grams + cargo
    if rooms[at].1 is some(room) {
      container.max_gross_grams = grams + room
      if room < 0 {
        reasons.push("containers[{at}]: {number} weighs {grams.with_commas()} grams")
      }
    }
  }

  expect check_description(described).starts_with(reasons.first() else "accepted")
}
