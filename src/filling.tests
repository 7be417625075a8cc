import ./papers/parcels { parcels }
import ./papers/sketches { Sketch, goods_in }
import ./samples { example, example_shipment, example_with }
import ./shipment { Shipment }
import ./verdicts { check_description, check_file }

const first_carton = "containers[0].packages[0].packages[0]"
const mugs = `{ "customer": "alder", "sku": "MUG", "quantity": 24 }`

const over_the_limit =
  "this takes the shipment over its limit of 1,000,000 pallets and cartons, so check the counts"

test "counts multiply through the nesting" {
  pallets = example_shipment().containers[0].packages[0]
  cartons = pallets.packages[0]
  expect (pallets.count, cartons.count, cartons.goods[0].pieces) == (2, 40, 960)
  expect pallets.gross() == 2 * (22_000 + 20 * (450 + 24 * 350))
}

test "goods have to name exactly one of their customer's items" {
  place = "{first_carton}.goods[0]"
  expect check_file(example_with(mugs, mugs.replace("alder", "birch")))
    == "{place}: no customer birch has an item MUG"
  expect check_file(example_with(mugs, mugs.replace(`"sku"`, `"order": "PO-1002", "sku"`)))
    == "{place}: alder has no order PO-1002 with an item MUG"
  expect check_file(example_with(`"JUG"`, `"MUG"`))
    == "{place}: alder has MUG in several orders, so name the order"
}

test "two orders may have the same SKU, at different prices" {
  source = example()
    .replace(`"alder", "sku": "MUG"`, `"alder", "order": "PO-1001", "sku": "MUG"`)
    .replace(`"alder", "sku": "JUG"`, `"alder", "order": "PO-1002", "sku": "MUG"`)
    .replace("JUG", "MUG")
  packages = Shipment(description.read(source)).containers[0].packages
  expect packages[..2].map(pallet => pallet.packages[0].goods[0].item.price) == [240, 680]
}

test "packages that make no sense are refused" {
  expect check_file(example_with(mugs, "")) == "{first_carton}: this package is empty"
  expect check_file(example_with(`"carton"`, `"pallet"`))
    == "{first_carton}: a pallet can't be inside another package"
}

test "customers can't share a carton, or a pallet with loose goods" {
  reason = "customers may only share a pallet, with all of its goods in their own cartons"
  expect check_file(
    example_with(mugs, mugs + `, { "customer": "birch", "sku": "BELL", "quantity": 1 }`)
  ) == "{first_carton}: {reason}"
  expect check_file(example_with(": 25000,", `: 25000, "goods": [` + mugs + "],"))
    == "containers[0].packages[1]: {reason}"
}

test "an item that's never packed is refused" {
  expect check_file(example_with(`"BOWL", "quantity"`, `"MUG", "quantity"`))
    == "customers[0].orders[0].items[1]: this item isn't in any package"
}

test "of three items that are never packed, the first is reported" {
  var described = description.read(example())
  edit items = described.customers[0].orders[1].items
  for sku in ["LID", "SPOON", "TRAY"] { items.push(description.Item { ..items[0], sku }) }
  expect check_description(described)
    == "customers[0].orders[1].items[2]: this item isn't in any package"
}

test "whichever items are never packed, the first of them is reported" (
  sketch: Sketch,
  spots: List<(u8, u8, u8)>,
) {
  var described = sketch.describe()
  for at, (a, b, c) in spots {
    edit orders = described.customers[a % described.customers.size].orders
    edit items = orders[b % orders.size].items
    items.insert(c % (items.size + 1), description.Item { ..items[0], sku: "spare {at}" })
  }

  var reasons = List<Text>()
  for a, customer in described.customers {
    for b, order in customer.orders {
      for c, item in order.items {
        if not item.sku.starts_with("spare") { continue }
        reasons.push("customers[{a}].orders[{b}].items[{c}]: this item isn't in any package")
      }
    }
  }

  expect check_description(described) == (reasons.first() else "accepted")
}

test "however it's packed, a shipment can have a million marks and no more" (sketch: Sketch) {
  var described = sketch.describe()
  total = each(1_000_000, 1_000_001)
  filler = description.Package {
    kind: :carton,
    count: total - parcels(described).size,
    tare_grams: 0,
    size_cm: if sketch.has_sizes { [2000, 2000, 2000] } else { none },
    goods: [goods_in(described.containers[0].packages[0])[0]],
  }

  // If it's first, it's one of the drawn packages that reaches the limit.
  described.containers[each(0, described.containers.size - 1)].packages.insert(0, filler)
  expect check_description(described)
    .ends_with(if total == 1_000_000 { "accepted" } else { over_the_limit })
}

test "a mistyped count is refused at its place, even if it's too large to multiply" {
  (count, place) = each(
    (`"count": 2,`, "containers[0].packages[0]"),
    (`"count": 20,`, first_carton),
    (`"count": 3,`, "containers[0].packages[1].packages[1]"),
    (`"count": 8,`, "containers[1].packages[1]"),
  )
  mistyped = each(1_000_000_000, Int.max_value())
  expect check_file(example_with(count, "\"count\": {mistyped},")) == "{place}: {over_the_limit}"
}

test "inner cartons and pieces don't count toward the limit" {
  expect check_file(example_with(`"count": 4,`, `"count": 1000000000,`)) == "accepted"
  expect check_file(example_with(`"quantity": 24`, `"quantity": 1000000000`)) == "accepted"
}
