import ./samples { example, example_with }
import ./verdicts { check_description, check_file }

test "nothing may be empty" {
  var described = description.read(example())
  place = each("containers", "containers[1]", "customers[1].orders", "customers[0].orders[1].items")
  match place {
    "containers" => described.containers.clear()
    "containers[1]" => described.containers[1].packages.clear()
    "customers[1].orders" => described.customers[1].orders.clear()
    else => described.customers[0].orders[1].items.clear()
  }

  expect check_description(described).starts_with("{place}: ")
}

test "totals that would overflow are refused" {
  (from, to) = each(
    (`"count": 4`, `"count": 9000000000000000000`),
    (`"quantity": 24`, `"quantity": 9000000000000000`),
    ("2.40", "90000000000000000"),
    ("1850.00", "92233720368547758.07"),
    ("2200000", "9223372036854775807"),
  )
  expect check_file(example_with(from, to)).ends_with("the shipment is too large to add up")
}

// Changes to the example, in the order in which their mistakes are reported.
const slips: [(Str, Str, Str)] = [
  ("95.01", "95.001", "line 96, charges[2].amount"),
  ("HLFU2000026", "HLFU1000013", "containers[1]"),
  ("BIRCH GENT", "Alder Kitchen BV", "customers[1]"),
  ("PO-1002", "PO-1001", "customers[0].orders[1]"),
  (`"TOWEL", "quantity"`, `"RUG", "quantity"`, "containers[0].packages[1].packages[0].goods[1]"),
  ("2200000", `2200000, "max_gross_grams": 1`, "containers[0]"),
  (`"count": 8,`, `"count": 1000000,`, "containers[1].packages[1]"),
  (`"BOWL", "quantity"`, `"MUG", "quantity"`, "customers[0].orders[0].items[1]"),
  ("equal", "volume", "charges[2].split"),
  (`"birch" }`, `"cedar" }`, "charges[3]"),
]

test "values are checked first, and then names, orders, containers, unpacked items and charges" {
  first = each(0..slips.size)
  var source = example()
  for (from, to, _) in slips[first..] { source = source.replace(from, to) }
  expect check_file(source).starts_with("{slips[first].2}: ")
}
