import ./samples { example, example_with }
import ./verdicts { check_description, check_file }

test "nothing may be empty" {
  var described = description.read(example())
  place = each("containers", "containers[1]", "customers[1].orders", "customers[0].orders[1].items")
  match place {
    "containers" => described.containers.clear()
    "containers[1]" => described.containers[1].packages.clear()
    "customers[1].orders" => described.customers[1].orders.clear()
    else => described.customers[0].orders[1].items.clear()
  }

  expect check_description(described).starts_with("{place}: ")
}

test "totals that would overflow are refused" {
  (from, to) = each(
    (`"count": 4`, `"count": 9000000000000000000`),
    (`"quantity": 24`, `"quantity": 9000000000000000`),
    ("2.40", "90000000000000000"),
    ("1850.00", "92233720368547758.07"),
    ("2200000", "9223372036854775807"),
  )
  expect check_file(example_with(from, to)).ends_with("the shipment is too large to add up")
}
