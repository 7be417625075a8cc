import ./samples { example, pillows_and_bolts, two_shared_pallets }
import ./verdicts { check_description }

const needs_size = "this package needs a size_cm, since another in the shipment has one"

test "one size, however deep, calls for the others" {
  var described = description.read(example())
  described.containers[0].packages[1].packages[1].packages[0].size_cm = [10, 10, 10]
  expect check_description(described) == "containers[0].packages[0]: {needs_size}"
}

test "a size in one container calls for sizes in the others" {
  var described = description.read(example())
  for edit package in described.containers[1].packages { package.size_cm = [100, 100, 100] }
  expect check_description(described) == "containers[0].packages[0]: {needs_size}"
}

test "every package that's directly in a container needs a size" {
  var described = each(pillows_and_bolts(), two_shared_pallets())
  at = each(0, 1)
  described.containers[0].packages[at].size_cm = none
  expect check_description(described) == "containers[0].packages[{at}]: {needs_size}"
}

test "cartons on a customer's own pallet don't need sizes" {
  var described = pillows_and_bolts()
  described.containers[0].packages[1].packages[0].size_cm = none
  described.containers[0].packages[1].size_cm = [1, 1, 1]
  expect check_description(described) == "accepted"
}

// Both the pallet and its cartons would round up to 619 litres.
test "a package is compared with all that's directly in it, before rounding" {
  var described = two_shared_pallets()
  described.containers[0].packages[0].size_cm = [810, 763, 1]
  expect check_description(described)
    == "containers[0].packages[0]: this package is 618,030 cm3, but those in it take 618,210 cm3, "
      + "so give its size as loaded"
}

// Puts Birch's bolts in inner cartons, inside its cartons of 30x25x20.
fn with_inner_cartons(count: description.Positive, size_cm: Dimensions) -> Description {
  var described = pillows_and_bolts()
  described.containers[0].max_gross_grams = none  // They hold more bolts.
  edit carton = described.containers[0].packages[1].packages[0]
  goods = description.Goods { ..carton.goods[0], quantity: 1 }
  carton.packages = [Package { kind: :carton, count, tare_grams: 0, size_cm, goods: [goods] }]
  described
}

test "a package may be exactly full, but no fuller" {
  expect check_description(with_inner_cartons(15_000, [1, 1, 1])) == "accepted"
  expect check_description(with_inner_cartons(15_001, [1, 1, 1]))
    .starts_with("containers[0].packages[1].packages[0]: this package is 15,000 cm3")
}

test "inner cartons whose volume is too large for an Int are refused like any others" {
  expect check_description(with_inner_cartons(1_000_000_000_000, [2000, 2000, 2000]))
    .contains("but those in it take 8,000,000,000,000,000,000,000 cm3")
}

test "a package isn't compared with what's inside a carton that has no size" {
  var described = with_inner_cartons(1, [2000, 2000, 2000])
  described.containers[0].packages[1].packages[0].size_cm = none
  expect check_description(described) == "accepted"
}
