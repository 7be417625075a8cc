import ./samples { example_shipment }

test "an order that spans two containers has a load in each" {
  alder = separate(example_shipment())[0]
  expect alder.loads.map(
    load => load.lots.map(lot => "{lot.amounts.pieces} {lot.item.sku}").join(", ")
  ) == ["960 MUG, 30 JUG, 100 TOWEL", "240 MUG, 144 BOWL"]
}

test "a customer is billed only for the charges that apply to it" {
  [alder, birch] = separate(example_shipment()) else panic("there are two customers")

  // They have 451,594 g and 32,326 g in the first container, and 167,220 g and 126,000 g in the
  // second.
  expect alder.charges.map(share => share.amount) == [172_642, 96_949, 4_751]
  expect birch.charges.map(share => share.amount) == [12_358, 73_051, 4_750, 4_000]
}

test "a customer's goods carry all of its charges" {
  consignment = separate(example_shipment())[each(0, 1)]
  expect lots.total(consignment.lots()).freight == consignment.charges.sum(share => share.amount)
}
