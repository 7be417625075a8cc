import ./samples { example_shipment }

test "goods carry the whole weight of the packages around them" {
  [mugs] = unpack(example_shipment().containers[0].packages[..1]) else panic("there's one item")
  expect mugs.amounts == Amounts {
    pieces: 960,
    net: 336_000,
    tare: 2 * 22_000 + 40 * 450,
    value: 230_400,
    freight: 0,
  }
}

test "a mixed carton's weight, and then its pallet's, are shared by weight" {
  lots = unpack(example_shipment().containers[0].packages[1..2])
  expect lots.map(lot => (lot.item.sku, lot.amounts.net, lot.amounts.tare))
    == [("JUG", 27_000, 1_901 + 11_860), ("TOWEL", 8_500, 599 + 3_734)]
  expect total(lots).gross() == 38_000 + 15_594
}

test "lots of one item are combined, in the order of the description" {
  packages = example_shipment().containers.flat_map(container => container.packages)
  expect by_item(unpack(packages)).map(lot => (lot.item.sku, lot.amounts.pieces))
    == [("MUG", 1200), ("BOWL", 144), ("JUG", 30), ("TOWEL", 100), ("BELL", 300), ("FRAME", 40)]
}
