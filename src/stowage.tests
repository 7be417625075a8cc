import ./papers/ledger { Ledger }
import ./papers/sketches { Sketch }
import ./samples { example_shipment, example_with }
import ./verdicts { check_description, check_file }

test "a shared pallet's weight is split by the gross weight of each customer's cartons" {
  container = example_shipment().containers[0]
  expect container.shared_pallets.map(pallets => (pallets.first_number, pallets.count)) == [(1, 1)]

  // Alder's cartons weigh 38,000 g, and Birch's 22,920 g.
  shares = container.packages.filter(package => package.kind == :pallet_share(1))
  expect shares.map(share => (share.customer, share.tare)) == [(0, 15_594), (1, 9_406)]
  expect shares.map(share => share.packages.map(carton => carton.count)) == [[5], [3]]
}

test "a capacity needs sizes" {
  expect check_file(example_with("2250000", `2250000, "capacity_litres": 33000`))
    == "containers[1].capacity_litres: a capacity needs sizes, but no package has a size_cm"
}

// How far a limit is above what the container holds.
type Room = Int where -1 <= it <= 1

test "just the first container that's over a limit of its own is refused" (
  sketch: Sketch,
  rooms: [(Room?, Room?); 3],
) {
  var described = sketch.describe(), reasons = List<Text>()
  ledger = Ledger(described)
  for at, edit container in described.containers {
    number = copy container.number
    litres = ledger.spaces.filter(each => each.container == number).sum(each => each.litres)
    if rooms[at].0 is some(room) and sketch.has_sizes and litres + room > 0 {
      container.capacity_litres = litres + room
      if room < 0 {
        reasons.push("containers[{at}]: {number} holds {litres.with_commas()} litres")
      }
    }

    cargo = ledger.parts.filter(part => part.container == number).sum(part => part.gross())
    grams = container.tare_grams + cargo
    if rooms[at].1 is some(room) {
      container.max_gross_grams = grams + room
      if room < 0 {
        reasons.push("containers[{at}]: {number} weighs {grams.with_commas()} grams")
      }
    }
  }

  expect check_description(described).starts_with(reasons.first() else "accepted")
}
