import ./currencies { MinorUnits }
import ./description { Split }

// Customer 0 is in both containers, customer 1 in the first, and customer 2 in the second.
fn cargo() -> List<List<Stake>> {
  [
    [
      Stake { customer: 0, container: 0, gross: 100, litres: 3 },
      Stake { customer: 0, container: 1, gross: 300, litres: 1 },
    ],
    [Stake { customer: 1, container: 0, gross: 200, litres: 0 }],
    [Stake { customer: 2, container: 1, gross: 400, litres: 6 }],
  ]
}

// What falls on each stake of each customer.
fn shares(
  amount: MinorUnits,
  split: Split,
  container: Size? = none,
  customer: Size? = none,
) -> Text {
  charge = Charge { name: "Freight", amount, split, container, customer }
  stakes = cargo()
  payers = of(charge, stakes, by_container(stakes, containers: 2))
  var owed = stakes.map(own => List.filled(own.size, 0))
  for at, each in share(charge, payers, stakes) {
    for offset, part in each.by_stake { owed[payers[at].customer][payers[at].from + offset] = part }
  }

  "{owed}"
}

expect shares(1000, :weight) == "[[100, 300], [200], [400]]"
expect shares(1000, :equal) == "[[84, 250], [333], [333]]"
expect shares(1000, :weight, container: 0) == "[[333, 0], [667], [0]]"
expect shares(1001, :equal, container: 1) == "[[0, 501], [0], [500]]"
expect shares(1000, :weight, customer: 0) == "[[250, 750], [0], [0]]"
expect shares(1000, :equal, container: 1, customer: 0) == "[[0, 1000], [0], [0]]"
expect shares(1, :weight) == "[[0, 1], [0], [0]]"
expect shares(0, :weight) == "[[0, 0], [0], [0]]"

expect shares(1000, :volume) == "[[300, 100], [0], [600]]"
expect shares(1000, :volume, container: 1) == "[[0, 143], [0], [857]]"
expect shares(1000, :volume, customer: 1) == "[[0, 0], [1000], [0]]"  // It has no litres.

// They're counted for 4 litres, 0.2 kg and 6 litres.
expect shares(1020, :weight_or_volume) == "[[300, 100], [20], [600]]"
