import ./currencies

// Customer 0 is in both containers, customer 1 in the first, and customer 2 in the second.
fn stakes() -> List<List<Stake>> {
  [
    [
      Stake { customer: 0, container: 0, gross: 100, litres: 3 },
      Stake { customer: 0, container: 1, gross: 300, litres: 1 },
    ],
    [Stake { customer: 1, container: 0, gross: 200, litres: 0 }],
    [Stake { customer: 2, container: 1, gross: 400, litres: 6 }],
  ]
}

fn shares(
  amount: MinorUnits,
  split: Split,
  container: Size? = none,
  customer: Size? = none,
) -> Text {
  charge = Charge { name: "Freight", amount, split, container, customer }
  "{charge.share(stakes()).map(share => share.by_stake)}"
}

expect shares(1000, :weight) == "[[100, 300], [200], [400]]"
expect shares(1000, :equal) == "[[84, 250], [333], [333]]"
expect shares(1000, :weight, container: 0) == "[[333, 0], [667], [0]]"
expect shares(1001, :equal, container: 1) == "[[0, 501], [0], [500]]"
expect shares(1000, :weight, customer: 0) == "[[250, 750], [0], [0]]"
expect shares(1000, :equal, container: 1, customer: 0) == "[[0, 1000], [0], [0]]"
expect shares(1, :weight) == "[[0, 1], [0], [0]]"
expect shares(0, :weight) == "[[0, 0], [0], [0]]"

expect shares(1000, :volume) == "[[300, 100], [0], [600]]"
expect shares(1000, :volume, container: 1) == "[[0, 143], [0], [857]]"
expect shares(1000, :volume, customer: 1) == "[[0, 0], [1000], [0]]"  // It has no litres.

// They're counted for 4 litres, 0.2 kg and 6 litres.
expect shares(1020, :weight_or_volume) == "[[300, 100], [20], [600]]"

test "kilograms and litres are compared once over all my containers, and weight wins a tie" {
  (gross, basis, by_stake) = each(
    (2999, Basis { unit: :litres, quantity: 4 }, [75, 25]),
    (3000, Basis { unit: :grams, quantity: 4000 }, [25, 75]),
    (3001, Basis { unit: :grams, quantity: 4001 }, [25, 75]),
  )
  own: List<Stake> = [
    Stake { customer: 0, container: 0, gross: 1000, litres: 3 },
    Stake { customer: 0, container: 1, gross, litres: 1 },
  ]
  charge = Charge {
    name: "Freight",
    amount: 100,
    split: :weight_or_volume,
    container: none,
    customer: none,
  }

  expect charge.share([own]) == [Share { basis, by_stake }]
}

test "what customers are counted for may add up to more than an Int holds" {
  heavy = Stake { customer: 0, container: 0, gross: Int.max_value() - 1, litres: 1 }
  bulky = Stake { customer: 1, container: 0, gross: 1, litres: 7_999_992_000_000 }
  charge = Charge {
    name: "Freight",
    amount: 100_000,
    split: :weight_or_volume,
    container: none,
    customer: none,
  }

  expect charge.share([[heavy], [bulky]]).map(share => share.by_stake.sum()) == [99_913, 87]
}
