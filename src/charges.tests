test "kilograms and litres are compared once over all my containers, and weight wins a tie" {
  (gross, basis, by_stake) = each(
    (2999, Basis { unit: :litres, quantity: 4 }, [75, 25]),
    (3000, Basis { unit: :grams, quantity: 4000 }, [25, 75]),
    (3001, Basis { unit: :grams, quantity: 4001 }, [25, 75]),
  )
  own: List<Stake> = [
    Stake { customer: 0, container: 0, gross: 1000, litres: 3 },
    Stake { customer: 0, container: 1, gross, litres: 1 },
  ]
  charge = Charge {
    name: "Freight",
    amount: 100,
    split: :weight_or_volume,
    container: none,
    customer: none,
  }

  expect charge.share([own]) == [Share { basis, by_stake }]
}

test "what customers are counted for may add up to more than an Int holds" {
  heavy = Stake { customer: 0, container: 0, gross: Int.max_value() - 1, litres: 1 }
  bulky = Stake { customer: 1, container: 0, gross: 1, litres: 7_999_992_000_000 }
  charge = Charge {
    name: "Freight",
    amount: 100_000,
    split: :weight_or_volume,
    container: none,
    customer: none,
  }

  expect charge.share([[heavy], [bulky]]).map(share => share.by_stake.sum()) == [99_913, 87]
}
