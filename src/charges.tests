// Customer 0 is in both containers, customer 1 in the first, and customer 2 in the second.
fn stakes() -> List<List<Stake>> {
  [
    [
      Stake { customer: 0, container: 0, gross: 100 },
      Stake { customer: 0, container: 1, gross: 300 },
    ],
    [Stake { customer: 1, container: 0, gross: 200 }],
    [Stake { customer: 2, container: 1, gross: 400 }],
  ]
}

fn shares(cents: Cents, basis: Basis, container: Size? = none, customer: Size? = none) -> Text {
  "{Charge { name: "Freight", cents, basis, container, customer }.share(stakes())}"
}

expect shares(1000, :weight) == "[[100, 300], [200], [400]]"
expect shares(1000, :equal) == "[[84, 250], [333], [333]]"
expect shares(1000, :weight, container: 0) == "[[333, 0], [667], [0]]"
expect shares(1001, :equal, container: 1) == "[[0, 501], [0], [500]]"
expect shares(1000, :weight, customer: 0) == "[[250, 750], [0], [0]]"
expect shares(1000, :equal, container: 1, customer: 0) == "[[0, 1000], [0], [0]]"
expect shares(1, :weight) == "[[0, 1], [0], [0]]"
expect shares(0, :weight) == "[[0, 0], [0], [0]]"
