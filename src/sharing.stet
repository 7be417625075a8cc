import decimal

// Splits grams or money in proportion to the weights, of which at least one has to be positive. The
// units that are left over go to the largest remainders, and on a tie to the earlier share.
pub fn split(amount: Int, weights: [Int]) -> List<Int> {
  claim result.size == weights.size and result.sum() == amount

  // Each share is less than one unit away from its exact proportion.
  spec whole = weights.sum()
  claim every at, share in result { -whole < share * whole - amount * weights[at] < whole }
  claim every at, share in result {
    if weights[at] == 0 { share == 0 }
  }

  claim if amount >= 0 {
    every share in result { share >= 0 }
  }

  decimal.split_by_weights(amount, weights) else panic("all cargo weighs something")
}

expect split(100, [1, 1, 1]) == [34, 33, 33]
expect split(10, [1, 2, 4]) == [1, 3, 6]
expect split(0, [5, 7]) == [0, 0]
expect split(Int.max_value(), [Int.max_value() - 1, 1]) == [Int.max_value() - 1, 1]
