// Keeps the shipment's totals small enough to add up, so that no sum of a part of them can
// overflow.
import ./mistakes { refuse }

// Returns `count * each`, and adds that to one of the shipment's totals.
pub fn tally(edit total: Int, count: Int, each: Int, place: Str) -> Int {
  too_large = "the shipment is too large to add up"
  amount = count.checked_mul(each) else refuse(place, too_large)
  total = total.checked_add(amount) else refuse(place, too_large)
  amount
}
