// Which currencies have cents, and how a sum is counted in each.
import ./description { Money }

// Money is counted in its currency's smallest unit, such as a cent or a whole yen, so that a share
// can't be a fraction of one.
pub type MinorUnits = Int where it >= 0

pub fn has_cents(currency: Str) -> Bool {
  match currency {
    "BIF" | "CLP" | "DJF" | "GNF" | "ISK" | "JPY" | "KMF" | "KRW" => false
    "PYG" | "RWF" | "UGX" | "VND" | "VUV" | "XAF" | "XOF" | "XPF" => false
    else => true
  }
}

// Returns none if the amount has a fraction, and the currency has no cents.
pub fn minor_units(amount: Money, currency: Str) -> Int? {
  claim (result is none) == (not has_cents(currency) and amount.units % 100 != 0)

  // Nothing is ever rounded away, or scaled twice.
  claim if result is some(units) { units >= 0 and is_worth(units, amount, currency) }

  if has_cents(currency) { return amount.units }
  if amount.units % 100 == 0 { amount.units / 100 } else { none }
}

// Why a fraction is refused.
pub fn must_be_whole(currency: Str) -> Text {
  "must be a whole number, since {currency} has no cents"
}

// So many of the currency's minor units come to exactly the amount that was described.
pub spec fn is_worth(units: Int, amount: Money, currency: Str) -> Bool {
  amount.units == if has_cents(currency) { units } else { 100 * units }
}
