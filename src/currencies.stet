// Which currencies have cents, and how a sum is counted in each.

// Money is counted in its currency's smallest unit, such as a cent or a whole yen, so that a share
// can't be a fraction of one.
pub type MinorUnits = Int where it >= 0

pub fn has_cents(currency: Str) -> Bool {
  match currency {
    "BIF" | "CLP" | "DJF" | "GNF" | "ISK" | "JPY" | "KMF" | "KRW" => false
    "PYG" | "RWF" | "UGX" | "VND" | "VUV" | "XAF" | "XOF" | "XPF" => false
    else => true
  }
}
