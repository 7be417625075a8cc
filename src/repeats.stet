// Refuses names, shipping marks and invoices that couldn't be told apart.
import unicode
import ./description { Customer }
import ./direction { without_direction_marks }
import ./mistakes { refuse }

pub fn refuse_repeats(names: [Text], place: Str) {
  if first_repeat(names) is some((_, at)) { refuse("{place}[{at}]", "{names[at]} is listed twice") }
}

pub fn refuse_same_shipping_marks(customers: [Customer]) {
  keys = customers.map(customer => shipping_mark_key(customer.shipping_mark()))
  (earlier, later) = first_repeat(keys) else return
  refuse(
    "customers[{later}]",
    "{customers[earlier].id} and {customers[later].id} both have the mark "
      + "{without_direction_marks(customers[later].shipping_mark())}, ignoring spaces and case, "
      + "so give one of them a different mark",
  )
}

// Shipping marks that differ only in spaces, direction marks or the case of A to Z are too easily
// taken for each other.
fn shipping_mark_key(mark: Str) -> Text {
  unicode.words(without_direction_marks(mark)).join("").lower_ascii()
}

pub fn refuse_same_invoices(customers: [Customer]) {
  keys = customers.map(
    customer => (
      without_direction_marks(customer.seller.name),
      without_direction_marks(customer.invoice),
    )
  )
  (earlier, later) = first_repeat(keys) else return
  (seller, invoice) = keys[later]
  refuse(
    "customers[{later}]",
    "{customers[earlier].id} and {customers[later].id} both have invoice {invoice} from {seller}, "
      + "so give one of them a different number",
  )
}

// Finds the first key that's a repeat. Returns the position of its original, and then its own.
fn first_repeat<K: Key + Copy>(keys: [K]) -> (Size, Size)? {
  claim match result {
    some((earlier, later)) => earlier < later < keys.size and keys[earlier] == keys[later]
    none => every later in 0..keys.size {
      every earlier in 0..later { keys[earlier] != keys[later] }
    }
  }

  var seen = Map<K, Size>()
  for at, key in keys {
    if seen.get(key) is some(earlier) { return (earlier, at) }
    seen[key] = at
  }

  none
}
