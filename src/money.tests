import ./mistakes { Mistake }
import ./papers/sketches { Sketch }
import ./samples { example_with }
import ./verdicts { check_description, check_values }

fn counted(sum: Money, currency: Str) -> Int { minor_units(sum, currency, "item", "price") }

expect counted(1200.00, "JPY") == 1200 and counted(0, "JPY") == 0
expect counted(each(85.5, 0.01), "JPY") fails Mistake { place: "item.price", .. }
expect counted(85.5, "KWD") == 8550

// The example, with `sum` as its first price or charge, and with its currency given last.
fn with_sum(currency: Str, name: Str, sum: Str) -> Text {
  rest = example_with(if name == "price" { "2.40" } else { "1850.00" }, sum)
    .replace(`"currency": "USD",`, "")
  rest.trim_end().trim_suffix("}") + ", \"currency\": \"{currency}\" }"
}

test "a fraction that's finer than a cent is refused as a fraction, if there are no cents" {
  (name, place) = each(
    ("price", "line 20, customers[0].orders[0].items[0].price"),
    ("amount", "line 94, charges[0].amount"),
  )
  sum = each("85.555", "0.004", `"0.004"`, "1e-05", "1.2345E1", "1200.00000000000000000001")
  thousands = if sum == "1e-05" { "" } else { ", and thousands take no separator" }
  expect check_values(with_sum("JPY", name, sum))
    == "{place}: must be a whole number, since JPY has no cents{thousands}"
  expect check_values(with_sum("KWD", name, sum))
    == check_values(example_with(if name == "price" { "2.40" } else { "1850.00" }, sum))
}

test "a sum that has no fraction is read alike in any currency" {
  name = each("price", "amount")
  expect check_values(with_sum("JPY", name, each("1200", "1200.00", "1.2e3", "0"))) == "accepted"
  sum = each("-5", "1e30", "null", `"many"`, `"円"`, "[0.5]")
  expect check_values(with_sum("JPY", name, sum)) == check_values(with_sum("USD", name, sum))
}

test "what isn't a sum at all is refused for its own reason" {
  (sum, reason) = each(
    ("null", "is null"),
    ("1e30", "is out of range"),
    (`"1,850"`, "isn't valid"),
    (`"many"`, "must be a number"),
    (each("true", "[0.005]", `{ "a": 0.005 }`), "must be a number"),
  )
  expect check_values(with_sum("USD", "amount", sum)) == "line 94, charges[0].amount: {reason}"
}

type Digit = Int where 0 <= it <= 9
type Places = List<Digit> where it.size <= 6
type Form = bare | exponent | quoted | escaped

fn spell(whole: Int, places: Places, form: Form) -> Text {
  digits = places.map(digit => "{digit}").join("")
  sum = if places.is_empty() { "{whole}" } else { "{whole}.{digits}" }
  match form {
    :bare => sum
    :exponent => "{sum}e3"
    :quoted => json.encode(sum)
    :escaped => "\"{sum.bytes.map(byte => "\\u{Int(byte).hex(4)}").join("")}\""
  }
}

test "a sum is read just if it's written with at most two digits after the point" (
  whole: u16,
  places: Places,
) {
  (name, place) = each(
    ("price", "line 20, customers[0].orders[0].items[0].price"),
    ("amount", "line 94, charges[0].amount"),
  )
  currency = each("EUR", "KWD", "VND")
  rule = if currency == "VND" {
    "must be a whole number, since VND has no cents"
  } else {
    "must have at most 2 digits after the point"
  }

  too_long = "{place}: {rule}, and thousands take no separator"
  expect check_values(with_sum(currency, name, spell(whole, places, each(Form.all))))
    == if places.size <= 2 { "accepted" } else { too_long }
}

test "a fraction under a wrong or repeated name is refused for its name" {
  name = each("price", "amount")
  sum = "2, \"{each("price", "amount", "net_grams")}\": 0.005"
  expect check_values(with_sum("JPY", name, sum)) == check_values(with_sum("USD", name, sum))
}

type Hundredths = Int where 1 <= it <= 99

test "any price or charge with a fraction of a yen is refused at its place" (
  sketch: Sketch,
  spot: (u8, u8, u8),
  hundredths: Hundredths,
) {
  var described = Sketch { ..sketch, is_in_yen: true }.describe()
  fraction = Money.units(hundredths)
  var place = ""
  if each(true, false) and not described.charges.is_empty() {
    at = spot.0 % described.charges.size
    described.charges[at].amount += fraction
    place = "charges[{at}].amount"
  } else {
    a = spot.0 % described.customers.size
    b = spot.1 % described.customers[a].orders.size
    c = spot.2 % described.customers[a].orders[b].items.size
    described.customers[a].orders[b].items[c].price += fraction
    place = "customers[{a}].orders[{b}].items[{c}].price"
  }

  expect check_description(described) == "{place}: must be a whole number, since JPY has no cents"
}
