// Prices and charges as they're written, and each reason why one is refused.
//
// A fraction of a currency that has no cents is caught at one of two times, in the same words:
// - `parse` refuses what no currency allows, such as 0.004, as the file is read. `why_refused` then
//   words that for the currency, and the message has a line.
// - `minor_units` refuses what another currency would allow, such as 85.5, once the whole file has
//   been read and its currency is known. That message has no line.
import decimal
import json { RawJson }
import ./currencies { has_cents }
import ./mistakes { refuse }

// A sum as it's described, which has two decimal places whatever its currency.
pub type Money = Decimal(2) where it >= 0

// The JSON decoder's reason for any sum that `parse` refuses, which `why_refused` improves on.
pub const refused_reason = "isn't money"

// The decoder would go by a number's value, and take 25.000 for 25. So it's asked for the JSON as
// it's written.
pub Money is StandIn {
  rejection = refused_reason

  fn stand_in(self) -> RawJson { json.encode_raw(JsonNumber.units(@units)) }
  fn from_stand_in(take written: RawJson) -> Money? {
    parse(written) catch _ { return none }
  }
}

// A number that's left to the decoder, with no look at its spelling.
type JsonNumber = Decimal(2) where it >= 0, "can't be negative"

type Flaw = long_fraction | bad_number(reason: Text)

fn parse(written: RawJson) -> Money {
  if has_long_fraction(spelling(written)) { fail Flaw.long_fraction }
  number = written.decode<JsonNumber>() catch e { fail Flaw.bad_number("{e.reason}") }
  Money.units(number.units)
}

// To ask for two decimal places would be wrong advice in a currency that has no cents, so there any
// fraction is told to be whole. `currency` is none if the file doesn't give one that can be read.
pub fn why_refused(written: RawJson, currency: Text?) -> Text {
  whole_rule = if currency is some(code) and not has_cents(code) {
    some(must_be_whole(code))
  } else {
    none
  }

  _ = parse(written) catch flaw {
    return match (flaw, whole_rule) {
      (:long_fraction, _) => {
        rule = whole_rule else "must have at most 2 digits after the point"
        "{rule}, and thousands take no separator"
      }
      (:bad_number(_), some(rule)) if has_fraction(spelling(written)) => rule
      (:bad_number(reason), _) => reason
    }
  }

  panic("it was refused once")
}

// Counts the sum that's called `name` at `place`.
pub fn minor_units(sum: Money, currency: Str, place: Str, name: Str) -> Int {
  claim fails == (not has_cents(currency) and sum.units % 100 != 0)

  // Nothing is ever rounded away, or scaled twice.
  claim if succeeds { result >= 0 and is_worth(result, sum, currency) }

  if has_cents(currency) { return sum.units }
  if sum.units % 100 != 0 { refuse("{place}.{name}", must_be_whole(currency)) }
  sum.units / 100
}

// So many of the currency's minor units come to exactly the sum that was described.
pub spec fn is_worth(units: Int, sum: Money, currency: Str) -> Bool {
  sum.units == if has_cents(currency) { units } else { 100 * units }
}

fn must_be_whole(currency: Str) -> Text { "must be a whole number, since {currency} has no cents" }

const digits = ascii_set_where(c => c is '0'..='9')
const number_letters = ascii_set("0123456789.eE+-")

// A string without its quotes and escapes, or a number as it's written. Other values have none.
fn spelling(written: RawJson) -> Text {
  text = written.text()
  json.unquote(text) else text[..text.skip(0, number_letters)]
}

fn has_long_fraction(spelled: Str) -> Bool {
  spelled.cut('.').1 is some(fraction) and fraction.skip(0, digits) > 2
}

// Goes by the value, so 1e-5 has one and 1.5e3 doesn't.
fn has_fraction(spelled: Str) -> Bool {
  value = decimal.Unbounded.read(spelled[..spelled.skip(0, number_letters)]) else return false
  (_, places) = value.size()
  places > 0
}
