import json
import ./samples { example, example_with }
import ./verdicts { check_values }

// The example, with `sum` as its first price or charge, and with its currency given last.
fn with_sum(currency: Str, name: Str, sum: Str) -> Text {
  rest = example_with(if name == "price" { "2.40" } else { "1850.00" }, sum)
    .replace(`"currency": "USD",`, "")
  rest.trim_end().trim_suffix("}") + ", \"currency\": \"{currency}\" }"
}

fn with_size(size: Str) -> Text { example_with(": 22000,", ": 22000, \"size_cm\": {size},") }

test "the example is read exactly" {
  described = read(example())
  expect described.customers[0].orders[0].items[1].price.units == 315
  expect described.containers[0].packages.map(package => package.count) == [2, 1]
}

test "a bad number is refused with its line and path" {
  item = "line 20, customers[0].orders[0].items[0]"
  expect check_values(example_with("2.40", "-2.40")) == "{item}.price: can't be negative"
  expect check_values(example_with("2.40", "2.405"))
    == "{item}.price: must have at most 2 digits after the point, and thousands take no separator"
  expect check_values(example_with(": 350", ": 0")) == "{item}.net_grams: must be at least 1"
  expect check_values(example_with(": 22000,", ": -1,"))
    == "line 57, containers[0].packages[0].tare_grams: can't be negative"
}

test "a fraction that's finer than a cent is refused as a fraction, if there are no cents" {
  (name, place) = each(
    ("price", "line 20, customers[0].orders[0].items[0].price"),
    ("amount", "line 94, charges[0].amount"),
  )
  sum = each("85.555", "0.004", `"0.004"`, "1e-05", "1.2345E1", "1200.00000000000000000001")
  thousands = if sum == "1e-05" { "" } else { ", and thousands take no separator" }
  expect check_values(with_sum("JPY", name, sum))
    == "{place}: must be a whole number, since JPY has no cents{thousands}"
  expect check_values(with_sum("KWD", name, sum))
    == check_values(example_with(if name == "price" { "2.40" } else { "1850.00" }, sum))
}

test "a sum that has no fraction is read alike in any currency" {
  name = each("price", "amount")
  expect check_values(with_sum("JPY", name, each("1200", "1200.00", "1.2e3", "0"))) == "accepted"
  sum = each("-5", "1e30", "null", `"many"`, `"円"`, "[0.5]")
  expect check_values(with_sum("JPY", name, sum)) == check_values(with_sum("USD", name, sum))
}

test "what isn't a sum at all is refused for its own reason" {
  (sum, reason) = each(
    ("null", "is null"),
    ("1e30", "is out of range"),
    (`"1,850"`, "isn't valid"),
    (`"many"`, "must be a number"),
    (each("true", "[0.005]", `{ "a": 0.005 }`), "must be a number"),
  )
  expect check_values(with_sum("USD", "amount", sum)) == "line 94, charges[0].amount: {reason}"
}

type Digit = Int where 0 <= it <= 9
type Places = List<Digit> where it.size <= 6
type Form = bare | exponent | quoted | escaped

fn spell(whole: Int, places: Places, form: Form) -> Text {
  digits = places.map(digit => "{digit}").join("")
  sum = if places.is_empty() { "{whole}" } else { "{whole}.{digits}" }
  match form {
    :bare => sum
    :exponent => "{sum}e3"
    :quoted => json.encode(sum)
    :escaped => "\"{sum.bytes.map(byte => "\\u{Int(byte).hex(4)}").join("")}\""
  }
}

test "a sum is read just if it's written with at most two digits after the point" (
  whole: u16,
  places: Places,
) {
  (name, place) = each(
    ("price", "line 20, customers[0].orders[0].items[0].price"),
    ("amount", "line 94, charges[0].amount"),
  )
  currency = each("EUR", "KWD", "VND")
  rule = if currency == "VND" {
    "must be a whole number, since VND has no cents"
  } else {
    "must have at most 2 digits after the point"
  }

  too_long = "{place}: {rule}, and thousands take no separator"
  expect check_values(with_sum(currency, name, spell(whole, places, each(Form.all))))
    == if places.size <= 2 { "accepted" } else { too_long }
}

test "a fraction under a wrong or repeated name is refused for its name" {
  name = each("price", "amount")
  sum = "2, \"{each("price", "amount", "net_grams")}\": 0.005"
  expect check_values(with_sum("JPY", name, sum)) == check_values(with_sum("USD", name, sum))
}

test "whatever is mistyped, a file gets the same answer with a byte-order mark as without" {
  source = example().replace("USD", each("USD", "JPY")).replace("\n", each("\n", ""))
  slip = each("", "05", ",", `"`, `\t"`)
  for at, byte in source.bytes {
    if byte is not ',' | ':' { continue }
    for mistyped in [source[..at] + slip + source[at..], source[..at - 1] + slip + source[at..]] {
      verdict = check_values(mistyped)
      expect check_values("\u{feff}{mistyped}") == verdict
      if verdict == "accepted" { expect read("\u{feff}{mistyped}") == read(mistyped) }
    }
  }
}

test "a misspelled name isn't skipped" {
  expect check_values(example_with(`"count": 2`, `"cuont": 2`))
    == "line 57, containers[0].packages[0].cuont: cuont isn't allowed here. Did you mean count?"
}

test "an origin has one spelling" {
  expect check_values(example_with(`"CN"`, each(`"cn"`, `"China"`, `""`)))
    .ends_with("must be a code such as CN")
}

test "an id can't name another folder" {
  expect check_values(example_with(`"alder"`, each(`"../birch"`, `"."`, `"Birch"`, `""`)))
    == "line 11, customers[0].id: must be lower-case letters, digits or -"
  expect check_values(example_with("HLFU1000013", "../A"))
    .ends_with("must be capital letters, digits or -")
}

test "a label can't forge a line or hide a difference" {
  number = each("000A", "0009", "2028", "202E", "001B")
  expect check_values(example_with("Stoneware mug", "a\\u{number}b"))
    .contains("can't hold the character U+{number},")
  expect check_values(example_with("Stoneware mug", each(" a", `a\u00a0`, "")))
    .ends_with("with no space at either end")
  expect check_values(example_with("Stoneware mug", "陶器 mug, größe 2")) == "accepted"
}

// A character as it's written in JSON, and its number if a label can't hold it.
table Piece     | written: Str | refused_as: Str? {
  letter        | "a"          | none
  space         | " "          | none
  no_break      | `\u00a0`     | none
  zero_width    | `\u200b`     | none
  left_to_right | `\u200e`     | none
  right_to_left | "\u{200f}"   | none
  arabic_mark   | `\u061c`     | none
  tab           | `\t`         | "U+0009"
  line_break    | `\n`         | "U+000A"
  next_line     | `\u0085`     | "U+0085"
  paragraph     | "\u{2029}"   | "U+2029"
  override      | `\u202e`     | "U+202E"
  isolate       | "\u{2066}"   | "U+2066"
  bad_byte      | "\u{10fe80}" | "U+10FE80"
}

type Pieces = List<Piece> where it.size <= 4

test "a label is refused just for a reason that's true of it" (pieces: Pieces) {
  (text, place) = each(
    ("Stoneware mug", "line 20, customers[0].orders[0].items[0].description"),
    ("Kade 4", "line 15, customers[0].buyer.address[0]"),
    ("448710", "line 53, containers[0].seal"),
  )
  has_bare_ends = [pieces.first(), pieces.last()].all(end => end is not none | :space | :no_break)
  expect check_values(example_with(text, pieces.map(piece => piece.written).join("")))
    == match pieces.filter_map(piece => piece.refused_as).first() {
      some(number) => "{place}: can't hold the character {number}, so type it again without that"
      none if has_bare_ends => "accepted"
      none => "{place}: must be one line of text, with no space at either end"
    }
}

fn expect_only_codes_are_ascii(c: Char) {
  text: Text = each("{c}6912", "69{c}12", "6912{c}")
  quoted = json.encode(text)
  as_label = check_values(example_with(`"Stoneware mug"`, quoted))
  is_unsafe = c.is_unsafe_to_print() and c is not '\u{200e}' | '\u{200f}' | '\u{61c}'
  expect (as_label == "accepted")
    == not (is_unsafe or (c.is_space() and not text.starts_with("69{c}")))

  expect check_values(example_with(`"6912.00"`, quoted))
    == if as_label != "accepted" or 32 <= Int(c) <= 126 {
      as_label.replace(".description:", ".code:")
    } else {
      "line 20, customers[0].orders[0].items[0].code: must be printable ASCII (space to ~), "
        + "so type it again if it was pasted"
    }
}

test "a code is a label that holds only printable ASCII" (c: Char) {
  expect_only_codes_are_ascii(c)
}

test "a code can hold all of space to ~, but nothing near them, invisible or like a digit" {
  number = each(each(0..256), 0x200b, 0x200e, 0x200f, 0x61c, 0xfeff, 0xff16)
  expect_only_codes_are_ascii(Char.of(u32(number)) else panic("that's a character"))
}

test "a size is three whole numbers from 1 to 2,000" {
  place = "line 57, containers[0].packages[0].size_cm"
  expect check_values(with_size("[1, 2000, 30]")) == "accepted"
  expect check_values(with_size(each("[60, 0, 30]", "[60, -40, 30]", "[60, 2001, 30]")))
    == "{place}[1]: must be from 1 to 2,000"
  expect check_values(with_size(each("[60, 40.5, 30]", `[60, "40", 30]`, "[60, null, 30]")))
    .starts_with("{place}[1]: ")
  expect check_values(with_size(each("[]", "[60, 40]", "60", `"60x40x30"`)))
    .starts_with("{place}: ")
  expect check_values(with_size("[60, 40, 30, 20]")) == "{place}[3]: has the wrong number of items"
}

test "a container's limits are whole and positive" {
  name = each("capacity_litres", "max_gross_grams")
  place = "line 54, containers[0].{name}"
  expect check_values(example_with("2200000", "2200000, \"{name}\": {each(0, -1)}"))
    == "{place}: must be at least 1"
  expect check_values(example_with("2200000", "2200000, \"{name}\": 1.5")).starts_with("{place}: ")
}
