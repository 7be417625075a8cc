import json
import ./samples { example, example_with }
import ./verdicts { check_values }

fn with_size(size: Str) -> Text { example_with(": 22000,", ": 22000, \"size_cm\": {size},") }

test "the example is read exactly" {
  described = read(example())
  expect described.customers[0].orders[0].items[1].price.units == 315
  expect described.containers[0].packages.map(package => package.count) == [2, 1]
}

test "a bad number is refused with its line and path" {
  item = "line 20, customers[0].orders[0].items[0]"
  expect check_values(example_with("2.40", "-2.40")) == "{item}.price: can't be negative"
  expect check_values(example_with("2.40", "2.405"))
    == "{item}.price: must have at most 2 digits after the point, and thousands take no separator"
  expect check_values(example_with(": 350", ": 0")) == "{item}.net_grams: must be at least 1"
  expect check_values(example_with(": 22000,", ": -1,"))
    == "line 57, containers[0].packages[0].tare_grams: can't be negative"
}

test "whatever is mistyped, a file gets the same answer with a byte-order mark as without" {
  source = example().replace("USD", each("USD", "JPY")).replace("\n", each("\n", ""))
  slip = each("", "05", ",", `"`, `\t"`)
  for at, byte in source.bytes {
    if byte is not ',' | ':' { continue }
    for mistyped in [source[..at] + slip + source[at..], source[..at - 1] + slip + source[at..]] {
      verdict = check_values(mistyped)
      expect check_values("\u{feff}{mistyped}") == verdict
      if verdict == "accepted" { expect read("\u{feff}{mistyped}") == read(mistyped) }
    }
  }
}

test "a misspelled name isn't skipped" {
  expect check_values(example_with(`"count": 2`, `"cuont": 2`))
    == "line 57, containers[0].packages[0].cuont: cuont isn't allowed here. Did you mean count?"
}

test "an origin has one spelling" {
  expect check_values(example_with(`"CN"`, each(`"cn"`, `"China"`, `""`)))
    .ends_with("must be a code such as CN")
}

test "an id can't name another folder" {
  expect check_values(example_with(`"alder"`, each(`"../birch"`, `"."`, `"Birch"`, `""`)))
    == "line 11, customers[0].id: must be lower-case letters, digits or -"
  expect check_values(example_with("HLFU1000013", "../A"))
    .ends_with("must be capital letters, digits or -")
}

fn expect_only_codes_are_ascii(c: Char) {
  text: Text = each("{c}6912", "69{c}12", "6912{c}")
  quoted = json.encode(text)
  as_label = check_values(example_with(`"Stoneware mug"`, quoted))
  is_unsafe = c.is_unsafe_to_print() and c is not '\u{200e}' | '\u{200f}' | '\u{61c}'
  expect (as_label == "accepted")
    == not (is_unsafe or (c.is_space() and not text.starts_with("69{c}")))

  expect check_values(example_with(`"6912.00"`, quoted))
    == if as_label != "accepted" or 32 <= Int(c) <= 126 {
      as_label.replace(".description:", ".code:")
    } else {
      "line 20, customers[0].orders[0].items[0].code: must be printable ASCII (space to ~), "
        + "so type it again if it was pasted"
    }
}

test "a code is a label that holds only printable ASCII" (c: Char) {
  expect_only_codes_are_ascii(c)
}

test "a code can hold all of space to ~, but nothing near them, invisible or like a digit" {
  number = each(each(0..256), 0x200b, 0x200e, 0x200f, 0x61c, 0xfeff, 0xff16)
  expect_only_codes_are_ascii(Char.of(u32(number)) else panic("that's a character"))
}

test "a size is three whole numbers from 1 to 2,000" {
  place = "line 57, containers[0].packages[0].size_cm"
  expect check_values(with_size("[1, 2000, 30]")) == "accepted"
  expect check_values(with_size(each("[60, 0, 30]", "[60, -40, 30]", "[60, 2001, 30]")))
    == "{place}[1]: must be from 1 to 2,000"
  expect check_values(with_size(each("[60, 40.5, 30]", `[60, "40", 30]`, "[60, null, 30]")))
    .starts_with("{place}[1]: ")
  expect check_values(with_size(each("[]", "[60, 40]", "60", `"60x40x30"`)))
    .starts_with("{place}: ")
  expect check_values(with_size("[60, 40, 30, 20]")) == "{place}[3]: has the wrong number of items"
}

test "a container's limits are whole and positive" {
  name = each("capacity_litres", "max_gross_grams")
  place = "line 54, containers[0].{name}"
  expect check_values(example_with("2200000", "2200000, \"{name}\": {each(0, -1)}"))
    == "{place}: must be at least 1"
  expect check_values(example_with("2200000", "2200000, \"{name}\": 1.5")).starts_with("{place}: ")
}
