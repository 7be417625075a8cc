// Descriptions that the tests share.
import ./description
import ./shipment { Shipment }

const example_bytes: [u8] = embed "../example/shipment.json"

pub fn example() -> Text { example_bytes.utf8() else panic("the example is UTF-8") }

// Returns the example with the first `from` changed to `to`.
pub fn example_with(from: Str, to: Str) -> Text {
  source = example()
  (before, some(after)) = source.cut_text(from) else panic("the example has that text")
  "{before}{to}{after}"
}

pub fn example_shipment() -> Shipment { Shipment(description.read(example())) }
