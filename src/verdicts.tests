// What the program says of a description: its first mistake, or "accepted".
import json
import ./description { Description }
import ./shipment { Shipment }

// This checks only each value by itself, and not that they fit together.
pub fn check_values(source: Str) -> Text {
  _ = description.read(source) catch mistake { return mistake.text() }
  "accepted"
}

pub fn check_file(source: Str) -> Text {
  _ = Shipment(description.read(source)) catch mistake { return mistake.text() }
  "accepted"
}

pub fn check_description(described: Description) -> Text { check_file(json.encode_deep(described)) }
