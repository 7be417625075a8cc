import ../consignment
import ../description
import ../samples { example, example_with }
import ../shipment { Shipment }

fn alder_lines(source: Str) -> List<Text> {
  alder = consignment.separate(Shipment(description.read(source)))[0]
  lines(alder.lots()).map(line => "{line.key.0} {line.key.1} {line.amounts.pieces}")
}

test "mugs and bowls are combined across containers, but jugs from elsewhere aren't" {
  expect alder_lines(example()) == ["6302.91 VN 100", "6912.00 CN 1344", "6912.00 VN 30"]
}

test "goods of two orders are combined once their origins match" {
  expect alder_lines(example_with(`"VN"`, `"CN"`)) == ["6302.91 VN 100", "6912.00 CN 1374"]
}

test "a longer code is another code" {
  expect alder_lines(example_with("6912.00", "6912.00.23"))
    == ["6302.91 VN 100", "6912.00 CN 144", "6912.00 VN 30", "6912.00.23 CN 1200"]
}
