import ./mistakes { Mistake }
import ./samples { example, example_with }
import ./shipment { Shipment }
import ./verdicts { check_file }

test "a charge needs someone to pay it" {
  expect check_file(example_with(`"container": "HLFU1000013"`, `"container": "X1"`))
    == "charges[0]: there's no container X1"
  expect check_file(example_with(`"birch" }`, `"cedar" }`))
    == "charges[3]: there's no customer cedar"

  var described = description.read(example())
  described.containers[0].packages.push(described.containers[1].packages.remove(2))
  described.charges[1].customer = "birch"
  expect Shipment(described) fails Mistake { reason: "birch has nothing in HLFU2000026", .. }
}

test "a split by volume needs sizes" {
  split = each("volume", "weight_or_volume")
  expect check_file(example_with("equal", split))
    == "charges[2].split: a split by {split} needs sizes, but no package has a size_cm"
}
