import ../description
import ../samples { example, example_shipment }
import ./printed { rows_under }

fn example_manifests() -> Map<Text, List<Entry>> {
  gather(consignment.separate(example_shipment()))
}

test "an order that spans two containers is a part on each manifest" {
  manifests = example_manifests()
  expect manifests["HLFU1000013"][0].parts
    == Map.of_pairs([("PO-1001", "1 of 2"), ("PO-1002", "1 of 1")])
  expect manifests["HLFU2000026"][0].parts == Map.of_pairs([("PO-1001", "2 of 2")])
}

test "a shared pallet's weight is on the manifest once" {
  expect amounts(example_manifests()["HLFU1000013"]).tare
    == 2 * 22_000 + 40 * 450 + 25_000 + 5 * 500 + 3 * 400 + 12 * 60
}

test "a customer's cartons on a shared pallet are one range, however many kinds there are" {
  var described = description.read(example())
  edit cartons = described.containers[0].packages[1].packages
  cartons = List.filled(100, cartons).flat_map(each => each)
  paper = printed.print(described).manifests["HLFU1000013"]
  expect rows_under(paper, "Shared pallet", "Customer").map(row => row[2])
    == ["C41-C540", "C1-C300"]
}
