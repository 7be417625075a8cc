import ../description
import ../samples { example, example_shipment }
import ./printed { cells, rows_under }
import ./sketches { Sketch }

fn example_manifests() -> Map<Text, List<Entry>> {
  gather(consignment.separate(example_shipment()))
}

test "an order that spans two containers is a part on each manifest" {
  manifests = example_manifests()
  expect manifests["HLFU1000013"][0].parts
    == Map.of_pairs([("PO-1001", "1 of 2"), ("PO-1002", "1 of 1")])
  expect manifests["HLFU2000026"][0].parts == Map.of_pairs([("PO-1001", "2 of 2")])
}

test "a shared pallet's weight is on the manifest once" {
  expect amounts(example_manifests()["HLFU1000013"]).tare
    == 2 * 22_000 + 40 * 450 + 25_000 + 5 * 500 + 3 * 400 + 12 * 60
}

test "a customer's cartons on a shared pallet are one range, however many kinds there are" {
  var described = description.read(example())
  edit cartons = described.containers[0].packages[1].packages
  cartons = List.filled(100, cartons).flat_map(each => each)
  paper = printed.print(described).manifests["HLFU1000013"]
  expect rows_under(paper, "Shared pallet", "Customer").map(row => row[2])
    == ["C41-C540", "C1-C300"]
}

// A table pads every row to its widest, so a cell that grew with the cargo would square its size.
test "no paper's columns widen with the number of packages" (sketch: Sketch, is_on_pallets: Bool) {
  var described = sketch.describe()
  for edit container in described.containers {
    if is_on_pallets {
      for edit package in container.packages {
        package.packages = many(package.packages)
        package.size_cm = package.size_cm.map(_ => [2000, 2000, 2000])  // It has to hold them all.
      }
    } else {
      container.packages = many(container.packages)
    }
  }

  for paper in printed.print(described).pages() {
    for rule in paper.lines().filter(line => line.starts_with("---")) {
      expect cells(rule).all(column => column.size <= 60)
    }
  }
}

fn many(packages: List<description.Package>) -> List<description.Package> {
  List.filled(20, packages).flat_map(each => each)
}
