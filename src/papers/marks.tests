import ../consignment
import ../samples { example_shipment }

fn alder_marks() -> List<Text> {
  shipment = example_shipment()
  var marks = List<Text>()
  write(shipment.voyage, consignment.separate(shipment)[0], mark => marks.push(mark.utf8_lossy()))
  marks
}

test "every pallet and carton has a mark" { expect alder_marks().size == 2 + 63 }

test "a run of cartons fills its pallets in order" {
  (carton, pallet) = each(("C20", "P1"), ("C21", "P2"), ("C40", "P2"), ("C41", "S1"))
  expect alder_marks().count(mark => mark.contains("{carton} of 63\nOn pallet  {pallet}\n")) == 1
}

test "a pallet's mark covers its own cartons and no others" {
  expect alder_marks()[0].contains("Made in    CN\nNet        168.000 kg\nGross      199.000 kg\n")
}

test "a shared pallet has one mark, with its whole weight and no customer's name" {
  var marks = List<Text>()
  write_shared(example_shipment(), mark => marks.push(mark.utf8_lossy()))
  expect marks.size == 1 and marks[0].contains("Cartons        8\nGross          85.920 kg\n")
  expect not marks[0].lower_ascii().contains(each("alder", "birch"))
}
