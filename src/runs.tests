import ./samples { example_shipment }

// Numbers one customer's packages in the example, a container at a time.
fn runs_of(customer: Size) -> List<Run> {
  var numbering = Numbering(), runs = List<Run>()
  for container in example_shipment().containers {
    runs.append(numbering.add(container.packages.filter(package => package.customer == customer)))
  }

  runs
}

test "numbers carry on into the next container" {
  expect runs_of(0).map(run => (run.span.kind, run.span.first, Int(run.span.count))) == [
    (Kind.pallet, 1, 2),
    (Kind.carton, 1, 40),
    (Kind.pallet_share(1), 1, 1),
    (Kind.carton, 41, 5),
    (Kind.carton, 46, 10),
    (Kind.carton, 56, 8),
  ]
}

test "a customer's packages are its pallets, and the cartons that aren't on them" {
  expect counts(runs_of(0))
    == Counts { outer_packages: 25, pallets: 2, cartons: 63, inner_cartons: 0, litres: 0 }
  expect counts(runs_of(1))
    == Counts { outer_packages: 4, pallets: 1, cartons: 3, inner_cartons: 12, litres: 0 }
}

test "a run is written as its first and last numbers" {
  expect runs_of(1).map(run => run.span.numbers()) == ["S1", "C1-C3", "", "P1"]
}
