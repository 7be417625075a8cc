// Separates a shipment into one consignment for each customer. A customer's papers are made from
// its consignment and the voyage alone.
import ./charges { Charge, Stake }
import ./description { Customer }
import ./lots { Lot, Measure, counted_once, only, sum_of }
import ./packing { Package }
import ./runs { Numbering, Run, listed }
import ./shipment { Container, Shipment }

// One customer's cargo in one container. Packing lists and marks are made from the runs, and the
// other papers from the lots, of which there's one for each item.
pub type Load {
  pub readonly container: Text,
  pub readonly seal: Text?,
  pub readonly runs: List<Run>,
  pub readonly lots: List<Lot>,
  freight: Int,
}
  // The two views have the same pieces, grams and cents.
  claim every measure: Measure {
    sum_of(@lots, measure) == listed(@runs, measure) + only(:freight, @freight, measure)
  }

// A customer's share of one charge. The whole charge isn't here, so it can't be printed.
pub data ChargeShare { name: Text, container: Text?, cents: Int }

pub data Consignment { customer: Frozen<Customer>, loads: List<Load>, charges: List<ChargeShare> }

pub fn Consignment.lots(self) -> List<Lot> { @loads.flat_map(load => load.lots) }
pub fn Consignment.runs(self) -> List<Run> { @loads.flat_map(load => load.runs) }

spec fn is_all_for(load: Load, customer: Int) -> Bool {
  (every lot in load.lots { lot.item.customer == customer })
    and every run in load.runs { runs.is_for(run, customer) }
}

spec fn is_stowed_for(stowed: Stowed, customer: Int) -> Bool {
  stowed.customer == customer and every package in stowed.packages { package.customer == customer }
}

pub fn separate(shipment: Shipment) -> List<Consignment> {
  // A customer's consignment holds no other customer's goods, and so none of their prices.
  claim result.size == shipment.customers.size
  claim every at, own in result {
    own.customer.id == shipment.customers[at].id
      and every load in own.loads { is_all_for(load, at) }
  }

  cargo = sort_cargo(shipment)
  bills = bill(shipment, cargo.map(stowed => stowed.map(each => each.stake())))
  List.filled_by(shipment.customers.size, at => Consignment {
    customer: Frozen.of(shipment.customers[at]),
    loads: make_loads(cargo[at], bills[at].by_load, shipment.containers),
    charges: bills[at].shares,
  })
}

// One customer's packages in one container.
data Stowed { customer: Size, container: Size, packages: List<Package> }

fn Stowed.stake(self) -> Stake {
  gross = @packages.sum(package => package.gross())
  Stake { customer: @customer, container: @container, gross }
}

// Returns each customer's cargo, in the order of the containers.
fn sort_cargo(shipment: Shipment) -> List<List<Stowed>> {
  claim every customer, own in result {
    every stowed in own { is_stowed_for(stowed, customer) }
  }

  var cargo = List.filled(shipment.customers.size, List<Stowed>())
  for at, container in shipment.containers {
    for customer, packages in container.packages.group_by(package => package.customer) {
      cargo[customer].push(Stowed { customer, container: at, packages })
    }
  }

  cargo
}

// What one customer owes, by charge for its invoice and by load for the manifests.
data Bill { shares: List<ChargeShare>, by_load: List<Int> }

fn bill(shipment: Shipment, stakes: [List<Stake>]) -> List<Bill> {
  var bills = stakes.map(own => Bill { shares: [], by_load: List.filled(own.size, 0) })
  for charge in shipment.charges {
    container = charge.container.map(at => shipment.containers[at].number)
    for at, cents in charge.share(stakes) {
      if stakes[at].any(stake => charge.applies_to(stake)) {
        bills[at].add(charge.name, container, cents)
      }
    }
  }

  bills
}

fn Bill.add(edit self, name: Str, container: Text?, cents_by_load: [Int]) {
  @shares.push(ChargeShare { name, container, cents: cents_by_load.sum() })
  for at, cents in cents_by_load { @by_load[at] += cents }
}

fn make_loads(cargo: [Stowed], freight: [Int], containers: [Container]) -> List<Load> {
  claim every customer: Int {
    if (every stowed in cargo { is_stowed_for(stowed, customer) }) {
      every load in result { is_all_for(load, customer) }
    }
  }

  var numbering = Numbering(), loads = List<Load>()
  for at, stowed in cargo {
    container = containers[stowed.container]
    loads.push(make_load(container, stowed.packages, freight[at], edit numbering))
  }

  loads
}

fn make_load(
  container: Container,
  packages: [Package],
  freight: Int,
  edit numbering: Numbering,
) -> Load {
  claim every measure: Measure {
    sum_of(result.lots, measure)
      == packages.sum(package => counted_once(package, measure)) + only(:freight, freight, measure)
  }

  claim every customer: Int {
    if (every package in packages { package.customer == customer }) { is_all_for(result, customer) }
  }

  Load {
    container: container.number,
    seal: container.seal,
    runs: numbering.add(packages),
    lots: lots.spread(lots.by_item(lots.unpack(packages)), :freight, freight),
    freight,
  }
}
