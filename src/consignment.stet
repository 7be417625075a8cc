// Separates a shipment into one consignment for each customer. A customer's papers are made from
// its consignment and the voyage alone.
import ./billing { ChargeShare }
import ./charges { Stake }
import ./description { Customer }
import ./lots { Lot, Measure, counted_once, only, sum_of }
import ./packing { Package }
import ./runs { Numbering, Run, is_one_series, listed }
import ./shipment { Container, Shipment }

// One customer's cargo in one container. Packing lists and marks are made from the runs, and the
// other papers from the lots, of which there's one for each item.
pub type Load {
  pub readonly container: Text,
  pub readonly seal: Text?,
  pub readonly runs: List<Run>,
  pub readonly lots: List<Lot>,
  freight: Int,
}
  // The two views have the same pieces of each item, and the same grams and cents.
  claim every measure: Measure {
    sum_of(@lots, measure) == listed(@runs, measure) + only(:freight, @freight, measure)
  }

pub data Consignment { customer: Frozen<Customer>, loads: List<Load>, charges: List<ChargeShare> }

pub fn Consignment.lots(self) -> List<Lot> {
  claim every measure: Measure { sum_of(result, measure) == carried(@loads, measure) }

  @loads.flat_map(load => load.lots)
}

pub fn Consignment.runs(self) -> List<Run> { @loads.flat_map(load => load.runs) }

spec fn is_all_for(load: Load, customer: Int) -> Bool {
  (every lot in load.lots { lot.item.customer == customer })
    and every run in load.runs { runs.is_for(run, customer) }
}

spec fn is_stowed_for(stowed: Stowed, customer: Int) -> Bool {
  stowed.customer == customer and every package in stowed.packages { package.customer == customer }
}

pub spec fn carried(loads: [Load], measure: Measure) -> Int {
  loads.sum(load => sum_of(load.lots, measure))
}

spec fn packed(packages: [Package], measure: Measure) -> Int {
  packages.sum(package => counted_once(package, measure))
}

spec fn stowed_total(cargo: [Stowed], measure: Measure) -> Int {
  cargo.sum(stowed => packed(stowed.packages, measure))
}

pub fn separate(shipment: Shipment) -> List<Consignment> {
  // A customer's consignment holds no other customer's goods, and so none of their prices.
  claim result.size == shipment.customers.size
  claim every at, own in result {
    own.customer.id == shipment.customers[at].id
      and every load in own.loads { is_all_for(load, at) }
  }

  // Together, the consignments have every piece, gram and cent of the cargo and the charges, once.
  claim every measure: Measure {
    result.sum(own => carried(own.loads, measure))
      == shipment.containers.sum(container => packed(container.packages, measure))
        + only(:freight, shipment.charges.sum(charge => charge.cents), measure)
  }

  // The charges on a customer's invoice add up to the freight on its other papers.
  claim every own in result {
    own.charges.sum(share => share.cents) == carried(own.loads, :freight)
  }

  // A customer's numbers carry on from one container to the next.
  claim every own in result { is_one_series(own.loads.flat_map(load => load.runs)) }

  cargo = sort_cargo(shipment)
  bills = billing.bill(shipment, cargo.map(stowed => stowed.map(each => each.stake())))

  var consignments = List<Consignment>()
  for at, customer in shipment.customers {
    consignments.push(Consignment {
      customer: Frozen.of(customer),
      loads: make_loads(cargo[at], bills[at].by_load, shipment.containers),
      charges: bills[at].shares,
    })
  }

  consignments
}

// One customer's packages in one container.
data Stowed { customer: Size, container: Size, packages: List<Package> }

fn Stowed.stake(self) -> Stake {
  gross = @packages.sum(package => package.gross())
  Stake { customer: @customer, container: @container, gross }
}

// Returns each customer's cargo, in the order of the containers.
fn sort_cargo(shipment: Shipment) -> List<List<Stowed>> {
  claim every customer, own in result {
    every stowed in own { is_stowed_for(stowed, customer) }
  }

  claim result.size == shipment.customers.size
  claim every measure: Measure {
    result.sum(own => stowed_total(own, measure))
      == shipment.containers.sum(container => packed(container.packages, measure))
  }

  var cargo = List.filled(shipment.customers.size, List<Stowed>())
  for at, container in shipment.containers {
    invariant every measure: Measure {
      cargo.sum(own => stowed_total(own, measure))
        == shipment.containers[..at].sum(done => packed(done.packages, measure))
    }

    spec before = cargo
    parts = by_customer(at, container.packages)
    for index, stowed in parts {
      invariant every measure: Measure {
        cargo.sum(own => stowed_total(own, measure))
          == before.sum(own => stowed_total(own, measure)) + stowed_total(parts[..index], measure)
      }

      cargo[stowed.customer].push(stowed)
    }
  }

  cargo
}

fn by_customer(container: Size, packages: [Package]) -> List<Stowed> {
  claim every stowed in result { is_stowed_for(stowed, stowed.customer) }
  claim every measure: Measure { stowed_total(result, measure) == packed(packages, measure) }

  groups = packages.group_by(package => package.customer)
  parts = groups.entry_list()
    .map(group => Stowed { customer: group.key, container, packages: group.value })
  prove every measure: Measure { stowed_total(parts, measure) == packed(packages, measure) } by {
    sum_by_groups(
      packages,
      package => package.customer,
      groups,
      package => counted_once(package, measure),
    )
  }

  parts
}

fn make_loads(cargo: [Stowed], freight: [Int], containers: [Container]) -> List<Load> {
  require freight.size == cargo.size

  claim every measure: Measure {
    carried(result, measure)
      == stowed_total(cargo, measure) + only(:freight, freight.sum(), measure)
  }

  claim every customer: Int {
    if (every stowed in cargo { is_stowed_for(stowed, customer) }) {
      every load in result { is_all_for(load, customer) }
    }
  }

  claim is_one_series(result.flat_map(load => load.runs))

  var numbering = Numbering(), loads = List<Load>()
  for at, stowed in cargo {
    invariant numbering.runs == loads.flat_map(load => load.runs)
    invariant every measure: Measure {
      carried(loads, measure)
        == stowed_total(cargo[..at], measure) + only(:freight, freight[..at].sum(), measure)
    }

    container = containers[stowed.container]
    loads.push(make_load(container, stowed.packages, freight[at], edit numbering))
  }

  loads
}

fn make_load(
  container: Container,
  packages: [Package],
  freight: Int,
  edit numbering: Numbering,
) -> Load {
  claim every measure: Measure {
    sum_of(result.lots, measure) == packed(packages, measure) + only(:freight, freight, measure)
  }

  claim every customer: Int {
    if (every package in packages { package.customer == customer }) { is_all_for(result, customer) }
  }

  claim numbering.runs == old numbering.runs + result.runs

  Load {
    container: container.number,
    seal: container.seal,
    runs: numbering.add(packages),
    lots: lots.spread(lots.by_item(lots.unpack(packages)), :freight, freight),
    freight,
  }
}
