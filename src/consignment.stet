// Separates a shipment into one consignment for each customer. A customer's papers are made from
// its consignment and the voyage alone.
import ./billing { ChargeShare, chargeable, is_billed }
import ./charges { Stake }
import ./description { Customer }
import ./lots { Lot, sum_of }
import ./packing {
  Kind, Measure, Package, count_in, counted_once, gross_of, litres_in, only, packed,
}
import ./runs { Numbering, Run, how_many, is_one_series, listed, space }
import ./shipment { Shipment }
import ./stowage { Container }

// One customer's cargo in one container. Packing lists and marks are made from the runs, and the
// other papers from the lots, of which there's one for each item.
pub type Load {
  pub readonly container: Text,
  pub readonly seal: Text?,
  pub readonly runs: List<Run>,
  pub readonly lots: List<Lot>,
  freight: Int,
}
  // The two views have the same pieces of each item, and the same grams and money.
  claim every measure: Measure {
    sum_of(@lots, measure) == listed(@runs, measure) + only(:freight, @freight, measure)
  }

pub data Consignment { customer: Frozen<Customer>, loads: List<Load>, charges: List<ChargeShare> }

pub fn Consignment.lots(self) -> List<Lot> {
  claim every measure: Measure { sum_of(result, measure) == carried(@loads, measure) }

  @loads.flat_map(load => load.lots)
}

pub fn Consignment.runs(self) -> List<Run> {
  claim space(result) == occupied(@loads)

  @loads.flat_map(load => load.runs)
}

spec fn is_all_for(load: Load, customer: Int) -> Bool {
  (every lot in load.lots { lot.item.customer == customer })
    and every run in load.runs { runs.is_for(run, customer) }
}

spec fn is_stowed_for(stowed: Stowed, customer: Int) -> Bool {
  stowed.customer == customer and every package in stowed.packages { package.customer == customer }
}

pub spec fn carried(loads: [Load], measure: Measure) -> Int {
  loads.sum(load => sum_of(load.lots, measure))
}

pub spec fn occupied(loads: [Load]) -> Int { loads.sum(load => space(load.runs)) }

spec fn stowed_litres(cargo: [Stowed]) -> Int { cargo.sum(stowed => litres_in(stowed.packages)) }

spec fn stowed_total(cargo: [Stowed], measure: Measure) -> Int {
  cargo.sum(stowed => packed(stowed.packages, measure))
}

spec fn own_packages(container: Container, customer: Int) -> [Package] {
  container.packages.filter(package => package.customer == customer)
}

// The positions of the containers that a customer has cargo in.
spec fn containers_of(containers: [Container], customer: Int) -> [Int] {
  claim every at in result { 0 <= at < containers.size }
  claim every later in 0..result.size {
    every earlier in 0..later { result[earlier] < result[later] }
  }

  last = containers.last() else return []
  earlier = containers_of(containers[..containers.size - 1], customer)
  if own_packages(last, customer).size > 0 { earlier + [containers.size - 1] } else { earlier }
}

// The load is in this container, and has the pieces, grams, money, litres and counts of these
// packages.
spec fn shows(load: Load, container: Container, packages: [Package]) -> Bool {
  load.container == container.number
    and load.seal == container.seal
    and space(load.runs) == litres_in(packages)
    and (every measure: Measure { listed(load.runs, measure) == packed(packages, measure) })
    and every kind: Kind { how_many(load.runs, kind) == count_in(packages, kind) }
}

// The stakes say what each customer's cargo weighs and measures in each of the containers that it's
// in.
spec fn are_stakes(stakes: [List<Stake>], shipment: Shipment) -> Bool {
  stakes.size == shipment.customers.size and every customer, own in stakes {
    used = containers_of(shipment.containers, customer)
    own.size == used.size and every at, stake in own {
      stake.customer == customer
        and stake.container == used[at]
        and stake.gross == gross_of(own_packages(shipment.containers[used[at]], customer))
        and stake.litres == litres_in(own_packages(shipment.containers[used[at]], customer))
    }
  }
}

pub fn separate(shipment: Shipment) -> List<Consignment> {
  // A customer's consignment holds no other customer's goods, and so none of their prices.
  claim result.size == shipment.customers.size
  claim every at, own in result {
    own.customer.value == shipment.customers[at]
      and every load in own.loads { is_all_for(load, at) }
  }

  // It has a load for each container that the customer is in, with just its own packages there.
  claim every at, own in result {
    used = containers_of(shipment.containers, at)
    own.loads.size == used.size and every index, load in own.loads {
      container = shipment.containers[used[index]]
      shows(load, container, own_packages(container, at))
    }
  }

  // Together, the consignments have the pieces, grams and money of the cargo and the charges, once.
  claim every measure: Measure {
    result.sum(own => carried(own.loads, measure))
      == shipment.containers.sum(container => packed(container.packages, measure))
        + only(:freight, shipment.charges.sum(charge => charge.amount), measure)
  }

  // They have every litre once, too.
  claim result.sum(own => occupied(own.loads))
    == shipment.containers.sum(container => litres_in(container.packages))

  // The charges on a customer's invoice add up to the freight on its other papers.
  claim every own in result {
    own.charges.sum(share => share.amount) == carried(own.loads, :freight)
  }

  // It's billed its fair share of each charge on its cargo, and sees no other charge.
  claim any weighed: List<List<Stake>> {
    are_stakes(weighed, shipment) and every at, own in result {
      is_billed(own.charges, shipment.charges, shipment.containers, weighed[at], weighed)
    }
  }

  // A container's charge never falls on its cargo in another container.
  claim every own in result {
    every load in own.loads { 0 <= load.freight <= chargeable(own.charges, load.container) }
  }

  // A customer's numbers carry on from one container to the next.
  claim every own in result { is_one_series(own.loads.flat_map(load => load.runs)) }

  cargo = sort_cargo(shipment)
  stakes = cargo.map(stowed => stowed.map(each => each.stake()))
  bills = billing.bill(shipment, stakes)

  var consignments = List<Consignment>()
  for at, customer in shipment.customers {
    // The loads carry just what's billed. Without these two steps, that takes a long search.
    invariant every own in consignments {
      own.charges.sum(share => share.amount) == carried(own.loads, :freight)
    }

    loads = make_loads(cargo[at], bills[at].by_load, shipment.containers)
    prove stowed_total(cargo[at], :freight) == 0  // Packages have no freight of their own.
    consignments.push(Consignment {
      customer: Frozen.of(customer),
      loads,
      charges: bills[at].shares,
    })
  }

  consignments
}

// One customer's packages in one container.
data Stowed { customer: Size, container: Size, packages: List<Package> }

fn Stowed.stake(self) -> Stake {
  Stake {
    customer: @customer,
    container: @container,
    gross: packing.gross(@packages),
    litres: packing.litres(@packages),
  }
}

spec fn is_cargo_of(cargo: [Stowed], customer: Int, containers: [Container]) -> Bool {
  cargo.map(stowed => Int(stowed.container)) == containers_of(containers, customer)
    and every stowed in cargo {
      stowed.container < containers.size
        and stowed.packages == own_packages(containers[stowed.container], customer)
    }
}

// Returns each customer's cargo, in the order of the containers.
fn sort_cargo(shipment: Shipment) -> List<List<Stowed>> {
  claim every customer, own in result {
    every stowed in own { is_stowed_for(stowed, customer) }
  }

  claim every customer, own in result { is_cargo_of(own, customer, shipment.containers) }
  claim result.size == shipment.customers.size
  claim every measure: Measure {
    result.sum(own => stowed_total(own, measure))
      == shipment.containers.sum(container => packed(container.packages, measure))
  }

  claim result.sum(own => stowed_litres(own))
    == shipment.containers.sum(container => litres_in(container.packages))

  var cargo = List.filled(shipment.customers.size, List<Stowed>())
  for at, container in shipment.containers {
    invariant every measure: Measure {
      cargo.sum(own => stowed_total(own, measure))
        == shipment.containers[..at].sum(done => packed(done.packages, measure))
    }

    invariant cargo.sum(own => stowed_litres(own))
      == shipment.containers[..at].sum(done => litres_in(done.packages))

    invariant every customer, own in cargo { is_cargo_of(own, customer, shipment.containers[..at]) }

    spec before = cargo
    parts = by_customer(at, container.packages)
    for index, stowed in parts {
      invariant every measure: Measure {
        cargo.sum(own => stowed_total(own, measure))
          == before.sum(own => stowed_total(own, measure)) + stowed_total(parts[..index], measure)
      }

      invariant cargo.sum(own => stowed_litres(own))
        == before.sum(own => stowed_litres(own)) + stowed_litres(parts[..index])

      invariant cargo.size == before.size
      invariant every customer, own in cargo {
        own == before[customer] + parts[..index].filter(each => each.customer == customer)
      }

      cargo[stowed.customer].push(stowed)
    }

    prove every customer, own in cargo {
      is_cargo_of(own, customer, shipment.containers[..at + 1])
    } by {
      one_more_container(
        before[customer],
        parts.filter(each => each.customer == customer),
        customer,
        shipment.containers,
        at,
      )
    }
  }

  cargo
}

// `found` is the customer's one part of the container, or nothing if it has no packages there.
spec fn is_part(found: [Stowed], container: Int, own: [Package]) -> Bool {
  found.size == min(own.size, 1)
    and every stowed in found { stowed.container == container and stowed.packages == own }
}

proof fn one_more_container(
  cargo: [Stowed],
  found: [Stowed],
  customer: Int,
  containers: [Container],
  at: Int,
) {
  require 0 <= at < containers.size, is_cargo_of(cargo, customer, containers[..at])
  require is_part(found, at, own_packages(containers[at], customer))

  claim is_cargo_of(cargo + found, customer, containers[..at + 1])
}

fn by_customer(container: Size, packages: [Package]) -> List<Stowed> {
  claim every customer: Int {
    found = result.filter(stowed => stowed.customer == customer)
    is_part(found, container, packages.filter(package => package.customer == customer))
  }

  claim every stowed in result { is_stowed_for(stowed, stowed.customer) }
  claim every measure: Measure { stowed_total(result, measure) == packed(packages, measure) }
  claim stowed_litres(result) == litres_in(packages)

  groups = packages.group_by(package => package.customer)
  parts = groups.entry_list()
    .map(group => Stowed { customer: group.key, container, packages: group.value })
  prove every measure: Measure { stowed_total(parts, measure) == packed(packages, measure) } by {
    sum_by_groups(
      packages,
      package => package.customer,
      groups,
      package => counted_once(package, measure),
    )
  }

  prove stowed_litres(parts) == litres_in(packages) by {
    sum_by_groups(packages, package => package.customer, groups, package => package.litres)
  }

  prove every customer: Int {
    parts.filter(stowed => stowed.customer == customer).size <= 1
  } by {
    at_most_one_part(parts, customer)
  }

  prove every customer: Int {
    if packages.filter(package => package.customer == customer).size > 0 {
      parts.filter(stowed => stowed.customer == customer).size > 0
    }
  } by {
    first = packages.filter(package => package.customer == customer)[0]
    prove groups.has(first.customer)
  }

  parts
}

proof fn at_most_one_part(parts: [Stowed], customer: Int) {
  require every later in 0..parts.size {
    every earlier in 0..later { parts[earlier].customer != parts[later].customer }
  }

  claim parts.filter(stowed => stowed.customer == customer).size <= 1
}

fn make_loads(cargo: [Stowed], freight: [Int], containers: [Container]) -> List<Load> {
  require freight.size == cargo.size

  claim every measure: Measure {
    carried(result, measure)
      == stowed_total(cargo, measure) + only(:freight, freight.sum(), measure)
  }

  claim every customer: Int {
    if (every stowed in cargo { is_stowed_for(stowed, customer) }) {
      every load in result { is_all_for(load, customer) }
    }
  }

  claim result.size == cargo.size and every at, load in result {
    shows(load, containers[cargo[at].container], cargo[at].packages) and load.freight == freight[at]
  }

  claim occupied(result) == stowed_litres(cargo)
  claim is_one_series(result.flat_map(load => load.runs))

  var numbering = Numbering(), loads = List<Load>()
  for at, stowed in cargo {
    invariant numbering.runs == loads.flat_map(load => load.runs)

    container = containers[stowed.container]
    loads.push(make_load(container, stowed.packages, freight[at], edit numbering))
  }

  loads
}

fn make_load(
  container: Container,
  packages: [Package],
  freight: Int,
  edit numbering: Numbering,
) -> Load {
  claim every measure: Measure {
    sum_of(result.lots, measure) == packed(packages, measure) + only(:freight, freight, measure)
  }

  claim every customer: Int {
    if (every package in packages { package.customer == customer }) { is_all_for(result, customer) }
  }

  claim shows(result, container, packages) and result.freight == freight
  claim numbering.runs == old numbering.runs + result.runs

  Load {
    container: container.number,
    seal: container.seal,
    runs: numbering.add(packages),
    lots: lots.spread(lots.by_item(lots.unpack(packages)), :freight, freight),
    freight,
  }
}
