// Finds the cargo that a charge applies to, which is the one step that keeps it off other cargo. It
// doesn't look at the rest, since a shipment can have about as many charges as customers or
// containers.
import ./charges { Charge, Share, Stake }

// A customer, and the range of its stakes that a charge applies to.
pub data Payer { customer: Size, from: Size, to: Size }

// Each customer has its own stakes, in the order of the containers.
pub spec fn are_in_order(stakes: [List<Stake>]) -> Bool {
  every customer, own in stakes {
    every at, stake in own {
      stake.customer == customer
        and every earlier in 0..at { own[earlier].container < stake.container }
    }
  }
}

spec fn is_rising(customers: [Size]) -> Bool {
  every later in 0..customers.size {
    every earlier in 0..later { customers[earlier] < customers[later] }
  }
}

pub spec fn is_index_of(customers_in: [List<Size>], stakes: [List<Stake>]) -> Bool {
  (every customers in customers_in { is_rising(customers) }) and every customer, own in stakes {
    every stake in own {
      stake.container < customers_in.size and customers_in[stake.container].has(customer)
    }
  }
}

// Returns the customers in each container.
pub fn by_container(stakes: [List<Stake>], containers: Size) -> List<List<Size>> {
  proved require are_in_order(stakes)

  claim is_index_of(result, stakes)

  var customers = List.filled(containers, List<Size>())
  for customer, own in stakes {
    for at, stake in own {
      invariant every container, listed in customers {
        every each in listed {
          each < customer or (each == customer and at > 0 and container <= own[at - 1].container)
        }
      }

      customers[stake.container].push(customer)
    }
  }

  customers
}

spec fn Payer.spans(self, charge: Charge, own: [Stake]) -> Bool {
  @from <= @to <= own.size
    and every at, stake in own { charge.applies_to(stake) == (@from <= at < @to) }
}

spec fn are_rising(payers: [Payer]) -> Bool {
  every later in 0..payers.size {
    every earlier in 0..later { payers[earlier].customer < payers[later].customer }
  }
}

// They're just the customers that the charge reaches, in order, which is what settles a tie.
pub spec fn are_payers(payers: [Payer], charge: Charge, stakes: [List<Stake>]) -> Bool {
  are_rising(payers)
    and (every payer in payers {
      payer.customer < stakes.size
        and payer.from < payer.to
        and payer.spans(charge, stakes[payer.customer])
    })
    and every customer, own in stakes {
      if charge.reaches(own) {
        any payer in payers { payer.customer == customer }
      }
    }
}

pub fn of(charge: Charge, stakes: [List<Stake>], customers_in: [List<Size>]) -> List<Payer> {
  proved require are_in_order(stakes) and is_index_of(customers_in, stakes)

  claim are_payers(result, charge, stakes)

  customers: List<Size> = match (charge.customer, charge.container) {
    (some(customer), _) => [customer]
    (none, some(container)) => customers_in[container]
    (none, none) => List.filled_by(stakes.size, customer => customer)
  }

  var payers = List<Payer>()
  for at, customer in customers {
    invariant are_rising(payers)
    invariant every payer in payers {
      at > 0
        and payer.customer <= customers[at - 1]
        and payer.customer < stakes.size
        and payer.from < payer.to
        and payer.spans(charge, stakes[payer.customer])
    }

    invariant every done in customers[..at] {
      done < stakes.size
        and if charge.reaches(stakes[done]) {
          any payer in payers { payer.customer == done }
        }
    }

    payer = Payer(charge, customer, stakes[customer])
    if payer.from < payer.to { payers.push(payer) }
  }

  payers
}

fn Payer.new(charge: Charge, customer: Size, own: [Stake]) -> Payer {
  container = charge.container else return Payer { customer, from: 0, to: own.size }
  Payer {
    customer,
    from: own.partition_point(stake => stake.container < container),
    to: own.partition_point(stake => stake.container <= container),
  }
}

// Returns each payer's share, with a part for each stake in its range.
pub fn share(charge: Charge, payers: [Payer], stakes: [List<Stake>]) -> List<Share> {
  proved require are_payers(payers, charge, stakes)

  claim result.size == payers.size and result.sum(each => each.by_stake.sum()) == charge.amount
  claim every at, each in result {
    each.by_stake.size == payers[at].to - payers[at].from
      and every part in each.by_stake { part >= 0 }
  }

  // Nobody pays for a container that they aren't in, or for another customer's own charge.
  claim every at, each in result {
    Payer { customer, from, .. } = payers[at]
    charge.covers(stakes[customer][from..from + each.by_stake.size])
  }

  // It's fair among all of the customers, though only the payers were looked at.
  claim every at, each in result {
    own = stakes[payers[at].customer]
    charge.reaches(own)
      and charge.is_fair(each.by_stake.sum(), own, stakes)
      and charge.counts_as(each.basis, own, stakes)
  }

  charged = payers.map(payer => copy stakes[payer.customer][payer.from..payer.to])
  proof others_dont_count(charge, payers, charged, stakes)
  charge.share(charged)
}

// To split a charge between just its payers' stakes is to split it between all of them.
proof fn others_dont_count(
  charge: Charge,
  payers: [Payer],
  charged: [List<Stake>],
  stakes: [List<Stake>],
) {
  require are_payers(payers, charge, stakes)
  require charged.size == payers.size
  require every at, payer in payers { charged[at] == stakes[payer.customer][payer.from..payer.to] }

  claim every at, payer in payers { is_alike(charge, charged[at], stakes[payer.customer]) }
  claim charge.has_litres(charged) == charge.has_litres(stakes)
  claim charged.sum(own => charge.part_for(own, charged))
    == stakes.sum(own => charge.part_for(own, stakes))

  prove every at, payer in payers { is_alike(charge, charged[at], stakes[payer.customer]) } by {
    same_cargo(charge, payer, stakes[payer.customer])
  }

  // The customers that are left out add nothing to the whole.
  prove every own in stakes { charge.reaches(own) or charge.part_for(own, stakes) == 0 } by {
    no_cargo(charge, own)
  }

  sum_of_some(
    payers,
    charged.map(own => charge.part_for(own, charged)),
    stakes.map(own => charge.part_for(own, stakes)),
  )
}

spec fn is_alike(charge: Charge, a: [Stake], b: [Stake]) -> Bool {
  charge.reaches(a)
    and charge.reaches(b)
    and charge.grams_in(a) == charge.grams_in(b)
    and charge.litres_in(a) == charge.litres_in(b)
}

proof fn no_cargo(charge: Charge, own: [Stake]) {
  claim if not charge.reaches(own) { charge.grams_in(own) == 0 and charge.litres_in(own) == 0 }
}

proof fn same_cargo(charge: Charge, payer: Payer, own: [Stake]) {
  require payer.from < payer.to and payer.spans(charge, own)

  claim is_alike(charge, own[payer.from..payer.to], own)

  no_cargo(charge, own[..payer.from])
  no_cargo(charge, own[payer.to..])
}

proof fn sum_of_some(payers: [Payer], few: [Int], all: [Int]) {
  require are_rising(payers) and few.size == payers.size
  require every at, payer in payers { payer.customer < all.size and few[at] == all[payer.customer] }
  require every customer, part in all {
    part == 0 or any payer in payers { payer.customer == customer }
  }

  claim few.sum() == all.sum()

  if all.size > 0 {
    if payers.size > 0 and payers[payers.size - 1].customer == all.size - 1 {
      sum_of_some(payers[..payers.size - 1], few[..few.size - 1], all[..all.size - 1])
    } else {
      sum_of_some(payers, few, all[..all.size - 1])
    }
  }
}
