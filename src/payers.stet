// Finds the cargo that a charge applies to, without looking at the rest. A shipment can have about
// as many charges as customers or containers.
import ./charges { Charge, Stake }

// A customer, and the range of its stakes that a charge applies to.
pub data Payer { customer: Size, from: Size, to: Size }

pub fn Payer.charged(self, stakes: [List<Stake>]) -> List<Stake> { stakes[@customer][@from..@to] }

// Returns the customers in each container, in order.
pub fn by_container(stakes: [List<Stake>], containers: Size) -> List<List<Size>> {
  var customers = List.filled(containers, List<Size>())
  for customer, own in stakes {
    for stake in own { customers[stake.container].push(customer) }
  }

  customers
}

// Returns the payers in the order of the customers, which is what settles a tie.
pub fn of(charge: Charge, stakes: [List<Stake>], customers_in: [List<Size>]) -> List<Payer> {
  customers: List<Size> = match (charge.customer, charge.container) {
    (some(customer), _) => [customer]
    (none, some(container)) => customers_in[container]
    (none, none) => List.filled_by(stakes.size, customer => customer)
  }

  customers
    .map(customer => payer(charge, customer, stakes[customer]))
    .filter(each => each.from < each.to)
}

fn payer(charge: Charge, customer: Size, own: [Stake]) -> Payer {
  container = charge.container else return Payer { customer, from: 0, to: own.size }
  Payer {
    customer,
    from: own.partition_point(stake => stake.container < container),
    to: own.partition_point(stake => stake.container <= container),
  }
}
