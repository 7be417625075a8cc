// Checks the described charges, and looks up the customers and containers that they name.
import ./charges { Charge }
import ./description { Customer, Description }
import ./mistakes { refuse }
import ./money
import ./sizes
import ./stowage { Container }
import ./totals { tally }

pub spec fn is_charged_as(
  charge: Charge,
  described: description.Charge,
  customers: [Customer],
  containers: [Container],
  currency: Str,
) -> Bool {
  charge.name == described.name
    and money.is_worth(charge.amount, described.amount, currency)
    and charge.split == described.split
    and match (charge.customer, described.customer) {
      (some(at), some(id)) => at < customers.size and customers[at].id == id
      (none, none) => true
      else => false
    }
    and match (charge.container, described.container) {
      (some(at), some(number)) => at < containers.size and containers[at].number == number
      (none, none) => true
      else => false
    }
}

// The charges have to be small enough to add to `goods_value`.
pub fn read(
  described: Description,
  containers: [Container],
  has_sizes: Bool,
  goods_value: Int,
) -> List<Charge> {
  claim if succeeds {
    result.size == described.charges.size and every at, charge in result {
      is_charged_as(
        charge,
        described.charges[at],
        described.customers,
        containers,
        described.currency,
      )
    }
  }

  directory = Directory(described.customers, containers)
  var checked = List<Charge>(), total = goods_value
  for at, charge in described.charges {
    place = "charges[{at}]"
    if charge.split is :volume | :weight_or_volume {
      sizes.need(has_sizes, "a split by {charge.split.name}", "{place}.split")
    }

    (customer, container) = directory.look_up(charge, place)
    amount = money.minor_units(charge.amount, described.currency, place, "amount")
    _ = tally(edit total, 1, amount, place)
    checked.push(Charge { name: charge.name, amount, split: charge.split, container, customer })
  }

  checked
}

// What a charge can name, by its position in the shipment.
data Directory {
  customers: Map<Text, Size>,
  containers: Map<Text, Size>,
  cargo: Set<(Size, Size)>,  // each customer, with each container that it's in
}

spec fn Directory.is_of(self, customers: [Customer], containers: [Container]) -> Bool {
  (every id, at in @customers { at < customers.size and customers[at].id == id })
    and every number, at in @containers { at < containers.size and containers[at].number == number }
}

fn Directory.new(customers: [Customer], containers: [Container]) -> Directory {
  claim result.is_of(customers, containers)

  var directory = Directory { customers: Map(), containers: Map(), cargo: Set() }
  for at, customer in customers { directory.customers[customer.id] = at }
  for at, container in containers {
    directory.containers[container.number] = at
    for package in container.packages { directory.cargo.add((package.customer, at)) }
  }

  directory
}

// Returns the positions of the customer and the container that the charge is limited to.
fn Directory.look_up(self, charge: description.Charge, place: Str) -> (Size?, Size?) {
  customer = charge.customer.map(id => {
    @customers.get(id) else refuse(place, "there's no customer {id}")
  })

  container = charge.container.map(number => {
    @containers.get(number) else refuse(place, "there's no container {number}")
  })

  if customer is some(payer) and container is some(at) and not @cargo.has((payer, at)) {
    (some(id), some(number)) = (charge.customer, charge.container) else panic("it names both")
    refuse(place, "{id} has nothing in {number}")
  }

  (customer, container)
}
