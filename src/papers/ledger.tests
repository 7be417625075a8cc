// A slow model of every item's weights, value and freight, and of each customer's space. It's
// written from README.md and NOTES.md, and shares no code with the program.
import ../description { Charge, Description, Goods, Item, Package }
import ./sketches { cubic_cm, owners_of, units_of }

// Some pieces of one item, in one container.
pub data Part {
  container: Text,
  customer: Text,
  order: Text,
  item: Item,
  price: Int,  // in cents, or in yen
  pieces: Int,
  tare: Int = 0,
  freight: Int = 0,
}

pub fn Part.net(self) -> Int { @pieces * @item.net_grams }
pub fn Part.gross(self) -> Int { @net() + @tare }
pub fn Part.value(self) -> Int { @pieces * @price }

// What a customer pays of one charge, for its cargo in one container. `basis` is what it was
// counted for, over all of its containers.
pub data Payment { charge: Charge, customer: Text, container: Text, basis: Basis, amount: Int }

pub type Basis = grams(Int) | litres(Int) | equal

// What one customer's packages, or its share of some pallets, take in a container.
pub data Space { container: Text, customer: Text, litres: Int }

// There's one part for each item in each container, in the order of the description.
pub data Ledger { currency: Text, parts: List<Part>, spaces: List<Space>, payments: List<Payment> }

pub fn Ledger.new(described: Description) -> Ledger {
  var parts = List<Part>()
  for container in described.containers {
    packed = container.packages.flat_map(each => weigh(described, container.number, each, 1))
    for part in every_item(described, container.number) {
      own = packed.filter(each => Part { ..each, pieces: 0, tare: 0 } == part)
      if own.is_empty() { continue }
      parts.push(Part {
        ..part,
        pieces: own.sum(each => each.pieces),
        tare: own.sum(each => each.tare),
      })
    }
  }

  spaces = measure(described)
  payments = described.charges.flat_map(charge => pay(described, charge, parts, spaces))
  var loaded = List<Part>()
  for (container, customer), own in parts.group_by(part => (part.container, part.customer)) {
    owed = payments.filter(each => each.container == container and each.customer == customer)
    freight = divide(owed.sum(each => each.amount), own.map(part => part.gross()))
    for at, part in own { loaded.push(Part { ..part, freight: freight[at] }) }
  }

  Ledger { currency: described.currency, parts: loaded, spaces, payments }
}

// Returns the spaces in the order of the packages, and none if there are no sizes.
fn measure(described: Description) -> List<Space> {
  var spaces = List<Space>()
  for container in described.containers {
    for package in container.packages.filter(each => each.size_cm is not none) {
      whole = (cubic_cm(package) + 999) / 1000
      owners = owners_of(package)
      volumes = owners.map(owner => {
        package.packages.filter(carton => owners_of(carton) == [owner]).sum(cubic_cm)
      })

      for at, litres in divide(whole, if owners.size == 1 { [1] } else { volumes }) {
        spaces.push(Space { container: container.number, customer: owners[at], litres })
      }
    }
  }

  spaces
}

// The litres of the customers and containers that these parts are from.
pub fn litres_with(spaces: [Space], parts: [Part]) -> Int {
  spaces
    .filter(space => {
      parts.any(part => part.container == space.container and part.customer == space.customer)
    })
    .sum(space => space.litres)
}

// Rounds each share down, and hands out what's left by the largest remainder, then to the earlier.
fn divide(amount: Int, weights: [Int]) -> List<Int> {
  whole = weights.sum()
  var shares = weights.map(weight => amount * weight / whole)
  var remainders = weights.map(weight => amount * weight % whole)
  while shares.sum() < amount {
    at = remainders.find(remainders.max() else panic("there's a weight")) else panic("it's there")
    shares[at] += 1
    remainders[at] = -1
  }

  shares
}

expect divide(10, [1, 2, 4]) == [1, 3, 6] and divide(5, [1, 0, 1]) == [3, 0, 2]

// Returns an empty part for each item of each order.
fn every_item(described: Description, container: Str) -> List<Part> {
  var parts = List<Part>()
  for customer in described.customers {
    for order in customer.orders {
      for item in order.items {
        price = units_of(item.price, described.currency)
        parts.push(Part {
          container,
          customer: customer.id,
          order: order.number,
          item,
          price,
          pieces: 0,
        })
      }
    }
  }

  parts
}

pub fn look_up(described: Description, container: Str, goods: Goods) -> Part {
  [part] = every_item(described, container).filter(
    each => each.customer == goods.customer
      and each.item.sku == goods.sku
      and (goods.order is none or goods.order == each.order)
  ) else panic("goods name one item")
  Part { ..part, pieces: goods.quantity }
}

// Returns the goods in these packages, in all of their `holders`, with the packaging shared out.
fn weigh(described: Description, container: Str, package: Package, holders: Int) -> List<Part> {
  count = holders * package.count
  loose = package.goods.map(goods => look_up(described, container, goods))
  inside = loose.map(part => Part { ..part, pieces: count * part.pieces })
    + package.packages.flat_map(inner => weigh(described, container, inner, count))

  // Only a shared pallet has several owners.
  owners = inside.group_by(part => part.customer).values()
  tares = divide(count * package.tare_grams, owners.map(own => own.sum(part => part.gross())))
  var parts = List<Part>()
  for owner, own in owners {
    grams = divide(tares[owner], own.map(part => part.gross()))
    for at, part in own { parts.push(Part { ..part, tare: part.tare + grams[at] }) }
  }

  parts
}

fn pay(described: Description, charge: Charge, parts: [Part], spaces: [Space]) -> List<Payment> {
  charged = parts.filter(
    part => (charge.container is none or charge.container == part.container)
      and (charge.customer is none or charge.customer == part.customer)
  )
  payers = described.customers
    .map(customer => charged.filter(part => part.customer == customer.id))
    .filter(own => not own.is_empty())
  bases: List<Basis> = payers.map(own => {
    (grams, litres) = (own.sum(part => part.gross()), litres_with(spaces, own))
    match charge.split {
      :equal => :equal
      :volume if litres_with(spaces, charged) > 0 => :litres(litres)
      :weight_or_volume if litres * 1000 > grams => :litres(litres)
      else => :grams(grams)
    }
  })

  weights = bases.map(basis => match basis {
    :grams(grams) => grams
    :litres(litres) => litres * 1000
    :equal => 1
  })

  var payments = List<Payment>()
  for payer, owed in divide(units_of(charge.amount, described.currency), weights) {
    loads = payers[payer].group_by(part => part.container).values()
    basis = bases[payer]
    loaded = loads.map(own => {
      if basis is :litres(litres) and litres > 0 {
        litres_with(spaces, own)
      } else {
        own.sum(part => part.gross())
      }
    })

    for at, amount in divide(owed, loaded) {
      Part { customer, container, .. } = loads[at][0]
      payments.push(Payment { charge, customer, container, basis, amount })
    }
  }

  payments
}
