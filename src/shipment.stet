// Checks that the parts of a description fit together, and looks up the names in it.
import time
import ./charges { Charge }
import ./description { ContainerNumber, Customer, Description, Figure, Mistake, multiplied_out }
import ./packing { Goods, Item, Kind, Package, SharedPallets, count_in, packed }

// What's true of the whole shipment, and may be shown to every customer.
pub data Voyage {
  reference: Text,
  date: time.Date,
  forwarder: Text,
  vessel: Text,
  from: Text,
  to: Text,
  currency: Text,
}

pub type Container {
  pub readonly number: ContainerNumber,
  pub readonly seal: Text?,
  pub readonly tare: Int,
  pub readonly packages: List<Package>,  // including each customer's share of the shared pallets
  pub readonly shared_pallets: List<SharedPallets>,
}
  // A customer's papers give a shared pallet the number that the forwarder's mark does.
  claim every package in @packages {
    if package.kind is :pallet_share(_) {
      any pallets in @shared_pallets { package.is_share_of(pallets) }
    }
  }

pub fn Container.shared_pallet_count(self) -> Int { @shared_pallets.sum(pallets => pallets.count) }

spec fn pallet_count(runs: [SharedPallets]) -> Int { runs.sum(pallets => pallets.count) }

spec fn is_numbered_after(runs: [SharedPallets], earlier: Int) -> Bool {
  every at, pallets in runs {
    pallets.first_number == earlier + pallet_count(runs[..at]) + 1
  }
}

// Every customer and container has some goods, and every charge applies to some. The totals of the
// grams, the cents and the packages each fit in an Int, so no sum of a part of them can overflow.
pub type Shipment {
  pub readonly voyage: Voyage,
  pub readonly customers: List<Customer>,
  pub readonly containers: List<Container>,
  pub readonly charges: List<Charge>,
}
  // Shared pallets are numbered from 1 across the containers, with no gap or repeat.
  claim every at, container in @containers {
    earlier = @containers[..at].sum(each => pallet_count(each.shared_pallets))
    is_numbered_after(container.shared_pallets, earlier)
  }

spec fn held(packages: [Package], figure: Figure) -> Int {
  match figure {
    :packaging => packed(packages, :tare)
    :pieces => packed(packages, :pieces)
    :pallets => count_in(packages, :pallet)
    :cartons => count_in(packages, :carton) + count_in(packages, :inner_carton)
  }
}

// A shared pallet counts once, however many customers have a share of it.
spec fn stowed(packages: [Package], shared: [SharedPallets], figure: Figure) -> Int {
  held(packages, figure) + if figure is :pallets { pallet_count(shared) } else { 0 }
}

proof fn stowed_joins(
  a: [Package],
  b: [Package],
  a_shared: [SharedPallets],
  b_shared: [SharedPallets],
) {
  claim every figure: Figure {
    stowed(a + b, a_shared + b_shared, figure)
      == stowed(a, a_shared, figure) + stowed(b, b_shared, figure)
  }
}

spec fn Container.is_as(self, described: description.Container) -> Bool {
  @number == described.number
    and @seal == described.seal
    and @tare == described.tare_grams
    and every figure: Figure {
      stowed(@packages, @shared_pallets, figure)
        == described.packages.sum(package => multiplied_out(package, figure))
    }
}

spec fn is_charged_as(
  charge: Charge,
  described: description.Charge,
  customers: [Customer],
  containers: [Container],
) -> Bool {
  charge.name == described.name
    and charge.cents == described.amount.units
    and charge.basis == described.split
    and match (charge.customer, described.customer) {
      (some(at), some(id)) => at < customers.size and customers[at].id == id
      (none, none) => true
      else => false
    }
    and match (charge.container, described.container) {
      (some(at), some(number)) => at < containers.size and containers[at].number == number
      (none, none) => true
      else => false
    }
}

pub fn Shipment.new(described: Description) -> Shipment {
  claim if succeeds { result.customers == described.customers }

  // Each container has the pieces, packages and packaging that were described for it, once each.
  claim if succeeds {
    result.containers.size == described.containers.size
      and every at, container in result.containers { container.is_as(described.containers[at]) }
  }

  // Each charge has the amount that was described, and falls on the customer or container it named.
  claim if succeeds {
    result.charges.size == described.charges.size and every at, charge in result.charges {
      is_charged_as(charge, described.charges[at], result.customers, result.containers)
    }
  }

  if described.containers.is_empty() { refuse("containers", "a shipment needs a container") }
  refuse_repeats(described.customers.map(customer => customer.id), "customers")
  refuse_repeats(described.containers.map(container => container.number), "containers")

  var reader = Reader {}
  for at, customer in described.customers { reader.add_customer(at, customer) }

  var containers = List<Container>()
  for at, container in described.containers {
    invariant reader.shared_pallets == containers.sum(each => pallet_count(each.shared_pallets))

    containers.push(reader.container(container, "containers[{at}]"))
  }

  // Goods that were forgotten would travel with no papers.
  if reader.unpacked.keys().min() is some(first) {
    refuse(reader.unpacked[first], "this item isn't in any package")
  }

  var checked_charges = List<Charge>()
  for at, charge in described.charges {
    checked_charges.push(reader.charge(charge, described.customers, containers, "charges[{at}]"))
  }

  Description { reference, date, forwarder, vessel, from, to, currency, customers, .. } = described
  voyage = Voyage { reference, date, forwarder, vessel, from, to, currency }
  Shipment { voyage, customers, containers, charges: checked_charges }
}

fn refuse(place: Str, reason: Str) -> never { fail Mistake { place, reason } }

fn refuse_repeats(names: [Text], place: Str) {
  var seen = Set<Text>()
  for at, name in names {
    if seen.has(name) { refuse("{place}[{at}]", "{name} is listed twice") }
    seen.add(name)
  }
}

// Returns `count * each`, and adds that to one of the shipment's totals.
fn tally(edit total: Int, count: Int, each: Int, place: Str) -> Int {
  too_large = "the shipment is too large to add up"
  amount = count.checked_mul(each) else refuse(place, too_large)
  total = total.checked_add(amount) else refuse(place, too_large)
  amount
}

type Reader {
  // By customer id and SKU, and then by order, since several orders may have the same SKU.
  items: Map<(Text, Text), Map<Text, Frozen<Item>>> = Map(),
  // Where each item is described, by its position, until it's found in a package.
  unpacked: Map<Size, Text> = Map(),
  grams: Int = 0,
  cents: Int = 0,
  counted: Int = 0,  // packages and pieces
  shared_pallets: Int = 0,
}

fn Reader.add_customer(edit self, at: Size, customer: Customer) {
  place = "customers[{at}].orders"
  if customer.orders.is_empty() { refuse(place, "a customer needs an order") }
  refuse_repeats(customer.orders.map(order => order.number), place)

  for order_at, order in customer.orders {
    items_place = "{place}[{order_at}].items"
    if order.items.is_empty() { refuse(items_place, "an order needs an item") }
    refuse_repeats(order.items.map(item => item.sku), items_place)

    for item_at, item in order.items {
      position = @unpacked.size
      @unpacked[position] = "{items_place}[{item_at}]"
      @items.get_or_insert((customer.id, item.sku), Map())[order.number] = Frozen.of(Item {
        customer: at,
        position,
        order: order.number,
        sku: item.sku,
        description: item.description,
        code: item.code,
        origin: item.origin,
        price: item.price.units,
        net: item.net_grams,
      })
    }
  }
}

fn Reader.container(edit self, described: description.Container, place: Str) -> Container {
  claim if succeeds { result.is_as(described) }
  claim if succeeds {
    is_numbered_after(result.shared_pallets, old @shared_pallets)
      and @shared_pallets == old @shared_pallets + pallet_count(result.shared_pallets)
  }

  if described.packages.is_empty() { refuse(place, "this container is empty") }
  tare = tally(edit @grams, 1, described.tare_grams, place)

  var packages = List<Package>(), shared_pallets = List<SharedPallets>()
  for at, package in described.packages {
    invariant every figure: Figure {
      stowed(packages, shared_pallets, figure)
        == described.packages[..at].sum(done => multiplied_out(done, figure))
    }

    package_place = "{place}.packages[{at}]"
    filled = @fill(package, none, 1, package_place)
    spec whole = filled
    if filled.is_shared_pallet() {
      pallets = SharedPallets {
        first_number: @shared_pallets + 1,
        count: filled.count,
        tare: filled.tare,
        cartons: filled.packages,
      }

      @shared_pallets += pallets.count
      shares = pallets.shares()
      prove every figure: Figure { stowed(shares, [pallets], figure) == whole.total(figure) }

      proof stowed_joins(packages, shares, shared_pallets, [pallets])
      packages.append(shares)
      shared_pallets.push(pallets)
    } else {
      own = filled.for_one_customer(package_place)
      proof stowed_joins(packages, [own], shared_pallets, [])
      packages.push(own)
    }
  }

  Container { number: described.number, seal: described.seal, tare, packages, shared_pallets }
}

// A run of packages, before we know whose it is.
data Filled { kind: Kind, count: Int, tare: Int, goods: List<Goods>, packages: List<Package> }

spec fn Filled.total(self, figure: Figure) -> Int {
  own = match figure {
    :packaging => @tare
    :pieces => @goods.sum(each => each.pieces)
    :pallets => if @kind is :pallet { @count } else { 0 }
    :cartons => if @kind is :carton | :inner_carton { @count } else { 0 }
  }

  own + held(@packages, figure)
}

fn Filled.is_shared_pallet(self) -> Bool {
  @kind is :pallet
    and @goods.is_empty()
    and @packages.any(carton => carton.customer != @packages[0].customer)
}

fn Filled.for_one_customer(take self, place: Str) -> Package {
  claim if succeeds {
    result.kind == (old self).kind
      and every figure: Figure { held([result], figure) == (old self).total(figure) }
  }

  Filled { kind, count, tare, goods, packages } = take self
  customer = goods.first()?.item.customer
    else packages.first()?.customer
    else refuse(place, "this package is empty")
  if not packing.holds_only(customer, goods, packages) {
    refuse(place, "customers may only share a pallet, with all of its goods in their own cartons")
  }

  Package { customer, kind, count, tare, goods, packages }
}

// Returns none if that kind of package can't go in `holder`, which is none for a container.
table kind_inside(holder: Kind?, kind: description.Kind) -> Kind? {
  none          | :pallet => :pallet
  none          | :carton => :carton
  some(:pallet) | :carton => :carton
  _             | :carton => :inner_carton
  _             | :pallet => none
}

// Reads the packages that are in each of `holders` packages of the kind `holder`.
fn Reader.fill(
  edit self,
  described: description.Package,
  holder: Kind?,
  holders: Int,
  place: Str,
) -> Filled {
  claim @shared_pallets == old @shared_pallets
  claim if succeeds { result.kind is not :pallet_share(_) }
  claim if succeeds {
    every figure: Figure {
      result.total(figure) == holders * multiplied_out(described, figure)
    }
  }

  kind = kind_inside(holder, described.kind)
    else refuse(place, "a pallet can't be inside another package")
  count = tally(edit @counted, holders, described.count, place)
  tare = tally(edit @grams, count, described.tare_grams, place)

  var goods = List<Goods>(), packages = List<Package>()
  for at, each in described.goods {
    invariant goods.sum(done => done.pieces)
      == count * described.goods[..at].sum(done => done.quantity)

    goods.push(@goods(each, count, "{place}.goods[{at}]"))
  }

  for at, each in described.packages {
    invariant every figure: Figure {
      held(packages, figure)
        == count * described.packages[..at].sum(done => multiplied_out(done, figure))
    }

    inner_place = "{place}.packages[{at}]"
    packages.push(@fill(each, kind, count, inner_place).for_one_customer(inner_place))
  }

  Filled { kind, count, tare, goods, packages }
}

fn Reader.goods(edit self, described: description.Goods, holders: Int, place: Str) -> Goods {
  item = @find_item(described, place)
  _ = @unpacked.swap_remove(item.position)
  pieces = tally(edit @counted, holders, described.quantity, place)
  _ = tally(edit @grams, pieces, item.net, place)
  _ = tally(edit @cents, pieces, item.price, place)
  Goods { item, pieces }
}

fn Reader.find_item(self, wanted: description.Goods, place: Str) -> Frozen<Item> {
  description.Goods { customer, order, sku, .. } = wanted
  items = @items.get((customer, sku)) else refuse(place, "no customer {customer} has an item {sku}")
  if order is some(number) {
    return items.get(number)
      else refuse(place, "{customer} has no order {number} with an item {sku}")
  }

  [only] =
    items.values() else refuse(place, "{customer} has {sku} in several orders, so name the order")
  only
}

fn Reader.charge(
  edit self,
  described: description.Charge,
  customers: [Customer],
  containers: [Container],
  place: Str,
) -> Charge {
  claim if succeeds { is_charged_as(result, described, customers, containers) }

  customer = described.customer.map(id => {
    customers.find_where(each => each.id == id) else refuse(place, "there's no customer {id}")
  })

  container = described.container.map(number => {
    containers.find_where(each => each.number == number)
      else refuse(place, "there's no container {number}")
  })

  if customer is some(payer) and container is some(at) {
    if not containers[at].packages.any(package => package.customer == payer) {
      refuse(place, "{customers[payer].id} has nothing in {containers[at].number}")
    }
  }

  cents = tally(edit @cents, 1, described.amount.units, place)
  Charge { name: described.name, cents, basis: described.split, container, customer }
}
