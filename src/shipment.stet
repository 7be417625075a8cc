// Checks that the parts of a description fit together, and looks up the names in it.
import time
import ./catalog { Catalog, asked_for, is_named_by }
import ./charge_lookup { is_charged_as }
import ./charges { Charge }
import ./currencies
import ./description {
  ContainerNumber, Customer, Description, Dimensions, Figure, measured, multiplied_out,
}
import ./mistakes { refuse }
import ./packing {
  Goods, Item, Kind, Package, SharedPallets, count_in, gross_of, litres_in, own_part, packed,
}
import ./repeats { refuse_repeats, refuse_same_invoices, refuse_same_shipping_marks }
import ./sizes
import ./totals { tally }

const max_marked = 1_000_000  // pallets and cartons, leaving out inner cartons

// What's true of the whole shipment, and may be shown to every customer.
pub data Voyage {
  reference: Text,
  date: time.Date,
  forwarder: Text,
  vessel: Text,
  from: Text,
  to: Text,
  currency: Text,
  has_sizes: Bool,
}

spec fn Voyage.is_as(self, described: Description) -> Bool {
  @reference == described.reference
    and @date == described.date
    and @forwarder == described.forwarder
    and @vessel == described.vessel
    and @from == described.from
    and @to == described.to
    and @currency == described.currency
}

pub type Container {
  pub readonly number: ContainerNumber,
  pub readonly seal: Text?,
  pub readonly tare: Int,
  pub readonly packages: List<Package>,  // including each customer's share of the shared pallets
  pub readonly shared_pallets: List<SharedPallets>,
}
  // A customer's papers give a shared pallet the forwarder's number, and a fair part of its weight.
  claim every package in @packages {
    if package.kind is :pallet_share(_) {
      any pallets in @shared_pallets { package.is_share_of(pallets) }
    }
  }

pub fn Container.shared_pallet_count(self) -> Int { @shared_pallets.sum(pallets => pallets.count) }

spec fn pallet_count(runs: [SharedPallets]) -> Int { runs.sum(pallets => pallets.count) }

spec fn is_numbered_after(runs: [SharedPallets], earlier: Int) -> Bool {
  every at, pallets in runs {
    pallets.first_number == earlier + pallet_count(runs[..at]) + 1
  }
}

// Every customer and container has some goods, and every charge applies to some. The totals of the
// grams, the money and the packages each fit in an Int, so no sum of a part of them can overflow.
pub type Shipment {
  pub readonly voyage: Voyage,
  pub readonly customers: List<Customer>,
  pub readonly containers: List<Container>,
  pub readonly charges: List<Charge>,
}
  // Each customer has its own C1, so only the mark says whose a package is.
  claim every at, later in @customers {
    every earlier in @customers[..at] {
      (earlier.mark else earlier.buyer.name) != (later.mark else later.buyer.name)
    }
  }

  // A seller's name and an invoice number name one invoice.
  claim every at, later in @customers {
    every earlier in @customers[..at] {
      earlier.seller.name != later.seller.name or earlier.invoice != later.invoice
    }
  }

  // Each pallet and carton gets a mark, so a mistyped count mustn't call for them without end.
  claim @containers.sum(each => marked(each.packages) + pallet_count(each.shared_pallets))
    <= 1_000_000

  // Shared pallets are numbered from 1 across the containers, with no gap or repeat.
  claim every at, container in @containers {
    earlier = @containers[..at].sum(each => pallet_count(each.shared_pallets))
    is_numbered_after(container.shared_pallets, earlier)
  }

// Leaves out inner cartons, and shares of pallets.
spec fn marked(packages: [Package]) -> Int {
  count_in(packages, :pallet) + count_in(packages, :carton)
}

spec fn held(packages: [Package], figure: Figure) -> Int {
  match figure {
    :packaging => packed(packages, :tare)
    :pieces => packed(packages, :pieces)
    :pallets => count_in(packages, :pallet)
    :cartons => count_in(packages, :carton) + count_in(packages, :inner_carton)
  }
}

// A shared pallet counts once, however many customers have a share of it.
spec fn stowed(packages: [Package], shared: [SharedPallets], figure: Figure) -> Int {
  held(packages, figure) + if figure is :pallets { pallet_count(shared) } else { 0 }
}

proof fn stowed_joins(
  a: [Package],
  b: [Package],
  a_shared: [SharedPallets],
  b_shared: [SharedPallets],
) {
  claim every figure: Figure {
    stowed(a + b, a_shared + b_shared, figure)
      == stowed(a, a_shared, figure) + stowed(b, b_shared, figure)
  }
}

spec fn Container.is_as(self, described: description.Container) -> Bool {
  @number == described.number
    and @seal == described.seal
    and @tare == described.tare_grams
    and litres_in(@packages) == described.packages.sum(package => measured(package))
    and every figure: Figure {
      stowed(@packages, @shared_pallets, figure)
        == described.packages.sum(package => multiplied_out(package, figure))
    }
}

spec fn Container.is_within_limits(self, described: description.Container) -> Bool {
  (if described.capacity_litres is some(capacity) { litres_in(@packages) <= capacity })
    and if described.max_gross_grams is some(maximum) { gross_of(@packages) + @tare <= maximum }
}

// It has no more pieces of any item than the description packs in it.
spec fn Container.has_no_strays(
  self,
  described: description.Container,
  customers: [Customer],
  currency: Str,
) -> Bool {
  every item: Frozen<Item> {
    packed(@packages, :pieces_of(item))
      <= described.packages.sum(package => asked_for(package, item, customers, currency))
  }
}

pub fn Shipment.new(described: Description) -> Shipment {
  claim if succeeds { result.customers == described.customers }
  claim if succeeds { result.voyage.is_as(described) }

  // Each container has the pieces, packages, packaging and volume that were described for it, once
  // each.
  claim if succeeds {
    result.containers.size == described.containers.size
      and every at, container in result.containers { container.is_as(described.containers[at]) }
  }

  // Papers are made only from a Shipment, so there are none for a container that's over a limit.
  claim if succeeds {
    every at, container in result.containers {
      container.is_within_limits(described.containers[at])
    }
  }

  // No piece is given another owner, SKU, order, code, origin, price or weight than was described.
  claim if succeeds {
    every at, container in result.containers {
      container.has_no_strays(described.containers[at], described.customers, described.currency)
    }
  }

  // Each charge has the amount that was described, and falls on the customer or container it named.
  claim if succeeds {
    result.charges.size == described.charges.size and every at, charge in result.charges {
      is_charged_as(
        charge,
        described.charges[at],
        result.customers,
        result.containers,
        described.currency,
      )
    }
  }

  // No price or charge is accepted with a fraction of a currency that has no cents.
  claim if succeeds and not currencies.has_cents(described.currency) {
    (every charge in described.charges { charge.amount.units % 100 == 0 })
      and every customer in described.customers { catalog.has_whole_prices(customer) }
  }

  if described.containers.is_empty() { refuse("containers", "a shipment needs a container") }
  refuse_repeats(described.customers.map(customer => customer.id), "customers")
  refuse_repeats(described.containers.map(container => container.number), "containers")
  refuse_same_shipping_marks(described.customers)
  refuse_same_invoices(described.customers)

  items = Catalog(described.customers, described.currency)
  has_sizes = sizes.are_given(described)
  var reader = Reader { has_sizes }, containers = List<Container>()
  for at, container in described.containers {
    invariant reader.shared_pallets == containers.sum(each => pallet_count(each.shared_pallets))
    invariant reader.marked
      == containers.sum(each => marked(each.packages) + pallet_count(each.shared_pallets))

    containers.push(reader.container(container, items, "containers[{at}]"))
  }

  // Goods that were forgotten would travel with no papers.
  for position, place in items.places {
    if not reader.packed_items.has(position) { refuse(place, "this item isn't in any package") }
  }

  checked_charges = charge_lookup.read(described, containers, has_sizes, goods_value: reader.money)

  Description { reference, date, forwarder, vessel, from, to, currency, customers, .. } = described
  voyage = Voyage { reference, date, forwarder, vessel, from, to, currency, has_sizes }
  Shipment { voyage, customers, containers, charges: checked_charges }
}

type Reader {
  has_sizes: Bool,
  packed_items: Set<Size> = Set(),  // by their positions
  grams: Int = 0,
  money: Int = 0,
  counted: Int = 0,  // packages and pieces
  marked: Int = 0,   // pallets and cartons
  shared_pallets: Int = 0,
}
  claim @marked <= max_marked

fn Reader.add_marked(edit self, holders: Int, each: Int, place: Str) {
  count = i128(holders) * each
  if count > max_marked - @marked {
    refuse(
      place,
      "this takes the shipment over its limit of {max_marked.with_commas()} pallets and cartons, "
        + "so check the counts",
    )
  }

  @marked += Int(count)
}

fn Reader.container(
  edit self,
  described: description.Container,
  items: Catalog,
  place: Str,
) -> Container {
  claim if succeeds {
    result.is_as(described) and result.has_no_strays(described, items.customers, items.currency)
  }

  claim if succeeds { result.is_within_limits(described) }
  claim if succeeds {
    is_numbered_after(result.shared_pallets, old @shared_pallets)
      and @shared_pallets == old @shared_pallets + pallet_count(result.shared_pallets)
  }

  claim if succeeds {
    @marked == old @marked + marked(result.packages) + pallet_count(result.shared_pallets)
  }

  if described.packages.is_empty() { refuse(place, "this container is empty") }
  if described.capacity_litres is not none {
    sizes.need(@has_sizes, "a capacity", "{place}.capacity_litres")
  }

  tare = tally(edit @grams, 1, described.tare_grams, place)

  var packages = List<Package>(), shared_pallets = List<SharedPallets>()
  for at, package in described.packages {
    invariant every figure: Figure {
      stowed(packages, shared_pallets, figure)
        == described.packages[..at].sum(done => multiplied_out(done, figure))
    }

    // This is why the container has no strays.
    invariant every item: Frozen<Item> {
      packed(packages, :pieces_of(item)) <= described.packages[..at].sum(
        done => asked_for(done, item, items.customers, items.currency)
      )
    }

    invariant @marked == old @marked + marked(packages) + pallet_count(shared_pallets)

    package_place = "{place}.packages[{at}]"
    filled = @fill(package, none, 1, items, package_place)
    if @has_sizes {
      sizes.refuse_missing(package, filled.is_shared_pallet(), package_place)
    }

    spec whole = filled
    if filled.is_shared_pallet() {
      pallets = SharedPallets {
        first_number: @shared_pallets + 1,
        count: filled.count,
        tare: filled.tare,
        size: filled.size,
        litres: filled.litres,
        cartons: filled.packages,
      }

      @shared_pallets += pallets.count
      shares = pallets.shares()
      prove every figure: Figure { stowed(shares, [pallets], figure) == whole.total(figure) }

      proof stowed_joins(packages, shares, shared_pallets, [pallets])
      packages.append(shares)
      shared_pallets.push(pallets)
    } else {
      own = filled.for_one_customer(package_place)
      proof stowed_joins(packages, [own], shared_pallets, [])
      packages.push(own)
    }
  }

  refuse_overload(described, packages, place)
  Container { number: described.number, seal: described.seal, tare, packages, shared_pallets }
}

fn refuse_overload(container: description.Container, packages: [Package], place: Str) {
  litres = packing.litres(packages)
  if container.capacity_litres is some(capacity) and litres > capacity {
    refuse(
      place,
      "{container.number} holds {litres.with_commas()} litres, "
        + "which is over its capacity_litres of {capacity.with_commas()}",
    )
  }

  maximum = container.max_gross_grams else return
  grams = packing.gross(packages) + container.tare_grams
  if grams > maximum {
    refuse(
      place,
      "{container.number} weighs {grams.with_commas()} grams with its cargo, "
        + "which is over its max_gross_grams of {maximum.with_commas()}",
    )
  }
}

// A run of packages, before we know whose it is.
data Filled {
  kind: Kind,
  count: Int,
  tare: Int,
  size: Dimensions?,
  litres: Int,
  goods: List<Goods>,
  packages: List<Package>,
}

spec fn Filled.total(self, figure: Figure) -> Int {
  own = match figure {
    :packaging => @tare
    :pieces => @goods.sum(each => each.pieces)
    :pallets => if @kind is :pallet { @count } else { 0 }
    :cartons => if @kind is :carton | :inner_carton { @count } else { 0 }
  }

  own + held(@packages, figure)
}

spec fn Filled.pieces_of(self, item: Frozen<Item>) -> Int {
  own_part(@goods, @tare, :pieces_of(item)) + packed(@packages, :pieces_of(item))
}

spec fn Filled.marked(self) -> Int {
  (if @kind is :pallet | :carton { @count } else { 0 }) + marked(@packages)
}

fn Filled.is_shared_pallet(self) -> Bool {
  @kind is :pallet
    and @goods.is_empty()
    and @packages.any(carton => carton.customer != @packages[0].customer)
}

fn Filled.for_one_customer(take self, place: Str) -> Package {
  claim if succeeds {
    result.kind == (old self).kind
      and result.litres == (old self).litres
      and marked([result]) == (old self).marked()
      and every figure: Figure { held([result], figure) == (old self).total(figure) }
      and every item: Frozen<Item> {
        packed([result], :pieces_of(item)) == (old self).pieces_of(item)
      }
  }

  Filled { kind, count, tare, size, litres, goods, packages } = take self
  customer = goods.first()?.item.customer
    else packages.first()?.customer
    else refuse(place, "this package is empty")
  if not packing.holds_only(customer, goods, packages) {
    refuse(place, "customers may only share a pallet, with all of its goods in their own cartons")
  }

  Package { customer, kind, count, tare, size, litres, goods, packages }
}

// Returns none if that kind of package can't go in `holder`, which is none for a container.
table kind_inside(holder: Kind?, kind: description.Kind) -> Kind? {
  none          | :pallet => :pallet
  none          | :carton => :carton
  some(:pallet) | :carton => :carton
  _             | :carton => :inner_carton
  _             | :pallet => none
}

// Reads the packages that are in each of `holders` packages of the kind `holder`.
fn Reader.fill(
  edit self,
  described: description.Package,
  holder: Kind?,
  holders: Int,
  items: Catalog,
  place: Str,
) -> Filled {
  claim @shared_pallets == old @shared_pallets
  claim if succeeds { @marked == old @marked + result.marked() }
  claim if succeeds { result.kind is not :pallet_share(_) }
  claim if succeeds and holder is none and holders == 1 { result.litres == measured(described) }
  claim if succeeds {
    every figure: Figure {
      result.total(figure) == holders * multiplied_out(described, figure)
    }
  }

  claim if succeeds and holders >= 0 {
    every item: Frozen<Item> {
      result.pieces_of(item)
        <= holders * asked_for(described, item, items.customers, items.currency)
    }
  }

  kind = kind_inside(holder, described.kind)
    else refuse(place, "a pallet can't be inside another package")
  if kind is not :inner_carton { @add_marked(holders, described.count, place) }
  count = tally(edit @counted, holders, described.count, place)
  tare = tally(edit @grams, count, described.tare_grams, place)

  var goods = List<Goods>(), packages = List<Package>()
  for at, each in described.goods {
    invariant goods.sum(done => done.pieces)
      == count * described.goods[..at].sum(done => done.quantity)

    invariant if holders >= 0 {
      every item: Frozen<Item> {
        own_part(goods, tare, :pieces_of(item))
          <= count * described.goods[..at].sum(
            done => catalog.quantity_of(done, item, items.customers, items.currency)
          )
      }
    }

    goods.push(@goods(each, count, items, "{place}.goods[{at}]"))
  }

  for at, each in described.packages {
    invariant every figure: Figure {
      held(packages, figure)
        == count * described.packages[..at].sum(done => multiplied_out(done, figure))
    }

    invariant if holders >= 0 {
      every item: Frozen<Item> {
        packed(packages, :pieces_of(item))
          <= count * described.packages[..at].sum(
            done => asked_for(done, item, items.customers, items.currency)
          )
      }
    }

    invariant @marked
      == old @marked + (if kind is :inner_carton { 0 } else { count }) + marked(packages)

    inner_place = "{place}.packages[{at}]"
    packages.push(@fill(each, kind, count, items, inner_place).for_one_customer(inner_place))
  }

  sizes.refuse_too_small(described, place)
  size = described.size_cm
  litres = if holder is none and size is some(outside) { sizes.litres(count, outside) } else { 0 }
  Filled { kind, count, tare, size, litres, goods, packages }
}

fn Reader.goods(
  edit self,
  described: description.Goods,
  holders: Int,
  items: Catalog,
  place: Str,
) -> Goods {
  claim if succeeds {
    is_named_by(result.item, described, items.customers, items.currency)
  }

  item = items.find(described, place)
  @packed_items.add(item.position)
  pieces = tally(edit @counted, holders, described.quantity, place)
  _ = tally(edit @grams, pieces, item.net, place)
  _ = tally(edit @money, pieces, item.price, place)
  Goods { item, pieces }
}
