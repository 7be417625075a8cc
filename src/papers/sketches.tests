// Turns small generated values into valid descriptions. There are few customers, products and
// containers, so that they often meet.
import time
import ../description {
  Split, Charge, Container, Customer, Description, Dimensions, Goods, Item, Order, Package, Party,
}
import ../labels { Label }
import ../money { Money }

pub type Who = cyd | ann | bob
pub type Few = Int where 1 <= it <= 3

// The cups have one SKU and one description. Two of them differ only in their order. The cloths'
// codes differ only at the end, and only in case.
pub table Product | order: Str | sku: Str | code: Str         | origin: Str {
  cup             | "A"        | "cup"    | "6912"            | "CN"
  other_cup       | "B"        | "cup"    | "6911"            | "VN"
  plate           | "B"        | "plate"  | "6912"            | "CN"
  vase            | "A"        | "vase"   | "6912"            | "VN"
  cloth           | "B"        | "cloth"  | "6302.91.00.00-a" | "CN"
  other_cloth     | "B"        | "towel"  | "6302.91.00.00-A" | "CN"
  same_cup        | "C"        | "cup"    | "6912"            | "CN"
}

// Customers choose their own order numbers, so they may all have an order C.
fn Product.order_number(self, who: Who) -> Text {
  if @order == "C" { "C" } else { "{who.name}-{@order}" }
}

pub data Filling { product: Product, quantity: Few }
pub data Inner { count: Few, tare: u8 }

// What's done to a carton's contents before they go in.
pub type Step = add(Filling) | add_boxed(Inner, Filling) | box_all(Inner)

pub type Steps = List<Step> where it.size <= 3
pub data Carton { who: Who, count: Few, tare: u8, filling: Filling, steps: Steps }
pub type Cartons = List<Carton> where it.size <= 3

pub type Shape =
  | loose(Carton)
  | stacked(Carton, Cartons)     // a pallet, which is shared if the cartons' owners differ
  | bare(Who, Filling, Cartons)  // one customer's pallet, with goods straight on it

// A charge may be limited to the container or the customer of the unit that it's generated with.
pub data Fee { minor_units: u16, split: Split, names_container: Bool, names_customer: Bool }
pub data Unit { container: Few, count: Few, tare: u16, shape: Shape, fee: Fee? }
pub type Units = List<Unit> where it.size <= 6
pub data Catalog { prices: [u16; 7], nets: [u8; 7] }

// Packages take these sizes in turn, if the shipment has sizes. They're small, so that a litre is
// often more than a carton, and kilograms and litres are close. A package that needn't have a size
// may skip its turn.
pub type Side = Int where 1 <= it <= 24
pub data Outline { sides: [Side; 3], is_skipped: Bool }

pub data Sketch {
  first: Unit,
  rest: Units,
  catalogs: [Catalog; 3],
  has_one_buyer: Bool,
  has_sizes: Bool,
  outlines: [Outline; 5],
  is_in_yen: Bool,  // Then the prices and fees are whole yen, and not cents.
}

pub fn Sketch.describe(self) -> Description {
  units = [@first] + @rest
  var containers = List<Container>()
  for number, own in units.group_by(unit => unit.container) {
    containers.push(Container {
      number: "BOX{number}",
      seal: if number == 1 { none } else { "SEAL-000000{number}" },
      tare_grams: 1000 * number,
      packages: own.map(unit_package),
    })
  }

  if @has_sizes {
    var turn = 0
    for edit container in containers {
      for edit package in container.packages { @give_sizes(edit package, true, edit turn) }
    }
  }

  packed = containers.flat_map(container => container.packages.flat_map(goods_in))
  customers = Who.all
    .map(who => @customer(who, packed.filter(goods => goods.customer == who.name)))
    .filter(customer => not customer.orders.is_empty())

  var charges = units.filter_map(unit => @unit_charge(unit))
  for at, edit charge in charges { charge.name = "Fee {at}" }

  Description {
    reference: "R1",
    date: time.Date.of(2027, 1, 8) else panic("that's a date"),
    forwarder: "Forwarder",
    vessel: "Vessel",
    from: "Here",
    to: "There",
    currency: if @is_in_yen { "JPY" } else { "USD" },
    customers,
    containers,
    charges,
  }
}

// Changes each text that may be in any language. `change` has to keep different texts different.
pub fn reword(described: Description, change: fn(Str) -> Text) -> Description {
  var new = copy described
  new.reference = change(new.reference)
  new.forwarder = change(new.forwarder)
  new.vessel = change(new.vessel)
  new.from = change(new.from)
  new.to = change(new.to)
  for edit charge in new.charges { charge.name = change(charge.name) }
  for edit container in new.containers {
    if container.seal is some(seal) { container.seal = change(seal) }
    for edit package in container.packages { reword_goods(edit package, change) }
  }

  for edit customer in new.customers {
    customer.invoice = change(customer.invoice)
    customer.terms = change(customer.terms else "CFR")
    if customer.mark is some(mark) { customer.mark = change(mark) }
    reword_party(edit customer.seller, change)
    reword_party(edit customer.buyer, change)
    for edit order in customer.orders {
      order.number = change(order.number)
      for edit item in order.items {
        item.sku = change(item.sku)
        item.description = change(item.description)
      }
    }
  }

  new
}

fn reword_party(edit party: Party, change: fn(Str) -> Text) {
  party.name = change(party.name)
  for edit line in party.address { line = change(line) }
}

fn reword_goods(edit package: Package, change: fn(Str) -> Text) {
  for edit inner in package.packages { reword_goods(edit inner, change) }
  for edit goods in package.goods {
    goods.sku = change(goods.sku)
    if goods.order is some(number) { goods.order = change(number) }
  }
}

// So many cents, or yen.
pub fn Sketch.money(self, units: u32) -> Money {
  Money.units(if @is_in_yen { 100 * Int(units) } else { Int(units) })
}

// The cents in a sum, or the yen. Of the currencies with no cents, the models know only yen.
pub fn units_of(sum: Money, currency: Str) -> Int {
  if currency == "JPY" { sum.to_int(:down) } else { sum.units }
}

pub fn goods_in(package: Package) -> List<Goods> {
  package.goods + package.packages.flat_map(goods_in)
}

pub fn owners_of(package: Package) -> List<description.CustomerId> {
  Set.of(goods_in(package).map(goods => goods.customer)).keys()
}

// The volume of all `count` of these packages in one holder, or 0 if they have no size.
pub fn cubic_cm(package: Package) -> Int {
  [length, width, height] = package.size_cm else return 0
  package.count * length * width * height
}

// A size is stretched until it holds what's inside.
fn Sketch.give_sizes(self, edit package: Package, is_needed: Bool, edit turn: Int) {
  is_shared = owners_of(package).size > 1
  for edit inner in package.packages { @give_sizes(edit inner, is_shared, edit turn) }

  outline = @outlines[turn % @outlines.size]
  turn += 1
  if outline.is_skipped and not is_needed { return }

  var size: Dimensions = [outline.sides[0], outline.sides[1], outline.sides[2]]
  while size[0] * size[1] * size[2] < package.packages.sum(cubic_cm) {
    size[size.find_min_by(side => side) else panic("there are three")] *= 2
  }

  package.size_cm = size
}

fn Sketch.customer(self, who: Who, goods: [Goods]) -> Customer {
  id = who.name
  catalog = @catalogs[Int(who)]
  products =
    Product.all.filter(product => goods.any(each => each == product.goods(who, each.quantity)))
  var orders = List<Order>()
  for number, own in products.group_by(product => product.order_number(who)) {
    orders.push(Order {
      number,
      items: own.map(product => Item {
        sku: product.sku,
        description: "{product.sku} of {id}",
        code: product.code,
        origin: product.origin,
        price: @money(catalog.prices[Int(product)]),
        net_grams: Int(catalog.nets[Int(product)]) + 1,
      }),
    })
  }

  seller = Party { name: "{id} and sons", address: ["1 {id} road"] }
  buyer = Party { name: if @has_one_buyer { "Importer" } else { "{id} stores" }, address: [] }

  // Of those who share a buyer, only one can be marked with its name.
  mark: Label? = if @has_one_buyer and who != :ann { "For {id}" } else { none }
  Customer { id, invoice: "{id}/1", terms: none, mark, seller, buyer, orders }
}

// Only the cups name their order, since only they may need to.
fn Product.goods(self, who: Who, quantity: description.Positive) -> Goods {
  var goods = Goods { customer: who.name, order: none, sku: @sku, quantity }
  if @sku == "cup" { goods.order = @order_number(who) }
  goods
}

fn Filling.goods(self, who: Who) -> Goods { @product.goods(who, @quantity) }

fn Inner.holding(self, goods: [Goods], packages: [Package]) -> Package {
  Package { kind: :carton, count: @count, tare_grams: @tare, goods, packages }
}

fn Carton.package(self, who: Who) -> Package {
  var goods: List<Goods> = [@filling.goods(who)], packages = List<Package>()
  for step in @steps {
    match step {
      :add(filling) => goods.push(filling.goods(who))
      :add_boxed(inner, filling) => packages.push(inner.holding([filling.goods(who)], []))
      :box_all(inner) => {
        packages = [inner.holding(goods, packages)]
        goods.clear()
      }
    }
  }

  Package { kind: :carton, count: @count, tare_grams: @tare, goods, packages }
}

fn unit_package(unit: Unit) -> Package {
  pallet = Package { kind: :pallet, count: unit.count, tare_grams: unit.tare }
  match unit.shape {
    :loose(carton) => carton.package(carton.who)
    :stacked(first, rest) => Package {
      ..pallet,
      packages: ([first] + rest).map(each => each.package(each.who)),
    }
    :bare(who, filling, cartons) => Package {
      ..pallet,
      goods: [filling.goods(who)],
      packages: cartons.map(each => each.package(who)),
    }
  }
}

// Without sizes, a split that needs them would be refused.
table split_for(split: Split, has_sizes: Bool) -> Split {
  :volume           | false => :weight
  :weight_or_volume | false => :equal
  _                 | _     => split
}

fn Sketch.unit_charge(self, unit: Unit) -> Charge? {
  fee = try unit.fee
  var charge = Charge {
    name: "Fee",
    amount: @money(fee.minor_units),
    split: split_for(fee.split, @has_sizes),
    container: none,
    customer: none,
  }

  if fee.names_container { charge.container = "BOX{unit.container}" }
  if fee.names_customer { charge.customer = goods_in(unit_package(unit))[0].customer }
  charge
}
