// Turns small generated values into valid descriptions. There are few customers, products and
// containers, so that they often meet.
import time
import ../description {
  Basis, Charge, Container, Customer, Description, Goods, Item, Order, Package, Party,
}

pub type Who = ann | bob | cyd
pub type Few = Int where 1 <= it <= 3

pub table Product | order: Str | code: Str | origin: Str {
  cup             | "A"        | "6912"    | "CN"
  plate           | "B"        | "6912"    | "CN"
  vase            | "A"        | "6912"    | "VN"
  cloth           | "B"        | "6302"    | "CN"
}

pub data Filling { product: Product, quantity: Few }
pub data Inner { count: Few, tare: u8, filling: Filling }
pub data Carton { who: Who, count: Few, tare: u8, filling: Filling, extra: Filling?, inner: Inner? }
pub type Cartons = List<Carton> where it.size <= 3

pub type Shape =
  | loose(Carton)
  | stacked(Carton, Cartons)  // a pallet, which is shared if the cartons' owners differ
  | bare(Who, Filling)        // a pallet with goods straight on it

// A charge may be limited to the container or the customer of the unit that it's generated with.
pub data Fee { cents: u16, basis: Basis, names_container: Bool, names_customer: Bool }
pub data Unit { container: Few, count: Few, tare: u16, shape: Shape, fee: Fee? }
pub type Units = List<Unit> where it.size <= 6
pub data Sketch { first: Unit, rest: Units, prices: [u16; 4], nets: [u8; 4] }

pub fn Sketch.describe(self) -> Description {
  units = [@first] + @rest
  var containers = List<Container>()
  for number, own in units.group_by(unit => unit.container) {
    containers.push(Container {
      number: "BOX{number}",
      seal: none,
      tare_grams: 1000 * number,
      packages: own.map(unit_package),
    })
  }

  packed = containers.flat_map(container => container.packages.flat_map(goods_in))
  var customers = List<Customer>()
  for id, goods in packed.group_by(goods => goods.customer) { customers.push(@customer(id, goods)) }

  Description {
    reference: "R1",
    date: time.Date.of(2027, 1, 8) else panic("that's a date"),
    forwarder: "Forwarder",
    vessel: "Vessel",
    from: "Here",
    to: "There",
    currency: "USD",
    customers,
    containers,
    charges: units.filter_map(unit_charge),
  }
}

pub fn goods_in(package: Package) -> List<Goods> {
  package.goods + package.packages.flat_map(goods_in)
}

fn Sketch.customer(self, id: Str, goods: [Goods]) -> Customer {
  products = Product.all.filter(product => goods.any(each => each.sku == product.name))
  var orders = List<Order>()
  for number, own in products.group_by(product => "{id}-{product.order}") {
    orders.push(Order {
      number,
      items: own.map(product => Item {
        sku: product.name,
        description: "{product.name} of {id}",
        code: product.code,
        origin: product.origin,
        price: description.Money.units(@prices[Int(product)]),
        net_grams: Int(@nets[Int(product)]) + 1,
      }),
    })
  }

  party = Party { name: id, address: [] }
  Customer { id, invoice: id, terms: none, mark: none, seller: party, buyer: party, orders }
}

fn Filling.goods(self, who: Who) -> Goods {
  Goods { customer: who.name, order: none, sku: @product.name, quantity: @quantity }
}

fn Carton.package(self) -> Package {
  var package = Package {
    kind: :carton,
    count: @count,
    tare_grams: @tare,
    goods: [@filling.goods(@who)],
  }

  if @extra is some(extra) { package.goods.push(extra.goods(@who)) }
  if @inner is some(inner) {
    package.packages.push(Package {
      kind: :carton,
      count: inner.count,
      tare_grams: inner.tare,
      goods: [inner.filling.goods(@who)],
    })
  }

  package
}

fn unit_package(unit: Unit) -> Package {
  pallet = Package { kind: :pallet, count: unit.count, tare_grams: unit.tare }
  match unit.shape {
    :loose(carton) => carton.package()
    :stacked(first, rest) => Package {
      ..pallet,
      packages: ([first] + rest).map(each => each.package()),
    }
    :bare(who, filling) => Package { ..pallet, goods: [filling.goods(who)] }
  }
}

fn unit_charge(unit: Unit) -> Charge? {
  fee = try unit.fee
  var charge = Charge {
    name: "Fee",
    amount: description.Money.units(fee.cents),
    split: fee.basis,
    container: none,
    customer: none,
  }

  if fee.names_container { charge.container = "BOX{unit.container}" }
  if fee.names_customer { charge.customer = goods_in(unit_package(unit))[0].customer }
  charge
}
