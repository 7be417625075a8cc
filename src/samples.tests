// Descriptions that the tests share.
import time
import ./description {
  Basis, Charge, Container, Currency, Customer, Description, Dimensions, Goods, Item, Money, Order,
  Package, Party, Positive, Tare,
}
import ./shipment { Shipment }

const example_bytes: [u8] = embed "../example/shipment.json"

pub fn example() -> Text { example_bytes.utf8() else panic("the example is UTF-8") }

// Returns the example with the first `from` changed to `to`.
pub fn example_with(from: Str, to: Str) -> Text {
  source = example()
  (before, some(after)) = source.cut_text(from) else panic("the example has that text")
  "{before}{to}{after}"
}

pub fn example_shipment() -> Shipment { Shipment(description.read(example())) }

// Acme sends Alder Ltd a carton of mugs, and Bolt sends Birch NV one that's just like it.
pub fn two_cartons() -> Description {
  packages: List<Package> = [mug_carton("acme"), mug_carton("bolt")]
  Description {
    reference: "R1",
    date: time.Date.of(2027, 1, 9) else panic("that's a date"),
    forwarder: "F",
    vessel: "V",
    from: "Ningbo",
    to: "Leith",
    currency: "USD",
    customers: [
      mug_customer("acme", "1", "Acme", "Alder Ltd"),
      mug_customer("bolt", "2", "Bolt", "Birch NV"),
    ],
    containers: [Container { number: "BOX1", seal: none, tare_grams: 2_000_000, packages }],
  }
}

fn mug_customer(id: Str, invoice: Str, seller: Str, buyer: Str) -> Customer {
  mug = Item {
    sku: "MUG",
    description: "Mug",
    code: "6912.00",
    origin: "CN",
    price: 2.50,
    net_grams: 400,
  }

  Customer {
    id,
    invoice,
    terms: none,
    mark: none,
    seller: Party { name: seller, address: ["1 Kiln Rd"] },
    buyer: Party { name: buyer, address: ["2 Quay St"] },
    orders: [Order { number: "PO-1", items: [mug] }],
  }
}

fn mug_carton(customer: Str) -> Package {
  mugs = Goods { customer, order: none, sku: "MUG", quantity: 10 }
  Package { kind: :carton, tare_grams: 500, goods: [mugs] }
}

// Alder's pillows are light for their size, and Birch's bolts are heavy. Cedar sends mugs.
table Trader | title: Str | sku: Str | goods: Str | code: Str | cents: Int | grams: Int {
  alder      | "Alder"    | "PILLOW" | "Pillow"   | "9404.90" | 400        | 800
  birch      | "Birch"    | "BOLT"   | "Bolt"     | "7318.15" | 10         | 50
  cedar      | "Cedar"    | "MUG"    | "Mug"      | "6912.00" | 250        | 400
}

fn Trader.customer(self) -> Customer {
  var customer = mug_customer(@name, "1", "{@title} Works", "{@title} Ltd")
  customer.orders[0].items[0] = Item {
    sku: @sku,
    description: @goods,
    code: @code,
    origin: "CN",
    price: Money.units(@cents),
    net_grams: @grams,
  }

  customer
}

fn Trader.cartons(
  self,
  count: Positive,
  tare_grams: Tare,
  size_cm: Dimensions,
  quantity: Positive,
) -> Package {
  goods = Goods { customer: @name, order: none, sku: @sku, quantity }
  Package { kind: :carton, count, tare_grams, size_cm, goods: [goods] }
}

fn pillows(count: Positive) -> Package { Trader.alder.cartons(count, 1000, [80, 60, 40], 10) }

fn bolts(count: Positive, size: Dimensions) -> Package {
  Trader.birch.cartons(count, 650, size, 375)
}

fn mugs(count: Positive, size: Dimensions) -> Package { Trader.cedar.cartons(count, 500, size, 12) }

fn pallets(count: Positive, tare_grams: Tare, size_cm: Dimensions, packages: [Package]) -> Package {
  Package { kind: :pallet, count, tare_grams, size_cm, packages }
}

pub fn charge(name: Str, amount: Money, split: Basis) -> Charge {
  Charge { name, amount, split, container: none, customer: none }
}

fn shipment_of(traders: [Trader], loads: [List<Package>], charges: [Charge]) -> Description {
  Description {
    ..two_cartons(),
    customers: traders.map(trader => trader.customer()),
    containers: List.filled_by(loads.size, at => Container {
      number: "BOX{at + 1}",
      seal: none,
      tare_grams: 2_200_000,
      packages: loads[at],
    }),
    charges,
  }
}

// The pillows take 80% of the space, and are 18% of the weight. The container is exactly full.
pub fn pillows_and_bolts() -> Description {
  stacked = pallets(5, 25_000, [120, 100, 80], [bolts(40, [30, 25, 20])])
  freight = charge("Ocean freight", 2000, :volume)
  var described = shipment_of([:alder, :birch], [[pillows(100), stacked]], [freight])
  described.containers[0].capacity_litres = 24_000
  described.containers[0].max_gross_grams = 7_105_000
  described
}

// Cedar's litres exceed its kilograms in BOX1 and over both containers, but not in BOX2.
pub fn mugs_in_two_containers() -> Description {
  bare = Package { ..Trader.cedar.cartons(1, 20_000, [100, 100, 100], 3450), kind: :pallet }
  stacked = pallets(1, 25_000, [120, 100, 60], [bolts(40, [30, 25, 20])])
  shipment_of(
    Trader.all,
    [[pillows(10), mugs(10, [50, 40, 40])], [stacked, bare]],
    [
      charge("Ocean freight", 1000, :weight_or_volume),
      Charge { ..charge("Unloading", 300, :weight_or_volume), container: "BOX2" },
      charge("Papers", 30, :equal),
    ],
  )
}

// All three share two pallets, and Cedar has loose cartons too. No run is a whole number of litres.
pub fn two_shared_pallets() -> Description {
  cartons: List<Package> = [pillows(2), bolts(7, [31, 25, 21]), mugs(3, [45, 33, 27])]
  shipment_of(
    Trader.all,
    [[pallets(2, 20_000, [121, 81, 103], cartons), mugs(9, [45, 33, 27])]],
    [charge("Ocean freight", 500, :volume), charge("Haulage", 100, :weight)],
  )
}

// Alder sends 10 cartons of 20 mugs, and Birch some cartons of 40 bells. Nothing has a size.
pub fn mugs_and_bells(
  currency: Currency,
  to: Str,
  mug_price: Money,
  bell_price: Money,
  bell_cartons: Positive,
  freight: Money,
) -> Description {
  alder = mug_customer("alder", "1", "Alder Works", "Alder Ltd")
  birch = mug_customer("birch", "1", "Birch Works", "Birch Ltd")
  mug_goods = Goods { customer: "alder", order: none, sku: "MUG", quantity: 20 }
  bell_goods = Goods { customer: "birch", order: none, sku: "BELL", quantity: 40 }
  cartons: List<Package> = [
    Package { kind: :carton, count: 10, tare_grams: 1000, goods: [mug_goods] },
    Package { kind: :carton, count: bell_cartons, tare_grams: 200, goods: [bell_goods] },
  ]

  var described = Description {
    ..shipment_of([], [cartons], [charge("Ocean freight", freight, :weight)]),
    currency,
    to,
    customers: [alder, birch],
  }

  described.customers[0].orders[0].items[0].price = mug_price
  described.customers[1].orders[0].items[0] = Item {
    sku: "BELL",
    description: "Bell",
    code: "8306.10",
    origin: "CN",
    price: bell_price,
    net_grams: 70,
  }

  described
}

// The first few traders each send so many cartons of 20 mugs, and there are no charges.
pub fn mugs_to_aqaba(cartons: [Positive]) -> Description {
  var described = Description { ..shipment_of([], [[]], []), to: "Aqaba" }
  for at, count in cartons {
    trader = Trader.all[at]
    var customer = mug_customer(trader.name, "1", "{trader.title} Works", "{trader.title} Ltd")
    customer.orders[0].items[0].price = 2
    described.customers.push(customer)

    var package = Package { ..mug_carton(trader.name), count }
    package.goods[0].quantity = 20
    described.containers[0].packages.push(package)
  }

  described
}
