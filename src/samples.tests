// Descriptions that the tests share.
import time
import ./description {
  Split, Charge, Container, Currency, Customer, Description, Dimensions, Goods, Item, Order,
  Package, Party, Positive, Tare,
}
import ./money { Money }
import ./shipment { Shipment }

const example_bytes: [u8] = embed "../example/shipment.json"

pub fn example() -> Text { example_bytes.utf8() else panic("the example is UTF-8") }

// Returns the example with the first `from` changed to `to`.
pub fn example_with(from: Str, to: Str) -> Text {
  source = example()
  (before, some(after)) = source.cut_text(from) else panic("the example has that text")
  "{before}{to}{after}"
}

pub fn example_shipment() -> Shipment { Shipment(description.read(example())) }

// What's sent. Pillows are light for their size, and bolts are heavy.
table Product | sku: Str | title: Str | code: Str | grams: Int {
  pillow      | "PILLOW" | "Pillow"   | "9404.90" | 800
  bolt        | "BOLT"   | "Bolt"     | "7318.15" | 50
  mug         | "MUG"    | "Mug"      | "6912.00" | 400
  bell        | "BELL"   | "Bell"     | "8306.10" | 70
}

// Who sends it. Each sample says what its traders send, and at what price.
table Trader | invoice: Str | seller: Str   | buyer: Str {
  alder      | "1"          | "Alder Works" | "Alder Ltd"
  birch      | "1"          | "Birch Works" | "Birch Ltd"
  cedar      | "1"          | "Cedar Works" | "Cedar Ltd"
  acme       | "1"          | "Acme"        | "Alder Ltd"
  bolt       | "2"          | "Bolt"        | "Birch NV"
}

// A trader's one order, which has one item.
data Sale { trader: Trader, product: Product, price: Money }

fn Trader.sends(self, product: Product, price: Money) -> Sale {
  Sale { trader: self, product, price }
}

fn Sale.customer(self) -> Customer {
  item = Item {
    sku: @product.sku,
    description: @product.title,
    code: @product.code,
    origin: "CN",
    price: @price,
    net_grams: @product.grams,
  }

  Customer {
    id: @trader.name,
    invoice: @trader.invoice,
    terms: none,
    mark: none,
    seller: Party { name: @trader.seller, address: ["1 Kiln Rd"] },
    buyer: Party { name: @trader.buyer, address: ["2 Quay St"] },
    orders: [Order { number: "PO-1", items: [item] }],
  }
}

fn Sale.cartons(
  self,
  count: Positive,
  tare_grams: Tare,
  quantity: Positive,
  size_cm: Dimensions? = none,
) -> Package {
  goods = Goods { customer: @trader.name, order: none, sku: @product.sku, quantity }
  Package { kind: :carton, count, tare_grams, size_cm, goods: [goods] }
}

fn pallets(count: Positive, tare_grams: Tare, size_cm: Dimensions, packages: [Package]) -> Package {
  Package { kind: :pallet, count, tare_grams, size_cm, packages }
}

pub fn charge(name: Str, amount: Money, split: Split) -> Charge {
  Charge { name, amount, split, container: none, customer: none }
}

// Each load goes in a container of its own, from BOX1 on.
fn shipment_of(sales: [Sale], loads: [List<Package>], charges: [Charge]) -> Description {
  Description {
    reference: "R1",
    date: time.Date.of(2027, 1, 9) else panic("that's a date"),
    forwarder: "F",
    vessel: "V",
    from: "Ningbo",
    to: "Leith",
    currency: "USD",
    customers: sales.map(sale => sale.customer()),
    containers: List.filled_by(loads.size, at => Container {
      number: "BOX{at + 1}",
      seal: none,
      tare_grams: 2_200_000,
      packages: loads[at],
    }),
    charges,
  }
}

// Acme sends Alder Ltd a carton of mugs, and Bolt sends Birch NV one that's just like it.
pub fn two_cartons() -> Description {
  sales = [Trader.acme.sends(:mug, 2.50), Trader.bolt.sends(:mug, 2.50)]
  cartons = sales.map(sale => sale.cartons(1, tare_grams: 500, quantity: 10))
  var described = shipment_of(sales, [cartons], [])
  described.containers[0].tare_grams = 2_000_000
  described
}

// Alder sends 10 cartons of 20 mugs, and Birch some cartons of 40 bells. Nothing has a size.
pub fn mugs_and_bells(
  currency: Currency,
  to: Str,
  mug_price: Money,
  bell_price: Money,
  bell_cartons: Positive,
  freight: Money,
) -> Description {
  (mugs, bells) = (Trader.alder.sends(:mug, mug_price), Trader.birch.sends(:bell, bell_price))
  cartons: List<Package> = [
    mugs.cartons(10, tare_grams: 1000, quantity: 20),
    bells.cartons(bell_cartons, tare_grams: 200, quantity: 40),
  ]
  Description {
    ..shipment_of([mugs, bells], [cartons], [charge("Ocean freight", freight, :weight)]),
    currency,
    to,
  }
}

// The first few traders each send so many cartons of 20 mugs, and there are no charges.
pub fn mugs_to_aqaba(counts: [Positive]) -> Description {
  sales = Trader.all[..counts.size].map(trader => trader.sends(:mug, 2))
  cartons =
    List.filled_by(counts.size, at => sales[at].cartons(counts[at], tare_grams: 500, quantity: 20))
  Description { ..shipment_of(sales, [cartons], []), to: "Aqaba" }
}

// The samples below have sizes, and are made up of these.
const pillows = Trader.alder.sends(:pillow, 4)
const bolts = Trader.birch.sends(:bolt, 0.10)
const cedar_mugs = Trader.cedar.sends(:mug, 2.50)

fn pillow_cartons(count: Positive) -> Package {
  pillows.cartons(count, tare_grams: 1000, quantity: 10, size_cm: [80, 60, 40])
}

fn bolt_cartons(count: Positive, size_cm: Dimensions) -> Package {
  bolts.cartons(count, tare_grams: 650, quantity: 375, size_cm)
}

fn mug_cartons(count: Positive, size_cm: Dimensions) -> Package {
  cedar_mugs.cartons(count, tare_grams: 500, quantity: 12, size_cm)
}

// The pillows take 80% of the space, and are 18% of the weight. The container is exactly full.
pub fn pillows_and_bolts() -> Description {
  stacked = pallets(5, 25_000, [120, 100, 80], [bolt_cartons(40, [30, 25, 20])])
  freight = charge("Ocean freight", 2000, :volume)
  var described = shipment_of([pillows, bolts], [[pillow_cartons(100), stacked]], [freight])
  described.containers[0].capacity_litres = 24_000
  described.containers[0].max_gross_grams = 7_105_000
  described
}

// Cedar's litres exceed its kilograms in BOX1 and over both containers, but not in BOX2.
pub fn mugs_in_two_containers() -> Description {
  bare = Package {
    ..cedar_mugs.cartons(1, tare_grams: 20_000, quantity: 3450, size_cm: [100, 100, 100]),
    kind: :pallet,
  }

  stacked = pallets(1, 25_000, [120, 100, 60], [bolt_cartons(40, [30, 25, 20])])
  shipment_of(
    [pillows, bolts, cedar_mugs],
    [[pillow_cartons(10), mug_cartons(10, [50, 40, 40])], [stacked, bare]],
    [
      charge("Ocean freight", 1000, :weight_or_volume),
      Charge { ..charge("Unloading", 300, :weight_or_volume), container: "BOX2" },
      charge("Papers", 30, :equal),
    ],
  )
}

// All three share two pallets, and Cedar has loose cartons too. No run is a whole number of litres.
pub fn two_shared_pallets() -> Description {
  cartons: List<Package> = [
    pillow_cartons(2),
    bolt_cartons(7, [31, 25, 21]),
    mug_cartons(3, [45, 33, 27]),
  ]
  shipment_of(
    [pillows, bolts, cedar_mugs],
    [[pallets(2, 20_000, [121, 81, 103], cartons), mug_cartons(9, [45, 33, 27])]],
    [charge("Ocean freight", 500, :volume), charge("Haulage", 100, :weight)],
  )
}
