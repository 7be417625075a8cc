// Descriptions that the tests share.
import time
import ./description { Container, Customer, Description, Goods, Item, Order, Package, Party }
import ./shipment { Shipment }

const example_bytes: [u8] = embed "../example/shipment.json"

pub fn example() -> Text { example_bytes.utf8() else panic("the example is UTF-8") }

// Returns the example with the first `from` changed to `to`.
pub fn example_with(from: Str, to: Str) -> Text {
  source = example()
  (before, some(after)) = source.cut_text(from) else panic("the example has that text")
  "{before}{to}{after}"
}

pub fn example_shipment() -> Shipment { Shipment(description.read(example())) }

// Acme sends Alder Ltd a carton of mugs, and Bolt sends Birch NV one that's just like it.
pub fn two_cartons() -> Description {
  packages: List<Package> = [mug_carton("acme"), mug_carton("bolt")]
  Description {
    reference: "R1",
    date: time.Date.of(2027, 1, 9) else panic("that's a date"),
    forwarder: "F",
    vessel: "V",
    from: "Ningbo",
    to: "Leith",
    currency: "USD",
    customers: [
      mug_customer("acme", "1", "Acme", "Alder Ltd"),
      mug_customer("bolt", "2", "Bolt", "Birch NV"),
    ],
    containers: [Container { number: "BOX1", seal: none, tare_grams: 2_000_000, packages }],
  }
}

fn mug_customer(id: Str, invoice: Str, seller: Str, buyer: Str) -> Customer {
  mug = Item {
    sku: "MUG",
    description: "Mug",
    code: "6912.00",
    origin: "CN",
    price: 2.50,
    net_grams: 400,
  }

  Customer {
    id,
    invoice,
    terms: none,
    mark: none,
    seller: Party { name: seller, address: ["1 Kiln Rd"] },
    buyer: Party { name: buyer, address: ["2 Quay St"] },
    orders: [Order { number: "PO-1", items: [mug] }],
  }
}

fn mug_carton(customer: Str) -> Package {
  mugs = Goods { customer, order: none, sku: "MUG", quantity: 10 }
  Package { kind: :carton, tare_grams: 500, goods: [mugs] }
}
