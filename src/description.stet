// A shipment as the forwarder writes it, in JSON. Each value is checked by itself here, by its
// type. shipment.stet checks that they fit together.
import json { Json }
import time
import ./json_errors
import ./labels { Label }
import ./money { Money }

pub fn read(source: Str) -> Description {
  json.decode_strict<Description>(source) catch e { fail json_errors.explain(e, source) }
}

pub data Description is Json {
  reference: Label,
  date: time.Date,
  forwarder: Label,
  vessel: Label,
  from: Label,
  to: Label,
  currency: Currency,
  customers: List<Customer>,
  containers: List<Container>,
  charges: List<Charge> = [],
}

pub data Customer {
  id: CustomerId,
  invoice: Label,
  terms: Label?,
  mark: Label?,
  seller: Party,
  buyer: Party,
  orders: List<Order>,
}

// The name that's printed on its packages.
pub fn Customer.shipping_mark(self) -> Text { @mark else @buyer.name }

pub data Party { name: Label, address: List<Label> }
pub data Order { number: Label, items: List<Item> }

// The price and the weight are those of one piece.
pub data Item {
  sku: Label,
  description: Label,
  code: CustomsCode,
  origin: Country,
  price: Money,
  net_grams: Positive,
}

pub data Container {
  number: ContainerNumber,
  seal: Label?,
  tare_grams: Tare,
  capacity_litres: Positive? = none,
  max_gross_grams: Positive? = none,  // of the cargo and the container together
  packages: List<Package>,
}

pub type Kind = pallet | carton

// `count` identical packages. The other fields describe one of them.
pub data Package {
  kind: Kind,
  count: Positive = 1,
  tare_grams: Tare,
  size_cm: Dimensions? = none,
  goods: List<Goods> = [],
  packages: List<Package> = [],
}

// `order` is only needed if the customer has the same SKU in several orders.
pub data Goods { customer: CustomerId, order: Label?, sku: Label, quantity: Positive }

// A charge is split between customers by gross weight, in equal parts, by litres, or by the greater
// of each one's kilograms and litres.
pub type Split = weight | equal | volume | weight_or_volume

pub data Charge {
  name: Label,
  amount: Money,
  split: Split = :weight,
  container: ContainerNumber?,
  customer: CustomerId?,
}

// Codes are compared as written, so two that read the same mustn't differ by something invisible.
pub type CustomsCode = Label
  where it.bytes.all(byte => byte is ' '..='~'),
    "must be printable ASCII (space to ~), so type it again if it was pasted"

const max_file_name_bytes = 255  // This is the limit on most disks.

// These two name files, so each has one case only, for disks that ignore case.
pub type CustomerId = Text
  where is_word(it, customer_id_letters), "must be lower-case letters, digits or -",
    it.size <= max_file_name_bytes, "is too long to name a folder"

pub type ContainerNumber = Text
  where is_word(it, container_number_letters), "must be capital letters, digits or -",
    it.size <= max_file_name_bytes - "manifest-.txt".size, "is too long to name a manifest"

pub type Country = Text where it.size == 2 and is_word(it, capitals), "must be a code such as CN"
pub type Currency = Text where it.size == 3 and is_word(it, capitals), "must be a code such as USD"
pub type Positive = Int where it >= 1, "must be at least 1"
pub type Tare = Int where it >= 0, "can't be negative"
pub type Side = Int where 1 <= it <= 2000, "must be from 1 to 2,000"

// The outside of a package as it's loaded, in centimetres.
pub type Dimensions = [Side; 3]

const capitals = ascii_set_where(c => c is 'A'..='Z')
const customer_id_letters = ascii_set_where(c => c is 'a'..='z' | '0'..='9' | '-')
const container_number_letters = ascii_set_where(c => c is 'A'..='Z' | '0'..='9' | '-')

fn is_word(text: Str, letters: AsciiSet) -> Bool {
  not text.is_empty() and text.bytes.all(byte => letters.has(byte))
}

// What can be added up without looking at the items. `cartons` includes inner cartons.
pub type Figure = packaging | pieces | pallets | cartons

// What the packages come to, if each one is opened in turn.
pub spec fn multiplied_out(package: Package, figure: Figure) -> Int {
  own = match figure {
    :packaging => package.tare_grams
    :pieces => package.goods.sum(goods => goods.quantity)
    :pallets => if package.kind is :pallet { 1 } else { 0 }
    :cartons => if package.kind is :carton { 1 } else { 0 }
  }

  package.count * (own + package.packages.sum(inner => multiplied_out(inner, figure)))
}

// The space that these packages take in a container: their whole volume, rounded up once to a
// litre.
pub spec fn measured(package: Package) -> Int {
  [length, width, height] = package.size_cm else return 0
  (package.count * length * width * height + 999) / 1000
}
