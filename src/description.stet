// A shipment as the forwarder writes it, in JSON. Each value is checked by itself here.
import decimal
import json { Json, RawJson }
import scan
import time
import unicode
import ./currencies
import ./direction { is_direction_mark }
import ./mistakes { Mistake, refuse }

// Text that's printed on a paper. It can't break a line, and so can't forge one.
pub type Label = Text
  where first_unprintable(it) is none, "can't be printed",
    not it.is_empty() and unicode.trim(it) == it,
    "must be one line of text, with no space at either end"

// Codes are compared as written, so two that read the same mustn't differ by something invisible.
pub type CustomsCode = Label
  where it.bytes.all(byte => byte is ' '..='~'),
    "must be printable ASCII (space to ~), so type it again if it was pasted"

const max_file_name_bytes = 255  // This is the limit on most disks.

// These two name files, so each has one case only, for disks that ignore case.
pub type CustomerId = Text
  where is_word(it, customer_id_letters), "must be lower-case letters, digits or -",
    it.size <= max_file_name_bytes, "is too long to name a folder"

pub type ContainerNumber = Text
  where is_word(it, container_number_letters), "must be capital letters, digits or -",
    it.size <= max_file_name_bytes - "manifest-.txt".size, "is too long to name a manifest"

pub type Country = Text where it.size == 2 and is_word(it, capitals), "must be a code such as CN"
pub type Currency = Text where it.size == 3 and is_word(it, capitals), "must be a code such as USD"
pub type Positive = Int where it >= 1, "must be at least 1"
pub type Tare = Int where it >= 0, "can't be negative"
pub type Side = Int where 1 <= it <= 2000, "must be from 1 to 2,000"

// The decoder goes by a number's value, and would take 25.000 for 25. So Money is read from its
// spelling, and only a spelling that can't mean thousands is passed on, to be read as a Sum.
pub type Money = Decimal(2) where it >= 0
type Sum = Decimal(2) where it >= 0, "can't be negative"

pub Money is StandIn {
  rejection = "isn't money"

  fn stand_in(self) -> RawJson { json.encode_raw(Sum.units(@units)) }

  fn from_stand_in(take written: RawJson) -> Money? {
    if has_long_fraction(spelling(written)) { return none }
    Money.units((try json.try_decode<Sum>(written.text())).units)
  }
}

// A string without its quotes and escapes, or a number as it's written. Other values have none.
fn spelling(written: RawJson) -> Text {
  text = written.text()
  json.unquote(text) else text[..text.skip(0, number_letters)]
}

fn has_long_fraction(sum: Str) -> Bool {
  sum.cut('.').1 is some(fraction) and fraction.skip(0, digits) > 2
}

// The outside of a package as it's loaded, in centimetres.
pub type Dimensions = [Side; 3]

pub data Description is Json {
  reference: Label,
  date: time.Date,
  forwarder: Label,
  vessel: Label,
  from: Label,
  to: Label,
  currency: Currency,
  customers: List<Customer>,
  containers: List<Container>,
  charges: List<Charge> = [],
}

pub data Customer {
  id: CustomerId,
  invoice: Label,
  terms: Label?,
  mark: Label?,
  seller: Party,
  buyer: Party,
  orders: List<Order>,
}

// The name that's printed on its packages.
pub fn Customer.shipping_mark(self) -> Text { @mark else @buyer.name }

pub data Party { name: Label, address: List<Label> }
pub data Order { number: Label, items: List<Item> }

// The price and the weight are those of one piece.
pub data Item {
  sku: Label,
  description: Label,
  code: CustomsCode,
  origin: Country,
  price: Money,
  net_grams: Positive,
}

pub data Container {
  number: ContainerNumber,
  seal: Label?,
  tare_grams: Tare,
  capacity_litres: Positive? = none,
  max_gross_grams: Positive? = none,  // of the cargo and the container together
  packages: List<Package>,
}

pub type Kind = pallet | carton

// `count` identical packages. The other fields describe one of them.
pub data Package {
  kind: Kind,
  count: Positive = 1,
  tare_grams: Tare,
  size_cm: Dimensions? = none,
  goods: List<Goods> = [],
  packages: List<Package> = [],
}

// What can be added up without looking at the items. `cartons` includes inner cartons.
pub type Figure = packaging | pieces | pallets | cartons

// What the packages come to, if each one is opened in turn.
pub spec fn multiplied_out(package: Package, figure: Figure) -> Int {
  own = match figure {
    :packaging => package.tare_grams
    :pieces => package.goods.sum(goods => goods.quantity)
    :pallets => if package.kind is :pallet { 1 } else { 0 }
    :cartons => if package.kind is :carton { 1 } else { 0 }
  }

  package.count * (own + package.packages.sum(inner => multiplied_out(inner, figure)))
}

// The space that these packages take in a container: their whole volume, rounded up once to a
// litre.
pub spec fn measured(package: Package) -> Int {
  [length, width, height] = package.size_cm else return 0
  (package.count * length * width * height + 999) / 1000
}

// `order` is only needed if the customer has the same SKU in several orders.
pub data Goods { customer: CustomerId, order: Label?, sku: Label, quantity: Positive }

// A charge is split between customers by gross weight, in equal parts, by litres, or by the greater
// of each one's kilograms and litres.
pub type Split = weight | equal | volume | weight_or_volume

pub data Charge {
  name: Label,
  amount: Money,
  split: Split = :weight,
  container: ContainerNumber?,
  customer: CustomerId?,
}

pub fn read(source: Str) -> Description {
  json.decode_strict<Description>(source) catch e {
    if e.cause is :not_json {
      fail Mistake { place: "", reason: "the description {e.reason}" }
    }

    line = if e.offset is some(offset) { "line {scan.position(source, offset).line}" } else { "" }
    place = [line, e.path].filter(part => not part.is_empty()).join(", ")

    // A type's own reason is a fixed text, so two of them are replaced by ones about the value.
    refuse(place, match "{e.reason}" {
      "can't be printed" => label_refusal(refused_value(source, e))
      "isn't money" => money_refusal(refused_value(source, e), source)
      reason => reason.trim_prefix("{line}: ")  // Some of these begin with the line too.
    })
  }
}

fn refused_value(source: Str, e: json.Error) -> RawJson {
  rest = source[(e.offset else panic("a value has an offset"))..]

  // The decoder goes on to refuse what follows the value, so the value is kept as it goes by.
  var value: RawJson? = none
  _ = json.read(rest, (edit input) => {
    value = json.get<RawJson>(edit input)
    value
  }) catch _ {}

  value else panic("the decoder has read it once")
}

fn label_refusal(written: RawJson) -> Text {
  c = first_unprintable(spelling(written)) else panic("that's why it was refused")
  "can't hold the character U+{Int(c).hex(4).upper_ascii()}, so type it again without that"
}

// Just the currency, which can be read even if the rest has a mistake.
data Priced is Json { currency: Currency }

// Returns the currency, if it can be read and has no cents.
fn currency_without_cents(source: Str) -> Currency? {
  // Unlike `try_decode`, this skips a byte-order mark, as `decode_strict` does.
  Priced { currency } = json.decode<Priced>(source) catch _ { return none }
  if currencies.has_cents(currency) { none } else { currency }
}

// To ask for two decimal places would be wrong advice in a currency that has no cents, so there any
// fraction is told to be whole.
fn money_refusal(written: RawJson, source: Str) -> Text {
  sum = spelling(written)
  must_be_whole = currency_without_cents(source).map(currency => currencies.must_be_whole(currency))
  if has_long_fraction(sum) {
    rule = must_be_whole else "must have at most 2 digits after the point"
    return "{rule}, and thousands take no separator"
  }

  value = decimal.Unbounded.read(sum[..sum.skip(0, number_letters)])
  if must_be_whole is some(rule) and value is some(number) and number.size().1 > 0 { return rule }

  _ = written.decode<Sum>() catch e { return "{e.reason}" }
  panic("any other Sum is Money")
}

const digits = ascii_set_where(c => c is '0'..='9')
const number_letters = ascii_set("0123456789.eE+-")
const capitals = ascii_set_where(c => c is 'A'..='Z')
const customer_id_letters = ascii_set_where(c => c is 'a'..='z' | '0'..='9' | '-')
const container_number_letters = ascii_set_where(c => c is 'A'..='Z' | '0'..='9' | '-')

fn is_word(text: Str, letters: AsciiSet) -> Bool {
  not text.is_empty() and text.bytes.all(byte => letters.has(byte))
}

fn first_unprintable(text: Str) -> Char? {
  for c in text.chars {
    if c.is_unsafe_to_print() and not is_direction_mark(c) { return c }
  }

  none
}
