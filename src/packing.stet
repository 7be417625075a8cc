// Goods and the packages that they're nested in. Weights are in grams, and money is in cents.

// One line of a customer's order. The price and the weight are those of one piece.
pub data Item {
  customer: Size,  // its position in the shipment
  position: Size,  // among all of the shipment's items
  order: Text,
  sku: Text,
  description: Text,
  code: Text,
  origin: Text,
  price: Int,
  net: Int,
}

// `pieces` is the total over all the packages of a run.
pub data Goods { item: Frozen<Item>, pieces: Int }

pub type Kind = pallet | carton | inner_carton

// A run of identical packages. `count` and `tare` are totals for the run, so ten cartons on each of
// two pallets have a count of 20.
pub data Package {
  customer: Size,
  kind: Kind,
  count: Int,
  tare: Int,
  goods: List<Goods>,
  packages: List<Package>,
} where holds_only(customer, goods, packages)

pub fn holds_only(customer: Size, goods: [Goods], packages: [Package]) -> Bool {
  goods.all(each => each.item.customer == customer)
    and packages.all(each => each.customer == customer)
}

pub fn Package.gross(self) -> Int {
  @tare + @goods.sum(goods => goods.pieces * goods.item.net) + @packages.sum(inner => inner.gross())
}
