// Reads a run of packages with all that's nested in it, and refuses one that makes no sense or
// takes the shipment over its limits.
import ./catalog { Catalog, asked_for, is_named_by }
import ./description { Dimensions, Figure, measured, multiplied_out }
import ./mistakes { refuse }
import ./packing { Goods, Item, Kind, Package, count_in, own_part, packed }
import ./sizes
import ./totals { tally }

const max_marked = 1_000_000  // pallets and cartons, leaving out inner cartons

// What has been packed so far, in all of the containers.
pub type Filler {
  packed_items: Set<Size> = Set(),  // by their positions
  grams: Int = 0,
  counted: Int = 0,  // packages and pieces
  pub readonly goods_value: Int = 0,
  pub readonly marked: Int = 0,  // pallets and cartons
}
  claim @marked <= max_marked

pub fn Filler.new() -> Filler { Filler {} }

// Counts a container's own weight, and returns it.
pub fn Filler.add_tare(edit self, grams: Int, place: Str) -> Int {
  tally(edit @grams, 1, grams, place)
}

// Goods that were forgotten would travel with no papers.
pub fn Filler.refuse_unpacked(self, items: Catalog) {
  for position, place in items.places {
    if not @packed_items.has(position) { refuse(place, "this item isn't in any package") }
  }
}

// Reads the packages that are in each of `holders` packages of the kind `holder`.
pub fn Filler.fill(
  edit self,
  described: description.Package,
  holder: Kind?,
  holders: Int,
  items: Catalog,
  place: Str,
) -> Filled {
  claim if succeeds { @marked == old @marked + result.marked() }
  claim if succeeds { result.kind is not :pallet_share(_) }
  claim if succeeds and holder is none and holders == 1 { result.litres == measured(described) }
  claim if succeeds {
    every figure: Figure {
      result.total(figure) == holders * multiplied_out(described, figure)
    }
  }

  claim if succeeds and holders >= 0 {
    every item: Frozen<Item> {
      result.pieces_of(item)
        <= holders * asked_for(described, item, items.customers, items.currency)
    }
  }

  kind = kind_inside(holder, described.kind)
    else refuse(place, "a pallet can't be inside another package")
  if kind is not :inner_carton { @add_marked(holders, described.count, place) }
  count = tally(edit @counted, holders, described.count, place)
  tare = tally(edit @grams, count, described.tare_grams, place)

  var goods = List<Goods>(), packages = List<Package>()
  for at, each in described.goods {
    invariant goods.sum(done => done.pieces)
      == count * described.goods[..at].sum(done => done.quantity)

    invariant if holders >= 0 {
      every item: Frozen<Item> {
        own_part(goods, tare, :pieces_of(item))
          <= count * described.goods[..at].sum(
            done => catalog.quantity_of(done, item, items.customers, items.currency)
          )
      }
    }

    goods.push(@goods(each, count, items, "{place}.goods[{at}]"))
  }

  for at, each in described.packages {
    invariant every figure: Figure {
      held(packages, figure)
        == count * described.packages[..at].sum(done => multiplied_out(done, figure))
    }

    invariant if holders >= 0 {
      every item: Frozen<Item> {
        packed(packages, :pieces_of(item))
          <= count * described.packages[..at].sum(
            done => asked_for(done, item, items.customers, items.currency)
          )
      }
    }

    invariant @marked
      == old @marked + (if kind is :inner_carton { 0 } else { count }) + marked(packages)

    inner_place = "{place}.packages[{at}]"
    packages.push(@fill(each, kind, count, items, inner_place).for_one_customer(inner_place))
  }

  sizes.refuse_too_small(described, place)
  size = described.size_cm
  litres = if holder is none and size is some(outside) { sizes.litres(count, outside) } else { 0 }
  Filled { kind, count, tare, size, litres, goods, packages }
}

// Returns none if that kind of package can't go in `holder`, which is none for a container.
table kind_inside(holder: Kind?, kind: description.Kind) -> Kind? {
  none          | :pallet => :pallet
  none          | :carton => :carton
  some(:pallet) | :carton => :carton
  _             | :carton => :inner_carton
  _             | :pallet => none
}

fn Filler.add_marked(edit self, holders: Int, each: Int, place: Str) {
  count = i128(holders) * each
  if count > max_marked - @marked {
    refuse(
      place,
      "this takes the shipment over its limit of {max_marked.with_commas()} pallets and cartons, "
        + "so check the counts",
    )
  }

  @marked += Int(count)
}

fn Filler.goods(
  edit self,
  described: description.Goods,
  holders: Int,
  items: Catalog,
  place: Str,
) -> Goods {
  claim if succeeds {
    is_named_by(result.item, described, items.customers, items.currency)
  }

  item = items.find(described, place)
  @packed_items.add(item.position)
  pieces = tally(edit @counted, holders, described.quantity, place)
  _ = tally(edit @grams, pieces, item.net, place)
  _ = tally(edit @goods_value, pieces, item.price, place)
  Goods { item, pieces }
}

// A run of packages, before we know whose it is.
pub data Filled {
  kind: Kind,
  count: Int,
  tare: Int,
  size: Dimensions?,
  litres: Int,
  goods: List<Goods>,
  packages: List<Package>,
}

pub fn Filled.is_shared_pallet(self) -> Bool {
  @kind is :pallet
    and @goods.is_empty()
    and @packages.any(carton => carton.customer != @packages[0].customer)
}

pub fn Filled.for_one_customer(take self, place: Str) -> Package {
  claim if succeeds {
    result.kind == (old self).kind
      and result.litres == (old self).litres
      and marked([result]) == (old self).marked()
      and every figure: Figure { held([result], figure) == (old self).total(figure) }
      and every item: Frozen<Item> {
        packed([result], :pieces_of(item)) == (old self).pieces_of(item)
      }
  }

  Filled { kind, count, tare, size, litres, goods, packages } = take self
  customer = goods.first()?.item.customer
    else packages.first()?.customer
    else refuse(place, "this package is empty")
  if not packing.holds_only(customer, goods, packages) {
    refuse(place, "customers may only share a pallet, with all of its goods in their own cartons")
  }

  Package { customer, kind, count, tare, size, litres, goods, packages }
}

pub spec fn Filled.total(self, figure: Figure) -> Int {
  own = match figure {
    :packaging => @tare
    :pieces => @goods.sum(each => each.pieces)
    :pallets => if @kind is :pallet { @count } else { 0 }
    :cartons => if @kind is :carton | :inner_carton { @count } else { 0 }
  }

  own + held(@packages, figure)
}

pub spec fn Filled.pieces_of(self, item: Frozen<Item>) -> Int {
  own_part(@goods, @tare, :pieces_of(item)) + packed(@packages, :pieces_of(item))
}

pub spec fn Filled.marked(self) -> Int {
  (if @kind is :pallet | :carton { @count } else { 0 }) + marked(@packages)
}

// Leaves out inner cartons, and shares of pallets.
pub spec fn marked(packages: [Package]) -> Int {
  count_in(packages, :pallet) + count_in(packages, :carton)
}

pub spec fn held(packages: [Package], figure: Figure) -> Int {
  match figure {
    :packaging => packed(packages, :tare)
    :pieces => packed(packages, :pieces)
    :pallets => count_in(packages, :pallet)
    :cartons => count_in(packages, :carton) + count_in(packages, :inner_carton)
  }
}
