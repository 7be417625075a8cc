// Goods and the packages that they're nested in. Weights are in grams, and money is in its
// currency's minor units.
import ./description { Dimensions, Positive }
import ./sharing
import ./sizes

// One line of a customer's order. The price and the weight are those of one piece. Items sort
// in the order of the description.
pub data Item is Ordered {
  customer: Size,  // its position in the shipment
  position: Size,  // among all of the shipment's items
  order: Text,
  sku: Text,
  description: Text,
  code: Text,
  origin: Text,
  price: Int,
  net: Int,
}

// `pieces` is the total over all the packages of a run.
pub data Goods { item: Frozen<Item>, pieces: Int }

pub type Kind =
  | pallet
  | carton
  | inner_carton
  | pallet_share(first_number: Int)  // one customer's part of a run of shared pallets

pub fn Kind.name(self) -> Text {
  match self {
    :pallet => "pallet"
    :carton => "carton"
    :inner_carton => "inner carton"
    :pallet_share(_) => "shared pallet"
  }
}

// A run of identical packages. `count` and `tare` are totals for the run, so ten cartons on each of
// two pallets have a count of 20. `litres` is the space that the run adds to its container, so it's
// 0 if the run is inside another package.
pub data Package {
  customer: Size,
  kind: Kind,
  count: Positive,
  tare: Int,
  size: Dimensions?,
  litres: Int,
  goods: List<Goods>,
  packages: List<Package>,
} where holds_only(customer, goods, packages)

pub fn holds_only(customer: Size, goods: [Goods], packages: [Package]) -> Bool {
  goods.all(each => each.item.customer == customer)
    and packages.all(each => each.customer == customer)
}

// Names something that adds up, so that one claim can cover them all. `pieces_of` counts one item
// of one order, so that goods can't be traded for others that come to the same totals.
pub type Measure = pieces | net | tare | value | freight | pieces_of(Frozen<Item>)

// An amount of one kind counts as nothing under any other measure.
pub spec fn only(kind: Measure, amount: Int, measure: Measure) -> Int {
  if measure == kind { amount } else { 0 }
}

// What a run of packages adds by itself, leaving out the packages inside it.
pub spec fn own_part(goods: [Goods], tare: Int, measure: Measure) -> Int {
  match measure {
    :pieces => goods.sum(each => each.pieces)
    :net => goods.sum(each => each.pieces * each.item.net)
    :tare => tare
    :value => goods.sum(each => each.pieces * each.item.price)
    :freight => 0
    :pieces_of(item) => goods.sum(each => if each.item == item { each.pieces } else { 0 })
  }
}

// What a run of packages comes to, if it and everything inside it is counted once.
pub spec fn counted_once(package: Package, measure: Measure) -> Int {
  claim if measure is :freight { result == 0 }

  own_part(package.goods, package.tare, measure)
    + package.packages.sum(inner => counted_once(inner, measure))
}

pub spec fn packed(packages: [Package], measure: Measure) -> Int {
  packages.sum(package => counted_once(package, measure))
}

// How many packages of a kind there are in a run of packages, at any depth.
pub spec fn nested_count(package: Package, kind: Kind) -> Int {
  (if package.kind == kind { package.count } else { 0 })
    + package.packages.sum(inner => nested_count(inner, kind))
}

pub spec fn count_in(packages: [Package], kind: Kind) -> Int {
  packages.sum(package => nested_count(package, kind))
}

pub fn Package.gross(self) -> Int {
  claim result == counted_once(self, :net) + counted_once(self, :tare)

  @tare + @goods.sum(goods => goods.pieces * goods.item.net) + @packages.sum(inner => inner.gross())
}

pub spec fn gross_of(packages: [Package]) -> Int {
  packed(packages, :net) + packed(packages, :tare)
}

pub fn gross(packages: [Package]) -> Int {
  claim result == gross_of(packages)

  packages.sum(package => package.gross())
}

pub spec fn litres_in(packages: [Package]) -> Int { packages.sum(package => package.litres) }

pub fn litres(packages: [Package]) -> Int {
  claim result == litres_in(packages)

  packages.sum(package => package.litres)
}

// The unrounded volume of those that have a size.
fn cubic_cm(packages: [Package]) -> Int {
  claim result == volume_of(packages)

  packages.sum(package => package.count * (package.size.map(sizes.cubic_cm) else 0))
}

// A run of identical pallets that each hold cartons of several customers. `tare` and `litres` are
// the run's totals.
pub data SharedPallets {
  first_number: Int,
  count: Positive,
  tare: Int,
  size: Dimensions?,
  litres: Int,
  cartons: List<Package>,
}

// The package has these pallets' numbers, and all of one customer's cartons on them and no more.
// Its share of their weight is less than a gram from its exact part, and it doesn't give their
// size.
pub spec fn Package.is_share_of(self, pallets: SharedPallets) -> Bool {
  whole = gross_of(pallets.cartons)
  @kind == :pallet_share(pallets.first_number)
    and @count == pallets.count
    and @goods.size == 0
    and @size is none
    and @packages == pallets.cartons.filter(carton => carton.customer == @customer)
    and -whole < @tare * whole - pallets.tare * gross_of(@packages) < whole
    and @has_fair_litres(pallets)
}

spec fn unrounded(package: Package) -> Int {
  [length, width, height] = package.size else return 0
  package.count * length * width * height
}

spec fn volume_of(packages: [Package]) -> Int { packages.sum(package => unrounded(package)) }

// Its litres are less than one from its exact part, by the unrounded volume of the cartons.
spec fn Package.has_fair_litres(self, pallets: SharedPallets) -> Bool {
  if pallets.litres == 0 { return @litres == 0 }
  whole = volume_of(pallets.cartons)
  -whole < @litres * whole - pallets.litres * volume_of(@packages) < whole
}

// Gives each customer a package with just its own cartons, and its share of the pallets' weight and
// volume. From here on, no package holds anything of another customer's.
pub fn SharedPallets.shares(self) -> List<Package> {
  claim every share in result { share.is_share_of(self) }

  // The pallets' own weight and their space are counted once, and so is each carton.
  claim result.sum(share => share.tare) == @tare
  claim litres_in(result) == @litres
  claim every measure: Measure {
    packed(result, measure) == only(:tare, @tare, measure) + packed(@cartons, measure)
  }

  claim every kind: Kind {
    if kind is not :pallet_share(_) { count_in(result, kind) == count_in(@cartons, kind) }
  }

  by_customer = @cartons.group_by(carton => carton.customer)
  groups = by_customer.entry_list()
  weights = groups.map(group => gross(group.value))
  prove every measure: Measure {
    groups.sum(group => packed(group.value, measure)) == packed(@cartons, measure)
  } by {
    sum_by_groups(@cartons, each => each.customer, by_customer, each => counted_once(each, measure))
  }

  prove every kind: Kind {
    groups.sum(group => count_in(group.value, kind)) == count_in(@cartons, kind)
  } by {
    sum_by_groups(@cartons, each => each.customer, by_customer, each => nested_count(each, kind))
  }

  prove weights.sum() == gross_of(@cartons)
  tares = sharing.split(@tare, weights)
  prove groups.sum(group => volume_of(group.value)) == volume_of(@cartons) by {
    sum_by_groups(@cartons, each => each.customer, by_customer, each => unrounded(each))
  }

  unrounded_volumes = groups.map(group => cubic_cm(group.value))
  prove unrounded_volumes.sum() == volume_of(@cartons)
  volumes = if @litres == 0 {
    List.filled(groups.size, 0)
  } else {
    sharing.split(@litres, unrounded_volumes)
  }

  var shares = List<Package>()
  for at, group in groups {
    invariant every measure: Measure {
      packed(shares, measure)
        == only(:tare, tares[..at].sum(), measure)
          + groups[..at].sum(done => packed(done.value, measure))
    }

    invariant every kind: Kind {
      if kind is not :pallet_share(_) {
        count_in(shares, kind) == groups[..at].sum(done => count_in(done.value, kind))
      }
    }

    shares.push(Package {
      customer: group.key,
      kind: :pallet_share(@first_number),
      count: @count,
      tare: tares[at],
      size: none,  // The pallets' size is for the forwarder alone.
      litres: volumes[at],
      goods: [],
      packages: group.value,
    })
  }

  shares
}
