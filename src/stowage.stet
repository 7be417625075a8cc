// A container and what's stowed in it, checked against the container's own limits.
import ./catalog { Catalog, asked_for }
import ./description { ContainerNumber, Customer, Figure, measured, multiplied_out }
import ./filling { Filler, held, marked }
import ./mistakes { refuse }
import ./packing { Item, Package, SharedPallets, gross_of, litres_in, packed }
import ./sizes

pub type Container {
  pub readonly number: ContainerNumber,
  pub readonly seal: Text?,
  pub readonly tare: Int,
  pub readonly packages: List<Package>,  // including each customer's share of the shared pallets
  pub readonly shared_pallets: List<SharedPallets>,
}
  // A customer's papers give a shared pallet the forwarder's number, and a fair part of its weight.
  claim every package in @packages {
    if package.kind is :pallet_share(_) {
      any pallets in @shared_pallets { package.is_share_of(pallets) }
    }
  }

pub fn Container.shared_pallet_count(self) -> Int { @shared_pallets.sum(pallets => pallets.count) }

// Its shared pallets are numbered after the `earlier_shared` ones of the other containers.
pub fn Container.new(
  described: description.Container,
  items: Catalog,
  has_sizes: Bool,
  earlier_shared: Int,
  edit filler: Filler,
  place: Str,
) -> Container {
  claim if succeeds {
    result.is_as(described) and result.has_no_strays(described, items.customers, items.currency)
  }

  claim if succeeds { result.is_within_limits(described) }
  claim if succeeds { is_numbered_after(result.shared_pallets, earlier_shared) }
  claim if succeeds {
    filler.marked
      == old filler.marked + marked(result.packages) + pallet_count(result.shared_pallets)
  }

  if described.packages.is_empty() { refuse(place, "this container is empty") }
  if described.capacity_litres is not none {
    sizes.need(has_sizes, "a capacity", "{place}.capacity_litres")
  }

  tare = filler.add_tare(described.tare_grams, place)

  var packages = List<Package>(), shared_pallets = List<SharedPallets>()
  var last_shared = earlier_shared
  for at, package in described.packages {
    invariant every figure: Figure {
      stowed(packages, shared_pallets, figure)
        == described.packages[..at].sum(done => multiplied_out(done, figure))
    }

    // This is why the container has no strays.
    invariant every item: Frozen<Item> {
      packed(packages, :pieces_of(item)) <= described.packages[..at].sum(
        done => asked_for(done, item, items.customers, items.currency)
      )
    }

    invariant filler.marked == old filler.marked + marked(packages) + pallet_count(shared_pallets)

    package_place = "{place}.packages[{at}]"
    filled = filler.fill(package, none, 1, items, package_place)
    if has_sizes {
      sizes.refuse_missing(package, filled.is_shared_pallet(), package_place)
    }

    spec whole = filled
    if filled.is_shared_pallet() {
      pallets = SharedPallets {
        first_number: last_shared + 1,
        count: filled.count,
        tare: filled.tare,
        size: filled.size,
        litres: filled.litres,
        cartons: filled.packages,
      }

      last_shared += pallets.count
      shares = pallets.shares()
      prove every figure: Figure { stowed(shares, [pallets], figure) == whole.total(figure) }

      proof stowed_joins(packages, shares, shared_pallets, [pallets])
      packages.append(shares)
      shared_pallets.push(pallets)
    } else {
      own = filled.for_one_customer(package_place)
      proof stowed_joins(packages, [own], shared_pallets, [])
      packages.push(own)
    }
  }

  refuse_overload(described, packages, place)
  Container { number: described.number, seal: described.seal, tare, packages, shared_pallets }
}

fn refuse_overload(container: description.Container, packages: [Package], place: Str) {
  litres = packing.litres(packages)
  if container.capacity_litres is some(capacity) and litres > capacity {
    refuse(
      place,
      "{container.number} holds {litres.with_commas()} litres, "
        + "which is over its capacity_litres of {capacity.with_commas()}",
    )
  }

  maximum = container.max_gross_grams else return
  grams = packing.gross(packages) + container.tare_grams
  if grams > maximum {
    refuse(
      place,
      "{container.number} weighs {grams.with_commas()} grams with its cargo, "
        + "which is over its max_gross_grams of {maximum.with_commas()}",
    )
  }
}

pub spec fn Container.is_as(self, described: description.Container) -> Bool {
  @number == described.number
    and @seal == described.seal
    and @tare == described.tare_grams
    and litres_in(@packages) == described.packages.sum(package => measured(package))
    and every figure: Figure {
      stowed(@packages, @shared_pallets, figure)
        == described.packages.sum(package => multiplied_out(package, figure))
    }
}

pub spec fn Container.is_within_limits(self, described: description.Container) -> Bool {
  (if described.capacity_litres is some(capacity) { litres_in(@packages) <= capacity })
    and if described.max_gross_grams is some(maximum) { gross_of(@packages) + @tare <= maximum }
}

// It has no more pieces of any item than the description packs in it.
pub spec fn Container.has_no_strays(
  self,
  described: description.Container,
  customers: [Customer],
  currency: Str,
) -> Bool {
  every item: Frozen<Item> {
    packed(@packages, :pieces_of(item))
      <= described.packages.sum(package => asked_for(package, item, customers, currency))
  }
}

pub spec fn pallet_count(runs: [SharedPallets]) -> Int { runs.sum(pallets => pallets.count) }

pub spec fn is_numbered_after(runs: [SharedPallets], earlier: Int) -> Bool {
  every at, pallets in runs {
    pallets.first_number == earlier + pallet_count(runs[..at]) + 1
  }
}

// A shared pallet counts once, however many customers have a share of it.
spec fn stowed(packages: [Package], shared: [SharedPallets], figure: Figure) -> Int {
  held(packages, figure) + if figure is :pallets { pallet_count(shared) } else { 0 }
}

proof fn stowed_joins(
  a: [Package],
  b: [Package],
  a_shared: [SharedPallets],
  b_shared: [SharedPallets],
) {
  claim every figure: Figure {
    stowed(a + b, a_shared + b_shared, figure)
      == stowed(a, a_shared, figure) + stowed(b, b_shared, figure)
  }
}
