// A slow model of every single pallet and carton, and its number. It's written from README.md and
// NOTES.md, and shares no code with the program.
import ../description { Description, Package }
import ./ledger { Part, look_up }
import ./sketches { goods_in }

// A shared pallet has no customer. `goods` are all that's inside, at any depth.
pub data Parcel {
  container: Text,
  customer: Text?,
  number: Text,
  pallet: Text?,
  goods: List<Part>,
  tare: Int,
  gross: Int,
  size: Text?,
}

// Returns them in the order in which they're numbered.
pub fn parcels(described: Description) -> List<Parcel> {
  var found = List<Parcel>()
  for container in described.containers {
    for package in container.packages {
      one = open(described, container.number, package)
      var numbers = List<Text>()
      for _ in 0..package.count { numbers.push(add(edit found, one)) }
      if package.kind is :carton { continue }

      for carton in package.packages {
        each = open(described, container.number, carton)
        for pallet in numbers {
          for _ in 0..carton.count { _ = add(edit found, Parcel { ..each, pallet }) }
        }
      }
    }
  }

  found
}

// Gives the parcel the next number of its owner's that begins with its letter.
fn add(edit found: List<Parcel>, parcel: Parcel) -> Text {
  earlier =
    found.count(each => each.customer == parcel.customer and each.number.starts_with(parcel.number))
  number = "{parcel.number}{earlier + 1}"
  found.push(Parcel { ..parcel, number })
  number
}

// Returns one of these packages, with just a letter for its number.
fn open(described: Description, container: Str, package: Package) -> Parcel {
  goods = contents(described, container, package)
  owners = Set.of(goods_in(package).map(each => each.customer)).keys()
  is_shared = owners.size > 1
  Parcel {
    container,
    customer: if is_shared { none } else { "{owners[0]}" },
    number: if is_shared { "S" } else if package.kind is :pallet { "P" } else { "C" },
    pallet: none,
    goods,
    tare: package.tare_grams,
    gross: gross(described, package),
    size: written_size(package),
  }
}

pub fn written_size(package: Package) -> Text? {
  package.size_cm.map(sides => sides.map(side => "{side}").join("x"))
}

fn contents(described: Description, container: Str, package: Package) -> List<Part> {
  var goods = package.goods.map(each => look_up(described, container, each))
  for inner in package.packages {
    for _ in 0..inner.count { goods.append(contents(described, container, inner)) }
  }

  goods
}

// What one of these packages weighs, with all that's in it.
pub fn gross(described: Description, package: Package) -> Int {
  package.tare_grams
    + package.goods.sum(goods => look_up(described, "", goods).net())
    + package.packages.sum(inner => inner.count * gross(described, inner))
}
