import ../description { Description, Dimensions, Goods, Item, Order, Package, Party }
import ./parcels
import ./printed { Papers }
import ./sketches { Sketch, goods_in }

// All that one customer is given, as one text.
fn seen_by(id: Str, papers: Papers) -> Text {
  own = papers.customers[id]
  (own.pages() + own.marks).join("")
}

fn rename_orders(edit packages: List<Package>, me: Str) {
  for edit package in packages {
    for edit goods in package.goods {
      if goods.customer != me and goods.order is some(order) { goods.order = "{order}-changed" }
    }

    rename_orders(edit package.packages, me)
  }
}

test "my papers are the same whatever the others' goods are, and whatever they cost" (
  sketch: Sketch,
  price: u32,
) {
  described = sketch.describe()
  papers = printed.print(described)
  for me, customer in described.customers {
    var changed = copy described
    for at, edit other in changed.customers {
      if at == me { continue }
      other.buyer.name = "Someone else {at}"
      for edit order in other.orders {
        order.number = "{order.number}-changed"
        for edit item in order.items {
          item = Item {
            ..item,
            description: "Gold",
            code: "7108",
            origin: "ZA",
            price: sketch.money(price),
          }
        }
      }
    }

    for edit container in changed.containers { rename_orders(edit container.packages, customer.id) }

    expect seen_by(customer.id, printed.print(changed)) == seen_by(customer.id, papers)
  }
}

// Replaces another customer's packages with one carton of sand, which weighs just what they do.
fn sand_for(described: Description, packages: [Package]) -> Package {
  quantity = packages.sum(each => each.count * parcels.gross(described, each))
  sand = Goods { customer: goods_in(packages[0])[0].customer, order: none, sku: "sand", quantity }
  Package { kind: :carton, tare_grams: 0, goods: [sand] }
}

// With sizes, each run becomes a run of sand that's stood on another side, to take the same space.
fn as_sand(described: Description, packages: [Package]) -> List<Package> {
  if packages[0].size_cm is none { return [sand_for(described, packages)] }
  packages.map(each => Package {
    ..sand_for(described, [Package { ..each, count: 1 }]),
    count: each.count,
    size_cm: turned(each.size_cm),
  })
}

fn turned(size: Dimensions?) -> Dimensions? { size.map(sides => [sides[1], sides[2], sides[0]]) }

// Leaves only the others' weight and volume in each container and on each shared pallet.
fn disguise(described: Description, packages: [Package], me: Str) -> List<Package> {
  var disguised = List<Package>(), theirs = List<Package>()
  for package in packages {
    owners = Set.of(goods_in(package).map(goods => goods.customer))
    if owners.size > 1 {
      cartons = package.packages.group_by(carton => goods_in(carton)[0].customer)
      disguised.push(Package {
        ..package,
        size_cm: turned(package.size_cm),
        packages: cartons
          .map((id, own) => if id == me { copy own } else { as_sand(described, own) })
          .flat_map(own => own),
      })
    } else if owners.keys()[0] == me {
      disguised.push(package)
    } else {
      theirs.push(package)
    }
  }

  by_owner = theirs.group_by(package => goods_in(package)[0].customer)
  by_owner.values().flat_map(own => as_sand(described, own)) + disguised
}

test "my papers are the same whatever the others' SKUs, quantities, packing and own charges" (
  sketch: Sketch,
) {
  described = sketch.describe()
  papers = printed.print(described)
  sand = Item {
    sku: "sand",
    description: "Sand",
    code: "2505",
    origin: "EG",
    price: 1,
    net_grams: 1,
  }

  stranger = Party { name: "Someone else", address: ["Somewhere else"] }
  for me, customer in described.customers {
    var changed = copy described
    changed.charges.retain(charge => charge.customer is none or charge.customer == customer.id)
    for edit container in changed.containers {
      container.packages = disguise(described, container.packages, customer.id)
    }

    for at, edit other in changed.customers {
      if at == me { continue }
      other = description.Customer {
        id: other.id,
        invoice: "Another {at}",
        terms: "Others",
        mark: "Other {at}",
        seller: stranger,
        buyer: stranger,
        orders: [Order { number: "1", items: [sand] }],
      }
    }

    expect seen_by(customer.id, printed.print(changed)) == seen_by(customer.id, papers)
  }
}

// Puts the newcomers and their cargo ahead of the others, under ids, marks and invoices of their
// own.
fn joined(described: Description, take newcomers: Description) -> Description {
  for edit customer in newcomers.customers {
    customer.id = "new-{customer.id}"
    customer.mark = customer.id
    customer.invoice = customer.id
  }

  for edit charge in newcomers.charges {
    if charge.customer is some(id) { charge.customer = "new-{id}" }
  }

  var containers = copy described.containers
  for edit container in newcomers.containers {
    rename_customers(edit container.packages)
    if containers.find_where(each => each.number == container.number) is some(at) {
      containers[at].packages = container.packages + containers[at].packages
    } else {
      containers.insert(0, container)
    }
  }

  customers = newcomers.customers + described.customers
  Description { ..described, customers, containers, charges: newcomers.charges + described.charges }
}

fn rename_customers(edit packages: List<Package>) {
  for edit package in packages {
    for edit goods in package.goods { goods.customer = "new-{goods.customer}" }
    rename_customers(edit package.packages)
  }
}

// Keeps the charges that can't reach the others' cargo.
fn with_own_charges_only(take described: Description, others: Description) -> Description {
  described.charges.retain(
    charge => charge.customer is not none
      or (charge.container is some(box) and others.containers.all(each => each.number != box))
  )
  described
}

// Returns the words of each line, with the shared pallets numbered afresh. A longer number widens
// its column, so the rules under the columns are left out.
fn renumbered(papers: Str) -> List<List<Text>> {
  var numbers = Map<Int, Int>(), lines = List<List<Text>>()
  for line in papers.lines().filter(each => not each.starts_with("---")) {
    var words = List<Text>()
    for word in line.replace("-S", " to S").words() {
      if word.strip_prefix("S") is some(digits) and digits.to_int() is some(number) {
        next = numbers.size + 1
        words.push("S{numbers.get_or_insert(number, next)}")
      } else {
        words.push(word)
      }
    }

    lines.push(words)
  }

  lines
}

test "cargo that I share no charge or pallet with might as well not be there" (
  ours: Sketch,
  theirs: Sketch,
) {
  // A shipment in which only some of the cargo has sizes is refused, and it has one currency.
  others = Sketch { ..theirs, has_sizes: ours.has_sizes, is_in_yen: ours.is_in_yen }.describe()
  described = with_own_charges_only(ours.describe(), others)
  newcomers = with_own_charges_only(others, ours.describe())
  (apart, together) = (printed.print(described), printed.print(joined(described, newcomers)))
  shares_pallets = parcels.parcels(newcomers).any(each => each.customer is none)
  for me in described.customers {
    (alone, in_company) = (seen_by(me.id, apart), seen_by(me.id, together))

    // Shared pallets are numbered across the shipment, so theirs may change the numbers of mine.
    if shares_pallets and alone.contains("shared pallet") {
      expect renumbered(in_company) == renumbered(alone)
    } else {
      expect in_company == alone
    }
  }
}

test "my papers never name another customer" (sketch: Sketch) {
  described = sketch.describe()
  papers = printed.print(described)
  for me in described.customers {
    seen = seen_by(me.id, papers)
    for customer in described.customers {
      expect seen.contains(customer.id) == (customer.id == me.id)
    }
  }
}
