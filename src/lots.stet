// Goods with their share of the packaging and the freight. Every weight and value on a paper is a
// sum of these.
import ./packing { Goods, Item, Measure, Package, counted_once, only, own_part }
import ./sharing

pub data Amounts { pieces: Int, net: Int, tare: Int, value: Int, freight: Int }

pub fn Amounts.gross(self) -> Int { @net + @tare }

// Some pieces of one item.
pub type Lot { pub readonly item: Frozen<Item>, pub readonly amounts: Amounts }
  // The pieces weigh and cost what that item does.
  claim @amounts.net == @amounts.pieces * @item.net
  claim @amounts.value == @amounts.pieces * @item.price

// A measure that's a field of Amounts.
pub type Field = Measure where it is not :pieces_of(_)

// What goods carry a share of.
type Burden = Measure where it is :tare | :freight

pub spec fn Amounts.of(self, measure: Measure) -> Int {
  match measure {
    :pieces | :pieces_of(_) => @pieces
    :net => @net
    :tare => @tare
    :value => @value
    :freight => @freight
  }
}

// A lot counts as nothing among the pieces of any other item.
pub spec fn Lot.of(self, measure: Measure) -> Int {
  opaque

  if measure is :pieces_of(item) and item != @item { 0 } else { @amounts.of(measure) }
}

fn Lot.plus(self, kind: Burden, amount: Int) -> Lot {
  claim result.item == @item
  claim every measure: Measure {
    result.of(measure) == @of(measure) + only(kind, amount, measure)
  }

  var amounts = @amounts
  if kind is :tare { amounts.tare += amount } else { amounts.freight += amount }
  Lot { item: @item, amounts }
}

pub spec fn sum_of(lots: [Lot], measure: Measure) -> Int { lots.sum(lot => lot.of(measure)) }

pub fn total(lots: [Lot]) -> Amounts {
  claim every field: Field { result.of(field) == sum_of(lots, field) }

  Amounts {
    pieces: lots.sum(lot => lot.amounts.pieces),
    net: lots.sum(lot => lot.amounts.net),
    tare: lots.sum(lot => lot.amounts.tare),
    value: lots.sum(lot => lot.amounts.value),
    freight: lots.sum(lot => lot.amounts.freight),
  }
}

// Returns the goods in these packages, at any depth. Each package's own weight is shared by weight
// among the goods inside it.
pub fn unpack(packages: [Package]) -> List<Lot> {
  claim every measure: Measure {
    sum_of(result, measure) == packages.sum(package => counted_once(package, measure))
  }

  claim every lot in result {
    any package in packages { lot.item.customer == package.customer }
  }

  var lots = List<Lot>()
  for package in packages { lots.append(spread(contents(package), :tare, package.tare)) }

  lots
}

fn contents(package: Package) -> List<Lot> {
  claim every measure: Measure {
    sum_of(result, measure) == counted_once(package, measure) - only(:tare, package.tare, measure)
  }

  claim every lot in result { lot.item.customer == package.customer }

  loose = package.goods.map(bare_lot)
  loose + unpack(package.packages)
}

fn bare_lot(goods: Goods) -> Lot {
  Goods { item, pieces } = goods
  amounts = Amounts {
    pieces,
    net: pieces * item.net,
    tare: 0,
    value: pieces * item.price,
    freight: 0,
  }

  Lot { item, amounts }
}

// Adds an amount of packaging or freight to the lots, in proportion to their gross weights.
pub fn spread(lots: [Lot], kind: Burden, amount: Int) -> List<Lot> {
  claim every measure: Measure {
    sum_of(result, measure) == sum_of(lots, measure) + only(kind, amount, measure)
  }

  claim result.size == lots.size and every at, lot in result { lot.item == lots[at].item }

  shares = sharing.split(amount, lots.map(lot => lot.amounts.gross()))
  var loaded = List<Lot>()
  for at, lot in lots {
    invariant every measure: Measure {
      sum_of(loaded, measure)
        == sum_of(lots[..at], measure) + only(kind, shares[..at].sum(), measure)
    }

    loaded.push(lot.plus(kind, shares[at]))
  }

  loaded
}

// Combines the lots of each item, and puts them in the order of the description.
pub fn by_item(lots: [Lot]) -> List<Lot> {
  claim every measure: Measure { sum_of(result, measure) == sum_of(lots, measure) }
  claim every line in result {
    any lot in lots { lot.item == line.item }
  }

  // An item has just one line, with all of its own lots and no others.
  claim every later in 0..result.size {
    every earlier in 0..later { result[earlier].item != result[later].item }
  }

  claim every line in result {
    every field: Field {
      line.amounts.of(field) == sum_of(lots.filter(lot => lot.item == line.item), field)
    }
  }

  lines = group(lots, lot => lot.item)
  prove every line in lines {
    line.amounts.net == line.amounts.pieces * line.key.net
      and line.amounts.value == line.amounts.pieces * line.key.price
  } by {
    lots_of_one_item(line.lots, line.key)
  }

  prove every line in lines {
    every measure: Measure {
      Lot { item: line.key, amounts: line.amounts }.of(measure) == sum_of(line.lots, measure)
    }
  } by {
    combined_lot(Lot { item: line.key, amounts: line.amounts }, line.lots)
  }

  lines.map(line => Lot { item: line.key, amounts: line.amounts })
}

proof fn lots_of_one_item(lots: [Lot], item: Frozen<Item>) {
  require every lot in lots { lot.item == item }

  claim sum_of(lots, :net) == sum_of(lots, :pieces) * item.net
  claim sum_of(lots, :value) == sum_of(lots, :pieces) * item.price
}

proof fn combined_lot(whole: Lot, lots: [Lot]) {
  require every lot in lots { lot.item == whole.item }
  require every field: Field { whole.amounts.of(field) == sum_of(lots, field) }

  claim every measure: Measure { whole.of(measure) == sum_of(lots, measure) } by {
    if measure is :pieces_of(item) { prove whole.amounts.of(:pieces) == sum_of(lots, :pieces) }
  }
}

// Lots that a paper prints as one line, and their total.
pub data Line<K> { key: K, lots: List<Lot>, amounts: Amounts }

// Returns a line for each key, in the order of the keys.
pub fn group<K: Key + Copy + Ordered>(lots: [Lot], key_of: fn(Lot) -> K) -> List<Line<K>> {
  // However a paper groups its lines, they add up to the same totals.
  claim every field: Field {
    result.sum(line => line.amounts.of(field)) == sum_of(lots, field)
  }

  claim every measure: Measure {
    result.sum(line => sum_of(line.lots, measure)) == sum_of(lots, measure)
  }

  claim every later in 0..result.size {
    every earlier in 0..later { result[earlier].key != result[later].key }
  }

  claim every line in result {
    line.lots.size > 0 and identical(line.lots, lots.filter(lot => key_of(lot) == line.key))
  }

  claim every line in result {
    every field: Field { line.amounts.of(field) == sum_of(line.lots, field) }
  }

  groups = lots.group_by(key_of)
  lines = groups.entry_list()
    .map(each => Line { key: each.key, lots: each.value, amounts: total(each.value) })
  prove every measure: Measure {
    lines.sum(line => sum_of(line.lots, measure)) == sum_of(lots, measure)
  } by {
    sum_by_groups(lots, key_of, groups, lot => lot.of(measure))
    prove groups.entry_list().sum(each => sum_of(each.value, measure)) == sum_of(lots, measure)
  }

  lines.sorted_by(line => line.key)
}
