// Goods with their share of the packaging and the freight. Every weight and value on a paper is a
// sum of these.
import ./packing { Goods, Item, Package }
import ./sharing

pub data Amounts { pieces: Int, net: Int, tare: Int, value: Int, freight: Int }

pub fn Amounts.gross(self) -> Int { @net + @tare }

// Some pieces of one item.
pub data Lot { item: Frozen<Item>, amounts: Amounts }

// Names a field of Amounts, so that one claim can cover them all.
pub type Measure = pieces | net | tare | value | freight

pub spec fn Amounts.of(self, measure: Measure) -> Int {
  match measure {
    :pieces => @pieces
    :net => @net
    :tare => @tare
    :value => @value
    :freight => @freight
  }
}

fn Amounts.plus(self, kind: Measure, amount: Int) -> Amounts {
  claim every measure: Measure {
    result.of(measure) == @of(measure) + only(kind, amount, measure)
  }

  match kind {
    :pieces => Amounts { ..self, pieces: @pieces + amount }
    :net => Amounts { ..self, net: @net + amount }
    :tare => Amounts { ..self, tare: @tare + amount }
    :value => Amounts { ..self, value: @value + amount }
    :freight => Amounts { ..self, freight: @freight + amount }
  }
}

// An amount of one kind counts as nothing under any other measure.
pub spec fn only(kind: Measure, amount: Int, measure: Measure) -> Int {
  if measure == kind { amount } else { 0 }
}

pub spec fn sum_of(lots: [Lot], measure: Measure) -> Int {
  lots.sum(lot => lot.amounts.of(measure))
}

// What a run of packages adds by itself, leaving out the packages inside it.
pub spec fn own_part(goods: [Goods], tare: Int, measure: Measure) -> Int {
  match measure {
    :pieces => goods.sum(each => each.pieces)
    :net => goods.sum(each => each.pieces * each.item.net)
    :tare => tare
    :value => goods.sum(each => each.pieces * each.item.price)
    :freight => 0
  }
}

// What a run of packages comes to, if it and everything inside it is counted once.
pub spec fn counted_once(package: Package, measure: Measure) -> Int {
  claim if measure is :freight { result == 0 }

  own_part(package.goods, package.tare, measure)
    + package.packages.sum(inner => counted_once(inner, measure))
}

pub fn total(lots: [Lot]) -> Amounts {
  claim every measure: Measure { result.of(measure) == sum_of(lots, measure) }

  Amounts {
    pieces: lots.sum(lot => lot.amounts.pieces),
    net: lots.sum(lot => lot.amounts.net),
    tare: lots.sum(lot => lot.amounts.tare),
    value: lots.sum(lot => lot.amounts.value),
    freight: lots.sum(lot => lot.amounts.freight),
  }
}

// Returns the goods in these packages, at any depth. Each package's own weight is shared by weight
// among the goods inside it.
pub fn unpack(packages: [Package]) -> List<Lot> {
  claim every measure: Measure {
    sum_of(result, measure) == packages.sum(package => counted_once(package, measure))
  }

  claim every lot in result {
    any package in packages { lot.item.customer == package.customer }
  }

  var lots = List<Lot>()
  for at, package in packages {
    invariant every measure: Measure {
      sum_of(lots, measure) == packages[..at].sum(done => counted_once(done, measure))
    }

    lots.append(spread(contents(package), :tare, package.tare))
  }

  lots
}

fn contents(package: Package) -> List<Lot> {
  claim every measure: Measure {
    sum_of(result, measure) == counted_once(package, measure) - only(:tare, package.tare, measure)
  }

  claim every lot in result { lot.item.customer == package.customer }

  loose = package.goods.map(bare_lot)
  prove every measure: Measure {
    sum_of(loose, measure) == own_part(package.goods, 0, measure)
  } by {
    cases measure
  }

  loose + unpack(package.packages)
}

fn bare_lot(goods: Goods) -> Lot {
  Goods { item, pieces } = goods
  amounts = Amounts {
    pieces,
    net: pieces * item.net,
    tare: 0,
    value: pieces * item.price,
    freight: 0,
  }

  Lot { item, amounts }
}

// Adds an amount of packaging or freight to the lots, in proportion to their gross weights.
pub fn spread(lots: [Lot], kind: Measure, amount: Int) -> List<Lot> {
  claim every measure: Measure {
    sum_of(result, measure) == sum_of(lots, measure) + only(kind, amount, measure)
  }

  claim result.size == lots.size and every at, lot in result { lot.item == lots[at].item }

  shares = sharing.split(amount, lots.map(lot => lot.amounts.gross()))
  var loaded = List<Lot>()
  for at, lot in lots {
    invariant every measure: Measure {
      sum_of(loaded, measure)
        == sum_of(lots[..at], measure) + only(kind, shares[..at].sum(), measure)
    }

    loaded.push(Lot { item: lot.item, amounts: lot.amounts.plus(kind, shares[at]) })
  }

  loaded
}

// Combines the lots of each item, and puts them in the order of the description.
pub fn by_item(lots: [Lot]) -> List<Lot> {
  claim every measure: Measure { sum_of(result, measure) == sum_of(lots, measure) }
  claim every line in result {
    any lot in lots { lot.item == line.item }
  }

  lines = group(lots, lot => lot.item.position)
  lines.map(line => Lot { item: line.lots[0].item, amounts: line.amounts })
}

// Lots that a paper prints as one line, and their total.
pub data Line<K> { key: K, lots: List<Lot>, amounts: Amounts }

// Returns a line for each key, in the order of the keys.
pub fn group<K: Key + Copy + Ordered>(lots: [Lot], key_of: fn(Lot) -> K) -> List<Line<K>> {
  // However a paper groups its lines, they add up to the same totals.
  claim every measure: Measure {
    result.sum(line => line.amounts.of(measure)) == sum_of(lots, measure)
  }

  claim every line in result {
    line.lots.size > 0 and identical(line.lots, lots.filter(lot => key_of(lot) == line.key))
  }

  claim every line in result {
    every measure: Measure { line.amounts.of(measure) == sum_of(line.lots, measure) }
  }

  groups = lots.group_by(key_of)
  lines = groups.entry_list()
    .map(each => Line { key: each.key, lots: each.value, amounts: total(each.value) })
  prove every measure: Measure {
    lines.sum(line => line.amounts.of(measure)) == sum_of(lots, measure)
  } by {
    sum_by_groups(lots, key_of, groups, lot => lot.amounts.of(measure))
  }

  lines.sorted_by(line => line.key)
}
