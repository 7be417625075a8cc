// Goods with their share of the packaging. Every weight and value on a paper is a sum of these.
import ./packing { Goods, Item, Package }
import ./sharing

pub data Amounts { pieces: Int, net: Int, tare: Int, value: Int }

pub fn Amounts.gross(self) -> Int { @net + @tare }

// Some pieces of one item.
pub data Lot { item: Frozen<Item>, amounts: Amounts }

// The claims use this to speak of each field of Amounts at once.
pub type Measure = pieces | net | tare | value

pub spec fn Amounts.of(self, measure: Measure) -> Int {
  match measure {
    :pieces => @pieces
    :net => @net
    :tare => @tare
    :value => @value
  }
}

pub spec fn sum_of(lots: [Lot], measure: Measure) -> Int {
  lots.sum(lot => lot.amounts.of(measure))
}

// What a run of packages adds by itself, leaving out the packages inside it.
pub spec fn own_part(goods: [Goods], tare: Int, measure: Measure) -> Int {
  match measure {
    :pieces => goods.sum(each => each.pieces)
    :net => goods.sum(each => each.pieces * each.item.net)
    :tare => tare
    :value => goods.sum(each => each.pieces * each.item.price)
  }
}

// What a run of packages comes to, if it and everything inside it is counted once.
pub spec fn counted_once(package: Package, measure: Measure) -> Int {
  own_part(package.goods, package.tare, measure)
    + package.packages.sum(inner => counted_once(inner, measure))
}

pub fn total(lots: [Lot]) -> Amounts {
  claim every measure: Measure { result.of(measure) == sum_of(lots, measure) }

  Amounts {
    pieces: lots.sum(lot => lot.amounts.pieces),
    net: lots.sum(lot => lot.amounts.net),
    tare: lots.sum(lot => lot.amounts.tare),
    value: lots.sum(lot => lot.amounts.value),
  }
}

// Returns the goods in these packages, at any depth. Each package's own weight is shared by weight
// among the goods inside it.
pub fn unpack(packages: [Package]) -> List<Lot> {
  claim every measure: Measure {
    sum_of(result, measure) == packages.sum(package => counted_once(package, measure))
  }

  claim every lot in result {
    any package in packages { lot.item.customer == package.customer }
  }

  var lots = List<Lot>()
  for at, package in packages {
    invariant every measure: Measure {
      sum_of(lots, measure) == packages[..at].sum(done => counted_once(done, measure))
    }

    lots.append(with_tare(contents(package), package.tare))
  }

  lots
}

fn contents(package: Package) -> List<Lot> {
  claim every measure: Measure {
    sum_of(result, measure)
      == counted_once(package, measure) - if measure is :tare { package.tare } else { 0 }
  }

  claim every lot in result { lot.item.customer == package.customer }

  loose = package.goods.map(bare_lot)
  prove every measure: Measure {
    sum_of(loose, measure) == own_part(package.goods, 0, measure)
  } by {
    cases measure
  }

  loose + unpack(package.packages)
}

fn bare_lot(goods: Goods) -> Lot {
  Goods { item, pieces } = goods
  amounts = Amounts { pieces, net: pieces * item.net, tare: 0, value: pieces * item.price }
  Lot { item, amounts }
}

fn with_tare(lots: [Lot], tare: Int) -> List<Lot> {
  claim every measure: Measure {
    sum_of(result, measure) == sum_of(lots, measure) + if measure is :tare { tare } else { 0 }
  }

  claim result.size == lots.size and every at, lot in result { lot.item == lots[at].item }

  shares = sharing.split(tare, lots.map(lot => lot.amounts.gross()))
  var packed = List<Lot>()
  for at, lot in lots {
    invariant every measure: Measure {
      sum_of(packed, measure)
        == sum_of(lots[..at], measure) + if measure is :tare { shares[..at].sum() } else { 0 }
    }

    amounts = Amounts { ..lot.amounts, tare: lot.amounts.tare + shares[at] }
    packed.push(Lot { item: lot.item, amounts })
  }

  packed
}
