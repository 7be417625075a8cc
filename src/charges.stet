// Shares out a freight charge between the cargo that payers.stet has found for it. This sees only
// each customer's weight and volume, so no share can give away anyone's goods or prices.
import ./currencies { MinorUnits }
import ./description { Split }
import ./sharing

// A charge that names a container or a customer applies only to that one's cargo.
pub data Charge { name: Text, amount: MinorUnits, split: Split, container: Size?, customer: Size? }

// One customer's cargo in one container.
pub data Stake { customer: Size, container: Size, gross: Int, litres: Int }

// What a customer is counted for when a charge is split, as in its invoice's Basis column.
pub data Basis { unit: Unit, quantity: Int }

pub type Unit = grams | litres | equal_parts

// What one customer pays of a charge, with a part for each of its stakes.
pub data Share { basis: Basis, by_stake: List<Int> }

// Takes each payer's stakes, and returns its share. There has to be a payer. The charge is split
// between them first, so that each one's share is rounded only once.
pub fn Charge.share(self, payers: [List<Stake>]) -> List<Share> {
  // Every stake that's passed is charged, so the caller has to leave out all other cargo.
  proved require every stakes in payers { @covers(stakes) }

  // The shares add up to the charge.
  claim result.size == payers.size and result.sum(share => share.by_stake.sum()) == @amount

  claim every at, share in result {
    share.by_stake.size == payers[at].size and every part in share.by_stake { part >= 0 }
  }

  claim every at, share in result { @is_fair(share.by_stake.sum(), payers[at], payers) }
  claim every at, share in result { @counts_as(share.basis, payers[at], payers) }

  prove every stakes in payers {
    @reaches(stakes)
      and @grams_in(stakes) == stakes.sum(stake => stake.gross)
      and @litres_in(stakes) == stakes.sum(stake => stake.litres)
  }

  // Cargo can have no litres if it's just a small share of a shared pallet.
  has_no_volume = @split is :volume and payers.all(stakes => by_volume(stakes).quantity <= 0)
  split: Split = if has_no_volume { :weight } else { @split }
  bases = payers.map(stakes => basis_for(stakes, split))
  weights = bases.map(basis => basis.weight())
  prove every at, weight in weights { weight == @part_for(payers[at], payers) }
  prove weights.sum() == payers.sum(stakes => @part_for(stakes, payers))
  owed = sharing.split(@amount, weights)
  var shares = List<Share>()
  for at, stakes in payers {
    invariant shares.sum(share => share.by_stake.sum()) == owed[..at].sum()

    shares.push(Share {
      basis: bases[at],
      by_stake: share_within(stakes, bases[at].unit, owed[at]),
    })
  }

  shares
}

fn basis_for(stakes: [Stake], split: Split) -> Basis {
  match split {
    :weight => by_weight(stakes)
    :equal => Basis { unit: :equal_parts, quantity: 1 }
    :volume => by_volume(stakes)
    :weight_or_volume => {
      (grams, litres) = (by_weight(stakes), by_volume(stakes))
      if litres.weight() > grams.weight() { litres } else { grams }
    }
  }
}

fn by_weight(stakes: [Stake]) -> Basis {
  Basis { unit: :grams, quantity: stakes.sum(stake => stake.gross) }
}

fn by_volume(stakes: [Stake]) -> Basis {
  Basis { unit: :litres, quantity: stakes.sum(stake => stake.litres) }
}

// A litre counts for as much as a kilogram.
fn Basis.weight(self) -> Int {
  if @unit is :litres { 1000 * @quantity } else { @quantity }
}

// Splits one customer's share between its containers, by weight unless it was counted in litres.
fn share_within(stakes: [Stake], unit: Unit, owed: Int) -> List<Int> {
  claim result.sum() == owed and result.size == stakes.size
  claim if owed >= 0 {
    every part in result { part >= 0 }
  }

  if owed == 0 { return List.filled(stakes.size, 0) }
  sharing.split(owed, stakes.map(stake => if unit is :litres { stake.litres } else { stake.gross }))
}

// The rest is for claims. It says what a share should be, given any cargo, charged or not.

pub spec fn Charge.applies_to(self, stake: Stake) -> Bool {
  (@container is none or @container == stake.container)
    and (@customer is none or @customer == stake.customer)
}

pub spec fn Charge.covers(self, stakes: [Stake]) -> Bool {
  stakes.size > 0 and every stake in stakes { @applies_to(stake) }
}

pub spec fn Charge.reaches(self, stakes: [Stake]) -> Bool {
  any stake in stakes { @applies_to(stake) }
}

pub spec fn Charge.grams_in(self, stakes: [Stake]) -> Int {
  stakes.filter(stake => @applies_to(stake)).sum(stake => stake.gross)
}

pub spec fn Charge.litres_in(self, stakes: [Stake]) -> Int {
  stakes.filter(stake => @applies_to(stake)).sum(stake => stake.litres)
}

pub spec fn Charge.has_litres(self, customers: [List<Stake>]) -> Bool {
  any stakes in customers { @litres_in(stakes) > 0 }
}

// What a customer counts for when the charge is split.
pub spec fn Charge.part_for(self, own: [Stake], customers: [List<Stake>]) -> Int {
  match @split {
    :weight => @grams_in(own)
    :equal => if @reaches(own) { 1 } else { 0 }
    :volume => if @has_litres(customers) { 1000 * @litres_in(own) } else { @grams_in(own) }
    :weight_or_volume => max(@grams_in(own), 1000 * @litres_in(own))
  }
}

// `basis` is the customer's own litres, if they decide its part, or else its own grams.
pub spec fn Charge.counts_as(self, basis: Basis, own: [Stake], customers: [List<Stake>]) -> Bool {
  is_by_litres = (@split is :volume and @has_litres(customers))
    or (@split is :weight_or_volume and 1000 * @litres_in(own) > @grams_in(own))
  match basis.unit {
    :equal_parts => @split is :equal
    :litres => is_by_litres and basis.quantity == @litres_in(own)
    :grams => @split is not :equal and not is_by_litres and basis.quantity == @grams_in(own)
  }
}

// `owed` is less than a minor unit from the exact part of the customer whose stakes are `own`.
pub spec fn Charge.is_fair(self, owed: Int, own: [Stake], customers: [List<Stake>]) -> Bool {
  whole = customers.sum(stakes => @part_for(stakes, customers))
  -whole < owed * whole - @amount * @part_for(own, customers) < whole
}
