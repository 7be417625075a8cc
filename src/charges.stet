// Shares out freight charges. This sees only each customer's weight and volume, so no share can
// give away anyone's goods or prices.
import ./currencies { MinorUnits }
import ./description { Split }
import ./sharing

// A charge that names a container or a customer applies only to that one's cargo.
pub data Charge { name: Text, amount: MinorUnits, split: Split, container: Size?, customer: Size? }

// One customer's cargo in one container.
pub data Stake { customer: Size, container: Size, gross: Int, litres: Int }

// What a customer is counted for when a charge is split, as in its invoice's Basis column.
pub data Basis { unit: Unit, quantity: Int }

pub type Unit = grams | litres | equal_parts

// What one customer pays of a charge, with a part for each of its stakes.
pub data Share { basis: Basis, by_stake: List<Int> }

pub fn Charge.applies_to(self, stake: Stake) -> Bool {
  claim result
    == ((@container is none or @container == stake.container)
      and (@customer is none or @customer == stake.customer))

  (@container else stake.container) == stake.container
    and (@customer else stake.customer) == stake.customer
}

// Takes each customer's stakes, and returns its share. The charge has to apply to at least one
// stake. It's split between customers first, so that each one's share is rounded only once.
pub fn Charge.share(self, customers: [List<Stake>]) -> List<Share> {
  // The shares add up to the charge.
  claim result.size == customers.size and result.sum(share => share.by_stake.sum()) == @amount

  claim every share in result {
    every part in share.by_stake { part >= 0 }
  }

  // Nobody pays for a container that they aren't in, or for another customer's own charge.
  claim every at, share in result { spares_others(self, customers[at], share.by_stake) }

  claim every at, share in result { @is_fair(share.by_stake.sum(), customers[at], customers) }

  claim every at, share in result { @counts_as(share.basis, customers[at], customers) }

  split = @split_for(customers)
  bases = customers.map(stakes => @count(stakes, split))
  weights = bases.map(each => each.weight())
  prove every at, weight in weights { weight == @part_for(customers[at], customers) }
  prove weights.sum() == customers.sum(stakes => @part_for(stakes, customers))
  owed = sharing.split(@amount, weights)
  var shares = List<Share>()
  for at, stakes in customers {
    invariant shares.sum(share => share.by_stake.sum()) == owed[..at].sum()

    shares.push(Share {
      basis: bases[at],
      by_stake: @share_within(stakes, bases[at].unit, owed[at]),
    })
  }

  shares
}

pub spec fn Charge.reaches(self, stakes: [Stake]) -> Bool {
  any stake in stakes { @applies_to(stake) }
}

pub spec fn Charge.grams_in(self, stakes: [Stake]) -> Int {
  stakes.filter(stake => @applies_to(stake)).sum(stake => stake.gross)
}

pub spec fn Charge.litres_in(self, stakes: [Stake]) -> Int {
  stakes.filter(stake => @applies_to(stake)).sum(stake => stake.litres)
}

pub spec fn Charge.has_litres(self, customers: [List<Stake>]) -> Bool {
  any stakes in customers { @litres_in(stakes) > 0 }
}

// What a customer counts for when the charge is split.
pub spec fn Charge.part_for(self, own: [Stake], customers: [List<Stake>]) -> Int {
  match @split {
    :weight => @grams_in(own)
    :equal => if @reaches(own) { 1 } else { 0 }
    :volume => if @has_litres(customers) { 1000 * @litres_in(own) } else { @grams_in(own) }
    :weight_or_volume => max(@grams_in(own), 1000 * @litres_in(own))
  }
}

// `basis` is the customer's own litres, if they decide its part, or else its own grams.
pub spec fn Charge.counts_as(self, basis: Basis, own: [Stake], customers: [List<Stake>]) -> Bool {
  is_by_litres = (@split is :volume and @has_litres(customers))
    or (@split is :weight_or_volume and 1000 * @litres_in(own) > @grams_in(own))
  match basis.unit {
    :equal_parts => @split is :equal
    :litres => is_by_litres and basis.quantity == @litres_in(own)
    :grams => @split is not :equal and not is_by_litres and basis.quantity == @grams_in(own)
  }
}

// `owed` is less than a minor unit from the exact part of the customer whose stakes are `own`.
pub spec fn Charge.is_fair(self, owed: Int, own: [Stake], customers: [List<Stake>]) -> Bool {
  whole = customers.sum(stakes => @part_for(stakes, customers))
  -whole < owed * whole - @amount * @part_for(own, customers) < whole
}

spec fn spares_others(charge: Charge, stakes: [Stake], shares: [Int]) -> Bool {
  shares.size == stakes.size
    and every at, stake in stakes { charge.applies_to(stake) or shares[at] == 0 }
}

fn Charge.charged_grams(self, stake: Stake) -> Int {
  if @applies_to(stake) { stake.gross } else { 0 }
}

fn Charge.charged_litres(self, stake: Stake) -> Int {
  if @applies_to(stake) { stake.litres } else { 0 }
}

// Cargo can have no litres if it's just a small share of a shared pallet.
fn Charge.split_for(self, customers: [List<Stake>]) -> Split {
  claim result == if @split is :volume and not @has_litres(customers) { :weight } else { @split }

  if @split is :volume and customers.all(stakes => @by_volume(stakes).quantity <= 0) {
    :weight
  } else {
    @split
  }
}

fn Charge.count(self, stakes: [Stake], split: Split) -> Basis {
  match split {
    :weight => @by_weight(stakes)
    :equal => Basis {
      unit: :equal_parts,
      quantity: if stakes.any(stake => @applies_to(stake)) { 1 } else { 0 },
    }
    :volume => @by_volume(stakes)
    :weight_or_volume => {
      (grams, litres) = (@by_weight(stakes), @by_volume(stakes))
      if litres.weight() > grams.weight() { litres } else { grams }
    }
  }
}

fn Charge.by_weight(self, stakes: [Stake]) -> Basis {
  claim result.unit is :grams and result.quantity == @grams_in(stakes)

  Basis { unit: :grams, quantity: stakes.sum(stake => @charged_grams(stake)) }
}

fn Charge.by_volume(self, stakes: [Stake]) -> Basis {
  claim result.unit is :litres and result.quantity == @litres_in(stakes)

  Basis { unit: :litres, quantity: stakes.sum(stake => @charged_litres(stake)) }
}

// A litre counts for as much as a kilogram.
fn Basis.weight(self) -> Int {
  if @unit is :litres { 1000 * @quantity } else { @quantity }
}

// Splits one customer's share between its containers, by weight unless it was counted in litres.
fn Charge.share_within(self, stakes: [Stake], unit: Unit, owed: Int) -> List<Int> {
  claim result.sum() == owed and spares_others(self, stakes, result)
  claim if owed >= 0 {
    every share in result { share >= 0 }
  }

  if owed == 0 { return List.filled(stakes.size, 0) }
  weights = stakes.map(stake => if unit is :litres {
    @charged_litres(stake)
  } else {
    @charged_grams(stake)
  })

  sharing.split(owed, weights)
}
