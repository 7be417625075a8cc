// Shares out freight charges. This sees only what each customer's cargo weighs, so no share can
// give away anyone's goods or prices.
import ./description { Basis }
import ./sharing

pub type Cents = Int where it >= 0

// A charge that names a container or a customer applies only to that one's cargo.
pub data Charge { name: Text, cents: Cents, basis: Basis, container: Size?, customer: Size? }

// One customer's cargo in one container.
pub data Stake { customer: Size, container: Size, gross: Int }

pub fn Charge.applies_to(self, stake: Stake) -> Bool {
  claim result
    == ((@container is none or @container == stake.container)
      and (@customer is none or @customer == stake.customer))

  (@container else stake.container) == stake.container
    and (@customer else stake.customer) == stake.customer
}

// Takes each customer's stakes, and returns the cents for each stake. The charge has to apply to at
// least one. It's split between customers first, so that each one's share is rounded only once.
pub fn Charge.share(self, customers: [List<Stake>]) -> List<List<Int>> {
  // The shares add up to the charge.
  claim result.size == customers.size and result.sum(shares => shares.sum()) == @cents

  claim every shares in result {
    every share in shares { share >= 0 }
  }

  // Nobody pays for a container that they aren't in, or for another customer's own charge.
  claim every at, shares in result { spares_others(self, customers[at], shares) }

  claim every at, shares in result { @is_fair(shares.sum(), customers[at], customers) }

  weights = customers.map(stakes => @weight_of(stakes))
  prove weights.sum() == customers.sum(stakes => @part_for(stakes))
  owed = sharing.split(@cents, weights)
  var shares = List<List<Int>>()
  for at, stakes in customers { shares.push(@share_within(stakes, owed[at])) }

  shares
}

pub spec fn Charge.reaches(self, stakes: [Stake]) -> Bool {
  any stake in stakes { @applies_to(stake) }
}

// What a customer counts for when the charge is split.
spec fn Charge.part_for(self, stakes: [Stake]) -> Int {
  match @basis {
    :weight => stakes.filter(stake => @applies_to(stake)).sum(stake => stake.gross)
    :equal => if @reaches(stakes) { 1 } else { 0 }
  }
}

// `cents` is less than a cent from the exact part of the customer whose stakes are `own`.
pub spec fn Charge.is_fair(self, cents: Int, own: [Stake], customers: [List<Stake>]) -> Bool {
  whole = customers.sum(stakes => @part_for(stakes))
  -whole < cents * whole - @cents * @part_for(own) < whole
}

spec fn spares_others(charge: Charge, stakes: [Stake], shares: [Int]) -> Bool {
  shares.size == stakes.size
    and every at, stake in stakes { charge.applies_to(stake) or shares[at] == 0 }
}

fn Charge.charged_grams(self, stake: Stake) -> Int {
  if @applies_to(stake) { stake.gross } else { 0 }
}

fn Charge.weight_of(self, stakes: [Stake]) -> Int {
  claim result == @part_for(stakes)

  match @basis {
    :weight => stakes.sum(stake => @charged_grams(stake))
    :equal => if stakes.any(stake => @applies_to(stake)) { 1 } else { 0 }
  }
}

// Splits one customer's share between its containers.
fn Charge.share_within(self, stakes: [Stake], cents: Int) -> List<Int> {
  claim result.sum() == cents and spares_others(self, stakes, result)
  claim if cents >= 0 {
    every share in result { share >= 0 }
  }

  if cents == 0 { return List.filled(stakes.size, 0) }
  sharing.split(cents, stakes.map(stake => @charged_grams(stake)))
}
