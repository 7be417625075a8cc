// Adds up each customer's shares of the shipment's charges.
import ./charges { Charge, Basis, Share, Stake }
import ./payers
import ./shipment { Shipment }
import ./stowage { Container }

// A customer's share of one charge. The whole charge isn't here, so it can't be printed.
pub data ChargeShare { name: Text, container: Text?, basis: Basis, amount: Int }

// What one customer owes, by charge for its invoice and by load for the manifests.
pub data Bill { shares: List<ChargeShare>, by_load: List<Int> }

pub spec fn Bill.is_balanced(self) -> Bool { @by_load.sum() == @shares.sum(share => share.amount) }

// The shares are of just those charges that apply to `own`, in order, and each is a fair one that
// says what the customer was counted for.
pub spec fn is_billed(
  shares: [ChargeShare],
  all_charges: [Charge],
  containers: [Container],
  own: [Stake],
  stakes: [List<Stake>],
) -> Bool {
  due = all_charges.filter(charge => charge.reaches(own))
  shares.size == due.size and every at, share in shares {
    share.name == due[at].name
      and names_container(share, due[at], containers)
      and due[at].is_fair(share.amount, own, stakes)
      and due[at].counts_as(share.basis, own, stakes)
  }
}

spec fn names_container(share: ChargeShare, charge: Charge, containers: [Container]) -> Bool {
  match charge.container {
    some(at) => at < containers.size and share.container == containers[at].number
    none => share.container is none
  }
}

// The most that can fall on a container: all the shares but those of other containers' charges.
pub spec fn chargeable(shares: [ChargeShare], container: Text) -> Int {
  shares.sum(share => if share.container is none or share.container == container {
    share.amount
  } else {
    0
  })
}

spec fn Bill.spares_other_containers(self, own: [Stake], containers: [Container]) -> Bool {
  @by_load.size == own.size and every at, stake in own {
    if stake.container < containers.size {
      0 <= @by_load[at] <= chargeable(@shares, containers[stake.container].number)
    }
  }
}

// Takes each customer's stakes, and returns its bill.
pub fn bill(shipment: Shipment, stakes: [List<Stake>]) -> List<Bill> {
  proved require payers.are_in_order(stakes)

  claim result.size == stakes.size
  claim every at, each in result { each.by_load.size == stakes[at].size and each.is_balanced() }
  claim result.sum(each => each.by_load.sum()) == shipment.charges.sum(charge => charge.amount)
  claim every at, each in result {
    is_billed(each.shares, shipment.charges, shipment.containers, stakes[at], stakes)
  }

  claim every at, each in result {
    each.spares_other_containers(stakes[at], shipment.containers)
  }

  customers_in = payers.by_container(stakes, shipment.containers.size)
  var bills = stakes.map(own => Bill { shares: [], by_load: List.filled(own.size, 0) })
  for done, charge in shipment.charges {
    // Everyone has been billed for the earlier charges. The inner loop adds this one, bill by bill.
    invariant every at, each in bills {
      is_billed(each.shares, shipment.charges[..done], shipment.containers, stakes[at], stakes)
    }

    // No charge so far has fallen on a container that it doesn't apply to.
    invariant every at, each in bills {
      each.spares_other_containers(stakes[at], shipment.containers)
    }

    spec before = bills.sum(each => each.by_load.sum())
    container = charge.container.map(at => shipment.containers[at].number)
    paying = payers.of(charge, stakes, customers_in)
    shares = payers.share(charge, paying, stakes)
    for at, payer in paying {
      invariant bills.sum(each => each.by_load.sum())
        == before + shares[..at].sum(each => each.by_stake.sum())

      invariant every other, each in bills {
        is_done = (at > 0 and other <= paying[at - 1].customer) or not charge.reaches(stakes[other])
        billed = shipment.charges[..if is_done { done + 1 } else { done }]
        is_billed(each.shares, billed, shipment.containers, stakes[other], stakes)
      }

      invariant every other, each in bills {
        each.spares_other_containers(stakes[other], shipment.containers)
      }

      Share { basis, by_stake } = shares[at]
      share = ChargeShare { name: charge.name, container, basis, amount: by_stake.sum() }
      bills[payer.customer].add(share, payer.from, by_stake)
      prove bills[payer.customer].spares_other_containers(
        stakes[payer.customer],
        shipment.containers,
      )
    }
  }

  bills
}

// Adds a share whose `parts` fall on the loads that begin at `from`.
fn Bill.add(edit self, take share: ChargeShare, from: Size, parts: [Int]) {
  require from + parts.size <= @by_load.size
  proved require share.amount == parts.sum()

  claim @shares == old @shares + [old share]
  claim @by_load.size == (old @by_load).size
  claim @by_load.sum() == (old @by_load).sum() + parts.sum()
  claim every at, owed in @by_load { owed == (old @by_load)[at] + (parts.get(at - from) else 0) }
  claim if (old self).is_balanced() { @is_balanced() }

  @shares.push(share)
  for at, part in parts { @by_load[from + at] += part }
}
