// A shipment is a description whose parts have been found to fit together, with its names looked
// up.
import time
import ./catalog { Catalog }
import ./charge_lookup { is_charged_as }
import ./charges { Charge }
import ./currencies
import ./description { Customer, Description }
import ./filling { Filler, marked }
import ./mistakes { refuse }
import ./repeats { refuse_repeats, refuse_same_invoices, refuse_same_shipping_marks }
import ./sizes
import ./stowage { Container, is_numbered_after, pallet_count }

// What's true of the whole shipment, and may be shown to every customer.
pub data Voyage {
  reference: Text,
  date: time.Date,
  forwarder: Text,
  vessel: Text,
  from: Text,
  to: Text,
  currency: Text,
  has_sizes: Bool,
}

spec fn Voyage.is_as(self, described: Description) -> Bool {
  @reference == described.reference
    and @date == described.date
    and @forwarder == described.forwarder
    and @vessel == described.vessel
    and @from == described.from
    and @to == described.to
    and @currency == described.currency
}

// Every customer and container has some goods, and every charge applies to some. The totals of the
// grams, the money and the packages each fit in an Int, so no sum of a part of them can overflow.
pub type Shipment {
  pub readonly voyage: Voyage,
  pub readonly customers: List<Customer>,
  pub readonly containers: List<Container>,
  pub readonly charges: List<Charge>,
}
  // Each customer has its own C1, so only the mark says whose a package is.
  claim every at, later in @customers {
    every earlier in @customers[..at] {
      (earlier.mark else earlier.buyer.name) != (later.mark else later.buyer.name)
    }
  }

  // A seller's name and an invoice number name one invoice.
  claim every at, later in @customers {
    every earlier in @customers[..at] {
      earlier.seller.name != later.seller.name or earlier.invoice != later.invoice
    }
  }

  // Each pallet and carton gets a mark, so a mistyped count mustn't call for them without end.
  claim @containers.sum(each => marked(each.packages) + pallet_count(each.shared_pallets))
    <= 1_000_000

  // Shared pallets are numbered from 1 across the containers, with no gap or repeat.
  claim every at, container in @containers {
    earlier = @containers[..at].sum(each => pallet_count(each.shared_pallets))
    is_numbered_after(container.shared_pallets, earlier)
  }

pub fn Shipment.new(described: Description) -> Shipment {
  claim if succeeds { result.customers == described.customers }
  claim if succeeds { result.voyage.is_as(described) }

  // Each container has the pieces, packages, packaging and volume that were described for it, once
  // each.
  claim if succeeds {
    result.containers.size == described.containers.size
      and every at, container in result.containers { container.is_as(described.containers[at]) }
  }

  // Papers are made only from a Shipment, so there are none for a container that's over a limit.
  claim if succeeds {
    every at, container in result.containers {
      container.is_within_limits(described.containers[at])
    }
  }

  // No piece is given another owner, SKU, order, code, origin, price or weight than was described.
  claim if succeeds {
    every at, container in result.containers {
      container.has_no_strays(described.containers[at], described.customers, described.currency)
    }
  }

  // Each charge has the amount that was described, and falls on the customer or container it named.
  claim if succeeds {
    result.charges.size == described.charges.size and every at, charge in result.charges {
      is_charged_as(
        charge,
        described.charges[at],
        result.customers,
        result.containers,
        described.currency,
      )
    }
  }

  // No price or charge is accepted with a fraction of a currency that has no cents.
  claim if succeeds and not currencies.has_cents(described.currency) {
    (every charge in described.charges { charge.amount.units % 100 == 0 })
      and every customer in described.customers { catalog.has_whole_prices(customer) }
  }

  // Only the first mistake is reported, so users can see the order of these checks.
  if described.containers.is_empty() { refuse("containers", "a shipment needs a container") }
  refuse_repeats(described.customers.map(customer => customer.id), "customers")
  refuse_repeats(described.containers.map(container => container.number), "containers")
  refuse_same_shipping_marks(described.customers)
  refuse_same_invoices(described.customers)

  items = Catalog(described.customers, described.currency)
  has_sizes = sizes.are_given(described)
  var filler = Filler(), containers = List<Container>(), shared_pallets = 0
  for at, each in described.containers {
    invariant shared_pallets == containers.sum(done => pallet_count(done.shared_pallets))
    invariant filler.marked
      == containers.sum(done => marked(done.packages) + pallet_count(done.shared_pallets))

    container = Container(each, items, has_sizes, shared_pallets, edit filler, "containers[{at}]")
    shared_pallets += container.shared_pallet_count()
    containers.push(container)
  }

  filler.refuse_unpacked(items)
  checked_charges = charge_lookup.read(described, containers, has_sizes, filler.goods_value)

  Description { reference, date, forwarder, vessel, from, to, currency, customers, .. } = described
  voyage = Voyage { reference, date, forwarder, vessel, from, to, currency, has_sizes }
  Shipment { voyage, customers, containers, charges: checked_charges }
}
