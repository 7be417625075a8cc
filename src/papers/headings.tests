// Checks the words around the figures, which the example's papers show for only one shipment.
import time
import ../description { Customer, Description, Party }
import ../labels { Label }
import ./printed { section_of, values, visible }
import ./sketches { Sketch, reword }

test "every sum of money is in the shipment's currency" (sketch: Sketch) {
  described = sketch.describe()
  other = Description { ..described, currency: if sketch.is_in_yen { "KRW" } else { "EUR" } }
  expect printed.print(other).pages() == printed.print(described)
    .pages()
    .map(page => page.replace(described.currency, other.currency))
}

// Weights and volumes have three decimals, and the only other point is in the cloths' codes.
test "no paper shows a fraction of a yen" (sketch: Sketch) {
  for paper in printed.print(Sketch { ..sketch, is_in_yen: true }.describe()).all() {
    for word in paper.words().filter(each => not each.starts_with("6302.91")) {
      if word.cut('.').1 is some(decimals) { expect decimals.size == 3 }
    }
  }
}

test "every page is headed by the voyage that was described" (sketch: Sketch, number: u32) {
  described = Description {
    ..sketch.describe(),
    reference: "Reference {number}",
    date: time.Date.of(2100, 12, 31) else panic("that's a date"),
    forwarder: "Forwarder {number}",
    vessel: "Vessel {number}",
    from: "Here {number}",
    to: "There {number}",
  }

  for page in printed.print(described).pages() {
    expect ["Shipment", "Date", "Forwarder", "Vessel", "From", "To"].flat_map(
      name => values(page, name)
    )
      == [
        described.reference,
        "2100-12-31",
        described.forwarder,
        described.vessel,
        described.from,
        described.to,
      ]
  }
}

fn expect_parties(page: Str, customer: Customer) {
  Customer { invoice, mark, seller, buyer, .. } = customer
  expect ["Invoice", "Mark", "Seller", "Buyer"].flat_map(name => values(page, name))
    == [invoice, mark else buyer.name, seller.name, buyer.name]
  expect page.contains("\nSeller   {party_lines(seller)}\nBuyer    {party_lines(buyer)}\n\n")
}

fn party_lines(party: Party) -> Text {
  "{party.name}{party.address.map(line => "\n         {line}").join("")}"
}

// There are few kinds of line, so that they're often repeated, as in "Singapore, Singapore".
type Line = street | town | country

fn address(owner: Str, lines: [Line]) -> List<Label> {
  lines.map(line => "The {line.name} of {owner}")
}

test "a customer's parties and a container's seal are the same on every paper" (
  sketch: Sketch,
  addresses: [(List<Line>, List<Line>); 3],
) {
  var described = sketch.describe()
  for at, edit customer in described.customers {
    customer.seller.address = address(customer.seller.name, addresses[at].0)
    customer.buyer.address = address(customer.buyer.name, addresses[at].1)
  }

  papers = printed.print(described)
  for customer in described.customers {
    own = papers.customers[customer.id]
    for page in own.pages() { expect_parties(page, customer) }

    for container in described.containers {
      manifest = papers.manifests[container.number]
      expect values(manifest, "Seal").first() == container.seal
      section = section_of(manifest, customer.id) else continue
      expect_parties(section, customer)

      seal = if container.seal is some(number) { ", seal {number}" } else { "" }
      expect own.packing_list.contains("\nContainer {container.number}{seal}\n")
      expect values(own.customs, "Container").has(container.number)
    }
  }
}

test "a direction mark in any text is printed where a zero-width space would be" (sketch: Sketch) {
  pasted: Char = each('\u{200e}', '\u{200f}', '\u{61c}')
  described = sketch.describe()
  directed = printed.print(reword(described, text => "{pasted}{text}")).all()
  spaced = printed.print(reword(described, text => "\u{200b}{text}")).all()

  // The last two are right-to-left, so their lines may have other invisible characters too.
  expect directed.map(paper => if pasted == '\u{200e}' {
    paper
  } else {
    visible(paper, but: pasted)
  }) == spaced.map(paper => paper.replace("\u{200b}", "{pasted}"))
}
