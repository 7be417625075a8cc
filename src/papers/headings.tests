// Checks the words around the figures, which the example's papers show for only one shipment.
import time
import ../description { Customer, Description }
import ./printed { Papers, section_of, values }
import ./sketches { Sketch }

// All the papers but the marks.
fn pages(papers: Papers) -> List<Text> {
  own = papers.customers.values().flat_map(each => [each.invoice, each.packing_list, each.customs])
  own + papers.manifests.values() + [papers.summary]
}

test "every sum of money is in the shipment's currency" (sketch: Sketch) {
  in_dollars = sketch.describe()
  in_euros = Description { ..in_dollars, currency: "EUR" }
  expect pages(printed.print(in_euros))
    == pages(printed.print(in_dollars)).map(page => page.replace("USD", "EUR"))
}

test "every page is headed by the voyage that was described" (sketch: Sketch, number: u32) {
  described = Description {
    ..sketch.describe(),
    reference: "Reference {number}",
    date: time.Date.of(2100, 12, 31) else panic("that's a date"),
    forwarder: "Forwarder {number}",
    vessel: "Vessel {number}",
    from: "Here {number}",
    to: "There {number}",
  }

  for page in pages(printed.print(described)) {
    expect ["Shipment", "Date", "Forwarder", "Vessel", "From", "To"].flat_map(
      name => values(page, name)
    )
      == [
        described.reference,
        "2100-12-31",
        described.forwarder,
        described.vessel,
        described.from,
        described.to,
      ]
  }
}

fn expect_parties(page: Str, customer: Customer) {
  Customer { invoice, mark, seller, buyer, .. } = customer
  expect ["Invoice", "Mark", "Seller", "Buyer"].flat_map(name => values(page, name))
    == [invoice, mark else buyer.name, seller.name, buyer.name]
  expect page.contains("{seller.name}\n         {seller.address[0]}\nBuyer")
}

test "a customer's parties and a container's seal are the same on every paper" (sketch: Sketch) {
  described = sketch.describe()
  papers = printed.print(described)
  for customer in described.customers {
    own = papers.customers[customer.id]
    for page in [own.invoice, own.packing_list, own.customs] { expect_parties(page, customer) }

    for container in described.containers {
      manifest = papers.manifests[container.number]
      expect values(manifest, "Seal").first() == container.seal
      section = section_of(manifest, customer.id) else continue
      expect_parties(section, customer)

      seal = if container.seal is some(number) { ", seal {number}" } else { "" }
      expect own.packing_list.contains("\nContainer {container.number}{seal}\n")
      expect values(own.customs, "Container").has(container.number)
    }
  }
}
