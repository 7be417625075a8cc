import ../consignment
import ../description { Description, Package }
import ../shipment { Shipment }
import ./customs
import ./invoice
import ./marks
import ./packing_list
import ./sketches { Sketch }

fn papers_of(described: Description, customer: Size) -> Text {
  checked = Shipment(described)
  voyage = checked.voyage
  own = consignment.separate(checked)[customer]
  var text =
    invoice.render(voyage, own) + packing_list.render(voyage, own) + customs.render(voyage, own)
  marks.write(voyage, own, mark => text.add(mark.utf8_lossy()))
  text
}

fn rename_orders(edit packages: List<Package>, me: Str) {
  for edit package in packages {
    for edit goods in package.goods {
      if goods.customer != me and goods.order is some(order) { goods.order = "{order}-changed" }
    }

    rename_orders(edit package.packages, me)
  }
}

test "my papers are the same whatever the others' goods are, and whatever they cost" (
  sketch: Sketch,
  price: u32,
) {
  described = sketch.describe()
  for me in 0..described.customers.size {
    var changed = copy described
    for at, edit other in changed.customers {
      if at == me { continue }
      other.buyer.name = "Someone else"
      for edit order in other.orders {
        order.number = "{order.number}-changed"
        for edit item in order.items {
          item = description.Item {
            ..item,
            description: "Gold",
            code: "7108",
            origin: "ZA",
            price: description.Money.units(price),
          }
        }
      }
    }

    for edit container in changed.containers {
      rename_orders(edit container.packages, described.customers[me].id)
    }

    expect papers_of(changed, me) == papers_of(described, me)
  }
}

test "my papers never name another customer" (sketch: Sketch) {
  described = sketch.describe()
  for me in 0..described.customers.size {
    papers = papers_of(described, me)
    for at, customer in described.customers { expect papers.contains(customer.id) == (at == me) }
  }
}
