// The whole shipment by customer and by container, for the forwarder alone.
import ../shipment { Shipment }
import ./layout
import ./manifest { Entry, overview_line }

pub fn render(shipment: Shipment, manifests: Map<Text, List<Entry>>) -> Text {
  voyage = shipment.voyage
  entries = manifests.values().flat_map(each => each)
  total = overview_line("Total", entries, voyage)

  accounts = entries.group_by(entry => entry.customer.id)
  by_customer = shipment.customers.map(each => overview_line(each.id, accounts[each.id], voyage))
  by_container =
    shipment.containers.map(each => overview_line(each.number, manifests[each.number], voyage))

  layout.page([
    layout.heading("SHIPMENT SUMMARY", voyage, []),
    layout.overview("Customer", by_customer, total, voyage),
    layout.overview("Container", by_container, total, voyage),
    manifest.totals(shipment.containers, entries, voyage),
  ])
}
