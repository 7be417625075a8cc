// The whole shipment by customer and by container, for the forwarder alone.
import ../shipment { Shipment }
import ./layout
import ./manifest { Entry, overview_line }

pub fn render(shipment: Shipment, manifests: Map<Text, List<Entry>>) -> Text {
  currency = shipment.voyage.currency
  entries = manifests.values().flat_map(each => each)
  total = overview_line("Total", entries)

  accounts = entries.group_by(entry => entry.customer.id)
  by_customer = shipment.customers.map(each => overview_line(each.id, accounts[each.id]))
  by_container = shipment.containers.map(each => overview_line(each.number, manifests[each.number]))

  layout.page([
    layout.heading("SHIPMENT SUMMARY", shipment.voyage, []),
    layout.overview("Customer", by_customer, total, currency),
    layout.overview("Container", by_container, total, currency),
    manifest.totals(shipment.containers, entries, currency),
  ])
}
