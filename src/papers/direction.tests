// Reads papers that have Arabic and Hebrew text as a viewer shows them.
import ../samples
import ./printed { cells, table_lines }
import ./viewer { any_viewer }

test "Hebrew and Arabic goods keep each figure under its heading" {
  var described = samples.mugs_to_aqaba([10, 10])
  described.customers[0].orders[0].items[0].description = "פעמון אופניים"
  described.customers[1].orders[0].items[0].description = "جرس دراجة"
  described.customers[1].orders[0].number = "طلب 77"
  described.charges.push(samples.charge("شحن بحري", 200, :weight))
  papers = printed.print(described)
  bill = papers.customers["birch"].invoice

  // Each # is a cell of Hebrew or Arabic.
  customs_line = "6912.00 CN # 200 80.000 85.000 400.00 100.00"
  (line, expected) = each(
    (table_lines(papers.customers["alder"].customs, "Code", "Origin")[0], customs_line),
    (table_lines(papers.manifests["BOX1"], "Code", "Origin")[1], customs_line),
    (table_lines(bill, "Order", "SKU")[0], "# MUG # 6912.00 CN 200 2.00 400.00"),
    (table_lines(bill, "Charge", "Container")[0], "# 100.00"),
    (
      table_lines(papers.manifests["BOX1"], "Order", "Part")[1],
      "# 1 of 1 200 80.000 85.000 400.00 100.00",
    ),
  )
  shown = cells(any_viewer().show(line))
  expect shown.map(cell => if cell.is_ascii() { cell } else { "#" }).join(" ") == expected
}
