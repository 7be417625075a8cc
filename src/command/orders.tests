// Goods, and the items of orders that they name.
import json
import server/scenarios { CommandResult, run_command, write_file }
import ../description { Charge, Description, Goods, Item, Order, Package }
import ../main { expect_refused, sample_summary, with_tool }
import ../samples

// Alder has two cartons of mugs from China, and one of dearer mugs from Vietnam.
fn mugs_in_two_orders() -> Description {
  var described = samples.mugs_to_aqaba([2])
  edit orders = described.customers[0].orders
  orders[0].items[0].price = 2.50
  dearer = Item { ..orders[0].items[0], origin: "VN", price: 3.10 }
  orders.push(Order { number: "PO-2", items: [dearer] })

  edit cartons = described.containers[0].packages
  cartons[0].goods[0].order = "PO-1"
  goods = Goods { ..cartons[0].goods[0], order: "PO-2", quantity: 10 }
  cartons.push(Package { ..cartons[0], count: 1, goods: [goods] })
  described
}

test "a SKU has each order's own price, however that and the file are written" with scenarios {
  source = json.encode_deep(mugs_in_two_orders()).replace("2.50", `"2.50"`).replace("3.10", "3.1")
  figures = """
    Customer  Outer packages  Pallets  Cartons  Pieces  Net kg  Gross kg  Value USD  Freight USD
    --------  --------------  -------  -------  ------  ------  --------  ---------  -----------
    alder                  3        0        3      50  20.000    21.500     131.00         0.00
    --------  --------------  -------  -------  ------  ------  --------  ---------  -----------
    Total                  3        0        3      50  20.000    21.500     131.00         0.00

    Container  Outer packages  Pallets  Cartons  Pieces  Net kg  Gross kg  Value USD  Freight USD
    ---------  --------------  -------  -------  ------  ------  --------  ---------  -----------
    BOX1                    3        0        3      50  20.000    21.500     131.00         0.00
    ---------  --------------  -------  -------  ------  ------  --------  ---------  -----------
    Total                   3        0        3      50  20.000    21.500     131.00         0.00

    Outer packages               3
    Pallets                      0
    Cartons                      3
    Inner cartons                0
    Pieces                      50
    Net weight              20.000  kg
    Packaging                1.500  kg
    Gross weight            21.500  kg
    Goods value             131.00  USD
    Freight                   0.00  USD
    Goods and freight       131.00  USD
    Shared pallets               0
    Container tare       2,200.000  kg
    Cargo and container  2,221.500  kg

    """
  with_tool(() => {
    write_file("in.json", "\u{feff}{source}")
    expect run_command("check in.json")
      == CommandResult { stdout: sample_summary("Aqaba", figures) }
  })
}

test "goods have to name their order if two have the SKU" with scenarios {
  var described = mugs_in_two_orders()
  described.containers[0].packages[1].goods[0].order = none
  expect_refused(
    json.encode_deep(described),
    "containers[0].packages[1].goods[0]: alder has MUG in several orders, so name the order",
  )
}

test "an item that's never packed is reported before a mistake in a charge" with scenarios {
  var described = samples.mugs_to_aqaba([1])
  edit items = described.customers[0].orders[0].items
  items.push(Item { ..items[0], sku: "JUG" })
  described.charges.push(Charge { ..samples.charge("Clearance", 5, :weight), customer: "birch" })
  expect_refused(
    json.encode_deep(described),
    "customers[0].orders[0].items[1]: this item isn't in any package",
  )
}
