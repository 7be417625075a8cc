// What the command says of customers that can't be told apart, and of too many packages.
import json
import server/scenarios
import ../description { Container, Description, Package }
import ../main { expect_refused, expect_summary }
import ../samples { two_cartons }

// 1,000 shared pallets, each with 999 cartons, of which Acme's hold inner cartons.
fn a_million_packages() -> Description {
  var described = two_cartons()
  described.customers[0].orders[0].items[0].net_grams = 40
  described.customers[1].orders[0].items[0].net_grams = 100
  described.customers[1].orders[0].items[0].price = 1

  var cartons = copy described.containers[0].packages
  for edit carton in cartons { carton.goods[0].quantity = 1 }
  inner = Package { ..cartons[0], count: 2, tare_grams: 10 }
  cartons[0] = Package { kind: :carton, count: 500, tare_grams: 100, packages: [inner] }
  cartons[1] = Package { ..cartons[1], count: 499, tare_grams: 0 }
  described.containers[0].packages = [
    Package { kind: :pallet, count: 1000, tare_grams: 14_990, packages: cartons },
  ]
  described
}

test "two customers can't both be marked with one buyer's name" with scenarios {
  var described = two_cartons()
  described.customers[1].buyer.name = "Alder Ltd"
  expect_refused(
    json.encode_deep(described),
    "customers[1]: acme and bolt both have the mark Alder Ltd, ignoring spaces and case, "
      + "so give one of them a different mark",
  )
}

test "spaces, case and another container don't make a mark different" with scenarios {
  var described = two_cartons()
  described.customers[1].mark = "ALDERLTD"
  carton = described.containers[0].packages.remove(1)
  described.containers.push(Container {
    ..described.containers[0],
    number: "BOX2",
    packages: [carton],
  })

  expect_refused(
    json.encode_deep(described),
    "customers[1]: acme and bolt both have the mark ALDERLTD, ignoring spaces and case, "
      + "so give one of them a different mark",
  )
}

test "a direction mark doesn't make a customer's mark different" with scenarios {
  var described = samples.mugs_to_aqaba([1, 1])
  described.customers[0].mark = "ALDER"
  described.customers[1].mark = "ALDER*"
  expect_refused(
    json.encode_deep(described).replace("*", `\u200e`),
    "customers[1]: alder and birch both have the mark ALDER, ignoring spaces and case, "
      + "so give one of them a different mark",
  )
}

test "one seller can't give two customers the same invoice number" with scenarios {
  var described = two_cartons()
  described.customers[1].seller.name = "Acme"
  described.customers[1].invoice = "1"
  expect_refused(
    json.encode_deep(described),
    "customers[1]: acme and bolt both have invoice 1 from Acme, "
      + "so give one of them a different number",
  )
}

test "a direction mark doesn't make a seller or an invoice number different" with scenarios {
  var described = samples.mugs_to_aqaba([1, 1])
  described.customers[1].seller.name = "Alder\u{200f} Works"
  described.customers[1].invoice = "1\u{200e}"
  expect_refused(
    json.encode_deep(described),
    "customers[1]: alder and birch both have invoice 1 from Alder Works, "
      + "so give one of them a different number",
  )
}

test "exactly a million pallets and cartons are accepted" with scenarios {
  figures = """
    Customer  Outer packages  Pallets  Cartons     Pieces      Net kg     Gross kg     Value USD  Freight USD
    --------  --------------  -------  -------  ---------  ----------  -----------  ------------  -----------
    acme             500,000        0  500,000  1,000,000  40,000.000  110,000.000  2,500,000.00         0.00
    bolt             499,000        0  499,000    499,000  49,900.000   54,890.000    499,000.00         0.00
    --------  --------------  -------  -------  ---------  ----------  -----------  ------------  -----------
    Total            999,000        0  999,000  1,499,000  89,900.000  164,890.000  2,999,000.00         0.00

    Container  Outer packages  Pallets  Cartons     Pieces      Net kg     Gross kg     Value USD  Freight USD
    ---------  --------------  -------  -------  ---------  ----------  -----------  ------------  -----------
    BOX1              999,000        0  999,000  1,499,000  89,900.000  164,890.000  2,999,000.00         0.00
    ---------  --------------  -------  -------  ---------  ----------  -----------  ------------  -----------
    Total             999,000        0  999,000  1,499,000  89,900.000  164,890.000  2,999,000.00         0.00

    Outer packages            999,000
    Pallets                         0
    Cartons                   999,000
    Inner cartons           1,000,000
    Pieces                  1,499,000
    Net weight             89,900.000  kg
    Packaging              74,990.000  kg
    Gross weight          164,890.000  kg
    Goods value          2,999,000.00  USD
    Freight                      0.00  USD
    Goods and freight    2,999,000.00  USD
    Shared pallets              1,000
    Container tare          2,000.000  kg
    Cargo and container   166,890.000  kg

    """
  expect_summary(a_million_packages(), figures)
}

test "one more carton is refused" with scenarios {
  var described = a_million_packages()
  edit packages = described.containers[0].packages
  packages.push(Package { ..packages[0].packages[1], count: 1 })
  expect_refused(
    json.encode_deep(described),
    "containers[0].packages[1]: this takes the shipment over its limit of 1,000,000 pallets and "
      + "cartons, so check the counts",
  )
}
