// Who pays each charge, and how much.
import json
import server/scenarios
import ../description { Charge, Container, Description, Package }
import ../main { expect_refused, expect_summary }
import ../samples { mugs_in_two_containers, pillows_and_bolts }

// Alder has cartons in all three containers, and Birch and Cedar only in the second.
fn three_containers(charges: [Charge]) -> Description {
  described = samples.mugs_to_aqaba([3, 2, 1])
  [box] = described.containers else panic("there's one container")
  [alder, birch, cedar] = box.packages else panic("each has one run of cartons")
  containers: List<Container> = [
    Container { ..box, packages: [Package { ..alder, count: 1 }] },
    Container { ..box, number: "BOX2", packages: [cedar, birch, alder] },
    Container { ..box, number: "BOX3", packages: [Package { ..alder, count: 2 }] },
  ]
  Description { ..described, containers, charges }
}

test "pillows that take 80% of the space pay 80% of the freight" with scenarios {
  figures = """
    Customer  Outer packages  Pallets  Cartons  Pieces     Net kg   Gross kg  Volume m3  Value USD  Freight USD
    --------  --------------  -------  -------  ------  ---------  ---------  ---------  ---------  -----------
    alder                100        0      100   1,000    800.000    900.000     19.200   4,000.00     1,600.00
    birch                  5        5      200  75,000  3,750.000  4,005.000      4.800   7,500.00       400.00
    --------  --------------  -------  -------  ------  ---------  ---------  ---------  ---------  -----------
    Total                105        5      300  76,000  4,550.000  4,905.000     24.000  11,500.00     2,000.00

    Container  Outer packages  Pallets  Cartons  Pieces     Net kg   Gross kg  Volume m3  Value USD  Freight USD
    ---------  --------------  -------  -------  ------  ---------  ---------  ---------  ---------  -----------
    BOX1                  105        5      300  76,000  4,550.000  4,905.000     24.000  11,500.00     2,000.00
    ---------  --------------  -------  -------  ------  ---------  ---------  ---------  ---------  -----------
    Total                 105        5      300  76,000  4,550.000  4,905.000     24.000  11,500.00     2,000.00

    Outer packages             105
    Pallets                      5
    Cartons                    300
    Inner cartons                0
    Pieces                  76,000
    Net weight           4,550.000  kg
    Packaging              355.000  kg
    Gross weight         4,905.000  kg
    Volume                  24.000  m3
    Goods value          11,500.00  USD
    Freight               2,000.00  USD
    Goods and freight    13,500.00  USD
    Shared pallets               0
    Container tare       2,200.000  kg
    Cargo and container  7,105.000  kg

    """
  expect_summary(pillows_and_bolts(), figures)
}

test "each customer pays for its weight or its volume, in just the charged containers"
    with scenarios {
  figures = """
    Customer  Outer packages  Pallets  Cartons  Pieces     Net kg   Gross kg  Volume m3  Value USD  Freight USD
    --------  --------------  -------  -------  ------  ---------  ---------  ---------  ---------  -----------
    alder                 10        0       10     100     80.000     90.000      1.920     400.00       434.69
    birch                  1        1       40  15,000    750.000    801.000      0.720   1,500.00       296.35
    cedar                 11        1       10   3,570  1,428.000  1,453.000      1.800   8,925.00       598.96
    --------  --------------  -------  -------  ------  ---------  ---------  ---------  ---------  -----------
    Total                 22        2       60  18,670  2,258.000  2,344.000      4.440  10,825.00     1,330.00

    Container  Outer packages  Pallets  Cartons  Pieces     Net kg   Gross kg  Volume m3  Value USD  Freight USD
    ---------  --------------  -------  -------  ------  ---------  ---------  ---------  ---------  -----------
    BOX1                   20        0       20     220    128.000    143.000      2.720     700.00       612.00
    BOX2                    2        2       40  18,450  2,130.000  2,201.000      1.720  10,125.00       718.00
    ---------  --------------  -------  -------  ------  ---------  ---------  ---------  ---------  -----------
    Total                  22        2       60  18,670  2,258.000  2,344.000      4.440  10,825.00     1,330.00

    Outer packages              22
    Pallets                      2
    Cartons                     60
    Inner cartons                0
    Pieces                  18,670
    Net weight           2,258.000  kg
    Packaging               86.000  kg
    Gross weight         2,344.000  kg
    Volume                   4.440  m3
    Goods value          10,825.00  USD
    Freight               1,330.00  USD
    Goods and freight    12,155.00  USD
    Shared pallets               0
    Container tare       4,400.000  kg
    Cargo and container  6,744.000  kg

    """
  expect_summary(mugs_in_two_containers(), figures)
}

test "each customer pays its own charges, and its share of the freight" with scenarios {
  var described = samples.mugs_to_aqaba([1, 2, 3])
  for customer in described.customers.map(each => each.id) {
    for name in ["Clearance", "Handling", "Delivery"] {
      described.charges.push(Charge { ..samples.charge(name, 5, :weight), customer })
    }
  }

  described.charges.push(samples.charge("Ocean freight", 100, :weight))
  figures = """
    Customer  Outer packages  Pallets  Cartons  Pieces  Net kg  Gross kg  Value USD  Freight USD
    --------  --------------  -------  -------  ------  ------  --------  ---------  -----------
    alder                  1        0        1      20   8.000     8.500      40.00        31.67
    birch                  2        0        2      40  16.000    17.000      80.00        48.33
    cedar                  3        0        3      60  24.000    25.500     120.00        65.00
    --------  --------------  -------  -------  ------  ------  --------  ---------  -----------
    Total                  6        0        6     120  48.000    51.000     240.00       145.00

    Container  Outer packages  Pallets  Cartons  Pieces  Net kg  Gross kg  Value USD  Freight USD
    ---------  --------------  -------  -------  ------  ------  --------  ---------  -----------
    BOX1                    6        0        6     120  48.000    51.000     240.00       145.00
    ---------  --------------  -------  -------  ------  ------  --------  ---------  -----------
    Total                   6        0        6     120  48.000    51.000     240.00       145.00

    Outer packages               6
    Pallets                      0
    Cartons                      6
    Inner cartons                0
    Pieces                     120
    Net weight              48.000  kg
    Packaging                3.000  kg
    Gross weight            51.000  kg
    Goods value             240.00  USD
    Freight                 145.00  USD
    Goods and freight       385.00  USD
    Shared pallets               0
    Container tare       2,200.000  kg
    Cargo and container  2,251.000  kg

    """
  expect_summary(described, figures)
}

test "a charge falls only on the customer and the container that it names" with scenarios {
  described = three_containers([
    Charge { ..samples.charge("Inspection", 60, :weight), customer: "alder", container: "BOX2" },
    Charge { ..samples.charge("Unloading", 100, :equal), container: "BOX2" },
    Charge { ..samples.charge("Clearance", 10, :weight), customer: "alder" },
  ])
  figures = """
    Customer  Outer packages  Pallets  Cartons  Pieces  Net kg  Gross kg  Value USD  Freight USD
    --------  --------------  -------  -------  ------  ------  --------  ---------  -----------
    alder                  6        0        6     120  48.000    51.000     240.00       103.34
    birch                  2        0        2      40  16.000    17.000      80.00        33.33
    cedar                  1        0        1      20   8.000     8.500      40.00        33.33
    --------  --------------  -------  -------  ------  ------  --------  ---------  -----------
    Total                  9        0        9     180  72.000    76.500     360.00       170.00

    Container  Outer packages  Pallets  Cartons  Pieces  Net kg  Gross kg  Value USD  Freight USD
    ---------  --------------  -------  -------  ------  ------  --------  ---------  -----------
    BOX1                    1        0        1      20   8.000     8.500      40.00         1.67
    BOX2                    6        0        6     120  48.000    51.000     240.00       165.00
    BOX3                    2        0        2      40  16.000    17.000      80.00         3.33
    ---------  --------------  -------  -------  ------  ------  --------  ---------  -----------
    Total                   9        0        9     180  72.000    76.500     360.00       170.00

    Outer packages               9
    Pallets                      0
    Cartons                      9
    Inner cartons                0
    Pieces                     180
    Net weight              72.000  kg
    Packaging                4.500  kg
    Gross weight            76.500  kg
    Goods value             360.00  USD
    Freight                 170.00  USD
    Goods and freight       530.00  USD
    Shared pallets               0
    Container tare       6,600.000  kg
    Cargo and container  6,676.500  kg

    """
  expect_summary(described, figures)
}

test "a charge can't name a container that its customer isn't in" with scenarios {
  described = three_containers([
    Charge { ..samples.charge("Inspection", 60, :weight), customer: "birch", container: "BOX3" },
  ])
  expect_refused(json.encode_deep(described), "charges[0]: birch has nothing in BOX3")
}
