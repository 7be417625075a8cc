// Shipments with sizes, and containers with limits.
import json
import server/scenarios { read_file }
import ../main { expect_refused, expect_summary, file_names, read_paper, with_papers }
import ../samples { pillows_and_bolts, two_shared_pallets }

test "shared pallets and loose cartons are each rounded up once" with scenarios {
  figures = """
    Customer  Outer packages  Pallets  Cartons  Pieces   Net kg  Gross kg  Volume m3  Value USD  Freight USD
    --------  --------------  -------  -------  ------  -------  --------  ---------  ---------  -----------
    alder                  4        0        4      40   32.000    40.243      1.255     160.00       272.96
    birch                 14        0       14   5,250  262.500   303.609      0.372     525.00       149.21
    cedar                 15        0       15     180   72.000    83.248      0.754     450.00       177.83
    --------  --------------  -------  -------  ------  -------  --------  ---------  ---------  -----------
    Total                 33        0       33   5,470  366.500   427.100      2.381   1,135.00       600.00

    Container  Outer packages  Pallets  Cartons  Pieces   Net kg  Gross kg  Volume m3  Value USD  Freight USD
    ---------  --------------  -------  -------  ------  -------  --------  ---------  ---------  -----------
    BOX1                   33        0       33   5,470  366.500   427.100      2.381   1,135.00       600.00
    ---------  --------------  -------  -------  ------  -------  --------  ---------  ---------  -----------
    Total                  33        0       33   5,470  366.500   427.100      2.381   1,135.00       600.00

    Outer packages              33
    Pallets                      0
    Cartons                     33
    Inner cartons                0
    Pieces                   5,470
    Net weight             366.500  kg
    Packaging               60.600  kg
    Gross weight           427.100  kg
    Volume                   2.381  m3
    Goods value           1,135.00  USD
    Freight                 600.00  USD
    Goods and freight     1,735.00  USD
    Shared pallets               2
    Container tare       2,200.000  kg
    Cargo and container  2,627.100  kg

    """
  expect_summary(two_shared_pallets(), figures)
}

test "a customer sees its share of shared pallets, and only their marks give their size"
    with scenarios {
  rows = """
    Numbers  Contents                        Pieces  Net kg  Packaging kg  Gross kg  Gross kg each   Size cm  Volume m3
    -------  ------------------------------  ------  ------  ------------  --------  -------------  --------  ---------
    S1-S2    2 shared pallets, each holding                         3.748    35.548                               0.393
    C1-C6      3 cartons, each holding                              3.000                    5.300  45x33x27
                 12 x MUG Mug, order PO-1        72  28.800
    C7-C15   9 cartons, each holding                                4.500    47.700          5.300  45x33x27      0.361
               12 x MUG Mug, order PO-1         108  43.200
    -------  ------------------------------  ------  ------  ------------  --------  -------------  --------  ---------
    Total    15 outer packages                  180  72.000        11.248    83.248                               0.754
    """
  charges = """
    Charge         Container  Share USD      Basis
    -------------  ---------  ---------  ---------
    Ocean freight                158.34   0.754 m3
    Haulage                       19.49  83.248 kg
    -------------  ---------  ---------  ---------
    Total                        177.83

    """
  with_papers(json.encode_deep(two_shared_pallets()), () => {
    expect read_paper("customers/cedar/packing-list.txt").contains(rows)
    expect read_paper("customers/cedar/invoice.txt").contains(charges)
    expect read_paper("customers/cedar/marks.txt").count("\nSize       45x33x27 cm\n\n- - -") == 15
    expect read_paper("forwarder/shared-pallet-marks.txt")
        .count("\nSize           121x81x103 cm\n\n- - -")
      == 2
    expect file_names()
        .filter(name => (read_file(name) else panic("it's listed")).contains("121x81x103"))
      == ["out/forwarder/shared-pallet-marks.txt"]
  })
}

test "a carton on a shared pallet needs its size" with scenarios {
  var described = two_shared_pallets()
  described.containers[0].packages[0].packages[1].size_cm = none
  expect_refused(
    json.encode_deep(described),
    "containers[0].packages[0].packages[1]: this package needs a size_cm, since another in the "
      + "shipment has one",
  )
}

test "a pallet that's given its bare height is refused" with scenarios {
  var described = pillows_and_bolts()
  described.containers[0].packages[1].size_cm = [120, 100, 15]
  expect_refused(
    json.encode_deep(described),
    "containers[0].packages[1]: this package is 180,000 cm3, but those in it take 600,000 cm3, "
      + "so give its size as loaded",
  )
}

test "a container that's a litre over its capacity is refused" with scenarios {
  var described = pillows_and_bolts()
  described.containers[0].capacity_litres = 23_999
  expect_refused(
    json.encode_deep(described),
    "containers[0]: BOX1 holds 24,000 litres, which is over its capacity_litres of 23,999",
  )
}

test "a container that's a gram too heavy is refused, even without sizes" with scenarios {
  var described = pillows_and_bolts()
  described.charges[0].split = :weight
  edit container = described.containers[0]
  container.capacity_litres = none
  container.max_gross_grams = 7_104_999
  for edit package in container.packages { package.size_cm = none }
  container.packages[1].packages[0].size_cm = none
  expect_refused(
    json.encode_deep(described),
    "containers[0]: BOX1 weighs 7,105,000 grams with its cargo, which is over its max_gross_grams "
      + "of 7,104,999",
  )
}
