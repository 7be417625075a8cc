// Currencies with and without cents, and sums that are refused.
import json
import server/scenarios
import ../description { Container, Description, Package }
import ../main { expect_refused, expect_summary, read_paper, with_papers }
import ../papers/printed
import ../samples { example_with, mugs_and_bells }

fn in_yen() -> Description {
  mugs_and_bells(
    "JPY",
    "Kobe",
    mug_price: 1200.00,
    bell_price: 85,
    bell_cartons: 10,
    freight: 120_000,
  )
}

test "yen are printed without decimals" with scenarios {
  figures = """
    Customer  Outer packages  Pallets  Cartons  Pieces   Net kg  Gross kg  Value JPY  Freight JPY
    --------  --------------  -------  -------  ------  -------  --------  ---------  -----------
    alder                 10        0       10     200   80.000    90.000    240,000       90,000
    birch                 10        0       10     400   28.000    30.000     34,000       30,000
    --------  --------------  -------  -------  ------  -------  --------  ---------  -----------
    Total                 20        0       20     600  108.000   120.000    274,000      120,000

    Container  Outer packages  Pallets  Cartons  Pieces   Net kg  Gross kg  Value JPY  Freight JPY
    ---------  --------------  -------  -------  ------  -------  --------  ---------  -----------
    BOX1                   20        0       20     600  108.000   120.000    274,000      120,000
    ---------  --------------  -------  -------  ------  -------  --------  ---------  -----------
    Total                  20        0       20     600  108.000   120.000    274,000      120,000

    Outer packages              20
    Pallets                      0
    Cartons                     20
    Inner cartons                0
    Pieces                     600
    Net weight             108.000  kg
    Packaging               12.000  kg
    Gross weight           120.000  kg
    Goods value            274,000  JPY
    Freight                120,000  JPY
    Goods and freight      394,000  JPY
    Shared pallets               0
    Container tare       2,200.000  kg
    Cargo and container  2,320.000  kg

    """
  expect_summary(in_yen(), figures)
}

test "an invoice, its customs lines and the manifest give the same yen" with scenarios {
  with_papers(json.encode_deep(in_yen()), () => {
    bill = read_paper("customers/alder/invoice.txt")
    expect printed.rows_under(bill, "Order", "SKU")
      == [["PO-1", "MUG", "Mug", "6912.00", "CN", "200", "1,200", "240,000"]]
    expect printed.rows_under(bill, "Charge", "Container") == [["Ocean freight", "90,000"]]
    expect bill.ends_with("\nGoods and freight  330,000  JPY\n")

    for name in ["customers/alder/customs.txt", "forwarder/manifest-BOX1.txt"] {
      expect printed.rows_under(read_paper(name), "Code", "Origin")[0]
        == ["6912.00", "CN", "Mug", "200", "80.000", "90.000", "240,000", "90,000"]
    }
  })
}

test "freight is shared out in whole won, which add up" with scenarios {
  var described = mugs_and_bells(
    "KRW",
    "Busan",
    mug_price: 9500,
    bell_price: 700,
    bell_cartons: 15,
    freight: 1_000_000,
  )
  described.charges.push(samples.charge("Documentation", 50_000, :equal))
  figures = """
    Customer  Outer packages  Pallets  Cartons  Pieces   Net kg  Gross kg  Value KRW  Freight KRW
    --------  --------------  -------  -------  ------  -------  --------  ---------  -----------
    alder                 10        0       10     200   80.000    90.000  1,900,000      691,667
    birch                 15        0       15     600   42.000    45.000    420,000      358,333
    --------  --------------  -------  -------  ------  -------  --------  ---------  -----------
    Total                 25        0       25     800  122.000   135.000  2,320,000    1,050,000

    Container  Outer packages  Pallets  Cartons  Pieces   Net kg  Gross kg  Value KRW  Freight KRW
    ---------  --------------  -------  -------  ------  -------  --------  ---------  -----------
    BOX1                   25        0       25     800  122.000   135.000  2,320,000    1,050,000
    ---------  --------------  -------  -------  ------  -------  --------  ---------  -----------
    Total                  25        0       25     800  122.000   135.000  2,320,000    1,050,000

    Outer packages              25
    Pallets                      0
    Cartons                     25
    Inner cartons                0
    Pieces                     800
    Net weight             122.000  kg
    Packaging               13.000  kg
    Gross weight           135.000  kg
    Goods value          2,320,000  KRW
    Freight              1,050,000  KRW
    Goods and freight    3,370,000  KRW
    Shared pallets               0
    Container tare       2,200.000  kg
    Cargo and container  2,335.000  kg

    """
  expect_summary(described, figures)
}

test "weights and volumes keep their decimals beside whole dong" with scenarios {
  var described = mugs_and_bells(
    "VND",
    "Haiphong",
    mug_price: 65_000,
    bell_price: 12_000,
    bell_cartons: 10,
    freight: 50_000_000,
  )
  described.containers[0].packages[0].size_cm = [50, 40, 30]
  described.containers[0].packages[1].size_cm = [40, 25, 20]
  more_mugs = Package { ..described.containers[0].packages[0], count: 20 }
  described.containers.push(Container {
    ..described.containers[0],
    number: "BOX2",
    packages: [more_mugs],
  })

  described.charges[0].split = :volume
  described.charges.push(samples.charge("Inspection", 750_000, :weight))
  described.charges[1].customer = "birch"
  figures = """
    Customer  Outer packages  Pallets  Cartons  Pieces   Net kg  Gross kg  Volume m3   Value VND  Freight VND
    --------  --------------  -------  -------  ------  -------  --------  ---------  ----------  -----------
    alder                 30        0       30     600  240.000   270.000      1.800  39,000,000   45,000,000
    birch                 10        0       10     400   28.000    30.000      0.200   4,800,000    5,750,000
    --------  --------------  -------  -------  ------  -------  --------  ---------  ----------  -----------
    Total                 40        0       40   1,000  268.000   300.000      2.000  43,800,000   50,750,000

    Container  Outer packages  Pallets  Cartons  Pieces   Net kg  Gross kg  Volume m3   Value VND  Freight VND
    ---------  --------------  -------  -------  ------  -------  --------  ---------  ----------  -----------
    BOX1                   20        0       20     600  108.000   120.000      0.800  17,800,000   20,750,000
    BOX2                   20        0       20     400  160.000   180.000      1.200  26,000,000   30,000,000
    ---------  --------------  -------  -------  ------  -------  --------  ---------  ----------  -----------
    Total                  40        0       40   1,000  268.000   300.000      2.000  43,800,000   50,750,000

    Outer packages               40
    Pallets                       0
    Cartons                      40
    Inner cartons                 0
    Pieces                    1,000
    Net weight              268.000  kg
    Packaging                32.000  kg
    Gross weight            300.000  kg
    Volume                    2.000  m3
    Goods value          43,800,000  VND
    Freight              50,750,000  VND
    Goods and freight    94,550,000  VND
    Shared pallets                0
    Container tare        4,400.000  kg
    Cargo and container   4,700.000  kg

    """
  expect_summary(described, figures)
}

test "dinars keep two decimals" with scenarios {
  described = mugs_and_bells(
    "KWD",
    "Shuwaikh",
    mug_price: 2.4,
    bell_price: 0.17,
    bell_cartons: 15,
    freight: 250,
  )
  figures = """
    Customer  Outer packages  Pallets  Cartons  Pieces   Net kg  Gross kg  Value KWD  Freight KWD
    --------  --------------  -------  -------  ------  -------  --------  ---------  -----------
    alder                 10        0       10     200   80.000    90.000     480.00       166.67
    birch                 15        0       15     600   42.000    45.000     102.00        83.33
    --------  --------------  -------  -------  ------  -------  --------  ---------  -----------
    Total                 25        0       25     800  122.000   135.000     582.00       250.00

    Container  Outer packages  Pallets  Cartons  Pieces   Net kg  Gross kg  Value KWD  Freight KWD
    ---------  --------------  -------  -------  ------  -------  --------  ---------  -----------
    BOX1                   25        0       25     800  122.000   135.000     582.00       250.00
    ---------  --------------  -------  -------  ------  -------  --------  ---------  -----------
    Total                  25        0       25     800  122.000   135.000     582.00       250.00

    Outer packages              25
    Pallets                      0
    Cartons                     25
    Inner cartons                0
    Pieces                     800
    Net weight             122.000  kg
    Packaging               13.000  kg
    Gross weight           135.000  kg
    Goods value             582.00  KWD
    Freight                 250.00  KWD
    Goods and freight       832.00  KWD
    Shared pallets               0
    Container tare       2,200.000  kg
    Cargo and container  2,335.000  kg

    """
  expect_summary(described, figures)
}

test "a price with a fraction of a yen is refused" with scenarios {
  var described = in_yen()
  described.customers[1].orders[0].items[0].price = 85.5
  expect_refused(
    json.encode_deep(described),
    "customers[1].orders[0].items[0].price: must be a whole number, since JPY has no cents",
  )
}

test "a charge with a fraction of a franc is refused" with scenarios {
  var described = Description { ..in_yen(), currency: "XOF", to: "Dakar" }
  described.charges.push(samples.charge("Documentation", 9500.01, :equal))
  expect_refused(
    json.encode_deep(described),
    "charges[1].amount: must be a whole number, since XOF has no cents",
  )
}

test "25.000 dong isn't declared as 25" with scenarios {
  expect_refused(
    json.encode_deep(Description { ..in_yen(), currency: "VND" }).replace("1200.00", "25.000"),
    "line 1, customers[0].orders[0].items[0].price: must be a whole number, since VND has no "
      + "cents, and thousands take no separator",
  )
}

test "1.850 euros isn't billed as 1.85" with scenarios {
  expect_refused(
    example_with("1850.00", `"1.850"`).replace("USD", "EUR"),
    "line 94, charges[0].amount: must have at most 2 digits after the point, and thousands take no "
      + "separator",
  )
}

test "digits after the point are counted before an exponent" with scenarios {
  var described = samples.mugs_to_aqaba([1])
  described.charges.push(samples.charge("Ocean freight", 1850, :weight))
  expect_refused(
    json.encode_deep(described).replace("1850.00", "1.850e3"),
    "line 1, charges[0].amount: must have at most 2 digits after the point, and thousands take no "
      + "separator",
  )
}

test "a tiny fraction of a yen is refused as one, though the currency comes last" with scenarios {
  source = json.encode_deep(samples.mugs_to_aqaba([1]))
    .replace(`"price":2.00`, `"price":1e-5`)
    .replace(`"currency":"USD",`, "")
  expect_refused(
    source.trim_suffix("}") + `,"currency":"JPY"}`,
    "line 1, customers[0].orders[0].items[0].price: must be a whole number, since JPY has no cents",
  )
}

test "a byte-order mark doesn't change the advice about yen" with scenarios {
  (from, to, place) = each(
    ("85.00", "12.345", "customers[1].orders[0].items[0].price"),
    ("120000.00", "258962.925", "charges[0].amount"),
  )
  expect_refused(
    each("", "\u{feff}") + json.encode_deep(in_yen()).replace(from, to),
    "line 1, {place}: must be a whole number, since JPY has no cents, and thousands take no "
      + "separator",
  )
}
