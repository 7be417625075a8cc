// Names, addresses and codes, and the invisible characters that may be pasted with them.
import json
import server/scenarios { CommandResult, run_command }
import ../description { Description, Goods, Item }
import ../main { expect_refused, read_paper, sample_summary, with_papers }
import ../samples { two_cartons }

fn with_direction_marks() -> Text {
  var described = Description { ..samples.mugs_to_aqaba([10, 30]), currency: "VND" }
  described.customers[0].orders[0].items[0].price = 1200.00
  described.customers[1].orders[0].items[0].price = 25_000
  described.customers[0].seller.address = ["1 Kiln* Rd"]
  described.charges.push(samples.charge("Ocean freight", 1_000_000, :weight))
  json.encode_deep(described)
    .replace("*", `\u061c`)
    .replace("Alder Ltd", `Alder\u200e Kitchen BV`)
    .replace(`"Mug"`, `"Mug\u200f"`)
}

test "a long address is whole on every paper, for customers who share a buyer" with scenarios {
  var described = two_cartons()
  described.customers[0].seller.address = ["Unit 4", "1 Kiln Rd", "Ningbo 315000", "China"]
  described.customers[0].buyer.address = [
    "Goods inward", "2 Quay St", "Leith", "Edinburgh EH6 6QQ", "United Kingdom",
  ]
  described.customers[1].invoice = "1"
  described.customers[1].buyer.name = "Alder Ltd"
  described.customers[1].mark = "Alder Ltd 2"
  parties = """
    Seller   Acme
             Unit 4
             1 Kiln Rd
             Ningbo 315000
             China
    Buyer    Alder Ltd
             Goods inward
             2 Quay St
             Leith
             Edinburgh EH6 6QQ
             United Kingdom
    """
  with_papers(json.encode_deep(described), () => {
    for name in [
      "customers/acme/invoice.txt",
      "customers/acme/packing-list.txt",
      "customers/acme/customs.txt",
      "forwarder/manifest-BOX1.txt",
    ] {
      expect read_paper(name).contains("\n{parties}\n\n")
    }
  })
}

test "pasted direction marks are accepted, and printed as written" with scenarios {
  figures = """
    Customer  Outer packages  Pallets  Cartons  Pieces   Net kg  Gross kg   Value VND  Freight VND
    --------  --------------  -------  -------  ------  -------  --------  ----------  -----------
    alder                 10        0       10     200   80.000    85.000     240,000      250,000
    birch                 30        0       30     600  240.000   255.000  15,000,000      750,000
    --------  --------------  -------  -------  ------  -------  --------  ----------  -----------
    Total                 40        0       40     800  320.000   340.000  15,240,000    1,000,000

    Container  Outer packages  Pallets  Cartons  Pieces   Net kg  Gross kg   Value VND  Freight VND
    ---------  --------------  -------  -------  ------  -------  --------  ----------  -----------
    BOX1                   40        0       40     800  320.000   340.000  15,240,000    1,000,000
    ---------  --------------  -------  -------  ------  -------  --------  ----------  -----------
    Total                  40        0       40     800  320.000   340.000  15,240,000    1,000,000

    Outer packages               40
    Pallets                       0
    Cartons                      40
    Inner cartons                 0
    Pieces                      800
    Net weight              320.000  kg
    Packaging                20.000  kg
    Gross weight            340.000  kg
    Goods value          15,240,000  VND
    Freight               1,000,000  VND
    Goods and freight    16,240,000  VND
    Shared pallets                0
    Container tare        2,200.000  kg
    Cargo and container   2,540.000  kg

    """
  with_papers(with_direction_marks(), () => {
    expect run_command("check in.json")
      == CommandResult { stdout: sample_summary("Aqaba", figures) }
    bill = read_paper("customers/alder/invoice.txt")
    expect bill.contains("\nBuyer    Alder\u{200e} Kitchen BV\n")
    expect bill.contains("1 Kiln\u{61c} Rd") and bill.contains("Mug\u{200f}")
  })
}

test "a direction override is refused by its number" with scenarios {
  expect_refused(
    json.encode_deep(samples.mugs_to_aqaba([1])).replace("Alder Ltd", `Alder\u202e Ltd`),
    "line 1, customers[0].buyer.name: can't hold the character U+202E, so type it again without "
      + "that",
  )
}

test "a code with a zero-width space after it is refused" with scenarios {
  var described = two_cartons()
  edit items = described.customers[0].orders[0].items
  items.push(Item { ..items[0], sku: "CUP", code: "PASTED" })
  edit goods = described.containers[0].packages[0].goods
  goods.push(Goods { ..goods[0], sku: "CUP" })
  expect_refused(
    json.encode_deep(described).replace("PASTED", `6912.00\u200b`),
    "line 1, customers[0].orders[0].items[1].code: must be printable ASCII (space to ~), "
      + "so type it again if it was pasted",
  )
}
