// These tests run the real main on a simulated machine.
import json
import tasks
import unix
import server/scenarios {
  CommandResult, check_all_or_nothing, check_concurrent, main_host, read_file, run_command,
  start_command, write_file,
}
import ./description { Container, Description, Goods, Item, Package }
import ./papers/printed
import ./papers/sketches { Sketch }
import ./samples {
  example, example_with, mugs_and_bells, mugs_in_two_containers, pillows_and_bolts, two_cartons,
  two_shared_pallets,
}

const expected: [(Str, [u8])] = embed "../example/papers/"

fn with_tool(scene: fn()) {
  scenarios.run(main, autostart: false, files: [("in.json", example()[..])], scene)
}

// Runs the scene once the papers for `source` have been written in the folder out.
fn with_papers(source: Str, scene: fn()) {
  with_tool(() => {
    write_file("in.json", source)
    expect run_command("write in.json out") == CommandResult {}
    scene()
  })
}

fn read_paper(name: Str) -> Text {
  read_file("out/{name}") else panic("that's one of the papers")
}

// Includes the hidden ones.
fn file_names() -> List<Text> {
  var names = List<Text>()
  main_host().edit_disk((edit disk) => names = disk.files.keys())
  names.sorted()
}

// Both commands refuse it, and leave nothing behind.
fn expect_refused(source: Str, message: Str) {
  with_tool(() => {
    write_file("in.json", source)
    expect run_command(each("check in.json", "write in.json out"))
      == CommandResult { exit_code: 1, stderr: "papers: {message}\n" }
    expect file_names() == ["in.json"]
  })
}

// The samples' summaries all have this heading, and differ in their port and their figures.
fn sample_summary(to: Str, figures: Str) -> Text {
  """
    SHIPMENT SUMMARY

    Shipment   R1
    Date       2027-01-09
    Forwarder  F
    Vessel     V
    From       Ningbo
    To         {to}

    {figures}
    """
}

fn expect_summary(sample: Description, figures: Str) {
  with_tool(() => {
    write_file("in.json", json.encode_deep(sample))
    expect run_command("check in.json")
      == CommandResult { stdout: sample_summary(sample.to, figures) }
  })
}

test "check prints the summary" with scenarios {
  with_papers(example(), () => {
    stdout = read_paper("forwarder/summary.txt")
    expect run_command("check in.json") == CommandResult { stdout }
  })
}

test "a mistake exits with 1, and a file that can't be read with 2" with scenarios {
  with_tool(() => {
    write_file("bad.json", "\{\n  oops")
    expect run_command("check bad.json") == CommandResult {
      exit_code: 1,
      stderr: "papers: the description must be JSON, but has a syntax error at line 2, column 3\n",
    }

    expect run_command("check x")
      == CommandResult { exit_code: 2, stderr: "papers: \"x\": no such file or folder\n" }
  })
}

test "the example's papers are those in example/papers" with scenarios {
  with_papers(example(), () => {
    for (name, text) in expected { expect read_file("out/{name}") == text.utf8() }
  })
}

test "each paper goes in its owner's folder, and nothing else does" (sketch: Sketch)
    with scenarios {
  described = sketch.describe()
  papers = printed.print(described)
  var files = Map<Text, Text>()
  for id, own in papers.customers {
    files["out/customers/{id}/invoice.txt"] = own.invoice
    files["out/customers/{id}/packing-list.txt"] = own.packing_list
    files["out/customers/{id}/customs.txt"] = own.customs
    files["out/customers/{id}/marks.txt"] = own.marks.join("")
  }

  files["out/forwarder/summary.txt"] = papers.summary
  for number, text in papers.manifests { files["out/forwarder/manifest-{number}.txt"] = text }
  if not papers.shared_marks.is_empty() {
    files["out/forwarder/shared-pallet-marks.txt"] = papers.shared_marks.join("")
  }

  with_papers(json.encode_deep(described), () => {
    for name, text in files { expect read_file(name) == text }
    expect file_names() == ["in.json"] + files.keys().sorted()
  })
}

test "a refused description leaves no papers" with scenarios {
  with_tool(() => {
    write_file("bad.json", example_with(`"birch" }`, `"cedar" }`))
    expect run_command("write bad.json out")
      == CommandResult { exit_code: 1, stderr: "papers: charges[3]: there's no customer cedar\n" }
    expect read_file("out/customers/alder/invoice.txt") is none
  })
}

test "earlier papers are never overwritten or added to" with scenarios {
  with_tool(() => {
    write_file("out/old.txt", "old")
    expect run_command("write in.json out") == name_is_taken("out")
    expect read_file("out/old.txt") == "old"
    expect read_file("out/customers/alder/invoice.txt") is none
  })
}

fn name_is_taken(name: Str) -> CommandResult {
  CommandResult {
    exit_code: 3,
    stderr: "papers: can't write {name}: it already exists, so give the folder a new name\n",
  }
}

test "an empty folder isn't replaced" with scenarios {
  with_tool(() => {
    main_host().edit_disk((edit disk) => disk.folders["out"] = true)
    expect run_command("write in.json out") == name_is_taken("out")
    expect file_names() == ["in.json"]
  })
}

test "the folder that I'm in already exists" with scenarios {
  with_tool(() => {
    expect run_command("write in.json .") == name_is_taken(".")
    expect file_names() == ["in.json"]
  })
}

test "whatever fails, there are all the papers or none" with scenarios {
  set_time_limit(120s)
  with_tool(() => check_all_or_nothing("write in.json out"))
}

test "two runs at once don't mix their papers" with scenarios {
  with_tool(() => {
    write_file("other.json", example_with("HL-2027-014", "HL-2027-015"))
    check_concurrent("write in.json out", "write other.json out", busy: ["busy"])
  })
}

test "an id that's too long to name a folder is a mistake in the description" with scenarios {
  with_tool(() => {
    write_file("long.json", example().replace(`"alder"`, `"` + "a".repeat(300) + `"`))
    expect run_command(each("check long.json", "write long.json out")) == CommandResult {
      exit_code: 1,
      stderr: "papers: line 11, customers[0].id: is too long to name a folder\n",
    }
  })
}

// Most disks allow 255 bytes in a name, and these sizes are on both sides of that.
type NameSize = Int where 230 <= it <= 270

test "check accepts just the names that write can save papers under" (size: NameSize)
    with scenarios {
  (from, to, file_name) = each(
    ("alder", "a".repeat(size), "a".repeat(size)),
    ("HLFU1000013", "A".repeat(size), "manifest-{"A".repeat(size)}.txt"),
  )
  exit_code: u8 = if file_name.size <= 255 { 0 } else { 1 }
  with_tool(() => {
    write_file("long.json", example().replace(from, to))
    expect run_command("write long.json out").exit_code == exit_code
    expect run_command("check long.json").exit_code == exit_code
  })
}

test "Ctrl-C leaves no half-written papers behind" with scenarios {
  with_tool(() => {
    write_file("in.json", example_with(`"count": 10,`, `"count": 20000,`))
    writer = start_command("write in.json out")
    while not file_names().any(name => name.ends_with("invoice.txt")) { _ = tasks.sleep(100us) }
    writer.signal(:int)
    expect writer.wait_for_exit(10s) == 130
    expect file_names() == ["in.json"]
  })
}

// A run takes less than 40 ms of simulated time.
type Micros = Int where 0 <= it <= 50_000

test "whenever a run is asked to stop, it leaves all the papers or nothing" (delay: Micros)
    with scenarios {
  (signal, signal_code) = each((unix.SignalKind.int, 130), (:term, 143), (:hup, 129))
  var everything: List<Text> = ["in.json"]
  for (name, _) in expected { everything.push("out/{name}") }

  with_tool(() => {
    writer = start_command("write in.json out")
    _ = tasks.sleep(1us * delay)
    was_running = writer.exit_code() is none
    writer.signal(signal)
    expect writer.wait_for_exit(10s) == if was_running { signal_code } else { 0 }
    expect writer.stderr() == ""
    expect file_names() == everything.sorted() or (was_running and file_names() == ["in.json"])
  })
}

test "whenever I make the folder before the papers are done, it's left alone" (delay: Micros)
    with scenarios {
  with_tool(() => {
    writer = start_command("write in.json out")
    _ = tasks.sleep(1us * delay)
    is_mine = main_host().edit_disk((edit disk) => {
      if disk.is_folder("out") { return false }
      disk.folders["out"] = true
      true
    })

    expect writer.wait_for_exit(10s) == if is_mine { 3 } else { 0 }
    if is_mine { expect writer.stderr() == name_is_taken("out").stderr }
    expect file_names().size == 1 + if is_mine { 0 } else { expected.size }
  })
}

test "two customers can't both be marked with one buyer's name" with scenarios {
  var described = two_cartons()
  described.customers[1].buyer.name = "Alder Ltd"
  expect_refused(
    json.encode_deep(described),
    "customers[1]: acme and bolt both have the mark Alder Ltd, ignoring spaces and case, "
      + "so give one of them a different mark",
  )
}

test "spaces, case and another container don't make a mark different" with scenarios {
  var described = two_cartons()
  described.customers[1].mark = "ALDERLTD"
  carton = described.containers[0].packages.remove(1)
  described.containers.push(Container {
    ..described.containers[0],
    number: "BOX2",
    packages: [carton],
  })

  expect_refused(
    json.encode_deep(described),
    "customers[1]: acme and bolt both have the mark ALDERLTD, ignoring spaces and case, "
      + "so give one of them a different mark",
  )
}

test "a code with a zero-width space after it is refused" with scenarios {
  var described = two_cartons()
  edit items = described.customers[0].orders[0].items
  items.push(Item { ..items[0], sku: "CUP", code: "PASTED" })
  edit goods = described.containers[0].packages[0].goods
  goods.push(Goods { ..goods[0], sku: "CUP" })
  expect_refused(
    json.encode_deep(described).replace("PASTED", `6912.00\u200b`),
    "line 1, customers[0].orders[0].items[1].code: must be printable ASCII (space to ~), "
      + "so type it again if it was pasted",
  )
}

test "one seller can't give two customers the same invoice number" with scenarios {
  var described = two_cartons()
  described.customers[1].seller.name = "Acme"
  described.customers[1].invoice = "1"
  expect_refused(
    json.encode_deep(described),
    "customers[1]: acme and bolt both have invoice 1 from Acme, "
      + "so give one of them a different number",
  )
}

// 1,000 shared pallets, each with 999 cartons, of which Acme's hold inner cartons.
fn a_million_packages() -> Description {
  var described = two_cartons()
  described.customers[0].orders[0].items[0].net_grams = 40
  described.customers[1].orders[0].items[0].net_grams = 100
  described.customers[1].orders[0].items[0].price = 1

  var cartons = copy described.containers[0].packages
  for edit carton in cartons { carton.goods[0].quantity = 1 }
  inner = Package { ..cartons[0], count: 2, tare_grams: 10 }
  cartons[0] = Package { kind: :carton, count: 500, tare_grams: 100, packages: [inner] }
  cartons[1] = Package { ..cartons[1], count: 499, tare_grams: 0 }
  described.containers[0].packages = [
    Package { kind: :pallet, count: 1000, tare_grams: 14_990, packages: cartons },
  ]
  described
}

test "exactly a million pallets and cartons are accepted" with scenarios {
  figures = """
    Customer  Outer packages  Pallets  Cartons     Pieces      Net kg     Gross kg     Value USD  Freight USD
    --------  --------------  -------  -------  ---------  ----------  -----------  ------------  -----------
    acme             500,000        0  500,000  1,000,000  40,000.000  110,000.000  2,500,000.00         0.00
    bolt             499,000        0  499,000    499,000  49,900.000   54,890.000    499,000.00         0.00
    --------  --------------  -------  -------  ---------  ----------  -----------  ------------  -----------
    Total            999,000        0  999,000  1,499,000  89,900.000  164,890.000  2,999,000.00         0.00

    Container  Outer packages  Pallets  Cartons     Pieces      Net kg     Gross kg     Value USD  Freight USD
    ---------  --------------  -------  -------  ---------  ----------  -----------  ------------  -----------
    BOX1              999,000        0  999,000  1,499,000  89,900.000  164,890.000  2,999,000.00         0.00
    ---------  --------------  -------  -------  ---------  ----------  -----------  ------------  -----------
    Total             999,000        0  999,000  1,499,000  89,900.000  164,890.000  2,999,000.00         0.00

    Outer packages            999,000
    Pallets                         0
    Cartons                   999,000
    Inner cartons           1,000,000
    Pieces                  1,499,000
    Net weight             89,900.000  kg
    Packaging              74,990.000  kg
    Gross weight          164,890.000  kg
    Goods value          2,999,000.00  USD
    Freight                      0.00  USD
    Goods and freight    2,999,000.00  USD
    Shared pallets              1,000
    Container tare          2,000.000  kg
    Cargo and container   166,890.000  kg

    """
  expect_summary(a_million_packages(), figures)
}

test "one more carton is refused" with scenarios {
  var described = a_million_packages()
  edit packages = described.containers[0].packages
  packages.push(Package { ..packages[0].packages[1], count: 1 })
  expect_refused(
    json.encode_deep(described),
    "containers[0].packages[1]: this takes the shipment over its limit of 1,000,000 pallets and "
      + "cartons, so check the counts",
  )
}

test "a long address is whole on every paper, for customers who share a buyer" with scenarios {
  var described = two_cartons()
  described.customers[0].seller.address = ["Unit 4", "1 Kiln Rd", "Ningbo 315000", "China"]
  described.customers[0].buyer.address = [
    "Goods inward", "2 Quay St", "Leith", "Edinburgh EH6 6QQ", "United Kingdom",
  ]
  described.customers[1].invoice = "1"
  described.customers[1].buyer.name = "Alder Ltd"
  described.customers[1].mark = "Alder Ltd 2"
  parties = """
    Seller   Acme
             Unit 4
             1 Kiln Rd
             Ningbo 315000
             China
    Buyer    Alder Ltd
             Goods inward
             2 Quay St
             Leith
             Edinburgh EH6 6QQ
             United Kingdom
    """
  with_papers(json.encode_deep(described), () => {
    for name in [
      "customers/acme/invoice.txt",
      "customers/acme/packing-list.txt",
      "customers/acme/customs.txt",
      "forwarder/manifest-BOX1.txt",
    ] {
      expect read_paper(name).contains("\n{parties}\n\n")
    }
  })
}

test "a carton on a shared pallet needs its size" with scenarios {
  var described = two_shared_pallets()
  described.containers[0].packages[0].packages[1].size_cm = none
  expect_refused(
    json.encode_deep(described),
    "containers[0].packages[0].packages[1]: this package needs a size_cm, since another in the "
      + "shipment has one",
  )
}

test "a pallet that's given its bare height is refused" with scenarios {
  var described = pillows_and_bolts()
  described.containers[0].packages[1].size_cm = [120, 100, 15]
  expect_refused(
    json.encode_deep(described),
    "containers[0].packages[1]: this package is 180,000 cm3, but those in it take 600,000 cm3, "
      + "so give its size as loaded",
  )
}

test "a customer sees its share of shared pallets, and only their marks give their size"
    with scenarios {
  rows = """
    Numbers  Contents                        Pieces  Net kg  Packaging kg  Gross kg  Gross kg each   Size cm  Volume m3
    -------  ------------------------------  ------  ------  ------------  --------  -------------  --------  ---------
    S1-S2    2 shared pallets, each holding                         3.748    35.548                               0.393
    C1-C6      3 cartons, each holding                              3.000                    5.300  45x33x27
                 12 x MUG Mug, order PO-1        72  28.800
    C7-C15   9 cartons, each holding                                4.500    47.700          5.300  45x33x27      0.361
               12 x MUG Mug, order PO-1         108  43.200
    -------  ------------------------------  ------  ------  ------------  --------  -------------  --------  ---------
    Total    15 outer packages                  180  72.000        11.248    83.248                               0.754
    """
  charges = """
    Charge         Container  Share USD      Basis
    -------------  ---------  ---------  ---------
    Ocean freight                158.34   0.754 m3
    Haulage                       19.49  83.248 kg
    -------------  ---------  ---------  ---------
    Total                        177.83

    """
  with_papers(json.encode_deep(two_shared_pallets()), () => {
    expect read_paper("customers/cedar/packing-list.txt").contains(rows)
    expect read_paper("customers/cedar/invoice.txt").contains(charges)
    expect read_paper("customers/cedar/marks.txt").count("\nSize       45x33x27 cm\n\n- - -") == 15
    expect read_paper("forwarder/shared-pallet-marks.txt")
        .count("\nSize           121x81x103 cm\n\n- - -")
      == 2
    expect file_names()
        .filter(name => (read_file(name) else panic("it's listed")).contains("121x81x103"))
      == ["out/forwarder/shared-pallet-marks.txt"]
  })
}

test "a container that's a litre over its capacity is refused" with scenarios {
  var described = pillows_and_bolts()
  described.containers[0].capacity_litres = 23_999
  expect_refused(
    json.encode_deep(described),
    "containers[0]: BOX1 holds 24,000 litres, which is over its capacity_litres of 23,999",
  )
}

test "a container that's a gram too heavy is refused, even without sizes" with scenarios {
  var described = pillows_and_bolts()
  described.charges[0].split = :weight
  edit container = described.containers[0]
  container.capacity_litres = none
  container.max_gross_grams = 7_104_999
  for edit package in container.packages { package.size_cm = none }
  container.packages[1].packages[0].size_cm = none
  expect_refused(
    json.encode_deep(described),
    "containers[0]: BOX1 weighs 7,105,000 grams with its cargo, which is over its max_gross_grams "
      + "of 7,104,999",
  )
}

test "pillows that take 80% of the space pay 80% of the freight" with scenarios {
  figures = """
    Customer  Outer packages  Pallets  Cartons  Pieces     Net kg   Gross kg  Volume m3  Value USD  Freight USD
    --------  --------------  -------  -------  ------  ---------  ---------  ---------  ---------  -----------
    alder                100        0      100   1,000    800.000    900.000     19.200   4,000.00     1,600.00
    birch                  5        5      200  75,000  3,750.000  4,005.000      4.800   7,500.00       400.00
    --------  --------------  -------  -------  ------  ---------  ---------  ---------  ---------  -----------
    Total                105        5      300  76,000  4,550.000  4,905.000     24.000  11,500.00     2,000.00

    Container  Outer packages  Pallets  Cartons  Pieces     Net kg   Gross kg  Volume m3  Value USD  Freight USD
    ---------  --------------  -------  -------  ------  ---------  ---------  ---------  ---------  -----------
    BOX1                  105        5      300  76,000  4,550.000  4,905.000     24.000  11,500.00     2,000.00
    ---------  --------------  -------  -------  ------  ---------  ---------  ---------  ---------  -----------
    Total                 105        5      300  76,000  4,550.000  4,905.000     24.000  11,500.00     2,000.00

    Outer packages             105
    Pallets                      5
    Cartons                    300
    Inner cartons                0
    Pieces                  76,000
    Net weight           4,550.000  kg
    Packaging              355.000  kg
    Gross weight         4,905.000  kg
    Volume                  24.000  m3
    Goods value          11,500.00  USD
    Freight               2,000.00  USD
    Goods and freight    13,500.00  USD
    Shared pallets               0
    Container tare       2,200.000  kg
    Cargo and container  7,105.000  kg

    """
  expect_summary(pillows_and_bolts(), figures)
}

test "each customer pays for its weight or its volume, in just the charged containers"
    with scenarios {
  figures = """
    Customer  Outer packages  Pallets  Cartons  Pieces     Net kg   Gross kg  Volume m3  Value USD  Freight USD
    --------  --------------  -------  -------  ------  ---------  ---------  ---------  ---------  -----------
    alder                 10        0       10     100     80.000     90.000      1.920     400.00       434.69
    birch                  1        1       40  15,000    750.000    801.000      0.720   1,500.00       296.35
    cedar                 11        1       10   3,570  1,428.000  1,453.000      1.800   8,925.00       598.96
    --------  --------------  -------  -------  ------  ---------  ---------  ---------  ---------  -----------
    Total                 22        2       60  18,670  2,258.000  2,344.000      4.440  10,825.00     1,330.00

    Container  Outer packages  Pallets  Cartons  Pieces     Net kg   Gross kg  Volume m3  Value USD  Freight USD
    ---------  --------------  -------  -------  ------  ---------  ---------  ---------  ---------  -----------
    BOX1                   20        0       20     220    128.000    143.000      2.720     700.00       612.00
    BOX2                    2        2       40  18,450  2,130.000  2,201.000      1.720  10,125.00       718.00
    ---------  --------------  -------  -------  ------  ---------  ---------  ---------  ---------  -----------
    Total                  22        2       60  18,670  2,258.000  2,344.000      4.440  10,825.00     1,330.00

    Outer packages              22
    Pallets                      2
    Cartons                     60
    Inner cartons                0
    Pieces                  18,670
    Net weight           2,258.000  kg
    Packaging               86.000  kg
    Gross weight         2,344.000  kg
    Volume                   4.440  m3
    Goods value          10,825.00  USD
    Freight               1,330.00  USD
    Goods and freight    12,155.00  USD
    Shared pallets               0
    Container tare       4,400.000  kg
    Cargo and container  6,744.000  kg

    """
  expect_summary(mugs_in_two_containers(), figures)
}

test "shared pallets and loose cartons are each rounded up once" with scenarios {
  figures = """
    Customer  Outer packages  Pallets  Cartons  Pieces   Net kg  Gross kg  Volume m3  Value USD  Freight USD
    --------  --------------  -------  -------  ------  -------  --------  ---------  ---------  -----------
    alder                  4        0        4      40   32.000    40.243      1.255     160.00       272.96
    birch                 14        0       14   5,250  262.500   303.609      0.372     525.00       149.21
    cedar                 15        0       15     180   72.000    83.248      0.754     450.00       177.83
    --------  --------------  -------  -------  ------  -------  --------  ---------  ---------  -----------
    Total                 33        0       33   5,470  366.500   427.100      2.381   1,135.00       600.00

    Container  Outer packages  Pallets  Cartons  Pieces   Net kg  Gross kg  Volume m3  Value USD  Freight USD
    ---------  --------------  -------  -------  ------  -------  --------  ---------  ---------  -----------
    BOX1                   33        0       33   5,470  366.500   427.100      2.381   1,135.00       600.00
    ---------  --------------  -------  -------  ------  -------  --------  ---------  ---------  -----------
    Total                  33        0       33   5,470  366.500   427.100      2.381   1,135.00       600.00

    Outer packages              33
    Pallets                      0
    Cartons                     33
    Inner cartons                0
    Pieces                   5,470
    Net weight             366.500  kg
    Packaging               60.600  kg
    Gross weight           427.100  kg
    Volume                   2.381  m3
    Goods value           1,135.00  USD
    Freight                 600.00  USD
    Goods and freight     1,735.00  USD
    Shared pallets               2
    Container tare       2,200.000  kg
    Cargo and container  2,627.100  kg

    """
  expect_summary(two_shared_pallets(), figures)
}

fn in_yen() -> Description {
  mugs_and_bells(
    "JPY",
    "Kobe",
    mug_price: 1200.00,
    bell_price: 85,
    bell_cartons: 10,
    freight: 120_000,
  )
}

test "yen are printed without decimals" with scenarios {
  figures = """
    Customer  Outer packages  Pallets  Cartons  Pieces   Net kg  Gross kg  Value JPY  Freight JPY
    --------  --------------  -------  -------  ------  -------  --------  ---------  -----------
    alder                 10        0       10     200   80.000    90.000    240,000       90,000
    birch                 10        0       10     400   28.000    30.000     34,000       30,000
    --------  --------------  -------  -------  ------  -------  --------  ---------  -----------
    Total                 20        0       20     600  108.000   120.000    274,000      120,000

    Container  Outer packages  Pallets  Cartons  Pieces   Net kg  Gross kg  Value JPY  Freight JPY
    ---------  --------------  -------  -------  ------  -------  --------  ---------  -----------
    BOX1                   20        0       20     600  108.000   120.000    274,000      120,000
    ---------  --------------  -------  -------  ------  -------  --------  ---------  -----------
    Total                  20        0       20     600  108.000   120.000    274,000      120,000

    Outer packages              20
    Pallets                      0
    Cartons                     20
    Inner cartons                0
    Pieces                     600
    Net weight             108.000  kg
    Packaging               12.000  kg
    Gross weight           120.000  kg
    Goods value            274,000  JPY
    Freight                120,000  JPY
    Goods and freight      394,000  JPY
    Shared pallets               0
    Container tare       2,200.000  kg
    Cargo and container  2,320.000  kg

    """
  expect_summary(in_yen(), figures)
}

test "a price with a fraction of a yen is refused" with scenarios {
  var described = in_yen()
  described.customers[1].orders[0].items[0].price = 85.5
  expect_refused(
    json.encode_deep(described),
    "customers[1].orders[0].items[0].price: must be a whole number, since JPY has no cents",
  )
}

test "a charge with a fraction of a franc is refused" with scenarios {
  var described = Description { ..in_yen(), currency: "XOF", to: "Dakar" }
  described.charges.push(samples.charge("Documentation", 9500.01, :equal))
  expect_refused(
    json.encode_deep(described),
    "charges[1].amount: must be a whole number, since XOF has no cents",
  )
}

test "an invoice, its customs lines and the manifest give the same yen" with scenarios {
  with_papers(json.encode_deep(in_yen()), () => {
    bill = read_paper("customers/alder/invoice.txt")
    expect printed.rows_under(bill, "Order", "SKU")
      == [["PO-1", "MUG", "Mug", "6912.00", "CN", "200", "1,200", "240,000"]]
    expect printed.rows_under(bill, "Charge", "Container") == [["Ocean freight", "90,000"]]
    expect bill.ends_with("\nGoods and freight  330,000  JPY\n")

    for name in ["customers/alder/customs.txt", "forwarder/manifest-BOX1.txt"] {
      expect printed.rows_under(read_paper(name), "Code", "Origin")[0]
        == ["6912.00", "CN", "Mug", "200", "80.000", "90.000", "240,000", "90,000"]
    }
  })
}

test "freight is shared out in whole won, which add up" with scenarios {
  var described = mugs_and_bells(
    "KRW",
    "Busan",
    mug_price: 9500,
    bell_price: 700,
    bell_cartons: 15,
    freight: 1_000_000,
  )
  described.charges.push(samples.charge("Documentation", 50_000, :equal))
  figures = """
    Customer  Outer packages  Pallets  Cartons  Pieces   Net kg  Gross kg  Value KRW  Freight KRW
    --------  --------------  -------  -------  ------  -------  --------  ---------  -----------
    alder                 10        0       10     200   80.000    90.000  1,900,000      691,667
    birch                 15        0       15     600   42.000    45.000    420,000      358,333
    --------  --------------  -------  -------  ------  -------  --------  ---------  -----------
    Total                 25        0       25     800  122.000   135.000  2,320,000    1,050,000

    Container  Outer packages  Pallets  Cartons  Pieces   Net kg  Gross kg  Value KRW  Freight KRW
    ---------  --------------  -------  -------  ------  -------  --------  ---------  -----------
    BOX1                   25        0       25     800  122.000   135.000  2,320,000    1,050,000
    ---------  --------------  -------  -------  ------  -------  --------  ---------  -----------
    Total                  25        0       25     800  122.000   135.000  2,320,000    1,050,000

    Outer packages              25
    Pallets                      0
    Cartons                     25
    Inner cartons                0
    Pieces                     800
    Net weight             122.000  kg
    Packaging               13.000  kg
    Gross weight           135.000  kg
    Goods value          2,320,000  KRW
    Freight              1,050,000  KRW
    Goods and freight    3,370,000  KRW
    Shared pallets               0
    Container tare       2,200.000  kg
    Cargo and container  2,335.000  kg

    """
  expect_summary(described, figures)
}

test "weights and volumes keep their decimals beside whole dong" with scenarios {
  var described = mugs_and_bells(
    "VND",
    "Haiphong",
    mug_price: 65_000,
    bell_price: 12_000,
    bell_cartons: 10,
    freight: 50_000_000,
  )
  described.containers[0].packages[0].size_cm = [50, 40, 30]
  described.containers[0].packages[1].size_cm = [40, 25, 20]
  more_mugs = Package { ..described.containers[0].packages[0], count: 20 }
  described.containers.push(Container {
    ..described.containers[0],
    number: "BOX2",
    packages: [more_mugs],
  })

  described.charges[0].split = :volume
  described.charges.push(samples.charge("Inspection", 750_000, :weight))
  described.charges[1].customer = "birch"
  figures = """
    Customer  Outer packages  Pallets  Cartons  Pieces   Net kg  Gross kg  Volume m3   Value VND  Freight VND
    --------  --------------  -------  -------  ------  -------  --------  ---------  ----------  -----------
    alder                 30        0       30     600  240.000   270.000      1.800  39,000,000   45,000,000
    birch                 10        0       10     400   28.000    30.000      0.200   4,800,000    5,750,000
    --------  --------------  -------  -------  ------  -------  --------  ---------  ----------  -----------
    Total                 40        0       40   1,000  268.000   300.000      2.000  43,800,000   50,750,000

    Container  Outer packages  Pallets  Cartons  Pieces   Net kg  Gross kg  Volume m3   Value VND  Freight VND
    ---------  --------------  -------  -------  ------  -------  --------  ---------  ----------  -----------
    BOX1                   20        0       20     600  108.000   120.000      0.800  17,800,000   20,750,000
    BOX2                   20        0       20     400  160.000   180.000      1.200  26,000,000   30,000,000
    ---------  --------------  -------  -------  ------  -------  --------  ---------  ----------  -----------
    Total                  40        0       40   1,000  268.000   300.000      2.000  43,800,000   50,750,000

    Outer packages               40
    Pallets                       0
    Cartons                      40
    Inner cartons                 0
    Pieces                    1,000
    Net weight              268.000  kg
    Packaging                32.000  kg
    Gross weight            300.000  kg
    Volume                    2.000  m3
    Goods value          43,800,000  VND
    Freight              50,750,000  VND
    Goods and freight    94,550,000  VND
    Shared pallets                0
    Container tare        4,400.000  kg
    Cargo and container   4,700.000  kg

    """
  expect_summary(described, figures)
}

test "dinars keep two decimals" with scenarios {
  described = mugs_and_bells(
    "KWD",
    "Shuwaikh",
    mug_price: 2.4,
    bell_price: 0.17,
    bell_cartons: 15,
    freight: 250,
  )
  figures = """
    Customer  Outer packages  Pallets  Cartons  Pieces   Net kg  Gross kg  Value KWD  Freight KWD
    --------  --------------  -------  -------  ------  -------  --------  ---------  -----------
    alder                 10        0       10     200   80.000    90.000     480.00       166.67
    birch                 15        0       15     600   42.000    45.000     102.00        83.33
    --------  --------------  -------  -------  ------  -------  --------  ---------  -----------
    Total                 25        0       25     800  122.000   135.000     582.00       250.00

    Container  Outer packages  Pallets  Cartons  Pieces   Net kg  Gross kg  Value KWD  Freight KWD
    ---------  --------------  -------  -------  ------  -------  --------  ---------  -----------
    BOX1                   25        0       25     800  122.000   135.000     582.00       250.00
    ---------  --------------  -------  -------  ------  -------  --------  ---------  -----------
    Total                  25        0       25     800  122.000   135.000     582.00       250.00

    Outer packages              25
    Pallets                      0
    Cartons                     25
    Inner cartons                0
    Pieces                     800
    Net weight             122.000  kg
    Packaging               13.000  kg
    Gross weight           135.000  kg
    Goods value             582.00  KWD
    Freight                 250.00  KWD
    Goods and freight       832.00  KWD
    Shared pallets               0
    Container tare       2,200.000  kg
    Cargo and container  2,335.000  kg

    """
  expect_summary(described, figures)
}

test "a byte-order mark doesn't change the advice about yen" with scenarios {
  (from, to, place) = each(
    ("85.00", "12.345", "customers[1].orders[0].items[0].price"),
    ("120000.00", "258962.925", "charges[0].amount"),
  )
  expect_refused(
    each("", "\u{feff}") + json.encode_deep(in_yen()).replace(from, to),
    "line 1, {place}: must be a whole number, since JPY has no cents, and thousands take no "
      + "separator",
  )
}

test "25.000 dong isn't declared as 25" with scenarios {
  expect_refused(
    json.encode_deep(Description { ..in_yen(), currency: "VND" }).replace("1200.00", "25.000"),
    "line 1, customers[0].orders[0].items[0].price: must be a whole number, since VND has no "
      + "cents, and thousands take no separator",
  )
}

test "1.850 euros isn't billed as 1.85" with scenarios {
  expect_refused(
    example_with("1850.00", `"1.850"`).replace("USD", "EUR"),
    "line 94, charges[0].amount: must have at most 2 digits after the point, and thousands take no "
      + "separator",
  )
}

fn with_pasted_marks() -> Text {
  var described = Description { ..samples.mugs_to_aqaba([10, 30]), currency: "VND" }
  described.customers[0].orders[0].items[0].price = 1200.00
  described.customers[1].orders[0].items[0].price = 25_000
  described.customers[0].seller.address = ["1 Kiln* Rd"]
  described.charges.push(samples.charge("Ocean freight", 1_000_000, :weight))
  json.encode_deep(described)
    .replace("*", `\u061c`)
    .replace("Alder Ltd", `Alder\u200e Kitchen BV`)
    .replace(`"Mug"`, `"Mug\u200f"`)
}

test "pasted direction marks are accepted, and printed as written" with scenarios {
  figures = """
    Customer  Outer packages  Pallets  Cartons  Pieces   Net kg  Gross kg   Value VND  Freight VND
    --------  --------------  -------  -------  ------  -------  --------  ----------  -----------
    alder                 10        0       10     200   80.000    85.000     240,000      250,000
    birch                 30        0       30     600  240.000   255.000  15,000,000      750,000
    --------  --------------  -------  -------  ------  -------  --------  ----------  -----------
    Total                 40        0       40     800  320.000   340.000  15,240,000    1,000,000

    Container  Outer packages  Pallets  Cartons  Pieces   Net kg  Gross kg   Value VND  Freight VND
    ---------  --------------  -------  -------  ------  -------  --------  ----------  -----------
    BOX1                   40        0       40     800  320.000   340.000  15,240,000    1,000,000
    ---------  --------------  -------  -------  ------  -------  --------  ----------  -----------
    Total                  40        0       40     800  320.000   340.000  15,240,000    1,000,000

    Outer packages               40
    Pallets                       0
    Cartons                      40
    Inner cartons                 0
    Pieces                      800
    Net weight              320.000  kg
    Packaging                20.000  kg
    Gross weight            340.000  kg
    Goods value          15,240,000  VND
    Freight               1,000,000  VND
    Goods and freight    16,240,000  VND
    Shared pallets                0
    Container tare        2,200.000  kg
    Cargo and container   2,540.000  kg

    """
  with_papers(with_pasted_marks(), () => {
    expect run_command("check in.json")
      == CommandResult { stdout: sample_summary("Aqaba", figures) }
    bill = read_paper("customers/alder/invoice.txt")
    expect bill.contains("\nBuyer    Alder\u{200e} Kitchen BV\n")
    expect bill.contains("1 Kiln\u{61c} Rd") and bill.contains("Mug\u{200f}")
  })
}

test "a direction mark doesn't make a customer's mark different" with scenarios {
  var described = samples.mugs_to_aqaba([1, 1])
  described.customers[0].mark = "ALDER"
  described.customers[1].mark = "ALDER*"
  expect_refused(
    json.encode_deep(described).replace("*", `\u200e`),
    "customers[1]: alder and birch both have the mark ALDER, ignoring spaces and case, "
      + "so give one of them a different mark",
  )
}

test "a direction override is refused by its number" with scenarios {
  expect_refused(
    json.encode_deep(samples.mugs_to_aqaba([1])).replace("Alder Ltd", `Alder\u202e Ltd`),
    "line 1, customers[0].buyer.name: can't hold the character U+202E, so type it again without "
      + "that",
  )
}

test "each customer pays its own charges, and its share of the freight" with scenarios {
  var described = samples.mugs_to_aqaba([1, 2, 3])
  for customer in described.customers.map(each => each.id) {
    for name in ["Clearance", "Handling", "Delivery"] {
      described.charges.push(description.Charge { ..samples.charge(name, 5, :weight), customer })
    }
  }

  described.charges.push(samples.charge("Ocean freight", 100, :weight))
  figures = """
    Customer  Outer packages  Pallets  Cartons  Pieces  Net kg  Gross kg  Value USD  Freight USD
    --------  --------------  -------  -------  ------  ------  --------  ---------  -----------
    alder                  1        0        1      20   8.000     8.500      40.00        31.67
    birch                  2        0        2      40  16.000    17.000      80.00        48.33
    cedar                  3        0        3      60  24.000    25.500     120.00        65.00
    --------  --------------  -------  -------  ------  ------  --------  ---------  -----------
    Total                  6        0        6     120  48.000    51.000     240.00       145.00

    Container  Outer packages  Pallets  Cartons  Pieces  Net kg  Gross kg  Value USD  Freight USD
    ---------  --------------  -------  -------  ------  ------  --------  ---------  -----------
    BOX1                    6        0        6     120  48.000    51.000     240.00       145.00
    ---------  --------------  -------  -------  ------  ------  --------  ---------  -----------
    Total                   6        0        6     120  48.000    51.000     240.00       145.00

    Outer packages               6
    Pallets                      0
    Cartons                      6
    Inner cartons                0
    Pieces                     120
    Net weight              48.000  kg
    Packaging                3.000  kg
    Gross weight            51.000  kg
    Goods value             240.00  USD
    Freight                 145.00  USD
    Goods and freight       385.00  USD
    Shared pallets               0
    Container tare       2,200.000  kg
    Cargo and container  2,251.000  kg

    """
  expect_summary(described, figures)
}
