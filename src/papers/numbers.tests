// A number has to mean the same package on every paper. Each paper is read back package by package,
// and compared with the model.
import ../description { Description, Package }
import ../samples { example, example_with }
import ./layout { Row }
import ./ledger { Ledger, Part }
import ./parcels { Parcel, parcels, written_size }
import ./printed { cells, kg, m3, number, rows_under, section_of, table_lines, values }
import ./sketches { Sketch, owners_of }

// Reads "P1, C3-C5" as P1, C3, C4 and C5.
fn expand(ranges: Str) -> List<Text> {
  var numbers = List<Text>()
  for range in ranges.split_text(", ") {
    (first, last) = range.cut('-')
    expect (last else first)[..1] == first[..1]
    for at in number(first[1..])..=number((last else first)[1..]) {
      numbers.push("{first[..1]}{at}")
    }
  }

  numbers
}

fn mark_rows(mark: Str) -> List<Row> {
  mark.lines().filter(line => line != "" and not line.starts_with("- -")).map(line => cells(line))
}

fn expected_mark(described: Description, all: [Parcel], parcel: Parcel) -> List<Row> {
  out_of =
    all.count(each => each.customer == parcel.customer and each.number[0] == parcel.number[0])
  voyage: List<Row> = [["To", described.to], ["Shipment", described.reference]]
  size: List<Row> = if parcel.size is some(sides) { [["Size", "{sides} cm"]] } else { [] }
  owner = described.customers.first_where(each => parcel.customer == "{each.id}") else {
    shared: List<Row> = [
      ["Shared pallet", "{parcel.number} of {out_of}"],
      ["Container", parcel.container],
      ["Cartons", "{all.count(each => each.pallet == parcel.number)}"],
      ["Gross", "{kg(parcel.gross)} kg"],
    ]
    return [[described.forwarder]] + voyage + shared + size
  }

  var rows: List<Row> = [[owner.mark else owner.buyer.name]] + voyage
  rows.push(["Package", "{parcel.number} of {out_of}"])
  if parcel.pallet is some(pallet) { rows.push(["On pallet", pallet]) }
  rows.append([
    ["Container", parcel.container],
    ["Order", Set.of(parcel.goods.map(part => part.order)).keys().join(", ")],
    ["Made in", Set.of(parcel.goods.map(part => "{part.item.origin}")).keys().join(", ")],
    ["Net", "{kg(parcel.goods.sum(part => part.net()))} kg"],
    ["Gross", "{kg(parcel.gross)} kg"],
  ])
  rows + size
}

fn expect_marks(described: Description) {
  all = parcels(described)
  papers = printed.print(described)
  expect papers.shared_marks.map(mark => mark_rows(mark))
    == all.filter(each => each.customer is none).map(each => expected_mark(described, all, each))

  for id, own in papers.customers {
    expect own.marks.map(mark => mark_rows(mark))
      == all.filter(each => each.customer == id).map(each => expected_mark(described, all, each))
  }
}

// A row of a packing list. `count` is how many packages or pieces are in each of its holders.
data Listed {
  numbers: List<Text>,
  depth: Int,
  count: Int,
  name: Text,
  figures: Row,
  size: Text,
  volume: Text,
}

fn column_end(header: Str, title: Str) -> Int {
  title.size + (header.find_bytes(title) else panic("that's a column"))
}

fn read_listed(packing_list: Str, container: Str) -> List<Listed> {
  section = packing_list.cut_text("\nContainer {container}").1 else return []
  table = section.cut_text("\nContainer ").0
  header = table.lines()[2]
  start = column_end(header, "Contents") - "Contents".size
  weights_end = column_end(header, "Gross kg each")
  size_end = if header.size > weights_end { column_end(header, "Size cm") } else { weights_end }
  table_lines(table, "Numbers", "Contents").map(line => {
    padded = line.pad_end(header.size)
    (numbers, rest) = (padded[..start].trim(), padded[start..weights_end].trim_end())
    row = cells(rest)
    (count, some(name)) = row[0].cut(' ') else panic("it says how many")
    Listed {
      numbers: if numbers == "" { [] } else { expand(numbers) },
      depth: (rest.size - rest.trim_start().size) / 2,
      count: number(count),
      name,
      figures: row[1..],
      size: padded[weights_end..size_end].trim(),
      volume: padded[size_end..].trim(),
    }
  })
}

// Returns how many pieces of each kind of goods the row at `at` says are in one of its packages.
fn pieces_under(rows: [Listed], at: Size) -> Map<Text, Int> {
  var pieces = Map<Text, Int>()
  for inner in at + 1..rows.size {
    row = rows[inner]
    if row.depth <= rows[at].depth { break }
    if row.depth > rows[at].depth + 1 { continue }
    if row.name.starts_with("x ") { pieces.get_or_insert(row.name, 0) += row.count }
    for name, each in pieces_under(rows, inner) {
      pieces.get_or_insert(name, 0) += row.count * each
    }
  }

  pieces
}

fn goods_name(part: Part) -> Text {
  "x {part.item.sku} {part.item.description}, order {part.order}"
}

fn pieces_in(parcel: Parcel) -> Map<Text, Int> {
  var pieces = Map<Text, Int>()
  for part in parcel.goods { pieces.get_or_insert(goods_name(part), 0) += part.pieces }

  pieces
}

fn expect_packing_list(rows: [Listed], own: [Parcel]) {
  var holders = List<Text>(), seen = List<Text>()
  for at, row in rows {
    if row.depth == 0 { holders = row.numbers }
    if row.name.starts_with("shared pallet") { continue }

    for index, each in row.numbers {
      parcel = own.first_where(found => found.number == each) else panic("it's in this container")
      expect parcel.pallet == if row.depth == 0 { none } else { some(holders[index / row.count]) }
      expect pieces_under(rows, at) == pieces_in(parcel)
      expect row.figures[0] == kg(row.numbers.size * parcel.tare)
      expect row.figures.last() == kg(parcel.gross)
      expect row.size == (parcel.size else "")
      seen.push(each)
    }
  }

  expect seen == own.map(parcel => parcel.number)
}

// Each row's totals follow from its holders' counts, and from the rows beneath it.
fn expect_rows_multiply_out(rows: [Listed], own: [Parcel]) {
  parts = own.flat_map(parcel => parcel.goods)
  var counts = List<Int>()
  for at, row in rows {
    counts.truncate(row.depth)
    count = row.count * (counts.last() else 1)
    counts.push(count)
    if row.name.starts_with("x ") {
      part = parts.first_where(each => goods_name(each) == row.name) else panic("it's in a parcel")
      expect row.figures == [count.with_commas(), kg(count * part.item.net_grams)]
      continue
    }

    later = rows[at + 1..]
    inside = later[..later.find_where(each => each.depth <= row.depth) else later.size]
    gross = number(row.figures[0])
      + inside.sum(each => number(each.figures[if each.name.starts_with("x ") { 1 } else { 0 }]))
    var expected: Row = [row.figures[0]]
    if row.depth == 0 { expected.push(kg(gross)) }
    if not row.name.starts_with("shared") { expected.push(kg(gross / count)) }
    expect row.figures == expected
  }
}

// The size of each of a customer's runs in this one, from the outside in. A shared pallet's is
// hidden.
fn sizes_shown(package: Package, customer: Str) -> List<Text> {
  owners = owners_of(package)
  if not owners.any(owner => owner == customer) { return [] }
  size = if owners.size > 1 { "" } else { written_size(package) else "" }
  [size] + package.packages.flat_map(inner => sizes_shown(inner, customer))
}

fn expect_sizes_and_volumes(described: Description) {
  spaces = Ledger(described).spaces
  for id, own in printed.print(described).customers {
    for container in described.containers {
      rows = read_listed(own.packing_list, container.number)
      (goods, packages) = (rows.filter(is_goods), rows.filter(row => not is_goods(row)))
      expect goods.all(row => row.size == "")
      expect packages.map(row => row.size)
        == container.packages.flat_map(each => sizes_shown(each, id))

      taken = spaces.filter(space => space.customer == id and space.container == container.number)
      measured = rows.filter(row => row.volume != "")
      expect measured.all(row => row.depth == 0)
      expect measured.map(row => row.volume) == taken.map(space => m3(space.litres))
    }
  }
}

fn is_goods(row: Listed) -> Bool { row.name.starts_with("x ") }

// The outer packages, pallets and cartons, leaving out shared pallets.
fn counts(all: [Parcel]) -> Row {
  [
    all.count(each => is_outer(each)).with_commas(),
    all.count(each => each.number.starts_with("P")).with_commas(),
    all.count(each => each.number.starts_with("C")).with_commas(),
  ]
}

fn is_outer(parcel: Parcel) -> Bool {
  parcel.customer is not none and not (parcel.pallet else "").starts_with("P")
}

fn expect_counts(described: Description) {
  all = parcels(described)
  papers = printed.print(described)
  for row in rows_under(papers.summary, "Customer", "Outer packages") {
    expect row[1..4] == counts(all.filter(each => each.customer == row[0]))
  }

  for row in rows_under(papers.summary, "Container", "Outer packages") {
    stowed = all.filter(each => each.container == row[0])
    expect row[1..4] == counts(stowed)
    for own in rows_under(papers.manifests[row[0]], "Customer", "Outer packages") {
      expect own[1..4] == counts(stowed.filter(each => each.customer == own[0]))
    }
  }

  for id, own in papers.customers {
    loads = all.filter(each => each.customer == id).group_by(each => each.container).values()
    expect values(own.packing_list, "Total").map(total => copy total.cut(' ').0)
      == loads.map(load => counts(load)[0])
  }
}

fn expect_lists(described: Description) {
  all = parcels(described)
  papers = printed.print(described)
  for container, manifest_text in papers.manifests {
    stowed = all.filter(each => each.container == container)
    shares = rows_under(manifest_text, "Shared pallet", "Customer")
    for id, own_papers in papers.customers {
      own = stowed.filter(each => each.customer == id)
      rows = read_listed(own_papers.packing_list, container)
      expect_packing_list(rows, own)
      expect_rows_multiply_out(rows, own)

      outer = own.filter(each => is_outer(each))
      listed = values(section_of(manifest_text, id) else "", "Outer package numbers")
      expect listed.flat_map(each => expand(each)) == outer.map(each => each.number)

      // The manifest and the packing list give me the same shared pallets, and the same weights.
      expect shares.filter(row => row[1] == id).map(row => (expand(row[0]), row[3]))
        == rows
          .filter(row => row.name.starts_with("shared"))
          .map(row => (row.numbers, row.figures[0]))
    }

    for range, owners in shares.group_by(row => row[0]) {
      numbers = expand(range)
      for row in owners {
        cartons =
          stowed.filter(each => each.customer == row[1] and numbers.has(each.pallet else ""))
        expect expand(row[2]) == cartons.map(each => each.number)
      }

      expect owners.sum(row => number(row[3]))
        == stowed.filter(each => numbers.has(each.number)).sum(each => each.tare)
    }

    expect shares.group_by(row => row[0]).keys().flat_map(range => expand(range))
      == stowed.filter(each => each.customer is none).map(each => each.number)
  }
}

test "each mark says just what's true of its own package" (sketch: Sketch) {
  expect_marks(sketch.describe())
}

test "a number means the same package on a packing list and a manifest" (sketch: Sketch) {
  expect_lists(sketch.describe())
}

test "a packing list gives each of my sizes, and the volume of just the outermost runs" (
  sketch: Sketch,
) {
  expect_sizes_and_volumes(sketch.describe())
}

test "each row that counts packages counts its own" (sketch: Sketch) {
  expect_counts(sketch.describe())
}

test "the example's packages are the model's" {
  described = description.read(example())
  expect_marks(described)
  expect_lists(described)
}

test "shared pallets are numbered on from run to run, and from container to container" {
  var described = description.read(example_with(": 25000,", `: 25000, "count": 2,`))
  shared = described.containers[0].packages[1]
  described.containers[0].packages.push(shared)
  described.containers[1].packages.push(shared)

  papers = printed.print(described)
  expect papers.shared_marks.flat_map(mark => values(mark, "Cartons")) == List.filled(6, "8")
  expect papers.customers["birch"].marks.flat_map(mark => values(mark, "On pallet")).join(" ")
    == "S1 S1 S1 S2 S2 S2 S3 S3 S3 S4 S4 S4 S5 S5 S5 S6 S6 S6"
  expect_marks(described)
  expect_lists(described)
}
