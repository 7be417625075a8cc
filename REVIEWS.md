# Reviews

## 2027-01-09, at 0e56f14
Two bugs, both with Arabic or Hebrew text. I found no miscounted package, gram, litre or cent, no
leak of goods or prices, no lost data and no panic.

### Bugs, worst first
**1. A description in Arabic or Hebrew puts a customs line's figures under the wrong headings.**
- Input: example/shipment.json, with `Brass bicycle bell` changed to `جرس دراجة` or `פעמון אופניים`.
- Right answer: each figure stays under its heading, as on the next row. README.md allows any text
  in a description, and a customs line that reads differently from the invoice gets cargo held.
- What it did: it exits with 0, and the bytes are in the right order. But when the file is laid out
  by Unicode's rules for text direction, as browsers and many editors do, the row's five figures
  are reversed. This is customers/birch/customs.txt through FriBidi, with # for each Hebrew letter:

      Code     Origin  Goods                Pieces   Net kg  Gross kg  Value USD  Freight USD
      8306.10  TW      141.45       1,497.00   32.326    21.000   300           ####### #####

  So the value of 1,497.00 is under Pieces, and the net and gross weights change places. The
  manifest's row does the same, and on the invoice the code and the description change places. A
  viewer that ignores text direction shows the figures rightly.

**2. A name with an invisible direction mark is refused, and for a reason that isn't true.**
- Input: the example, with alder's buyer named `"Alder\u200e Kitchen BV"`. U+200F and U+061C are
  refused too. All three are common in text that's pasted from Arabic or Hebrew.
- Right answer: it's accepted, since NOTES.md says "Any text but a code may hold invisible
  characters, since names in some languages need them". If the owner wants these refused, NOTES.md
  is wrong, and the message still has to say what to mend.
- What it did: it exits with 1 and `customers[0].buyer.name: must be one line of text, with no space
  at either end`. The name is one line with no such space, and the user can't see what's wrong.

### Known gaps that could hurt, for the owner to decide
README.md or NOTES.md names each of these, and the tickets asked for most. None gives a warning.
- **A bare pallet's height moves freight to another customer.** Alder's 16 cartons have no sizes and
  are on a pallet of 120x80x135. Birch has 18 loose ones of 60x40x30. They each pay 500.00 of a
  1,000.00 `volume` charge. With the pallet typed as 120x80x15, birch pays 900.00, and the real
  2,592 litres pass a capacity of 1,500. Sides aren't compared either, so that bare pallet is also
  accepted under one carton of 60x40x50.
- **Two customers' marks can print alike.** `ALDER` is accepted beside `ALDER\u200b` or a Cyrillic
  `\u0410LDER`, and `Café` beside `Cafe\u0301`, so both customers have a C1 that reads the same.
  `MÜLLER` and `Müller` pass too, as does a mark of just `\u200b`, which prints blank. One seller's
  invoices `AK-5501` and `AK-5501\u200b` are accepted together.
- **A charge's name can give away goods.** "Birch bicycle frames inspection" is printed on alder's
  invoice, and alder pays most of it, if its `customer` is forgotten.
- **A small parcel can travel free.** A carton of 10x8x5 on a shared pallet with 16 of 60x40x30 gets
  0 litres, and pays 0.00 of a `volume` charge.
- **A mistyped currency gets cents.** `YEN` is accepted, and its invoice gives 6,386.02 YEN.
- **One code that's typed in two ways gets two lines,** as 6912.00 and 691200 do.

### What I tried
- 3,000 random shipments in USD, KWD, JPY and XOF, against a model of my own. They had shared
  pallets, inner cartons, sizes, all four splits, many ties and exactly full containers. Every
  paper's totals matched, and so did the marks' numbers and gross weights. The customs lines matched
  the manifests', and no customer's papers named another customer or its goods.
- Prices in 33 spellings, in dollars and yen, and odd counts, dates and sizes. Totals near the
  largest allowed, cartons nested 255 and 100,000 deep, and 27 odd characters in a description.
- Files that were empty, cut short, doubled, in UTF-16, with a repeated name, behind a link or piped.
- Folders that were taken, behind a link, inside other papers or with a 255-letter name. Two runs at
  once, SIGTERM, SIGHUP, `kill -9` and a second run, and a write that fails part way.
- Size: a million cartons listed one by one took 12 s and 1.8 GB. 100,000 items, orders or shared
  pallets, and 5,000 customers or containers with charges of their own, each took under 4 s.

## 2027-01-09, at 81ed591
Three more bugs, none of which puts a wrong figure on a paper. The first and the last need a very
large shipment. The code hasn't changed since the review above, so its two bugs are still open.

### Bugs, worst first
**1. Charges that are each limited to one customer take minutes, if there are many customers.**
- Input: a container of parcels. It has 30,000 customers with one carton each, and each customer has
  three charges of 5.00 that name it as their `customer`, as for clearance, handling and delivery.
- Right answer: the summary in a second or two. The shipment is far inside README.md's limit, and
  each charge has just one payer. With three `equal` charges of 150,000.00 in their place, `check`
  prints the very same summary in 0.5 s.
- What it did: `check` took 133 s. It took 57 s for 20,000 customers, 12 s for 10,000, 2.7 s for
  5,000 and 0.1 s for 1,000.

**2. In a file with a byte-order mark, a small fraction of a yen is refused with the wrong advice.**
- Input: example/shipment.json, with `USD` changed to `JPY` and the mug's `2.40` to `12.345` or
  `0.004`, and saved with the bytes EF BB BF in front, as some Windows tools save UTF-8. A charge of
  `258962.925` does the same. Such files are otherwise accepted, and give the same papers.
- Right answer: `must be a whole number, since JPY has no cents`, as it says without the mark. The
  ticket asks that the currency be named, and NOTES.md adds "however small the fraction is".
- What it did: it exits with 1 and `line 20, customers[0].orders[0].items[0].price: must have at
  most 2 digits after the point`. That names no currency, and whoever follows it is refused again.

**3. Ctrl-C can leave half-written papers behind.**
- Input: one customer with a million cartons, which are listed one by one and hold three items each
  (205 MB). Run `write`, and send one SIGINT 0.1 s after .partial-tree-of-out appears.
- Right answer: nothing is left. NOTES.md says "A run that's stopped by Ctrl-C removes what it has
  written", and names only `kill -9` and a power cut as leaving that folder.
- What it did: it went on for 5 s, printed `stopped: the grace period after a signal ran out` and
  `waits: cores not shown, because they're blocked: 1`, and left the hidden folder, with the
  customer's invoice in it. The folder is private, and the next `write` to that name removed it.
- With one item in each carton it does clean up, after up to 3.4 s. But a second Ctrl-C meanwhile
  leaves the folder, and that also happened with 5,000 customers of ten cartons each. If a second
  one is meant to do that, NOTES.md should say so.

### More known gaps that could hurt, for the owner to decide
Each follows from a rule in README.md or NOTES.md, and none gives a warning.
- **A thousands point makes a price 1,000 times too small.** In Vietnam and Chile, 25.000 means
  twenty-five thousand. In VND, a price of `25.000` or `"25.000"` is taken as whole, like 1200.00,
  so the example's 1,200 mugs are declared at 30,000 and not 30,000,000.
- **Listing cartons one by one raises a customer's freight.** Two customers each have 300 cartons of
  15x10x7. The one with `"count": 300` gets 315 litres, and the one whose cartons are listed singly
  gets 600. They pay 344.26 and 655.74 of a 1,000.00 `volume` charge.
- **A size in millimetres passes, if no capacity is given.** Ten cartons of 600x400x300 take 720 m3
  of one container, and pay 999.00 of 1,000.00 beside ten of 60x40x30.
- **One seller can still get two invoices with one number,** if its name is typed once as
  `Kiln & Loom Pte Ltd` and once as `KILN & LOOM PTE LTD`.
- **Origins and codes aren't looked up.** `UK` and `GB` get separate customs lines, and `ZZ` is
  accepted. Mugs and bowls whose code is `TBA` are combined on one line.

### Smaller things
- A leftover .partial-tree-of-out that belongs to another user, as after a colleague's killed run,
  isn't removed by the next run, though NOTES.md says it is. With nothing running, `write` says
  only `can't write out: it's busy`. I set that up with `chown`. Another name avoids it.
- 3,000 loose cartons that are listed one by one give a manifest a line of 19,900 characters, since
  "Outer package numbers" has C1, C2, C3 and so on, and not one range.

### What I tried
- Single rows, where the last review compared totals: 1,500 random shipments without sizes, against
  a model of my own. Each customs line and order row matched to the gram and the cent, on the
  customers' papers and the manifests. So did each "Part", the outer packages' numbers, and each
  customer's mark's pallet, container, orders, origins and weights. Packing lists' columns added up.
- Every Unicode character in an address. All that are accepted are printed unchanged, and every kind
  of space is ignored when marks are compared. Columns line up, by the C library's widths, in
  Japanese, Korean, Thai, Hindi, Tamil, Bengali, Khmer, Burmese and Vietnamese.
- Byte-order marks, CRLF, Latin-1, half a surrogate pair, nulls, values of the wrong type, and ids
  such as `con`, `-rf` and `forwarder`.
- A folder above with its own group or access list, under four umasks: the papers get both, as
  README.md says. A folder of my own or a link named .partial-tree-of-NAME: nothing was lost.
- `nohup` with a SIGHUP, output that's full or closed, swapped arguments, and a paper as input.
- One order in 20,000 containers took 1.1 s, and 100 customers with a charge in each of 50
  containers took 0.2 s.
