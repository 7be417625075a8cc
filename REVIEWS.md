# Reviews

## 2027-01-09, at 0e56f14
Two bugs, both with Arabic or Hebrew text. I found no miscounted package, gram, litre or cent, no
leak of goods or prices, no lost data and no panic.

### Bugs, worst first
**1. A description in Arabic or Hebrew puts a customs line's figures under the wrong headings.**
- Input: example/shipment.json, with `Brass bicycle bell` changed to `جرس دراجة` or `פעמון אופניים`.
- Right answer: each figure stays under its heading, as on the next row. README.md allows any text
  in a description, and a customs line that reads differently from the invoice gets cargo held.
- What it did: it exits with 0, and the bytes are in the right order. But when the file is laid out
  by Unicode's rules for text direction, as browsers and many editors do, the row's five figures
  are reversed. This is customers/birch/customs.txt through FriBidi, with # for each Hebrew letter:

      Code     Origin  Goods                Pieces   Net kg  Gross kg  Value USD  Freight USD
      8306.10  TW      141.45       1,497.00   32.326    21.000   300           ####### #####

  So the value of 1,497.00 is under Pieces, and the net and gross weights change places. The
  manifest's row does the same, and on the invoice the code and the description change places. A
  viewer that ignores text direction shows the figures rightly.

**2. A name with an invisible direction mark is refused, and for a reason that isn't true.**
- Input: the example, with alder's buyer named `"Alder\u200e Kitchen BV"`. U+200F and U+061C are
  refused too. All three are common in text that's pasted from Arabic or Hebrew.
- Right answer: it's accepted, since NOTES.md says "Any text but a code may hold invisible
  characters, since names in some languages need them". If the owner wants these refused, NOTES.md
  is wrong, and the message still has to say what to mend.
- What it did: it exits with 1 and `customers[0].buyer.name: must be one line of text, with no space
  at either end`. The name is one line with no such space, and the user can't see what's wrong.

### Known gaps that could hurt, for the owner to decide
README.md or NOTES.md names each of these, and the tickets asked for most. None gives a warning.
- **A bare pallet's height moves freight to another customer.** Alder's 16 cartons have no sizes and
  are on a pallet of 120x80x135. Birch has 18 loose ones of 60x40x30. They each pay 500.00 of a
  1,000.00 `volume` charge. With the pallet typed as 120x80x15, birch pays 900.00, and the real
  2,592 litres pass a capacity of 1,500. Sides aren't compared either, so that bare pallet is also
  accepted under one carton of 60x40x50.
- **Two customers' marks can print alike.** `ALDER` is accepted beside `ALDER\u200b` or a Cyrillic
  `\u0410LDER`, and `Café` beside `Cafe\u0301`, so both customers have a C1 that reads the same.
  `MÜLLER` and `Müller` pass too, as does a mark of just `\u200b`, which prints blank. One seller's
  invoices `AK-5501` and `AK-5501\u200b` are accepted together.
- **A charge's name can give away goods.** "Birch bicycle frames inspection" is printed on alder's
  invoice, and alder pays most of it, if its `customer` is forgotten.
- **A small parcel can travel free.** A carton of 10x8x5 on a shared pallet with 16 of 60x40x30 gets
  0 litres, and pays 0.00 of a `volume` charge.
- **A mistyped currency gets cents.** `YEN` is accepted, and its invoice gives 6,386.02 YEN.
- **One code that's typed in two ways gets two lines,** as 6912.00 and 691200 do.

### What I tried
- 3,000 random shipments in USD, KWD, JPY and XOF, against a model of my own. They had shared
  pallets, inner cartons, sizes, all four splits, many ties and exactly full containers. Every
  paper's totals matched, and so did the marks' numbers and gross weights. The customs lines matched
  the manifests', and no customer's papers named another customer or its goods.
- Prices in 33 spellings, in dollars and yen, and odd counts, dates and sizes. Totals near the
  largest allowed, cartons nested 255 and 100,000 deep, and 27 odd characters in a description.
- Files that were empty, cut short, doubled, in UTF-16, with a repeated name, behind a link or piped.
- Folders that were taken, behind a link, inside other papers or with a 255-letter name. Two runs at
  once, SIGTERM, SIGHUP, `kill -9` and a second run, and a write that fails part way.
- Size: a million cartons listed one by one took 12 s and 1.8 GB. 100,000 items, orders or shared
  pallets, and 5,000 customers or containers with charges of their own, each took under 4 s.
