# Notes

## Open questions about the spec
None.

## Rules that must always hold
1. My invoice, packing list, customs lines and marks, and the manifests, all give the same package
   counts, grams and cents, even when my order spans containers. My share of a shared pallet's
   weight is on that pallet's mark, and not on mine.
2. Every carton, pallet and container's own weight is counted exactly once.
3. However a charge is split, its shares add up to it, and I never pay for a container that I'm
   not in.
4. Goods share a customs line only when both their code and their origin match.
5. My papers never reveal another customer's goods or prices.
6. My packages are numbered from 1 with no gap, and no two of a kind have the same number.
7. I get a whole set of papers from one description, or none. Old and new papers are never mixed.
8. No two packages in a shipment carry the same mark and number.
9. Writing papers never replaces or changes a folder that I made, other than one with the name
   that's kept for the program, .partial-tree-of-NAME.
10. Space is counted once: my volume is the same on every paper, and the customers' volumes add up
    to each container's and the shipment's.
11. No papers are written for a container that's over a limit I gave.
12. No paper shows a fraction of a currency that has no cents.
13. No sum that's written with more than two digits after the point is accepted.
14. Every figure reads under its own heading, whatever language my text is in.
15. A paper with no right-to-left text has no invisible characters but those that I wrote.

## Other rules
- Customers may share a pallet, but never a carton. A shared pallet is the forwarder's: it's counted
  once, on the manifest, and each customer counts its own cartons on it as packages. A customer's
  gross weight includes its share of that pallet, so it's more than its own marks add up to.
- A share of a charge or a pallet, or a shared pallet's number, may hint at the others' total
  weight, volume or number. Nothing is shared by value, which would give away prices.
- Only packages directly in a container add volume. Identical ones that are described together are
  measured together, and rounded up once to a whole litre.
- A shared pallet's litres are shared by the unrounded volume of each customer's cartons on it, with
  leftovers given as its grams are. A small share can be 0 litres, and then it pays nothing of a
  charge that's split by volume with others. The pallet's size is only on its own mark.
- If any package has a size, even an inner carton, every package directly in a container or on a
  shared pallet needs one. A sized package can't have less volume than the sized ones directly in
  it. Only volumes are compared, and not whether the sides fit.
- A package is compared only with the sized packages directly in it, and never with what's inside a
  carton that has no size.
- Every invoice gives the goods' value, the freight and their sum, whatever its terms.
- A shipment has one currency. If it's one of the sixteen that README.md lists as having no cents,
  every sum is a whole number with no decimal point, and a "cent" in these rules is one whole unit.
  So freight is shared out in whole units, and the printed shares add up. Every other currency has
  two decimal places, even KWD.
- In a currency with no cents, a price or a charge's amount with a fraction is refused, with its
  place and the currency, however small the fraction is. 1200.00 is whole.
- Digits after the point are counted as written, before any exponent, so 1.850e3 is refused too.
- A file gets the same answer with a byte-order mark as without. A second mark is refused.
- A part that costs less than a cent has to be described by the box.
- Customs codes are never looked up or corrected, and are compared as written, so 6912.00 and 691200
  get separate lines. Different customers' goods never share a line, even on a manifest.
- Any text but a code may hold invisible characters, since names in some languages need them.
- A package's weight, and a customer's freight in a container, are shared among the goods by gross
  weight. A gram or cent that's left over goes to the largest remainder, and on a tie to the
  earlier. Identical packages that are described together are shared as one weight, and so rounded
  once.
- A charge is split between customers first, and then between each one's containers, by just the
  cargo that it applies to. The second split goes by litres if the customer was counted for its
  litres, and otherwise by gross weight.
- `volume` counts each customer for its litres, or for its weight if the charged cargo has no
  litres. `weight_or_volume` counts it for the greater of its gross kilograms and its litres,
  compared once over all of its charged containers, and for its weight on a tie.
- Those two splits and `capacity_litres` need sizes, but `max_gross_grams` doesn't. The maximum
  weight includes the container's own. A container that's exactly full is accepted.
- A container's own weight is only on the forwarder's papers, and bears no freight.
- An invoice shows the name of each charge that applies to the customer, and its share, but never
  the whole amount. So a charge whose name is private should be limited to its customer. With sizes,
  it also shows what that customer was counted for.
- When marks are compared, all of Unicode's whitespace is ignored, such as a no-break space. Marks
  and invoice numbers that differ by look-alike characters, or by invisible ones other than the
  three direction marks, count as different.
- U+200F and U+061C make a text right-to-left, as a letter would. So do Arabic digits, since two
  numbers in them would change places, but Persian digits don't.
- A direction mark still counts in an order's number or a SKU, so goods have to name them with it. A
  message shows it as its bytes, such as \xe2\x80\x8e, but leaves it out of a repeated mark or
  invoice.
- Packing lists and marks show no prices, and marks don't say what the goods are.
- Inner cartons are counted and weighed, but have no numbers or marks.
- Identical cartons are numbered together and fill their pallets in order. With two pallets that
  each hold ten cartons of two kinds, P1 has C1-C10 and C21-C30.
- An id has at most 255 letters and a container's number 242, since they name files.
- A description is refused if an item is never packed, if a package, container, order or customer is
  empty, if goods lie loose in a container or on a shared pallet, if a charge applies to no cargo,
  or if it has an unknown name. Only the first mistake is reported.
