# Notes

## Open questions about the spec
None.

## Rules that must always hold
1. My invoice, packing list, customs lines and marks, and the manifests, all give the same package
   counts, grams, litres and cents, even when my order spans containers. My share of a shared
   pallet's weight is on that pallet's mark, and not on mine.
2. Every carton, pallet and container's own weight is counted exactly once. So is space: the
   customers' volumes add up to each container's and the shipment's.
3. However a charge is split, its shares add up to it, and I never pay for a container that I'm
   not in.
4. Goods share a customs line only when both their code and their origin match.
5. My papers never reveal another customer's goods or prices.
6. My pallets and my cartons are each numbered from 1 with no gap or repeat, and no two packages in
   a shipment carry the same mark and number.
7. I get a whole set of papers from one description, or none. Old and new papers are never mixed.
8. Writing papers never replaces or changes a folder that I made, other than one with the name
   that's kept for the program, .partial-tree-of-NAME.
9. No papers are written for a container that's over a limit I gave.
10. No paper shows a fraction of a currency that has no cents.
11. No sum that's written with more than two digits after the point is accepted.
12. Every figure reads under its own heading, whatever language my text is in.
13. A paper with no right-to-left text has no invisible characters but those that I wrote.

## Other rules
These are the ones that neither SPEC.md nor README.md gives. In a currency that has no cents, a
"cent" on this page is one whole unit.

### Sharing out
- A package's weight, and a customer's freight in a container, are shared among the goods by gross
  weight. Identical packages that are described together are shared as one weight, and so rounded
  once.
- Nothing is shared by value, which would give away prices.
- A gram, a litre or a cent that's left over goes to the largest remainder, and on a tie to the
  earlier.
- A shared pallet is the forwarder's. It's counted once, on the manifest, and each customer counts
  its own cartons on it as packages. A customer's gross weight includes its share of that pallet, so
  it's more than its own marks add up to.
- A shared pallet's litres go by the cartons' unrounded volumes. A small share can be 0 litres, and
  then it pays nothing of a charge that's split by volume with others.
- A charge is split between customers first, and then between each one's containers, by just the
  cargo that it applies to. The second split goes by litres if the customer was counted for its
  litres, and otherwise by gross weight.
- If a customer's kilograms and litres tie under `weight_or_volume`, it's counted for its weight.
- A container's own weight is only on the forwarder's papers, and bears no freight.

### The papers
- Every invoice gives the goods' value, the freight and their sum, whatever its terms.
- Different customers' goods never share a customs line, even on a manifest.
- Packing lists and marks show no prices, and marks don't say what the goods are.
- Inner cartons are counted and weighed, but have no numbers or marks.
- Identical cartons are numbered together and fill their pallets in order. With two pallets that
  each hold ten cartons of two kinds, P1 has C1-C10 and C21-C30.
- U+200F and U+061C make a text right-to-left, as a letter would. So do Arabic digits, since two
  numbers in them would change places, but Persian digits don't.

### Refusals
- A description is refused if an item is never packed, if a package, container, order or customer is
  empty, if goods lie loose in a container or on a shared pallet, if a charge applies to no cargo,
  or if it has an unknown name.
- An id has at most 255 letters and a container's number 242, since they name files.
- Digits after the point are counted as written, before any exponent, so 1.850e3 is refused too.
- A fraction of a currency that has no cents is refused with its place and the currency, however
  small it is.
- A file gets the same answer with a byte-order mark as without. A second one is refused.
- The spaces that are ignored in a shipping mark are all of Unicode's, such as a no-break space.
- A direction mark still counts in an order's number or a SKU, so goods have to name them with it. A
  message shows it as its bytes, such as \xe2\x80\x8e, but leaves it out of a repeated shipping mark
  or invoice.
