# Notes

## Open questions about the spec
- **Should marks be compared without their invisible characters?** We ignore only whitespace and the
  case of A to Z. So two marks that differ just by a zero-width space are accepted, though they print
  alike. So are two such invoice numbers from one seller, since they're compared as written.
- **May the name .partial-tree-of-NAME be kept for the program?** We take it to be, as the one
  exception to rule 9, since `write` works there before NAME appears. If you make a folder with that
  name, its files are kept, but it's worked in, and if it's empty and private it's removed. To refuse
  it instead would mean clearing up by hand after every `kill -9` or power cut.

## Rules that must always hold
1. My invoice, packing list, customs lines and marks, and the manifests, all give the same package
   counts, grams and cents, even when my order spans containers. My share of a shared pallet's weight
   is on that pallet's mark, and not on mine.
2. Every carton, pallet and container's own weight is counted exactly once.
3. The shares of a charge add up to the charge, and I never pay for a container that I'm not in.
4. Goods share a customs line only when both their code and their origin match.
5. My papers never reveal another customer's goods or prices.
6. My packages are numbered from 1 with no gap, and no two of a kind have the same number.
7. I get a whole set of papers from one description, or none. Old and new papers are never mixed.
8. No two packages in a shipment carry the same mark and number.
9. Writing papers never replaces or changes a folder that I made.

## Other rules
- Customers may share a pallet, but never a carton. A shared pallet is the forwarder's: it's counted
  once, on the manifest, and each customer counts its own cartons on it as packages. A customer's
  gross weight includes its share of that pallet, so it's more than its own marks add up to.
- A share of a charge or a pallet, or a shared pallet's number, may hint at the others' total weight
  or number. Nothing is shared by value, which would give away prices.
- Every invoice gives the goods' value, the freight and their sum, whatever its terms.
- A shipment has one currency, which is always printed with two decimal places. A part that costs
  less than a cent has to be described by the box.
- Customs codes are never looked up or corrected, and are compared as written, so 6912.00 and 691200
  get separate lines. Different customers' goods never share a line, even on a manifest.
- Any text but a code may hold invisible characters, since names in some languages need them.
- A package's weight, and a customer's freight in a container, are shared among the goods by gross
  weight. A gram or cent that's left over goes to the largest remainder, and on a tie to the earlier.
  Identical packages that are described together are shared as one weight, and so rounded once.
- A charge is split between customers first, and then by gross weight between each one's containers.
- A container's own weight is only on the forwarder's papers, and bears no freight.
- An invoice shows the name of each charge that applies to the customer, and its share, but never the
  whole amount. So a charge whose name is private should be limited to its customer.
- When marks are compared, all of Unicode's whitespace is ignored, such as a no-break space.
- Packing lists and marks show no prices, and marks don't say what the goods are.
- Inner cartons are counted and weighed, but have no numbers or marks.
- Identical cartons are numbered together and fill their pallets in order. With two pallets that
  each hold ten cartons of two kinds, P1 has C1-C10 and C21-C30.
- A run that's stopped by Ctrl-C removes what it has written. A `kill -9` or a power cut can leave a
  private folder, .partial-tree-of-NAME, which the next run that writes NAME removes.
- An id has at most 255 letters and a container's number 242, since they name files.
- A description is refused if an item is never packed, if a package, container, order or customer is
  empty, if goods lie loose in a container or on a shared pallet, if a charge applies to no cargo, or
  if it has an unknown name. Only the first mistake is reported.
