# One Shipment, Matching Papers

`papers` is a command for a freight forwarder who ships several customers' goods together. Cargo
gets held when its papers disagree, so you describe the shipment just once, in a JSON file. From
that, `papers` writes each customer's invoice, packing list, customs lines and shipping marks, and a
manifest for every container. It numbers the packages and shares out the freight, and all the papers
give the same counts, weights, volumes and values.

## Try it
Run these commands from the project's folder. They build the program and check
[an example shipment](example/shipment.json), which has two customers and two containers.

    stet build -o tmp/papers
    tmp/papers check example/shipment.json

`check` prints the first mistake that it finds, with its place in the file. The example has none, so
it prints a summary, which includes this table:

    Customer  Outer packages  Pallets  Cartons  Pieces   Net kg  Gross kg  Value USD  Freight USD
    --------  --------------  -------  -------  ------  -------  --------  ---------  -----------
    alder                 25        2       63   1,474  530.380   618.814   3,642.60     2,743.42
    birch                  4        1        3     340  117.000   158.326   9,057.00       941.59
    --------  --------------  -------  -------  ------  -------  --------  ---------  -----------
    Total                 29        3       66   1,814  647.380   777.140  12,699.60     3,685.01

Now write the papers in a new folder, and look at one of them.

    tmp/papers write example/shipment.json tmp/HL-014
    cat tmp/HL-014/customers/birch/invoice.txt

Below its heading, the invoice lists Birch's goods and its share of each charge:

    Order  SKU    Description          Code     Origin  Pieces   Price  Value USD
    -----  -----  -------------------  -------  ------  ------  ------  ---------
    B-77   BELL   Brass bicycle bell   8306.10  TW         300    4.99   1,497.00
    B-77   FRAME  Steel bicycle frame  8714.91  TW          40  189.00   7,560.00
    -----  -----  -------------------  -------  ------  ------  ------  ---------
    Total                                                  340           9,057.00

    Charge             Container    Share USD
    -----------------  -----------  ---------
    Ocean freight      HLFU1000013     123.58
    Ocean freight      HLFU2000026     730.51
    Documentation                       47.50
    Pallet fumigation                   40.00
    -----------------  -----------  ---------
    Total                              941.59

The papers are plain text, and you can read all of the example's in
[example/papers](example/papers). They're sorted by who may see them.

| Folder | Papers | Who may see them |
|-|-|-|
| customers/ID | invoice, packing list, customs lines, marks | that customer |
| forwarder | manifests, a summary, marks for any shared pallets | no customer |

The folder has to be new, so an amended shipment gets a folder of its own. The folder above it has
to exist. To limit who can read the papers, set that one's group and access list.

The exit code is 1 for a mistake in the description, 2 for a wrong command or a file that can't be
read, and 3 if the papers can't be written.

## Describing a shipment
The easiest way to begin is to copy [example/shipment.json](example/shipment.json). A description
lists what each customer has ordered, how that's packed in the containers, and what you charge. In
this table, the names in *italics* may be left out.

| Object | Its names |
|-|-|
| the shipment | reference, date, forwarder, vessel, from, to, currency (as in USD), customers, containers, *charges* |
| a customer | id (a-z, 0-9 and -), invoice (its number), *terms*, *mark* (or else the buyer's name), seller, buyer, orders |
| a seller or buyer | name, address (a list of lines) |
| an order | number, items |
| an item | sku, description, code (for customs, as text in printable ASCII), origin (as in CN), and the price and net_grams of one piece |
| a container | number (A-Z, 0-9 and -), *seal*, tare_grams, *capacity_litres*, *max_gross_grams*, packages |
| a package | kind (pallet or carton), *count* (or else 1), and the tare_grams, *size_cm*, *goods* and *packages* of each one |
| goods | customer, sku, quantity, and *order* if that customer has the SKU in several |
| a charge | name, amount, *split* (weight, equal, volume or weight_or_volume), and the *container* or *customer* that it's limited to |

Weights are whole grams. Names and other free text are one line in any language, with no space at
either end.

### Packing
Quantities are given only where goods are packed, so an order can span any number of containers.
A pallet holds cartons or goods, and a carton holds goods or inner cartons. These are two pallets
that each hold 20 cartons of 24 mugs:

    {
      "kind": "pallet", "count": 2, "tare_grams": 22000,
      "packages": [
        { "kind": "carton", "count": 20, "tare_grams": 450,
          "goods": [{ "customer": "alder", "sku": "MUG", "quantity": 24 }] }
      ]
    }

Customers never share a carton, but a pallet may hold cartons of several customers. It's then a
*shared pallet*.

### Numbers and marks
Each customer's pallets are numbered from P1 and its cartons from C1. Shared pallets are numbered
from S1 across the shipment. A customer's *outer packages* are its pallets, and the cartons that
aren't on those.

Since each customer has its own C1, only its `mark` says whose a package is. So customers may share
a buyer, but no two may have the same mark, even in different containers. Marks are printed as
written, but compared without spaces or the case of A to Z, so ALDERLTD is the same as Alder Ltd.
Nor may two customers have both the same seller's name and the same invoice number, each compared as
written.

### Money
A shipment has one currency. A price or a charge's amount has up to two digits after the point, even
in KWD, and thousands take no separator. A sum with more digits there is refused, even if they're
zeros or it's in quotes, so 25.000 is never taken for 25.

These currencies have no cents: BIF, CLP, DJF, GNF, ISK, JPY, KMF, KRW, PYG, RWF, UGX, VND, VUV,
XAF, XOF and XPF. In them, every sum is printed as a whole number, as in 432,000, and freight is
shared out in whole units that add up to each charge. A sum with a fraction is refused, but 1200.00
is whole. Every other currency is printed with two decimal places, and weights and volumes always
have three.

Describe a part by the box if it costs less than a cent, or less than one unit of a currency that
has no cents.

### Charges
A charge is split between the customers that it applies to, by gross weight unless it gives another
`split`. The last two splits need sizes.

| Split | Each customer is counted for |
|-|-|
| weight | its gross weight |
| equal | one part |
| volume | its litres, or its weight if none of the charged cargo has a litre |
| weight_or_volume | the greater of its gross kilograms and its litres, over all its charged containers |

An invoice shows the name of each charge that applies to the customer, and its share, but not the
charge's whole amount. So if a charge's name is private, limit that charge to its customer.

### Sizes
Sizes are optional. `size_cm` is a package's outside as loaded, in three whole numbers from 1 to
2,000, as in `[60, 40, 30]`. If any package has one, so must all that are directly in a container or
on a shared pallet. A package can't have less volume than the sized ones directly in it, so don't
give a pallet's bare height.

Only packages directly in a container add volume. Identical ones that you describe together, with a
`count`, are rounded up once to a whole litre. Cartons that are listed one by one are each rounded
up to a litre, which can raise their freight. A shared pallet's litres are shared by the volume of
each customer's cartons on it.

With sizes, the totals gain a volume, and packing lists and marks give the sizes. A shared pallet's
size is only on its own mark. An invoice also gives the *basis* of each charge, which is what that
customer was counted for.

### Limits
A container is refused if its cargo takes more than its `capacity_litres`, which needs sizes. It's
also refused if it weighs more than its `max_gross_grams` with its cargo. A container that's exactly
full is accepted.

A shipment can have at most 1,000,000 pallets and cartons in all, with nested counts multiplied out.
A shared pallet counts once, and inner cartons and pieces don't count.

### Mistakes that aren't caught
- Currencies and origins aren't looked up, so YEN and ZZ are accepted.
- Nor are customs codes. They're compared as written, so 6912.00 and 691200 get separate lines.
- A package's volume is compared only with that of the sized packages directly in it, and not
  whether their sides fit. So a pallet's bare height goes unnoticed if its cartons have no sizes,
  even if their inner cartons do.
- Marks or invoice numbers can print alike and still count as different, if one has a zero-width
  space or a look-alike letter, such as a Cyrillic A.

## What's proved
The program is written in Stet, whose compiler can prove that a rule holds for every input. You
can check these proofs with `stet prove`, and run the tests with `stet test --scripts`.

The rules below are proved of the figures that the papers are made from. The printing is only
tested, and so are the last sums before it: gross weights, "Goods and freight", and the totals on a
manifest or the summary. Nothing proves that a valid description is accepted, or that the program
can't crash. In a currency that has no cents, read "cent" as one whole unit.

**Reading**
- Each container's totals are as described, with nested counts multiplied out: its pieces, pallets,
  cartons, packaging weight and litres. So is its own weight. That each single package is as
  described is only tested.
- No container is accepted that's over the capacity or the maximum weight that was given for it.
- No container has more pieces of an item than were described for it. Each piece keeps its item's
  owner, order, SKU, description, code, origin, price and weight.
- The shipment keeps its reference, date, forwarder, vessel, ports and currency.
- Each charge keeps its name, its amount, its split, and the customer or container that it names.
- In a currency that has no cents, no price or charge with a fraction is accepted. The function that
  writes a sum of that currency never gives it a decimal point.

**Goods and weights**
- In each container, a customer's figures are those of its own packages there: the pieces of each
  item, the net weight, the packaging, the value, the litres, and the numbers of pallets, cartons
  and inner cartons. The packing list has the same pieces, net weight and packaging as the invoice
  and the customs lines.
- The customers' figures add up to every piece, gram and cent of the packed cargo and the charges,
  with each pallet's and carton's weight counted once. So do the manifests' figures.
- A manifest has only cargo that's in its container, each under its own customer's name.
- The customers' litres add up to the containers', and so do the manifests'.
- Each packed item of each order has one invoice line, even if another has the same SKU. Its net
  weight and value are its pieces times that item's own weight and price.
- A customs line holds just the goods with its code and origin, its figures are their sums, and the
  lines add up to the whole.

**Shares**
- A customer is billed for just those charges that apply to its cargo. Each share is less than a
  cent from its exact part, however the charge is split.
- When a charge is split, its shares add up to it. The invoices' shares add up to all the charges.
- Unless a charge is split equally, a share's basis is the customer's own grams or litres in the
  charged cargo, whichever the split calls for.
- A customer's freight in a container is never negative. It's at most the customer's shares of the
  charges that can apply to that container.
- The shares of a shared pallet's weight add up to it, and each is less than a gram from its exact
  part. Identical pallets that are described together count as one weight.
- The shares of its litres add up too, and each is less than a litre from its exact part.

**Numbers**
- A customer's pallets and cartons are each numbered from 1, with no gap or repeat, in one series
  across its containers. So are the shipment's shared pallets.
- A shipment has at most 1,000,000 pallets and cartons, leaving out inner cartons.
- No two customers have exactly the same mark, whether it's given or is the buyer's name. No two
  have both the same seller's name and the same invoice number.
- A customer's share of a shared pallet has that pallet's number, and just its own cartons on it.

**Privacy**
- What's handed to a customer's papers includes no other customer's details, items or prices, and
  no charge that's limited to another customer.
- A customer's share of a shared pallet doesn't give the pallet's length, width or height.

A customer can still learn something of the others. Its share of a charge or a pallet, or a shared
pallet's number, can give away their total weight, volume or number. It also sees the name of every
charge that it shares.

**Saving**
- The papers are saved only by a library call that's told to replace nothing, not even an empty
  folder. That it leaves what's there untouched is only tested.

## What's checked on every run
- Each value is in its range, a customs code holds only printable ASCII, and the shipment's totals
  are small enough to add up.
- A package holds only one customer's goods, unless it's a shared pallet. The proofs rely on this.

## What's only tested
Tests print the papers of generated shipments, read them back, and compare them with two slow models
that share no code with the program: [ledger.tests](src/papers/ledger.tests) for the figures, and
[parcels.tests](src/papers/parcels.tests) for the single packages. The following are tested, and
aren't proved:
- Reading the JSON, accepting a valid description, refusing a mistake, such as an item that's
  never packed or a SKU that could be from either of two orders, and which of several mistakes is
  reported.
- Refusing a size that's missing or too small, or a split or a capacity that needs sizes, and
  accepting a container that's exactly full.
- Refusing a sum that's written with more than two digits after the point, and giving a file the
  same answer with a byte-order mark as without.
- Which currencies have no cents, that a fraction's refusal gives its place and the currency, and
  that every sum on every paper is written in its currency's way.
- Which characters a text may hold, and that direction marks are printed as written.
- That marks are refused if they differ only in spaces, case or direction marks, and invoices if
  they differ only in direction marks. No two packages are printed with the same mark and number.
- Just how packaging and freight are shared among a customer's containers and items, and who gets a
  gram, a litre or a cent that's left over.
- That each package keeps the count, weight, size and contents that were described, and that a
  shared pallet's size is printed only on its own mark.
- Which packages count as outer ones, which cartons as inner ones, and which pallets as shared.
- The gross weight of a single package or a run of them, on a packing list or a mark.
- The printing of every row, total and mark, including the containers' own weights, a mark's orders,
  origins and weights, and which pallet a carton is on. A number means the same package on a packing
  list, a mark and a manifest. Titles and terms are only compared with the example's papers.
- That right-to-left text moves no cell or figure, by a model of a viewer and by FriBidi, and that
  the columns still line up. Other text gets no invisible characters.
- That every line of a seller's and a buyer's address is printed, in order, on the invoice, the
  packing list, the customs lines and the manifests. Only the making of an address's rows is proved.
- That a customer's papers stay the same when others' goods, prices, quantities, packing or own
  charges change, so long as their weight and volume in each container and on each shared pallet
  don't. Cargo that it shares no charge or pallet with can change only the numbers of its shared
  pallets.
- That tens of thousands of charges, each limited to a customer or a container, take about as long
  as a few shared ones.
- That each paper is saved in its owner's folder, and that the folder appears whole or not at all,
  despite a kill, a power cut or a second run. A run that's asked to stop once, and clears up within
  five seconds, leaves nothing else.

## Rare cases

### A folder's name that's taken
If anything has the name that you give `write`, even an empty folder, a link or `.`, it's left
untouched, and the exit code is 3.

The program works in a hidden folder, .partial-tree-of-NAME, beside the folder NAME, until the
papers are whole. Don't give that name to a folder of your own. Its files would be kept, but it
would be worked in, and removed if it's empty and private.

### A run that's stopped
A run that's stopped by Ctrl-C clears the hidden folder away. The folder stays if clearing up takes
over five seconds, if a second Ctrl-C cuts that short, or after a `kill -9` or a power cut. It's
private, and your next run that writes NAME removes it. If another user left it, it isn't removed,
and `write` says "it's busy", so choose another name.

### Invisible characters
Free text may hold invisible characters, since names in some languages need them. Among them are the
three *direction marks*, U+200E, U+200F and U+061C, which often come with pasted Arabic or Hebrew.
These are printed as written, but they're ignored when shipping marks, sellers' names and invoice
numbers are compared. Other invisible characters aren't ignored there.

A control character, a line or paragraph separator, or a direction override, embedding or isolate is
refused, with its place and its number, as in U+202E.

### Right-to-left text
Papers always run from left to right. Each text that has Arabic, Hebrew or other right-to-left
characters is printed between invisible ones: U+200E U+2068 before it, and U+2069 U+200E after. So
it reads in its own direction, and every figure stays under its heading.
