# One Shipment, Matching Papers

`papers` expands one description of a shipment into each customer's invoice, packing list, customs
lines and marks, and a manifest for every container. Their counts, grams and cents all agree.

    stet build -o tmp/papers
    tmp/papers check example/shipment.json             # checks it, and prints its totals
    tmp/papers write example/shipment.json tmp/HL-014  # writes its papers in a new folder

The papers are plain text, and [example/papers](example/papers) has the example's.

| Folder | Papers | Who may see them |
|-|-|-|
| customers/ID | invoice, packing list, customs lines, marks | that customer |
| forwarder | manifests, a summary, marks for any shared pallets | no customer |

The folder has to be new or empty, so an amended shipment gets a folder of its own. The exit code is
1 for a mistake in the description, 2 for a wrong command or a file that can't be read, and 3 if the
papers can't be written.

## Describing a shipment
A description is JSON, as in [example/shipment.json](example/shipment.json). Names in *italics* may
be left out. Weights are whole grams, and money has up to two decimal places.

| Object | Its names |
|-|-|
| the shipment | reference, date, forwarder, vessel, from, to, currency (as in USD), customers, containers, *charges* |
| a customer | id (a-z, 0-9 and -), invoice (its number), *terms*, *mark* (or else the buyer's name), seller, buyer, orders |
| a seller or buyer | name, address (a list of lines) |
| an order | number, items |
| an item | sku, description, code (for customs, as text), origin (as in CN), and the price and net_grams of one piece |
| a container | number (A-Z, 0-9 and -), *seal*, tare_grams, packages |
| a package | kind (pallet or carton), *count* (or else 1), and the tare_grams, *goods* and *packages* of each one |
| goods | customer, sku, quantity, and *order* if that customer has the SKU in several |
| a charge | name, amount, *split* (weight, or equal), and the *container* or *customer* that it's limited to |

Quantities are given only where goods are packed, so an order can span any number of containers.
A pallet holds cartons or goods, and a carton holds goods or inner cartons. A pallet with cartons of
several customers is a *shared pallet*. A charge is split between the customers that it applies to,
by gross weight unless it says `"split": "equal"`.

Each customer's pallets are numbered from P1 and its cartons from C1. Shared pallets are numbered
from S1 across the shipment. A customer's *outer packages* are its pallets, and the cartons that
aren't on those.

## What's proved
These are about the figures that the papers are printed from.
- The customers' figures add up to every piece, gram and cent of the packed cargo and the charges,
  with each pallet's and carton's weight counted once. So do the manifests' figures.
- In each container, the packages that a packing list shows come to the same pieces and grams as the
  goods that the invoice and the customs lines are made from.
- The shares of a charge add up to it, and so do the shares of a shared pallet's weight. No part of
  a charge falls on cargo outside the container or the customer that it names.
- A customs line holds just the goods with its code and origin, and the lines add up to the whole.
- The cargo that's handed to a customer's papers includes no other customer's items or prices.
- A customer's pallets and cartons are each numbered from 1, with no gap or repeat. That one series
  carries on from container to container is only tested.

## What's only tested
- Reading the description, which includes multiplying out nested counts, sorting a shared pallet's
  cartons by customer, and refusing mistakes and totals that are too large to add up.
- Package counts, the containers' own weights, and the printing of every paper and mark. Tests read
  the printed figures of generated shipments, and compare them with a package-by-package count.
- That each customer's share of a charge is within a cent of its exact part.
- That a customer's papers stay the same when others' descriptions, codes, origins or prices change.
- That the folder appears whole or not at all, despite a kill, a power cut or a second run.
