PACKING LIST

Shipment   HL-2027-014
Date       2027-01-08
Forwarder  Harbour Line Forwarding
Vessel     Northern Tern 052W
From       Singapore
To         Rotterdam

Invoice  AK-5501
Terms    CFR Rotterdam
Mark     Alder Kitchen BV
Seller   Kiln & Loom Pte Ltd
         18 Tuas Loop
         Singapore
Buyer    Alder Kitchen BV
         Kade 4
         Utrecht, Netherlands

Container HLFU1000013, seal 448710

Numbers  Contents                                        Pieces   Net kg  Packaging kg  Gross kg  Gross kg each
-------  ----------------------------------------------  ------  -------  ------------  --------  -------------
P1-P2    2 pallets, each holding                                                44.000   398.000        199.000
C1-C40     20 cartons, each holding                                             18.000                    8.850
             24 x MUG Stoneware mug, order PO-1001          960  336.000
S1       1 shared pallet, holding                                               15.594    53.594
C41-C45    5 cartons, each holding                                               2.500                    7.600
             6 x JUG Stoneware jug, order PO-1002            30   27.000
             20 x TOWEL Cotton tea towel, order PO-1002     100    8.500
-------  ----------------------------------------------  ------  -------  ------------  --------  -------------
Total    7 outer packages                                 1,090  371.500        80.094   451.594

Container HLFU2000026, seal 448711

Numbers  Contents                                   Pieces   Net kg  Packaging kg  Gross kg  Gross kg each
-------  -----------------------------------------  ------  -------  ------------  --------  -------------
C46-C55  10 cartons, each holding                                           4.500    88.500          8.850
           24 x MUG Stoneware mug, order PO-1001       240   84.000
C56-C63  8 cartons, each holding                                            3.840    78.720          9.840
           18 x BOWL Stoneware bowl, order PO-1001     144   74.880
-------  -----------------------------------------  ------  -------  ------------  --------  -------------
Total    18 outer packages                             384  158.880         8.340   167.220

Outer packages       25
Pallets               2
Cartons              63
Inner cartons         0
Pieces            1,474
Net weight      530.380  kg
Packaging        88.434  kg
Gross weight    618.814  kg
