PACKING LIST

Shipment   HL-2027-014
Date       2027-01-08
Forwarder  Harbour Line Forwarding
Vessel     Northern Tern 052W
From       Singapore
To         Rotterdam

Invoice  2027/003
Mark     BIRCH GENT
Seller   Straits Cycle Parts
         7 Kaki Bukit Road
         Singapore
Buyer    Birch Cycles NV
         Dok 12
         Gent, Belgium

Container HLFU1000013, seal 448710

Numbers  Contents                                        Pieces  Net kg  Packaging kg  Gross kg  Gross kg each
-------  ----------------------------------------------  ------  ------  ------------  --------  -------------
S1       1 shared pallet, holding                                               9.406    32.326
C1-C3      3 cartons, each holding                                              1.200                    7.640
             4 inner cartons, each holding                                      0.720                    1.810
               25 x BELL Brass bicycle bell, order B-77     300  21.000
-------  ----------------------------------------------  ------  ------  ------------  --------  -------------
Total    3 outer packages                                   300  21.000        11.326    32.326

Container HLFU2000026, seal 448711

Numbers  Contents                                      Pieces  Net kg  Packaging kg  Gross kg  Gross kg each
-------  --------------------------------------------  ------  ------  ------------  --------  -------------
P1       1 pallet, holding                                                   30.000   126.000        126.000
           40 x FRAME Steel bicycle frame, order B-77      40  96.000
-------  --------------------------------------------  ------  ------  ------------  --------  -------------
Total    1 outer package                                   40  96.000        30.000   126.000

Outer packages        4
Pallets               1
Cartons               3
Inner cartons        12
Pieces              340
Net weight      117.000  kg
Packaging        41.326  kg
Gross weight    158.326  kg
