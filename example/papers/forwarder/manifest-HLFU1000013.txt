CONTAINER MANIFEST

Shipment   HL-2027-014
Date       2027-01-08
Forwarder  Harbour Line Forwarding
Vessel     Northern Tern 052W
From       Singapore
To         Rotterdam
Container  HLFU1000013
Seal       448710

Customer  Outer packages  Pallets  Cartons  Pieces   Net kg  Gross kg  Value USD  Freight USD
--------  --------------  -------  -------  ------  -------  --------  ---------  -----------
alder                  7        2       45   1,090  371.500   451.594   2,613.00     1,761.09
birch                  3        0        3     300   21.000    32.326   1,497.00       141.45
--------  --------------  -------  -------  ------  -------  --------  ---------  -----------
Total                 10        2       48   1,390  392.500   483.920   4,110.00     1,902.54

Outer packages              10
Pallets                      2
Cartons                     48
Inner cartons               12
Pieces                   1,390
Net weight             392.500  kg
Packaging               91.420  kg
Gross weight           483.920  kg
Goods value           4,110.00  USD
Freight               1,902.54  USD
Goods and freight     6,012.54  USD
Shared pallets               1
Container tare       2,200.000  kg
Cargo and container  2,683.920  kg

Shared pallet  Customer  Cartons  Share of pallet kg
-------------  --------  -------  ------------------
S1             alder     C41-C45              15.594
S1             birch     C1-C3                 9.406

CUSTOMER alder

Invoice  AK-5501
Terms    CFR Rotterdam
Mark     Alder Kitchen BV
Seller   Kiln & Loom Pte Ltd
         18 Tuas Loop
         Singapore
Buyer    Alder Kitchen BV
         Kade 4
         Utrecht, Netherlands

Outer package numbers  P1-P2, C41-C45

Order    Part    Pieces   Net kg  Gross kg  Value USD  Freight USD
-------  ------  ------  -------  --------  ---------  -----------
PO-1001  1 of 2     960  336.000   398.000   2,304.00     1,552.09
PO-1002  1 of 1     130   35.500    53.594     309.00       209.00

Code     Origin  Goods             Pieces   Net kg  Gross kg  Value USD  Freight USD
-------  ------  ----------------  ------  -------  --------  ---------  -----------
6302.91  VN      Cotton tea towel     100    8.500    12.833     105.00        50.04
6912.00  CN      Stoneware mug        960  336.000   398.000   2,304.00     1,552.09
6912.00  VN      Stoneware jug         30   27.000    40.761     204.00       158.96
-------  ------  ----------------  ------  -------  --------  ---------  -----------
Total                               1,090  371.500   451.594   2,613.00     1,761.09

CUSTOMER birch

Invoice  2027/003
Mark     BIRCH GENT
Seller   Straits Cycle Parts
         7 Kaki Bukit Road
         Singapore
Buyer    Birch Cycles NV
         Dok 12
         Gent, Belgium

Outer package numbers  C1-C3

Order  Part    Pieces  Net kg  Gross kg  Value USD  Freight USD
-----  ------  ------  ------  --------  ---------  -----------
B-77   1 of 2     300  21.000    32.326   1,497.00       141.45

Code     Origin  Goods               Pieces  Net kg  Gross kg  Value USD  Freight USD
-------  ------  ------------------  ------  ------  --------  ---------  -----------
8306.10  TW      Brass bicycle bell     300  21.000    32.326   1,497.00       141.45
-------  ------  ------------------  ------  ------  --------  ---------  -----------
Total                                   300  21.000    32.326   1,497.00       141.45
