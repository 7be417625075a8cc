CUSTOMS LINES

Shipment   HL-2027-014
Date       2027-01-08
Forwarder  Harbour Line Forwarding
Vessel     Northern Tern 052W
From       Singapore
To         Rotterdam

Invoice  2027/003
Mark     BIRCH GENT
Seller   Straits Cycle Parts
         7 Kaki Bukit Road
         Singapore
Buyer    Birch Cycles NV
         Dok 12
         Gent, Belgium

Container  HLFU1000013
Container  HLFU2000026

Code     Origin  Goods                Pieces   Net kg  Gross kg  Value USD  Freight USD
-------  ------  -------------------  ------  -------  --------  ---------  -----------
8306.10  TW      Brass bicycle bell      300   21.000    32.326   1,497.00       141.45
8714.91  TW      Steel bicycle frame      40   96.000   126.000   7,560.00       800.14
-------  ------  -------------------  ------  -------  --------  ---------  -----------
Total                                    340  117.000   158.326   9,057.00       941.59

Outer packages            4
Pallets                   1
Cartons                   3
Inner cartons            12
Pieces                  340
Net weight          117.000  kg
Packaging            41.326  kg
Gross weight        158.326  kg
Goods value        9,057.00  USD
Freight              941.59  USD
Goods and freight  9,998.59  USD
