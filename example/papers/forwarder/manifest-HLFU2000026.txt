CONTAINER MANIFEST

Shipment   HL-2027-014
Date       2027-01-08
Forwarder  Harbour Line Forwarding
Vessel     Northern Tern 052W
From       Singapore
To         Rotterdam
Container  HLFU2000026
Seal       448711

Customer  Outer packages  Pallets  Cartons  Pieces   Net kg  Gross kg  Value USD  Freight USD
--------  --------------  -------  -------  ------  -------  --------  ---------  -----------
alder                 18        0       18     384  158.880   167.220   1,029.60       982.33
birch                  1        1        0      40   96.000   126.000   7,560.00       800.14
--------  --------------  -------  -------  ------  -------  --------  ---------  -----------
Total                 19        1       18     424  254.880   293.220   8,589.60     1,782.47

Outer packages              19
Pallets                      1
Cartons                     18
Inner cartons                0
Pieces                     424
Net weight             254.880  kg
Packaging               38.340  kg
Gross weight           293.220  kg
Goods value           8,589.60  USD
Freight               1,782.47  USD
Goods and freight    10,372.07  USD
Shared pallets               0
Container tare       2,250.000  kg
Cargo and container  2,543.220  kg

CUSTOMER alder

Invoice  AK-5501
Terms    CFR Rotterdam
Mark     Alder Kitchen BV
Seller   Kiln & Loom Pte Ltd
         18 Tuas Loop
         Singapore
Buyer    Alder Kitchen BV
         Kade 4
         Utrecht, Netherlands

Outer package numbers  C46-C55, C56-C63

Order    Part    Pieces   Net kg  Gross kg  Value USD  Freight USD
-------  ------  ------  -------  --------  ---------  -----------
PO-1001  2 of 2     384  158.880   167.220   1,029.60       982.33

Code     Origin  Goods           Pieces   Net kg  Gross kg  Value USD  Freight USD
-------  ------  --------------  ------  -------  --------  ---------  -----------
6912.00  CN      Stoneware mug      384  158.880   167.220   1,029.60       982.33
                 Stoneware bowl
-------  ------  --------------  ------  -------  --------  ---------  -----------
Total                               384  158.880   167.220   1,029.60       982.33

CUSTOMER birch

Invoice  2027/003
Mark     BIRCH GENT
Seller   Straits Cycle Parts
         7 Kaki Bukit Road
         Singapore
Buyer    Birch Cycles NV
         Dok 12
         Gent, Belgium

Outer package numbers  P1

Order  Part    Pieces  Net kg  Gross kg  Value USD  Freight USD
-----  ------  ------  ------  --------  ---------  -----------
B-77   2 of 2      40  96.000   126.000   7,560.00       800.14

Code     Origin  Goods                Pieces  Net kg  Gross kg  Value USD  Freight USD
-------  ------  -------------------  ------  ------  --------  ---------  -----------
8714.91  TW      Steel bicycle frame      40  96.000   126.000   7,560.00       800.14
-------  ------  -------------------  ------  ------  --------  ---------  -----------
Total                                     40  96.000   126.000   7,560.00       800.14
