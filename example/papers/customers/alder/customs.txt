CUSTOMS LINES

Shipment   HL-2027-014
Date       2027-01-08
Forwarder  Harbour Line Forwarding
Vessel     Northern Tern 052W
From       Singapore
To         Rotterdam

Invoice  AK-5501
Terms    CFR Rotterdam
Mark     Alder Kitchen BV
Seller   Kiln & Loom Pte Ltd
         18 Tuas Loop
         Singapore
Buyer    Alder Kitchen BV
         Kade 4
         Utrecht, Netherlands

Container  HLFU1000013
Container  HLFU2000026

Code     Origin  Goods             Pieces   Net kg  Gross kg  Value USD  Freight USD
-------  ------  ----------------  ------  -------  --------  ---------  -----------
6302.91  VN      Cotton tea towel     100    8.500    12.833     105.00        50.04
6912.00  CN      Stoneware mug      1,344  494.880   565.220   3,333.60     2,534.42
                 Stoneware bowl
6912.00  VN      Stoneware jug         30   27.000    40.761     204.00       158.96
-------  ------  ----------------  ------  -------  --------  ---------  -----------
Total                               1,474  530.380   618.814   3,642.60     2,743.42

Outer packages           25
Pallets                   2
Cartons                  63
Inner cartons             0
Pieces                1,474
Net weight          530.380  kg
Packaging            88.434  kg
Gross weight        618.814  kg
Goods value        3,642.60  USD
Freight            2,743.42  USD
Goods and freight  6,386.02  USD
