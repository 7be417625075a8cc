COMMERCIAL INVOICE

Shipment   HL-2027-014
Date       2027-01-08
Forwarder  Harbour Line Forwarding
Vessel     Northern Tern 052W
From       Singapore
To         Rotterdam

Invoice  AK-5501
Terms    CFR Rotterdam
Mark     Alder Kitchen BV
Seller   Kiln & Loom Pte Ltd
         18 Tuas Loop
         Singapore
Buyer    Alder Kitchen BV
         Kade 4
         Utrecht, Netherlands

Order    SKU    Description       Code     Origin  Pieces  Price  Value USD
-------  -----  ----------------  -------  ------  ------  -----  ---------
PO-1001  MUG    Stoneware mug     6912.00  CN       1,200   2.40   2,880.00
PO-1001  BOWL   Stoneware bowl    6912.00  CN         144   3.15     453.60
PO-1002  JUG    Stoneware jug     6912.00  VN          30   6.80     204.00
PO-1002  TOWEL  Cotton tea towel  6302.91  VN         100   1.05     105.00
-------  -----  ----------------  -------  ------  ------  -----  ---------
Total                                               1,474          3,642.60

Charge         Container    Share USD
-------------  -----------  ---------
Ocean freight  HLFU1000013   1,726.42
Ocean freight  HLFU2000026     969.49
Documentation                   47.51
-------------  -----------  ---------
Total                        2,743.42

Order    Container    Pieces   Net kg  Gross kg  Value USD  Freight USD
-------  -----------  ------  -------  --------  ---------  -----------
PO-1001  HLFU1000013     960  336.000   398.000   2,304.00     1,552.09
PO-1001  HLFU2000026     384  158.880   167.220   1,029.60       982.33
PO-1002  HLFU1000013     130   35.500    53.594     309.00       209.00
-------  -----------  ------  -------  --------  ---------  -----------
Total                  1,474  530.380   618.814   3,642.60     2,743.42

Outer packages           25
Pallets                   2
Cartons                  63
Inner cartons             0
Pieces                1,474
Net weight          530.380  kg
Packaging            88.434  kg
Gross weight        618.814  kg
Goods value        3,642.60  USD
Freight            2,743.42  USD
Goods and freight  6,386.02  USD
