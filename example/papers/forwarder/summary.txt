SHIPMENT SUMMARY

Shipment   HL-2027-014
Date       2027-01-08
Forwarder  Harbour Line Forwarding
Vessel     Northern Tern 052W
From       Singapore
To         Rotterdam

Customer  Outer packages  Pallets  Cartons  Pieces   Net kg  Gross kg  Value USD  Freight USD
--------  --------------  -------  -------  ------  -------  --------  ---------  -----------
alder                 25        2       63   1,474  530.380   618.814   3,642.60     2,743.42
birch                  4        1        3     340  117.000   158.326   9,057.00       941.59
--------  --------------  -------  -------  ------  -------  --------  ---------  -----------
Total                 29        3       66   1,814  647.380   777.140  12,699.60     3,685.01

Container    Outer packages  Pallets  Cartons  Pieces   Net kg  Gross kg  Value USD  Freight USD
-----------  --------------  -------  -------  ------  -------  --------  ---------  -----------
HLFU1000013              10        2       48   1,390  392.500   483.920   4,110.00     1,902.54
HLFU2000026              19        1       18     424  254.880   293.220   8,589.60     1,782.47
-----------  --------------  -------  -------  ------  -------  --------  ---------  -----------
Total                    29        3       66   1,814  647.380   777.140  12,699.60     3,685.01

Outer packages              29
Pallets                      3
Cartons                     66
Inner cartons               12
Pieces                   1,814
Net weight             647.380  kg
Packaging              129.760  kg
Gross weight           777.140  kg
Goods value          12,699.60  USD
Freight               3,685.01  USD
Goods and freight    16,384.61  USD
Shared pallets               1
Container tare       4,450.000  kg
Cargo and container  5,227.140  kg
