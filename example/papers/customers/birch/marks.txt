BIRCH GENT

To         Rotterdam
Shipment   HL-2027-014
Package    C1 of 3
On pallet  S1
Container  HLFU1000013
Order      B-77
Made in    TW
Net        7.000 kg
Gross      7.640 kg

- - - - - - - - - - - - - - - - - - - -

BIRCH GENT

To         Rotterdam
Shipment   HL-2027-014
Package    C2 of 3
On pallet  S1
Container  HLFU1000013
Order      B-77
Made in    TW
Net        7.000 kg
Gross      7.640 kg

- - - - - - - - - - - - - - - - - - - -

BIRCH GENT

To         Rotterdam
Shipment   HL-2027-014
Package    C3 of 3
On pallet  S1
Container  HLFU1000013
Order      B-77
Made in    TW
Net        7.000 kg
Gross      7.640 kg

- - - - - - - - - - - - - - - - - - - -

BIRCH GENT

To         Rotterdam
Shipment   HL-2027-014
Package    P1 of 1
Container  HLFU2000026
Order      B-77
Made in    TW
Net        96.000 kg
Gross      126.000 kg

- - - - - - - - - - - - - - - - - - - -

