Alder Kitchen BV

To         Rotterdam
Shipment   HL-2027-014
Package    P1 of 2
Container  HLFU1000013
Order      PO-1001
Made in    CN
Net        168.000 kg
Gross      199.000 kg

- - - - - - - - - - - - - - - - - - - -

Alder Kitchen BV

To         Rotterdam
Shipment   HL-2027-014
Package    P2 of 2
Container  HLFU1000013
Order      PO-1001
Made in    CN
Net        168.000 kg
Gross      199.000 kg

- - - - - - - - - - - - - - - - - - - -

Alder Kitchen BV

To         Rotterdam
Shipment   HL-2027-014
Package    C1 of 63
On pallet  P1
Container  HLFU1000013
Order      PO-1001
Made in    CN
Net        8.400 kg
Gross      8.850 kg

- - - - - - - - - - - - - - - - - - - -

Alder Kitchen BV

To         Rotterdam
Shipment   HL-2027-014
Package    C2 of 63
On pallet  P1
Container  HLFU1000013
Order      PO-1001
Made in    CN
Net        8.400 kg
Gross      8.850 kg

- - - - - - - - - - - - - - - - - - - -

Alder Kitchen BV

To         Rotterdam
Shipment   HL-2027-014
Package    C3 of 63
On pallet  P1
Container  HLFU1000013
Order      PO-1001
Made in    CN
Net        8.400 kg
Gross      8.850 kg

- - - - - - - - - - - - - - - - - - - -

Alder Kitchen BV

To         Rotterdam
Shipment   HL-2027-014
Package    C4 of 63
On pallet  P1
Container  HLFU1000013
Order      PO-1001
Made in    CN
Net        8.400 kg
Gross      8.850 kg

- - - - - - - - - - - - - - - - - - - -

Alder Kitchen BV

To         Rotterdam
Shipment   HL-2027-014
Package    C5 of 63
On pallet  P1
Container  HLFU1000013
Order      PO-1001
Made in    CN
Net        8.400 kg
Gross      8.850 kg

- - - - - - - - - - - - - - - - - - - -

Alder Kitchen BV

To         Rotterdam
Shipment   HL-2027-014
Package    C6 of 63
On pallet  P1
Container  HLFU1000013
Order      PO-1001
Made in    CN
Net        8.400 kg
Gross      8.850 kg

- - - - - - - - - - - - - - - - - - - -

Alder Kitchen BV

To         Rotterdam
Shipment   HL-2027-014
Package    C7 of 63
On pallet  P1
Container  HLFU1000013
Order      PO-1001
Made in    CN
Net        8.400 kg
Gross      8.850 kg

- - - - - - - - - - - - - - - - - - - -

Alder Kitchen BV

To         Rotterdam
Shipment   HL-2027-014
Package    C8 of 63
On pallet  P1
Container  HLFU1000013
Order      PO-1001
Made in    CN
Net        8.400 kg
Gross      8.850 kg

- - - - - - - - - - - - - - - - - - - -

Alder Kitchen BV

To         Rotterdam
Shipment   HL-2027-014
Package    C9 of 63
On pallet  P1
Container  HLFU1000013
Order      PO-1001
Made in    CN
Net        8.400 kg
Gross      8.850 kg

- - - - - - - - - - - - - - - - - - - -

Alder Kitchen BV

To         Rotterdam
Shipment   HL-2027-014
Package    C10 of 63
On pallet  P1
Container  HLFU1000013
Order      PO-1001
Made in    CN
Net        8.400 kg
Gross      8.850 kg

- - - - - - - - - - - - - - - - - - - -

Alder Kitchen BV

To         Rotterdam
Shipment   HL-2027-014
Package    C11 of 63
On pallet  P1
Container  HLFU1000013
Order      PO-1001
Made in    CN
Net        8.400 kg
Gross      8.850 kg

- - - - - - - - - - - - - - - - - - - -

Alder Kitchen BV

To         Rotterdam
Shipment   HL-2027-014
Package    C12 of 63
On pallet  P1
Container  HLFU1000013
Order      PO-1001
Made in    CN
Net        8.400 kg
Gross      8.850 kg

- - - - - - - - - - - - - - - - - - - -

Alder Kitchen BV

To         Rotterdam
Shipment   HL-2027-014
Package    C13 of 63
On pallet  P1
Container  HLFU1000013
Order      PO-1001
Made in    CN
Net        8.400 kg
Gross      8.850 kg

- - - - - - - - - - - - - - - - - - - -

Alder Kitchen BV

To         Rotterdam
Shipment   HL-2027-014
Package    C14 of 63
On pallet  P1
Container  HLFU1000013
Order      PO-1001
Made in    CN
Net        8.400 kg
Gross      8.850 kg

- - - - - - - - - - - - - - - - - - - -

Alder Kitchen BV

To         Rotterdam
Shipment   HL-2027-014
Package    C15 of 63
On pallet  P1
Container  HLFU1000013
Order      PO-1001
Made in    CN
Net        8.400 kg
Gross      8.850 kg

- - - - - - - - - - - - - - - - - - - -

Alder Kitchen BV

To         Rotterdam
Shipment   HL-2027-014
Package    C16 of 63
On pallet  P1
Container  HLFU1000013
Order      PO-1001
Made in    CN
Net        8.400 kg
Gross      8.850 kg

- - - - - - - - - - - - - - - - - - - -

Alder Kitchen BV

To         Rotterdam
Shipment   HL-2027-014
Package    C17 of 63
On pallet  P1
Container  HLFU1000013
Order      PO-1001
Made in    CN
Net        8.400 kg
Gross      8.850 kg

- - - - - - - - - - - - - - - - - - - -

Alder Kitchen BV

To         Rotterdam
Shipment   HL-2027-014
Package    C18 of 63
On pallet  P1
Container  HLFU1000013
Order      PO-1001
Made in    CN
Net        8.400 kg
Gross      8.850 kg

- - - - - - - - - - - - - - - - - - - -

Alder Kitchen BV

To         Rotterdam
Shipment   HL-2027-014
Package    C19 of 63
On pallet  P1
Container  HLFU1000013
Order      PO-1001
Made in    CN
Net        8.400 kg
Gross      8.850 kg

- - - - - - - - - - - - - - - - - - - -

Alder Kitchen BV

To         Rotterdam
Shipment   HL-2027-014
Package    C20 of 63
On pallet  P1
Container  HLFU1000013
Order      PO-1001
Made in    CN
Net        8.400 kg
Gross      8.850 kg

- - - - - - - - - - - - - - - - - - - -

Alder Kitchen BV

To         Rotterdam
Shipment   HL-2027-014
Package    C21 of 63
On pallet  P2
Container  HLFU1000013
Order      PO-1001
Made in    CN
Net        8.400 kg
Gross      8.850 kg

- - - - - - - - - - - - - - - - - - - -

Alder Kitchen BV

To         Rotterdam
Shipment   HL-2027-014
Package    C22 of 63
On pallet  P2
Container  HLFU1000013
Order      PO-1001
Made in    CN
Net        8.400 kg
Gross      8.850 kg

- - - - - - - - - - - - - - - - - - - -

Alder Kitchen BV

To         Rotterdam
Shipment   HL-2027-014
Package    C23 of 63
On pallet  P2
Container  HLFU1000013
Order      PO-1001
Made in    CN
Net        8.400 kg
Gross      8.850 kg

- - - - - - - - - - - - - - - - - - - -

Alder Kitchen BV

To         Rotterdam
Shipment   HL-2027-014
Package    C24 of 63
On pallet  P2
Container  HLFU1000013
Order      PO-1001
Made in    CN
Net        8.400 kg
Gross      8.850 kg

- - - - - - - - - - - - - - - - - - - -

Alder Kitchen BV

To         Rotterdam
Shipment   HL-2027-014
Package    C25 of 63
On pallet  P2
Container  HLFU1000013
Order      PO-1001
Made in    CN
Net        8.400 kg
Gross      8.850 kg

- - - - - - - - - - - - - - - - - - - -

Alder Kitchen BV

To         Rotterdam
Shipment   HL-2027-014
Package    C26 of 63
On pallet  P2
Container  HLFU1000013
Order      PO-1001
Made in    CN
Net        8.400 kg
Gross      8.850 kg

- - - - - - - - - - - - - - - - - - - -

Alder Kitchen BV

To         Rotterdam
Shipment   HL-2027-014
Package    C27 of 63
On pallet  P2
Container  HLFU1000013
Order      PO-1001
Made in    CN
Net        8.400 kg
Gross      8.850 kg

- - - - - - - - - - - - - - - - - - - -

Alder Kitchen BV

To         Rotterdam
Shipment   HL-2027-014
Package    C28 of 63
On pallet  P2
Container  HLFU1000013
Order      PO-1001
Made in    CN
Net        8.400 kg
Gross      8.850 kg

- - - - - - - - - - - - - - - - - - - -

Alder Kitchen BV

To         Rotterdam
Shipment   HL-2027-014
Package    C29 of 63
On pallet  P2
Container  HLFU1000013
Order      PO-1001
Made in    CN
Net        8.400 kg
Gross      8.850 kg

- - - - - - - - - - - - - - - - - - - -

Alder Kitchen BV

To         Rotterdam
Shipment   HL-2027-014
Package    C30 of 63
On pallet  P2
Container  HLFU1000013
Order      PO-1001
Made in    CN
Net        8.400 kg
Gross      8.850 kg

- - - - - - - - - - - - - - - - - - - -

Alder Kitchen BV

To         Rotterdam
Shipment   HL-2027-014
Package    C31 of 63
On pallet  P2
Container  HLFU1000013
Order      PO-1001
Made in    CN
Net        8.400 kg
Gross      8.850 kg

- - - - - - - - - - - - - - - - - - - -

Alder Kitchen BV

To         Rotterdam
Shipment   HL-2027-014
Package    C32 of 63
On pallet  P2
Container  HLFU1000013
Order      PO-1001
Made in    CN
Net        8.400 kg
Gross      8.850 kg

- - - - - - - - - - - - - - - - - - - -

Alder Kitchen BV

To         Rotterdam
Shipment   HL-2027-014
Package    C33 of 63
On pallet  P2
Container  HLFU1000013
Order      PO-1001
Made in    CN
Net        8.400 kg
Gross      8.850 kg

- - - - - - - - - - - - - - - - - - - -

Alder Kitchen BV

To         Rotterdam
Shipment   HL-2027-014
Package    C34 of 63
On pallet  P2
Container  HLFU1000013
Order      PO-1001
Made in    CN
Net        8.400 kg
Gross      8.850 kg

- - - - - - - - - - - - - - - - - - - -

Alder Kitchen BV

To         Rotterdam
Shipment   HL-2027-014
Package    C35 of 63
On pallet  P2
Container  HLFU1000013
Order      PO-1001
Made in    CN
Net        8.400 kg
Gross      8.850 kg

- - - - - - - - - - - - - - - - - - - -

Alder Kitchen BV

To         Rotterdam
Shipment   HL-2027-014
Package    C36 of 63
On pallet  P2
Container  HLFU1000013
Order      PO-1001
Made in    CN
Net        8.400 kg
Gross      8.850 kg

- - - - - - - - - - - - - - - - - - - -

Alder Kitchen BV

To         Rotterdam
Shipment   HL-2027-014
Package    C37 of 63
On pallet  P2
Container  HLFU1000013
Order      PO-1001
Made in    CN
Net        8.400 kg
Gross      8.850 kg

- - - - - - - - - - - - - - - - - - - -

Alder Kitchen BV

To         Rotterdam
Shipment   HL-2027-014
Package    C38 of 63
On pallet  P2
Container  HLFU1000013
Order      PO-1001
Made in    CN
Net        8.400 kg
Gross      8.850 kg

- - - - - - - - - - - - - - - - - - - -

Alder Kitchen BV

To         Rotterdam
Shipment   HL-2027-014
Package    C39 of 63
On pallet  P2
Container  HLFU1000013
Order      PO-1001
Made in    CN
Net        8.400 kg
Gross      8.850 kg

- - - - - - - - - - - - - - - - - - - -

Alder Kitchen BV

To         Rotterdam
Shipment   HL-2027-014
Package    C40 of 63
On pallet  P2
Container  HLFU1000013
Order      PO-1001
Made in    CN
Net        8.400 kg
Gross      8.850 kg

- - - - - - - - - - - - - - - - - - - -

Alder Kitchen BV

To         Rotterdam
Shipment   HL-2027-014
Package    C41 of 63
On pallet  S1
Container  HLFU1000013
Order      PO-1002
Made in    VN
Net        7.100 kg
Gross      7.600 kg

- - - - - - - - - - - - - - - - - - - -

Alder Kitchen BV

To         Rotterdam
Shipment   HL-2027-014
Package    C42 of 63
On pallet  S1
Container  HLFU1000013
Order      PO-1002
Made in    VN
Net        7.100 kg
Gross      7.600 kg

- - - - - - - - - - - - - - - - - - - -

Alder Kitchen BV

To         Rotterdam
Shipment   HL-2027-014
Package    C43 of 63
On pallet  S1
Container  HLFU1000013
Order      PO-1002
Made in    VN
Net        7.100 kg
Gross      7.600 kg

- - - - - - - - - - - - - - - - - - - -

Alder Kitchen BV

To         Rotterdam
Shipment   HL-2027-014
Package    C44 of 63
On pallet  S1
Container  HLFU1000013
Order      PO-1002
Made in    VN
Net        7.100 kg
Gross      7.600 kg

- - - - - - - - - - - - - - - - - - - -

Alder Kitchen BV

To         Rotterdam
Shipment   HL-2027-014
Package    C45 of 63
On pallet  S1
Container  HLFU1000013
Order      PO-1002
Made in    VN
Net        7.100 kg
Gross      7.600 kg

- - - - - - - - - - - - - - - - - - - -

Alder Kitchen BV

To         Rotterdam
Shipment   HL-2027-014
Package    C46 of 63
Container  HLFU2000026
Order      PO-1001
Made in    CN
Net        8.400 kg
Gross      8.850 kg

- - - - - - - - - - - - - - - - - - - -

Alder Kitchen BV

To         Rotterdam
Shipment   HL-2027-014
Package    C47 of 63
Container  HLFU2000026
Order      PO-1001
Made in    CN
Net        8.400 kg
Gross      8.850 kg

- - - - - - - - - - - - - - - - - - - -

Alder Kitchen BV

To         Rotterdam
Shipment   HL-2027-014
Package    C48 of 63
Container  HLFU2000026
Order      PO-1001
Made in    CN
Net        8.400 kg
Gross      8.850 kg

- - - - - - - - - - - - - - - - - - - -

Alder Kitchen BV

To         Rotterdam
Shipment   HL-2027-014
Package    C49 of 63
Container  HLFU2000026
Order      PO-1001
Made in    CN
Net        8.400 kg
Gross      8.850 kg

- - - - - - - - - - - - - - - - - - - -

Alder Kitchen BV

To         Rotterdam
Shipment   HL-2027-014
Package    C50 of 63
Container  HLFU2000026
Order      PO-1001
Made in    CN
Net        8.400 kg
Gross      8.850 kg

- - - - - - - - - - - - - - - - - - - -

Alder Kitchen BV

To         Rotterdam
Shipment   HL-2027-014
Package    C51 of 63
Container  HLFU2000026
Order      PO-1001
Made in    CN
Net        8.400 kg
Gross      8.850 kg

- - - - - - - - - - - - - - - - - - - -

Alder Kitchen BV

To         Rotterdam
Shipment   HL-2027-014
Package    C52 of 63
Container  HLFU2000026
Order      PO-1001
Made in    CN
Net        8.400 kg
Gross      8.850 kg

- - - - - - - - - - - - - - - - - - - -

Alder Kitchen BV

To         Rotterdam
Shipment   HL-2027-014
Package    C53 of 63
Container  HLFU2000026
Order      PO-1001
Made in    CN
Net        8.400 kg
Gross      8.850 kg

- - - - - - - - - - - - - - - - - - - -

Alder Kitchen BV

To         Rotterdam
Shipment   HL-2027-014
Package    C54 of 63
Container  HLFU2000026
Order      PO-1001
Made in    CN
Net        8.400 kg
Gross      8.850 kg

- - - - - - - - - - - - - - - - - - - -

Alder Kitchen BV

To         Rotterdam
Shipment   HL-2027-014
Package    C55 of 63
Container  HLFU2000026
Order      PO-1001
Made in    CN
Net        8.400 kg
Gross      8.850 kg

- - - - - - - - - - - - - - - - - - - -

Alder Kitchen BV

To         Rotterdam
Shipment   HL-2027-014
Package    C56 of 63
Container  HLFU2000026
Order      PO-1001
Made in    CN
Net        9.360 kg
Gross      9.840 kg

- - - - - - - - - - - - - - - - - - - -

Alder Kitchen BV

To         Rotterdam
Shipment   HL-2027-014
Package    C57 of 63
Container  HLFU2000026
Order      PO-1001
Made in    CN
Net        9.360 kg
Gross      9.840 kg

- - - - - - - - - - - - - - - - - - - -

Alder Kitchen BV

To         Rotterdam
Shipment   HL-2027-014
Package    C58 of 63
Container  HLFU2000026
Order      PO-1001
Made in    CN
Net        9.360 kg
Gross      9.840 kg

- - - - - - - - - - - - - - - - - - - -

Alder Kitchen BV

To         Rotterdam
Shipment   HL-2027-014
Package    C59 of 63
Container  HLFU2000026
Order      PO-1001
Made in    CN
Net        9.360 kg
Gross      9.840 kg

- - - - - - - - - - - - - - - - - - - -

Alder Kitchen BV

To         Rotterdam
Shipment   HL-2027-014
Package    C60 of 63
Container  HLFU2000026
Order      PO-1001
Made in    CN
Net        9.360 kg
Gross      9.840 kg

- - - - - - - - - - - - - - - - - - - -

Alder Kitchen BV

To         Rotterdam
Shipment   HL-2027-014
Package    C61 of 63
Container  HLFU2000026
Order      PO-1001
Made in    CN
Net        9.360 kg
Gross      9.840 kg

- - - - - - - - - - - - - - - - - - - -

Alder Kitchen BV

To         Rotterdam
Shipment   HL-2027-014
Package    C62 of 63
Container  HLFU2000026
Order      PO-1001
Made in    CN
Net        9.360 kg
Gross      9.840 kg

- - - - - - - - - - - - - - - - - - - -

Alder Kitchen BV

To         Rotterdam
Shipment   HL-2027-014
Package    C63 of 63
Container  HLFU2000026
Order      PO-1001
Made in    CN
Net        9.360 kg
Gross      9.840 kg

- - - - - - - - - - - - - - - - - - - -

