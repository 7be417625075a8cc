Harbour Line Forwarding

To             Rotterdam
Shipment       HL-2027-014
Shared pallet  S1 of 1
Container      HLFU1000013
Cartons        8
Gross          85.920 kg

- - - - - - - - - - - - - - - - - - - -

