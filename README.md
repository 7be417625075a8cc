# One Shipment, Matching Papers

`papers` expands one description of a shipment into papers whose counts, weights and values agree.
example/shipment.json is such a description.
