{
  "reference": "HL-2027-014",
  "date": "2027-01-08",
  "forwarder": "Harbour Line Forwarding",
  "vessel": "Northern Tern 052W",
  "from": "Singapore",
  "to": "Rotterdam",
  "currency": "USD",
  "customers": [
    {
      "id": "alder",
      "invoice": "AK-5501",
      "terms": "CFR Rotterdam",
      "seller": { "name": "Kiln & Loom Pte Ltd", "address": ["18 Tuas Loop", "Singapore"] },
      "buyer": { "name": "Alder Kitchen BV", "address": ["Kade 4", "Utrecht, Netherlands"] },
      "orders": [
        {
          "number": "PO-1001",
          "items": [
            { "sku": "MUG", "description": "Stoneware mug", "code": "6912.00", "origin": "CN", "price": 2.40, "net_grams": 350 },
            { "sku": "BOWL", "description": "Stoneware bowl", "code": "6912.00", "origin": "CN", "price": 3.15, "net_grams": 520 }
          ]
        },
        {
          "number": "PO-1002",
          "items": [
            { "sku": "JUG", "description": "Stoneware jug", "code": "6912.00", "origin": "VN", "price": 6.80, "net_grams": 900 },
            { "sku": "TOWEL", "description": "Cotton tea towel", "code": "6302.91", "origin": "VN", "price": 1.05, "net_grams": 85 }
          ]
        }
      ]
    },
    {
      "id": "birch",
      "invoice": "2027/003",
      "mark": "BIRCH GENT",
      "seller": { "name": "Straits Cycle Parts", "address": ["7 Kaki Bukit Road", "Singapore"] },
      "buyer": { "name": "Birch Cycles NV", "address": ["Dok 12", "Gent, Belgium"] },
      "orders": [
        {
          "number": "B-77",
          "items": [
            { "sku": "BELL", "description": "Brass bicycle bell", "code": "8306.10", "origin": "TW", "price": 4.99, "net_grams": 70 },
            { "sku": "FRAME", "description": "Steel bicycle frame", "code": "8714.91", "origin": "TW", "price": 189.00, "net_grams": 2400 }
          ]
        }
      ]
    }
  ],
  "containers": [
    {
      "number": "HLFU1000013",
      "seal": "448710",
      "tare_grams": 2200000,
      "packages": [
        {
          "kind": "pallet", "count": 2, "tare_grams": 22000,
          "packages": [
            { "kind": "carton", "count": 20, "tare_grams": 450, "goods": [{ "customer": "alder", "sku": "MUG", "quantity": 24 }] }
          ]
        },
        {
          "kind": "pallet", "tare_grams": 25000,
          "packages": [
            {
              "kind": "carton", "count": 5, "tare_grams": 500,
              "goods": [
                { "customer": "alder", "sku": "JUG", "quantity": 6 },
                { "customer": "alder", "sku": "TOWEL", "quantity": 20 }
              ]
            },
            {
              "kind": "carton", "count": 3, "tare_grams": 400,
              "packages": [
                { "kind": "carton", "count": 4, "tare_grams": 60, "goods": [{ "customer": "birch", "sku": "BELL", "quantity": 25 }] }
              ]
            }
          ]
        }
      ]
    },
    {
      "number": "HLFU2000026",
      "seal": "448711",
      "tare_grams": 2250000,
      "packages": [
        { "kind": "carton", "count": 10, "tare_grams": 450, "goods": [{ "customer": "alder", "sku": "MUG", "quantity": 24 }] },
        { "kind": "carton", "count": 8, "tare_grams": 480, "goods": [{ "customer": "alder", "sku": "BOWL", "quantity": 18 }] },
        { "kind": "pallet", "tare_grams": 30000, "goods": [{ "customer": "birch", "sku": "FRAME", "quantity": 40 }] }
      ]
    }
  ],
  "charges": [
    { "name": "Ocean freight", "amount": 1850.00, "container": "HLFU1000013" },
    { "name": "Ocean freight", "amount": 1700.00, "container": "HLFU2000026" },
    { "name": "Documentation", "amount": 95.01, "split": "equal" },
    { "name": "Pallet fumigation", "amount": 40.00, "customer": "birch" }
  ]
}
