{
  "shipment": "ASN-1001",
  "revision": 2,
  "arrival": "2027-01-12T10:00:00+01:00",
  "pallets": 10,
  "items": [{"sku": "ANVIL-50KG", "quantity": 80}]
}
