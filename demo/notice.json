{
  "shipment": "ASN-1001",
  "arrival": "2027-01-12T08:10:00+01:00",
  "pallets": 12,
  "items": [{"sku": "ANVIL-50KG", "quantity": 96}]
}
