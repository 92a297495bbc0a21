{"shipment": "ASN-1001", "revision": 3, "cancel": true}
