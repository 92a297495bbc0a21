{
  "code": "O0013DEPOT",
  "partners": [
    {"code": "O0013ACME", "password": "ANVIL", "our_password": "HELLO", "max_bookings": 200, "max_offers": null}
  ],
  "time_zone": "Europe/Berlin",
  "minutes_per_truck": 10,
  "minutes_per_pallet": 2,
  "days_ahead": 90,
  "docks": [
    {
      "name": "Van bay",
      "max_pallets": 6,
      "hours": [{"days": ["mon", "tue", "wed", "thu", "fri"], "from": "08:00", "to": "16:00"}]
    },
    {
      "name": "Dock 1",
      "max_pallets": 33,
      "hours": [
        {"days": ["mon", "tue", "wed", "thu", "fri"], "from": "06:00", "to": "18:00"},
        {"days": ["sun"], "from": "22:00", "to": "06:00"}
      ]
    }
  ]
}
