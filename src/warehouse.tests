// A small warehouse, which the tests of other modules use too.
pub const sample = `
  {
    "code": "DEPOT",
    "partners": [
      {"code": "ACME", "password": "ANVIL", "our_password": "HELLO"},
      {"code": "BOLT", "password": "NUT", "our_password": "HOWDY"}
    ],
    "time_zone": "Europe/Berlin",
    "minutes_per_truck": 10,
    "minutes_per_pallet": 2,
    "days_ahead": 14,
    "docks": [
      {"name": "Van", "max_pallets": 5, "hours": [{"days": ["tue"], "from": "08:00", "to": "09:00"}]},
      {"name": "Main", "max_pallets": 33, "hours": [{"days": ["tue", "thu"], "from": "08:00", "to": "12:00"}]}
    ]
  }
  `

// The same, with this limit for ACME.
pub fn sample_with(field: Str, limit: Str) -> Text {
  sample.replace(`"HELLO"`, "\"HELLO\", \"{field}\": {limit}")
}

fn complaint(right: Str, wrong: Str) -> Text {
  _ = json.decode_strict<Warehouse>(sample.replace(right, wrong)) catch e { return "{e}" }
  ""
}

test "a config that can't be right is refused, and says why" {
  expect complaint("ACME", "ACE") == ""
  expect complaint("BOLT", "ACME").contains("same code")
  expect complaint("Van", "Main").contains("same name")
  expect complaint("ANVIL", each("", "AN VIL", "LONGANVIL")).contains("password")
  expect complaint("Berlin", "Atlantis").contains("time_zone")
  expect complaint("09:00", each("09:00:30", "25:00")).contains("to")
}

test "days_ahead is 1 to 366, and 90 unless it's given" {
  expect complaint(": 14", each(": 0", ": 367")).contains("days_ahead")
  expect json.decode<Warehouse>(sample.replace(`"days_ahead": 14,`, "")).days_ahead == 90
}

test "max_bookings is a whole number from 1 to 100,000, and there's none unless it's given" {
  for limit in ["0", "-1", "100001", "1.5", "99999999999999999999", `"2"`] {
    expect complaint(sample, sample_with("max_bookings", limit)).contains("max_bookings")
  }

  for limit in [1, 100_000] {
    partners = json.decode<Warehouse>(sample_with("max_bookings", "{limit}")).partners
    expect partners[0].max_bookings == limit and partners[1].max_bookings is none
  }
}

test "max_offers is a whole number from 1 to 100, and there's none if it's null or left out" {
  for limit in ["0", "-1", "101", "1.5", "99999999999999999999", `"2"`, "true", "[2]"] {
    expect complaint(sample, sample_with("max_offers", limit)).contains("max_offers")
  }

  for limit in ["1", "100", "null"] {
    partners = json.decode<Warehouse>(sample_with("max_offers", limit)).partners
    expect partners[0].max_offers == limit.to_int() and partners[1].max_offers is none
  }
}
