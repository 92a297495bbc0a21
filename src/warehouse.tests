import ./supplier

fn complaint(right: Str, wrong: Str) -> Text {
  _ = json.decode_strict<Warehouse>(supplier.config.replace(right, wrong)) catch e { return "{e}" }
  ""
}

test "a config that can't be right is refused, and says why" {
  expect complaint("ACME", "ACE") == ""
  expect complaint("BOLT", "ACME").contains("same code")
  expect complaint("Van", "Main").contains("same name")
  expect complaint("ANVIL", each("", "AN VIL", "LONGANVIL")).contains("password")
  expect complaint("Berlin", "Atlantis").contains("time_zone")
  expect complaint("09:00", each("09:00:30", "25:00")).contains("to")
}

test "days_ahead is 1 to 366, and 90 unless it's given" {
  expect complaint(": 14", each(": 0", ": 367")).contains("days_ahead")
  expect json.decode<Warehouse>(supplier.config.replace(`"days_ahead": 14,`, "")).days_ahead == 90
}
