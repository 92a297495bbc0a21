import ./supplier

fn complaint(right: Str, wrong: Str) -> Text {
  _ = json.decode_strict<Warehouse>(supplier.config.replace(right, wrong)) catch e { return "{e}" }
  ""
}

test "a config that can't be right is refused, and says why" {
  expect complaint("ACME", "ACE") == ""
  expect complaint("BOLT", "ACME").contains("same code")
  expect complaint("Van", "Main").contains("same name")
  expect complaint("ANVIL", each("", "AN VIL", "LONGANVIL")).contains("password")
  expect complaint("Berlin", "Atlantis").contains("time_zone")
  expect complaint("09:00", each("09:00:30", "25:00")).contains("to")
}
