import time

const sample = `{"shipment":"S-1","arrival":"2027-03-02T08:10:00+01:00","pallets":12,"items":[{"sku":"BOLT","quantity":500}],"driver":"Ann"}`

test "a notice is read with its offset from UTC, and may have fields of its own" {
  expect read(sample) is :notice(notice)
    and notice.shipment == "S-1"
    and notice.pallets == 12
    and notice.arrival == time.parse("2027-03-02T07:10:00Z")
}

fn is_refused(right: Str, wrong: Str, field: Str) -> Bool {
  read(sample.replace(right, wrong)) is :invalid(reason) and reason.contains(field)
}

test "a notice that's wrong says where" {
  expect is_refused("S-1", each("", "S-1 "), "shipment")
  expect is_refused("+01:00", "", "arrival")
  expect is_refused(":12", each(":0", ":1001", ":1.5"), "pallets")
  expect is_refused("500", "-1", "quantity")
  expect is_refused("items", "things", "items")
  expect read(each("", "[]", "\{")) is :invalid(_)
}

test "each of a notice's four fields is needed, and so are an item's two" {
  field = each("shipment", "arrival", "pallets", "items", "sku", "quantity")
  expect is_refused(field, "other", field)
}

test "an item needs a sku that isn't blank, and a whole quantity of at least 1" {
  expect is_refused("BOLT", each("", " "), "sku")
  expect is_refused("500", each("0", "2.5", "1e2", `"5"`), "quantity")
}

test "a shipment is short and plain, an arrival is a whole timestamp, and neither comes twice" {
  expect is_refused("S-1", each("S".repeat(65), "Ş-1"), "shipment")
  expect is_refused(each("T08:10:00+01:00", ":00+01:00"), "", "arrival")
  expect is_refused(`"driver":"Ann"`, `"shipment":"S-2"`, "shipment")
}

test "a notice is accepted at the limit of each rule" {
  (usual, other): (Text, Text) = each(
    ("S-1", "S".repeat(64)),
    (":12", ":1"),
    (":12", ":1000"),
    ("+01:00", ".5Z"),
    ("500", "1"),
    ("500", `500,"unit":"kg"`),
    (`{"sku":"BOLT","quantity":500}`, ""),
  )
  expect read(sample.replace(usual, other)) is :notice(_)
}

fn with_field(name: Str, value: Str) -> Text {
  sample.replace(`"driver":"Ann"`, "\"{name}\":{value}")
}

test "a revision is a whole number from 1 to 1,000,000, and is 1 if it's left out or null" {
  expect read(sample) is :notice(notice) and notice.revision() == 1
  for (value, revision) in [("null", 1), ("1", 1), ("1000000", 1_000_000)] {
    expect read(with_field("revision", value)) is :notice(notice) and notice.revision() == revision
  }

  for value in ["0", "-1", "1000001", "1.5", `"2"`, "true", "[]", `2,"revision":2`] {
    expect read(with_field("revision", value)) is :invalid(reason) and reason.contains("revision")
  }
}

test "cancel is true or false, and is false if it's left out or null" {
  for value in ["false", "null"] { expect read(with_field("cancel", value)) is :notice(_) }
  for value in [`"yes"`, `"true"`, "0", "1", "[]", `true,"cancel":true`, `false,"cancel":true`] {
    expect read(with_field("cancel", value + `,"revision":2`)) is :invalid(reason)
      and reason.contains("cancel")
  }
}

test "a cancellation's other fields are ignored, whether or not they make a notice" {
  content: Text = each(
    `{"shipment":"S-1","revision":2,"cancel":true}`,
    `{"pallets":0,"pallets":"x","items":null,"shipment":"S-1","revision":2,"cancel":true}`,
    with_field("cancel", `true,"revision":2`),
  )
  expect read(content) == :cancellation(Cancellation { shipment: "S-1", revision: 2 })
}

test "a cancellation needs its shipment and its revision" {
  expect read(with_field("cancel", "true")) == :invalid(`"revision": is needed`)
  expect read(`{"shipment":"S","revision":null,"cancel":true}`) == :invalid(`"revision": is null`)
  expect read(`{"revision":2,"cancel":true}`) == :invalid(`"shipment": is needed`)
  expect read(`{"pallets":0,"shipment":"S","revision":0,"cancel":true}`)
    == :invalid(`"revision": must be 1 to 1000000`)
  expect read(`{"shipment":"S","revision":2,"cancel":true`) is :invalid(_)
}

test "a reason is for the supplier, and has no advice for the server's programmer" {
  expect read(sample.replace(`[{"sku":"BOLT","quantity":500}]`, "null"))
    == :invalid(`"items": is null`)
  expect read(sample.replace(`"2027-03-02T08:10:00+01:00"`, "1804057800"))
    == :invalid(`"arrival": must be a date and time`)
}

// Each of these has been read as a supplier would read it.
const plain_reasons = [
  "can't be blank",
  "can't have an exponent",
  "is needed",
  "is null",
  "is out of range",
  "must be 1 to 1000",
  "must be 1 to 64 ASCII characters, with no spaces",
  "must be a date and time",
  "must be a date and time, such as 2026-01-02T03:04:05Z",
  "must be a list",
  "must be a string",
  "must be a whole number",
  "must be an object",
  "must be at least 1",
]

test "any kind of value in any place is accepted, or is given a plain reason" {
  item = `{"sku":"BOLT","quantity":500}`
  usual: Text =
    each(`"S-1"`, `"2027-03-02T08:10:00+01:00"`, "12", "[{item}]", item, `"BOLT"`, "500", sample)
  other = each("null", "true", "0", "1.5", "1e2", "99999999999999999999", `""`, `"x"`, "[1]", `{}`)
  if read(sample.replace(usual, other)) is :invalid(reason) {
    expect plain_reasons.any(plain => reason == plain or reason.ends_with("\": {plain}"))
  }
}
