import time

const sample = `{"shipment":"S-1","arrival":"2027-03-02T08:10:00+01:00","pallets":12,"items":[{"sku":"BOLT","quantity":500}],"driver":"Ann"}`

test "a notice is read with its offset from UTC, and may have fields of its own" {
  expect read(sample) is :notice(notice)
    and notice.shipment == "S-1"
    and notice.pallets == 12
    and notice.arrival == time.parse("2027-03-02T07:10:00Z")
}

fn is_refused(right: Str, wrong: Str, field: Str) -> Bool {
  read(sample.replace(right, wrong)) is :invalid(reason) and reason.contains(field)
}

test "a notice that's wrong says where" {
  expect is_refused("S-1", each("", "S-1 "), "shipment")
  expect is_refused("+01:00", "", "arrival")
  expect is_refused(":12", each(":0", ":1001", ":1.5"), "pallets")
  expect is_refused("500", "-1", "quantity")
  expect is_refused("items", "things", "items")
  expect read(each("", "[]", "\{")) is :invalid(_)
}
