// These tests break the rules in `State.rules` on purpose, which the sessions never do.
import json
import ./notice { Notice }
import ./supplier

const first_id = FileId { name: "N1", date: 1, time: 1 }

// Returns whether the rules allow this edit, starting from one file and one booking.
fn is_allowed(make_edit: fn(edit State)) -> Bool {
  var before = State {}
  before.files.insert(("ACME", first_id), StoredFile { digest: "a" })
  now = Clock.now()
  notice = Notice { shipment: "S1", arrival: now, pallets: 1, items: [] }
  expect before.bookings.book(json.decode<Warehouse>(supplier.config), "ACME", notice, now)
    is :booked(_)

  var after = copy before, tx = saved_state.fake_tx("", now)
  make_edit(edit after)
  saved_state.run_rules(before, after, edit tx)
  tx.broken_rule is none
}

test "a stored file can't be replaced or forgotten" {
  expect not is_allowed(state => state.files.put(("ACME", first_id), StoredFile { digest: "b" }))
  expect not is_allowed(state => state.files.remove(("ACME", first_id)))
}

test "a receipt can be owed only to the partner whose file is stored" {
  expect is_allowed(state => state.receipts.put(("ACME", 1), first_id))
  expect not is_allowed(state => state.receipts.put(("BOLT", 1), first_id))
}

test "a booking can't be dropped" {
  expect not is_allowed(state => { state.bookings = Bookings() })
}
