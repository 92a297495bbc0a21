// These tests break the rules in `State.rules` on purpose, which the sessions never do.
import json
import ./notice { Cancellation, Notice }
import ./warehouse { sample }

const first_id = FileId { name: "N1", date: 1, time: 1 }
const second_id = FileId { name: "N2", date: 1, time: 1 }

// Returns whether the rules allow this edit, starting from one file, one booking at revision 2, and
// a receipt and a reply that are owed. The reply has been offered twice.
fn is_allowed(make_edit: fn(edit State)) -> Bool {
  var before = State {}
  before.files.insert(("ACME", first_id), StoredFile { digest: "a" })
  before.receipts.insert(("ACME", 0), second_id)
  before.replies.insert(("ACME", 0), ReplyFile { id: second_id, content: "" })
  before.offers.insert(("ACME", 0), Offers { count: 2 })
  now = Clock.now()
  notice = Notice { shipment: "S1", arrival: now, pallets: 1, items: [], given_revision: 2 }
  expect before.bookings.apply_notice(json.decode<Warehouse>(sample), "ACME", notice, now)
    is :booked(_)

  var after = copy before, tx = saved_state.fake_tx("", now)
  make_edit(edit after)
  saved_state.run_rules(before, after, edit tx)
  tx.broken_rule is none
}

test "a stored file can't be replaced or forgotten" {
  expect not is_allowed(state => state.files.put(("ACME", first_id), StoredFile { digest: "b" }))
  expect not is_allowed(state => state.files.remove(("ACME", first_id)))
}

test "a receipt can be owed only to the partner whose file is stored" {
  expect is_allowed(state => state.receipts.put(("ACME", 1), first_id))
  expect not is_allowed(state => state.receipts.put(("BOLT", 1), first_id))
}

test "a booking can't be dropped" {
  expect not is_allowed(state => { state.bookings = Bookings() })
}

// The bookings of a server whose only file was this notice for S1. No dock takes 34 pallets.
fn booked_afresh(revision: Int, pallets: Int) -> Bookings {
  var bookings = Bookings()
  now = Clock.now()
  notice = Notice { shipment: "S1", arrival: now, pallets, items: [], given_revision: revision }
  _ = bookings.apply_notice(json.decode<Warehouse>(sample), "ACME", notice, now)
  bookings
}

test "a revision can't fall, and only a higher one changes a booking" {
  (revision, pallets) = (each(1, 2, 3), each(1, 2, 34))
  expect is_allowed(state => { state.bookings = booked_afresh(revision, pallets) })
    == [(2, 1), (3, 1), (3, 2)].has((revision, pallets))
}

fn canceled_afresh(revision: Int) -> Bookings {
  var bookings = Bookings()
  expect bookings.cancel("ACME", Cancellation { shipment: "S1", revision }) == :canceled
  bookings
}

test "a cancellation can drop a booking only if its revision is higher" {
  revision = each(1, 2, 3)
  expect is_allowed(state => { state.bookings = canceled_afresh(revision) }) == (revision == 3)
}

test "only a higher revision can end a cancellation" {
  revision = each(1, 2, 3)
  before = State { bookings: canceled_afresh(2) }
  after = State { bookings: booked_afresh(revision, 1) }
  var tx = saved_state.fake_tx("", Clock.now())
  saved_state.run_rules(before, after, edit tx)
  expect (tx.broken_rule is none) == (revision == 3)
}

test "a file can't be stored without its own receipt and a reply" {
  receipt_for: FileId? = each(none, some(first_id), some(second_id))
  has_reply = each(false, true)
  is_stored = is_allowed(state => {
    state.files.insert(("ACME", second_id), StoredFile { digest: "b" })
    if receipt_for is some(id) { state.receipts.insert(("ACME", 2), id) }
    if has_reply {
      state.replies.insert(("ACME", 2), ReplyFile { id: second_id, content: "" })
    }
  })

  expect is_stored == (receipt_for == second_id and has_reply)
}

test "a reply can't be written without a new file" {
  (number, reply_file) = (each(1, 2), ReplyFile { id: first_id, content: "" })
  expect not is_allowed(state => state.replies.insert(("ACME", number), reply_file))
}

test "a receipt or a reply can be struck off, but not rewritten" {
  expect is_allowed(state => state.receipts.remove(("ACME", 0)))
  expect is_allowed(state => state.replies.remove(("ACME", 0)))
  expect not is_allowed(state => state.receipts.put(("ACME", 0), first_id))
  expect not is_allowed(state => state.replies.put(("ACME", 0), ReplyFile {
    id: first_id,
    content: "",
  }))
}

test "a count of offers can't fall, be reset, or be begun for a reply that isn't owed" {
  expect is_allowed(state => state.offers.put(("ACME", 0), Offers { count: 3 }))
  expect is_allowed(state => state.strike_off_reply(("ACME", 0)))
  expect not is_allowed(state => state.offers.put(("ACME", 0), Offers { count: 1 }))
  expect not is_allowed(state => state.offers.remove(("ACME", 0)))
  expect not is_allowed(state => state.offers.put(("BOLT", 0), Offers { count: 1 }))
}
