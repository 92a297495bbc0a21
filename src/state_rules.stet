// The rules that every change to the stored data has to follow.
part of state

pub State is saved_state.Stored {
  // This runs after every change, and nothing is saved if a rule is broken. Each `proved require`
  // shows that no change in this program breaks its rule, and only does so from this function.
  fn rules(before: State, after: State, edit tx: saved_state.Tx) {
    var holds =
      tx.keeps_rule("a stored file is never replaced or forgotten", files_are_fixed(before, after))
    proved require holds

    holds =
      tx.keeps_rule("a receipt is owed only for a stored file", receipts_are_true(before, after))
    proved require holds

    holds = tx.keeps_rule(
      "a file is stored with its receipt and its reply",
      new_files_are_answered(before, after),
    )
    proved require holds

    holds = tx.keeps_rule(
      "a reply is only written as its file is stored",
      new_replies_are_for_new_files(before, after),
    )
    proved require holds

    holds = tx.keeps_rule("what's owed is never rewritten", debts_are_fixed(before, after))
    proved require holds

    holds = tx.keeps_rule(
      "a count of offers only rises, until it goes with its reply",
      counts_only_rise(before, after),
    )
    proved require holds

    (earlier, later) = (before.bookings, after.bookings)
    holds = tx.keeps_rule("a revision is never undone", revisions_stand(earlier, later))
    proved require holds

    holds =
      tx.keeps_rule("only a higher revision changes a booking", moves_are_revisions(earlier, later))
    proved require holds

    holds =
      tx.keeps_rule("only a cancellation drops a slot", drops_are_cancellations(earlier, later))
    proved require holds

    // The check only looks at new slots, and the proof is about all of them.
    tx.guard_rule("no two trucks are at one dock at once", new_slots_are_alone(earlier, later))
    if not tx.skips_proof {
      proved require if earlier.are_apart() { later.are_apart() }
    }
  }
}

// A new store starts with its trucks apart, which is what the last of those rules builds on.
pub proof fn new_bookings_are_apart() { claim State {}.bookings.are_apart() }

// ## Files, and what's owed for them

// No file's record is edited or removed.
fn files_are_fixed(before: State, after: State) -> Bool {
  after.files.all_old_rows(before.files, _ => false)
}

// A receipt that's written names one of its own partner's stored files.
fn receipts_are_true(before: State, after: State) -> Bool {
  after.receipts.all_changes(before.receipts, ((partner, _), _, receipt) => {
    if receipt is some(id) { after.files.has((partner, id)) } else { true }
  })
}

// A new file has its own receipt and a reply, under its partner's latest number.
fn new_files_are_answered(before: State, after: State) -> Bool {
  after.files.all_changes(before.files, ((partner, id), _, _) => {
    key = (partner, after.files.count_under(partner))
    after.receipts.get(key) == id and after.replies.has(key)
  })
}

// A new reply has the number of a file that this change stored. So one that has ended is never owed
// again, and its number is never reused.
fn new_replies_are_for_new_files(before: State, after: State) -> Bool {
  after.replies.all_changes(before.replies, ((partner, number), was, _) => {
    was is not none
      or before.files.count_under(partner) < number <= after.files.count_under(partner)
  })
}

// A receipt or a reply is only added or struck off.
fn debts_are_fixed(before: State, after: State) -> Bool {
  after.receipts.all_changes(before.receipts, (_, was, now) => was is none or now is none)
    and after.replies.all_changes(before.replies, (_, was, now) => was is none or now is none)
}

// A count that changes goes with its reply, starts at 0 with a new one, or else rises.
fn counts_only_rise(before: State, after: State) -> Bool {
  after.offers.all_changes(before.offers, (key, was, now) => {
    if not after.replies.has(key) {
      now is none
    } else if not before.replies.has(key) {
      now?.count == 0
    } else {
      now is some(next) and next.count > (was?.count else 0)
    }
  })
}

// ## Bookings

// A shipment whose standing changes has a higher revision, or is canceled at the same one.
fn revisions_stand(before: Bookings, after: Bookings) -> Bool {
  after.standings.all_changes(before.standings, (key, _, _) => {
    (was, now) = (before.standing(key), after.standing(key))
    now.revision > was.revision or (now.revision == was.revision and now.is_canceled)
  })
}

// A shipment whose booking is edited or removed has a higher revision.
fn moves_are_revisions(before: Bookings, after: Bookings) -> Bool {
  after.shipments.all_changes(before.shipments, (key, was, _) => {
    was is none or after.standing(key).revision > before.standing(key).revision
  })
}

// A shipment whose booking is removed is canceled.
fn drops_are_cancellations(before: Bookings, after: Bookings) -> Bool {
  after.shipments.all_changes(before.shipments, (key, _, booking) => {
    booking is not none or after.standing(key).is_canceled
  })
}

// A slot that was just given overlaps no other at its dock.
fn new_slots_are_alone(before: Bookings, after: Bookings) -> Bool {
  after.shipments.all_new_values(
    before.shipments,
    booking => booking.slot,
    slot => after.is_alone(slot),
  )
}
