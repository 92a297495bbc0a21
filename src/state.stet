// The stored data, and the rules that every change to it has to follow.
import server/saved_state
import server/store
import ./archive { Saved }
import ./bookings { Bookings }
import ./commands { Code, FileId }
import ./incoming { Refusal }
import ./notice { Reading }
import ./reply { Reply, ReplyFile }
import ./uploads { Uploads }
import ./warehouse { Warehouse }

// A file that's whole, and is in the archive under this digest.
pub data StoredFile { digest: Text }

// Each partner's files are numbered from 1, in the order that they were stored.
pub type FileNumber = Int

pub type State {
  pub readonly files: store.Table<(Code, FileId), StoredFile> = store.Table(),
  pub uploads: Uploads = Uploads(),
  bookings: Bookings = Bookings(),

  // These two hold what's still owed for each file.
  receipts: store.Table<(Code, FileNumber), FileId> = store.Table(),
  replies: store.Table<(Code, FileNumber), ReplyFile> = store.Table(),
}

pub State is store.Tables

pub const database = saved_state.Database<State>.new()

pub State is saved_state.Stored {
  // This runs after every change, and nothing is saved if a rule is broken.
  fn rules(before: State, after: State, edit tx: saved_state.Tx) {
    files_are_fixed = after.files.all_old_rows(before.files, _ => false)
    kept_files_are_fixed =
      tx.keeps_rule("a stored file is never replaced or forgotten", files_are_fixed)
    proved require kept_files_are_fixed

    receipts_are_true = after.receipts.all_changes(before.receipts, (key, _, receipt) => {
      if receipt is some(id) { after.files.has((key.0, id)) } else { true }
    })

    kept_receipts_are_true =
      tx.keeps_rule("a receipt is owed only for a stored file", receipts_are_true)
    proved require kept_receipts_are_true

    (earlier, later) = (before.bookings.shipments, after.bookings.shipments)
    bookings_are_fixed = later.all_old_rows(earlier, _ => false)
    kept_bookings_are_fixed =
      tx.keeps_rule("a shipment's slot is never moved or dropped", bookings_are_fixed)
    proved require kept_bookings_are_fixed

    slots_are_apart =
      later.all_new_values(earlier, booking => booking.slot, slot => after.bookings.is_alone(slot))
    tx.guard_rule("no two trucks are at one dock at once", slots_are_apart)
    if not tx.skips_proof {
      proved require if before.bookings.are_apart() { after.bookings.are_apart() }
    }
  }
}

pub proof fn new_bookings_are_apart() { claim State {}.bookings.are_apart() }

// A file that has arrived whole.
pub data Delivery { partner: Code, id: FileId, saved: Saved, reading: Reading }

// Records a file along with its slot, its receipt and its reply, so that a crash keeps all of them
// or none. It fails if another session finished the same file first.
pub fn State.accept(edit self, warehouse: Warehouse, delivery: Delivery, now: Moment) -> Reply
    fails Refusal {
  claim fails == ((old @files).row((delivery.partner, delivery.id)) is not none)

  Delivery { partner, id, saved, reading } = delivery
  if @files.has((partner, id)) { fail Refusal.duplicate }
  @files.insert((partner, id), StoredFile { digest: saved.digest })
  @uploads.forget(partner, id)

  answer = match reading {
    :invalid(reason) => reply.to_invalid_file(id.name, saved.digest, reason)
    :notice(notice) => {
      outcome = @bookings.book(warehouse, partner, notice, now)
      reply.to_notice(id.name, saved.digest, notice.shipment, outcome)
    }
  }

  number = @files.count_under(partner)
  @receipts.insert((partner, number), id)
  @replies.insert((partner, number), answer.to_file(number, now))
  answer
}

// ## What's owed

pub fn State.next_receipt(self, partner: Code) -> (FileNumber, FileId)? {
  var owed = @receipts.all().under(partner)
  row = try owed.next()
  (row.key().1, row.value())
}

pub fn State.settle_receipt(edit self, partner: Code, number: FileNumber) {
  @receipts.remove((partner, number))
}

pub fn State.next_reply(self, partner: Code, after: FileNumber) -> (FileNumber, ReplyFile)? {
  var owed = @replies.all().under(partner).after((partner, after))
  row = try owed.next()
  (row.key().1, row.value())
}

pub fn State.settle_reply(edit self, partner: Code, id: FileId) {
  number = reply.number_of(id) else return
  if @replies.get((partner, number))?.id == id { @replies.remove((partner, number)) }
}
