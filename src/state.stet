// The stored data, and the changes that sessions make to it.
part state_rules

import json
import server/saved_state
import server/store
import ./archive { Saved }
import ./bookings { Bookings, Outcome }
import ./commands { Code, FileId, FileStart, Position }
import ./filing { Filing }
import ./incoming { Refusal }
import ./notice { Reading, Shipment }
import ./reply { ReplyFile, Report }
import ./slots { Slot }
import ./uploads { Attempt, Uploads }
import ./warehouse { Warehouse }

// A file that's whole, and is in the archive under this digest.
pub data StoredFile { digest: Text }

// Each partner's files are numbered from 1, in the order that they were stored.
pub type FileNumber = Int

// How many times a reply has been offered while its partner had `max_offers`.
data Offers { count: Int }

pub type State {
  pub readonly files: store.Table<(Code, FileId), StoredFile> = store.Table(),
  pub uploads: Uploads = Uploads(),
  pub readonly bookings: Bookings = Bookings(),

  // These two hold what's still owed for each file.
  receipts: store.Table<(Code, FileNumber), FileId> = store.Table(),
  replies: store.Table<(Code, FileNumber), ReplyFile> = store.Table(),

  // A reply has a row for as long as it's owed, so that counting an offer needs no more memory. One
  // that an older build stored has none until its first offer that counts.
  offers: store.Table<(Code, FileNumber), Offers> = store.Table(),
}

pub State is store.Tables

pub const database = saved_state.Database<State>.new()

// ## Receiving files

// Begins a try at a file, unless one with its name and stamp is stored.
pub fn State.begin_upload(
  edit self,
  partner: Code,
  start: FileStart,
  limit: Position,
) -> (Attempt, List<u8>) fails Refusal {
  claim fails == ((old @files).row((partner, start.id)) is not none)
  claim identical(@offers, old @offers)

  // If the partner gave a digest, it only hears that its file is stored if those bytes are.
  claim if fails :duplicate and incoming.given_digest(start.description) is some(given) {
    @files.row((partner, start.id)) is some(stored) and given.equals_no_case_ascii(stored.digest)
  }

  if @files.get((partner, start.id)) is some(stored) {
    is_other = incoming.digest_in(start.description) is some(given)
      and not given.equals_no_case_ascii(stored.digest)
    fail if is_other { Refusal.reused_id } else { Refusal.duplicate }
  }

  @uploads.begin(partner, start, limit)
}

// A file that has arrived whole.
pub data Delivery { partner: Code, id: FileId, saved: Saved, reading: Reading }

// Records a file along with its slot, its receipt and its reply, so that a crash keeps all of them
// or none. It fails if another session finished a file with that name and stamp first.
pub fn State.accept(edit self, warehouse: Warehouse, delivery: Delivery, now: Moment) -> Report
    fails Refusal {
  spec file = (delivery.partner, delivery.id)
  spec debt = (delivery.partner, (old @files).count_in(:under(delivery.partner)) + 1)
  spec filing = Filing {
    partner: delivery.partner,
    reading: delivery.reading,
    before: old @bookings,
    warehouse,
    now,
  }

  // A file is refused just if its name and stamp are taken, and then no booking or count changes.
  claim fails == ((old @files).row(file) is not none)
  claim if fails {
    identical(@bookings, old @bookings) and identical(@offers, old @offers)
  }

  // The partner only hears that its file is stored, now or before, if these very bytes are.
  claim if succeeds or fails :duplicate { @files.row(file)?.digest == delivery.saved.digest }

  // A stored file is the partner's latest, and is owed a receipt and the result's reply about it.
  claim if succeeds {
    debt.1 == @files.count_in(:under(delivery.partner))
      and @receipts.row(debt) == delivery.id
      and @replies.row(debt) is some(owed)
      and json.means(owed.content, result.reply)
      and result.reply.file == delivery.id.name
      and result.reply.sha256 == delivery.saved.digest
  }

  // A new reply's count of offers has its row, at 0, and no other count changes.
  claim if succeeds {
    @offers.row(debt)?.count == 0 and @offers.differs_only_at(old @offers, debt)
  }

  // Nothing that was owed is struck off.
  claim every key: (Code, FileNumber) {
    ((old @receipts).row(key) is none or @receipts.row(key) is not none)
      and ((old @replies).row(key) is none or @replies.row(key) is not none)
  }

  // filing.stet states each of these rules about the bookings.
  claim filing.only_cancellation_drops_slot(@bookings)
  claim filing.adds_no_truck_at_limit(@bookings)
  claim if succeeds { filing.touches_no_other_shipment(@bookings) }
  claim if succeeds { filing.reply_tells_how_it_stands(@bookings, result.reply) }
  claim if succeeds { filing.keeps_highest_revision(@bookings) }
  claim if succeeds { filing.lower_revision_is_outdated(@bookings, result.reply) }
  claim if succeeds { filing.resend_keeps_slot(@bookings) }
  claim if succeeds { filing.cancellation_frees_slot(@bookings, result.reply) }
  claim if succeeds { filing.booked_means_this_notice(@bookings, result.reply) }
  claim if succeeds { filing.new_slot_is_earliest(@bookings, result.reply) }
  claim if succeeds { filing.amended_slot_is_earliest(@bookings, result.reply) }

  Delivery { partner, id, saved, reading } = delivery
  if @files.get((partner, id)) is some(stored) {
    fail if stored.digest == saved.digest { Refusal.duplicate } else { Refusal.reused_id }
  }

  @files.insert((partner, id), StoredFile { digest: saved.digest })
  @uploads.forget(partner, id)

  report = match reading {
    :invalid(reason) => Report { reply: reply.to_invalid_file(id.name, saved.digest, reason) }
    :notice(notice) => {
      held = @bookings.slot((partner, notice.shipment))
      outcome = @bookings.apply_notice(warehouse, partner, notice, now)
      @report_on(delivery, notice.shipment, held, outcome)
    }
    :cancellation(cancellation) => {
      held = @bookings.slot((partner, cancellation.shipment))
      outcome = @bookings.cancel(partner, cancellation)
      @report_on(delivery, cancellation.shipment, held, outcome)
    }
  }

  number = @files.count_under(partner)
  @receipts.insert((partner, number), id)
  @replies.insert((partner, number), report.reply.to_file(number, now))
  @offers.insert((partner, number), Offers { count: 0 })
  report
}

// `held` is the slot that the shipment had before this file.
fn State.report_on(
  self,
  delivery: Delivery,
  shipment: Shipment,
  held: Slot?,
  outcome: Outcome,
) -> Report {
  Delivery { partner, id, saved, .. } = delivery
  revision = @bookings.standing((partner, shipment)).revision
  Report {
    reply: reply.to_valid_file(id.name, saved.digest, shipment, revision, outcome),
    given_up: if @bookings.slot((partner, shipment)) == held { none } else { held },
  }
}

// ## What's owed

pub fn State.next_receipt(self, partner: Code) -> (FileNumber, FileId)? {
  // It's one of this partner's, and there's none only if none is owed.
  claim match result {
    some((number, id)) => @receipts.row((partner, number)) == id
    none => every number: FileNumber { @receipts.row((partner, number)) is none }
  }

  var owed = @receipts.all().under(partner)
  row = try owed.next()
  (row.key().1, row.value())
}

pub fn State.settle_receipt(edit self, partner: Code, number: FileNumber) {
  claim @receipts.row((partner, number)) is none
  claim @receipts.differs_only_at(old @receipts, (partner, number))
  claim identical(self, State { ..old self, receipts: @receipts })

  @receipts.remove((partner, number))
}

pub fn State.next_reply(self, partner: Code, after: FileNumber) -> (FileNumber, ReplyFile)? {
  // It's one of this partner's, and none is passed over.
  claim if result is some((number, file)) {
    number > after and @replies.row((partner, number)) == file
  }

  claim every owed: FileNumber {
    if owed > after and @replies.row((partner, owed)) is not none {
      result is some((number, _)) and number <= owed
    }
  }

  var owed = @replies.all().under(partner).after((partner, after))
  row = try owed.next()
  (row.key().1, row.value())
}

pub fn State.settle_reply(edit self, partner: Code, id: FileId) {
  // Nothing is struck off but this partner's reply with this name and stamp.
  claim every key: (Code, FileNumber) {
    @replies.row(key) == (old @replies).row(key)
      or (key.0 == partner and (old @replies).row(key)?.id == id and @replies.row(key) is none)
  }

  claim if reply.number_of(id) is some(number) { @replies.row((partner, number))?.id != id }
  claim identical(self, State { ..old self, replies: @replies, offers: @offers })

  // Just that reply's count goes with it.
  claim every key: (Code, FileNumber) {
    if @replies.row(key) == (old @replies).row(key) {
      @offers.row(key) == (old @offers).row(key)
    } else {
      @offers.row(key) is none
    }
  }

  number = reply.number_of(id) else return
  if @replies.get((partner, number))?.id == id { @strike_off_reply((partner, number)) }
}

fn State.strike_off_reply(edit self, key: (Code, FileNumber)) {
  @replies.remove(key)
  @offers.remove(key)
}

// ## The limit on offers

fn State.times_offered(self, key: (Code, FileNumber)) -> Int {
  claim match @offers.row(key) {
    some(stored) => result == stored.count
    none => result == 0
  }

  @offers.get(key)?.count else 0
}

// Returns the reply's new count, or none if another session has ended it meanwhile.
pub fn State.count_offer(edit self, partner: Code, number: FileNumber) -> Int? {
  // It adds one to the count of a reply that's owed, and changes nothing else.
  claim if (old @replies).row((partner, number)) is none {
    result is none and identical(self, old self)
  } else {
    result is some(count)
      and count == @times_offered((partner, number))
      and count == (old self).times_offered((partner, number)) + 1
      and @offers.differs_only_at(old @offers, (partner, number))
  }

  claim identical(self, State { ..old self, offers: @offers })

  key = (partner, number)
  if not @replies.has(key) { return none }
  count = @times_offered(key) + 1
  @offers.put(key, Offers { count })
  count
}

// Returns the reply's count, or none if another session has ended it meanwhile.
pub fn State.retire_reply(edit self, partner: Code, number: FileNumber) -> Int? {
  claim @replies.row((partner, number)) is none
  claim if (old @replies).row((partner, number)) is none {
    result is none and identical(self, old self)
  } else {
    result == (old self).times_offered((partner, number))
      and @offers.row((partner, number)) is none
      and @offers.differs_only_at(old @offers, (partner, number))
      and @replies.differs_only_at(old @replies, (partner, number))
  }

  // No booking, revision, file or receipt changes.
  claim identical(self, State { ..old self, replies: @replies, offers: @offers })

  key = (partner, number)
  if not @replies.has(key) { return none }
  count = @times_offered(key)
  @strike_off_reply(key)
  count
}
