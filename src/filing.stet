// What storing a file may do to the bookings, and what its reply has to say. These are the terms of
// `State.accept`'s claims. They never run, and mustn't use the code that applies a file.
//
// Each rule takes the bookings as they are `after` the file, or its reply, or both. A rule holds
// trivially of a file that it isn't about.
import ./bookings { Bookings }
import ./commands { Code }
import ./notice { Notice, Reading, Shipment }
import ./reply { Reply }
import ./warehouse { Warehouse }

// A file that's being stored, and how things stood just before.
pub spec data Filing {
  partner: Code,
  reading: Reading,
  before: Bookings,
  warehouse: Warehouse,
  now: Moment,
}

// The shipment that a valid file is about.
spec fn Filing.key(self) -> (Code, Shipment)? {
  if @reading.subject() is some((shipment, _)) { (@partner, shipment) } else { none }
}

// How a valid file's revision compares with the highest that its shipment had.
spec type Rank = lower | resend | higher

spec fn Filing.rank(self) -> Rank? {
  (shipment, revision) = try @reading.subject()
  highest = @before.standing((@partner, shipment)).revision
  if revision < highest { :lower } else if revision == highest { :resend } else { :higher }
}

spec fn Filing.had_slot(self) -> Bool {
  @key() is some(key) and @before.shipments.row(key) is not none
}

spec fn Filing.was_at_limit(self) -> Bool { @before.is_at_limit(@warehouse, @partner, @now) }

// ## Any file

// Just an invalid file is told "invalid". The reply to a valid one gives its shipment's revision
// and slot as they now stand.
pub spec fn Filing.reply_tells_how_it_stands(self, after: Bookings, answer: Reply) -> Bool {
  match @key() {
    none => answer.status is :invalid and answer.revision is none and answer.names(none)
    some(key) => answer.status is not :invalid
      and answer.shipment == key.1
      and answer.revision == after.standing(key).revision
      and answer.names(after.shipments.row(key)?.slot)
  }
}

// A file touches no shipment but its own, and an invalid one touches none.
pub spec fn Filing.touches_no_other_shipment(self, after: Bookings) -> Bool {
  match @key() {
    none => identical(after, @before)
    some(key) => after.shipments.differs_only_at(@before.shipments, key)
      and after.standings.differs_only_at(@before.standings, key)
  }
}

// A shipment is only left without its slot by its own partner's cancellation of it.
pub spec fn Filing.only_cancellation_drops_slot(self, after: Bookings) -> Bool {
  every key: (Code, Shipment) {
    if @before.shipments.row(key) is not none and after.shipments.row(key) is none {
      @reading is :cancellation(_) and @key() == key
    }
  }
}

// Whatever its file holds, a partner at its limit has no truck due that wasn't before.
pub spec fn Filing.adds_no_truck_at_limit(self, after: Bookings) -> Bool {
  if @was_at_limit() {
    every key: (Code, Shipment) {
      if after.is_due(key, @now) { @before.is_due(key, @now) }
    }
  }
}

// ## Revisions

// A shipment keeps the highest revision of its valid files.
pub spec fn Filing.keeps_highest_revision(self, after: Bookings) -> Bool {
  if @key() is some(key) and @reading.subject() is some((_, revision)) {
    after.standing(key).revision == max(@before.standing(key).revision, revision)
  }
}

// A file is told "outdated" just if its revision is lower, and then it changes nothing.
pub spec fn Filing.lower_revision_is_outdated(self, after: Bookings, answer: Reply) -> Bool {
  if @rank() == :lower {
    answer.status is :outdated and identical(after, @before)
  } else {
    answer.status is not :outdated
  }
}

// A resend changes nothing if its shipment has a slot.
pub spec fn Filing.resend_keeps_slot(self, after: Bookings) -> Bool {
  if @rank() == :resend and @had_slot() { identical(after, @before) }
}

// ## Cancellations

// A cancellation that isn't outdated cancels its shipment and frees any slot, except that a resend
// for a shipment with a slot is a "conflict".
pub spec fn Filing.cancellation_frees_slot(self, after: Bookings, answer: Reply) -> Bool {
  if @reading is :cancellation(_) and @rank() != :lower and @key() is some(key) {
    if @rank() == :resend and @had_slot() {
      answer.status is :conflict
    } else {
      answer.status is :canceled
        and after.standing(key).is_canceled
        and after.shipments.row(key) is none
    }
  }
}

// ## Notices

// The file and its shipment, if it's a notice that isn't outdated.
spec fn Filing.current_notice(self) -> (Notice, (Code, Shipment))? {
  if @reading is :notice(notice) and @rank() != :lower { (notice, try @key()) } else { none }
}

// A notice that isn't outdated is told "booked" just if its shipment's slot is now for this arrival
// and this load.
pub spec fn Filing.booked_means_this_notice(self, after: Bookings, answer: Reply) -> Bool {
  if @current_notice() is some((notice, key)) {
    booking = after.shipments.row(key)
    (answer.status is :booked)
      == (booking?.arrival == notice.arrival and booking?.pallets == notice.pallets)
  }
}

// For a notice that isn't outdated, and whose shipment has no slot. A resend leaves a canceled
// shipment canceled. Otherwise it's told "over_limit" just if its partner is at its limit, and
// below that it gets the earliest slot that fits.
pub spec fn Filing.new_slot_is_earliest(self, after: Bookings, answer: Reply) -> Bool {
  if @current_notice() is some((notice, key)) and not @had_slot() {
    slot = after.shipments.row(key)?.slot
    if @rank() == :resend and @before.standing(key).is_canceled {
      answer.status is :canceled and identical(after, @before)
    } else {
      not after.standing(key).is_canceled
        and answer.status is :booked | :no_slot | :over_limit
        and (answer.status is :over_limit) == @was_at_limit()
        and (@was_at_limit() or @before.is_earliest(@warehouse, notice, @now, slot))
    }
  }
}

// For a notice that isn't outdated, and whose shipment has a slot. It keeps that unless a higher
// revision changes the arrival or the load, and nothing stands in the way. Then it gets the
// earliest that fits, counting its own as free.
pub spec fn Filing.amended_slot_is_earliest(self, after: Bookings, answer: Reply) -> Bool {
  if @current_notice() is some((notice, key)) and @before.shipments.row(key) is some(held) {
    (booking, others) = (after.shipments.row(key), @before.without(key))
    has_begun = held.slot.span.start * 60_000_000 <= @now.micros()
    if notice.arrival == held.arrival and notice.pallets == held.pallets {
      booking == held
    } else if @rank() == :resend {
      booking == held and answer.status is :conflict
    } else if notice.arrival == held.arrival and has_begun {
      booking == held and answer.refuses("begun")
    } else if not @before.is_due(key, @now) and @was_at_limit() {
      booking == held and answer.refuses("over_limit")
    } else if answer.status is :booked {
      others.is_earliest(@warehouse, notice, @now, booking?.slot)
    } else {
      booking == held
        and answer.refuses("no_slot")
        and others.is_earliest(@warehouse, notice, @now, none)
    }
  }
}
