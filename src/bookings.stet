// Keeps each shipment's revision, and its one slot.
import system
import tzdata
import server/store
import ./commands { Code }
import ./hours
import ./notice { Cancellation, Notice, Revision, Shipment }
import ./slots { Diary, Slot, Span, Truck }
import ./warehouse { Dock, Pallets, Warehouse }

const minutes_per_day = 1440

// A slot, and the arrival and load that it was booked for.
pub data Booking { arrival: Moment, pallets: Pallets, slot: Slot }

fn Booking.is_for(self, notice: Notice) -> Bool {
  @arrival == notice.arrival and @pallets == notice.pallets
}

pub data BookingIndexes {
  dock_and_end: store.Index<(Text, Int)>,
  partner_and_end: store.Index<(Code, Int)>,
}

pub BookingIndexes is store.Indexes<(Code, Shipment), Booking> {
  fn add_keys(edit self, key: (Code, Shipment), booking: Booking) {
    @dock_and_end.add((booking.slot.dock, booking.slot.span.end))
    @partner_and_end.add((key.0, booking.slot.span.end))
  }
}

// The highest revision in a shipment's files, and whether it's canceled.
pub data Standing { revision: Revision, is_canceled: Bool }

pub type Bookings {
  pub readonly shipments: store.Table<(Code, Shipment), Booking, store.InMemory, BookingIndexes> =
    store.Table(),
  pub readonly standings: store.Table<(Code, Shipment), Standing> = store.Table(),
}

pub Bookings is store.Tables

pub fn Bookings.new() -> Bookings { Bookings {} }

// A shipment has no row until it's revised or canceled. That covers those from before there were
// revisions.
pub fn Bookings.standing(self, key: (Code, Shipment)) -> Standing {
  claim match @standings.row(key) {
    some(stored) => result == stored
    none => result.revision == 1 and not result.is_canceled
  }

  @standings.get(key) else Standing { revision: 1, is_canceled: false }
}

pub fn Bookings.slot(self, key: (Code, Shipment)) -> Slot? { @shipments.get(key)?.slot }

// Why an amendment was refused.
pub type Obstacle = begun | over_limit | no_slot

// What came of a notice or a cancellation.
pub type Outcome =
  | booked(Slot)
  | conflict(Slot)  // Either kind of file would change this slot, but its revision isn't higher.
  | no_slot
  | over_limit
  | outdated(Slot?)
  | not_amended(Slot, Obstacle)
  | canceled

// ## Terms for claims
//
// These restate the rules apart from the code below, so that one slip can't change both. That's
// also why claims spell out a minute as 60_000_000 microseconds, and never use
// `hours.micros_per_minute`.

// Whether no booking at this dock has any of the minutes from `start` up to `end`.
spec fn Bookings.is_free(self, dock: Str, start: Int, end: Int) -> Bool {
  every key: (Code, Shipment) {
    if @shipments.row(key) is some(other) and other.slot.dock == dock {
      other.slot.span.end <= start or end <= other.slot.span.start
    }
  }
}

// Whether no two shipments have the same dock at the same minute.
pub spec fn Bookings.are_apart(self) -> Bool {
  every one: (Code, Shipment) {
    every other: (Code, Shipment) {
      if one != other and @shipments.row(one) is some(a) and @shipments.row(other) is some(b) {
        a.slot.dock != b.slot.dock
          or a.slot.span.end <= b.slot.span.start
          or b.slot.span.end <= a.slot.span.start
      }
    }
  }
}

spec fn unloading_minutes(warehouse: Warehouse, notice: Notice) -> Int {
  warehouse.minutes_per_truck + notice.pallets * warehouse.minutes_per_pallet
}

// Whether this dock could unload this notice's truck from `start` on.
spec fn Bookings.can_unload(
  self,
  warehouse: Warehouse,
  notice: Notice,
  now: Moment,
  dock: Dock,
  start: Int,
) -> Bool {
  end = start + unloading_minutes(warehouse, notice)
  ready = max(hours.minute_at(notice.arrival), hours.minute_at(now))
  horizon = hours.minute_at(now) + warehouse.days_ahead * 24 * 60
  notice.pallets <= dock.max_pallets
    and ready <= start
    and end <= horizon
    and @is_free(dock.name, start, end)
    and tzdata.load(warehouse.time_zone) is some(local)
    and any opening in hours.openings(dock.hours, local, Span { start: ready, end: horizon }) {
      opening.start <= start and end <= opening.end
    }
}

// Whether this slot fits the notice and no dock could begin sooner, or with none, nothing fits.
pub spec fn Bookings.is_earliest(
  self,
  warehouse: Warehouse,
  notice: Notice,
  now: Moment,
  found: Slot?,
) -> Bool {
  fits = if found is some(slot) {
    slot.span.end == slot.span.start + unloading_minutes(warehouse, notice)
      and any dock in warehouse.docks {
        dock.name == slot.dock and @can_unload(warehouse, notice, now, dock, slot.span.start)
      }
  } else {
    true
  }

  fits and every dock in warehouse.docks {
    every start: Int {
      if @can_unload(warehouse, notice, now, dock, start) {
        found is some(slot) and slot.span.start <= start
      }
    }
  }
}

// Whether this shipment has a slot that isn't over.
pub spec fn Bookings.is_due(self, key: (Code, Shipment), now: Moment) -> Bool {
  @shipments.row(key) is some(booking) and booking.slot.span.end * 60_000_000 > now.micros()
}

// The shipments of this partner's whose slots aren't over, at any dock.
spec fn Bookings.shipments_due(self, partner: Code, now: Moment) -> [(Code, Shipment)] {
  claim result.all_distinct(key => key)
  claim every key: (Code, Shipment) { result.has(key) == (key.0 == partner and @is_due(key, now)) }

  @shipments.contents().filter((key, _) => key.0 == partner and @is_due(key, now)).keys()
}

// Whether the config gives this partner a limit, and it has that many slots or more.
pub spec fn Bookings.is_at_limit(self, warehouse: Warehouse, partner: Code, now: Moment) -> Bool {
  warehouse.partners.first_where(each => each.code == partner) is some(listed)
    and listed.max_bookings is some(limit)
    and @shipments_due(partner, now).size >= limit
}

// These bookings, if this shipment's slot were free.
pub spec fn Bookings.without(self, key: (Code, Shipment)) -> Bookings {
  var rest = self
  rest.shipments.remove(key)
  rest
}

// ## Applying a file

pub fn Bookings.apply_notice(
  edit self,
  warehouse: Warehouse,
  partner: Code,
  notice: Notice,
  now: Moment,
) -> Outcome {
  claim @shipments.differs_only_at(old @shipments, (partner, notice.shipment))

  key = (partner, notice.shipment)
  highest = @standing(key).revision
  if notice.revision() < highest { return :outdated(@slot(key)) }
  if notice.revision() == highest { return @apply_resend(warehouse, partner, notice, now) }

  @standings.put(key, Standing { revision: notice.revision(), is_canceled: false })
  held = @shipments.get(key) else return @book(warehouse, partner, notice, now)
  if held.is_for(notice) { return :booked(held.slot) }
  @amend(warehouse, partner, notice, held, now)
}

// A resend has the revision that its shipment already has. It never amends a booking or ends a
// cancellation, and a shipment that has neither is tried afresh. An unknown shipment is at
// revision 1, so most first notices come here too.
fn Bookings.apply_resend(
  edit self,
  warehouse: Warehouse,
  partner: Code,
  notice: Notice,
  now: Moment,
) -> Outcome {
  // A shipment that has a slot is told of that slot, and nothing changes. It's only told of a
  // conflict if the notice has another arrival or load.
  claim if (old @shipments).row((partner, notice.shipment)) is some(earlier) {
    is_same = earlier.arrival == notice.arrival and earlier.pallets == notice.pallets
    identical(self, old self)
      and result == if is_same { :booked(earlier.slot) } else { :conflict(earlier.slot) }
  }

  key = (partner, notice.shipment)
  if @shipments.get(key) is some(held) {
    return if held.is_for(notice) { :booked(held.slot) } else { :conflict(held.slot) }
  }

  if @standing(key).is_canceled { :canceled } else { @book(warehouse, partner, notice, now) }
}

pub fn Bookings.cancel(edit self, partner: Code, cancellation: Cancellation) -> Outcome {
  key = (partner, cancellation.shipment)
  (standing, held) = (@standing(key), @shipments.get(key))
  if cancellation.revision < standing.revision { return :outdated(held?.slot) }
  if cancellation.revision == standing.revision and held is some(booking) {
    return :conflict(booking.slot)
  }

  @standings.put(key, Standing { revision: cancellation.revision, is_canceled: true })
  @free_slot(key)
  :canceled
}

// Gives a slot to a shipment that has none.
fn Bookings.book(
  edit self,
  warehouse: Warehouse,
  partner: Code,
  notice: Notice,
  now: Moment,
) -> Outcome {
  spec key = (partner, notice.shipment)
  proved require @shipments.row(key) is none

  // It's over the limit just if its partner is at it, whether or not a slot fits.
  claim (result is :over_limit) == (old self).is_at_limit(warehouse, partner, now)

  // Below the limit it gets the earliest free slot that fits, and is turned away only if none does.
  claim match result {
    :booked(slot) => (old self).is_earliest(warehouse, notice, now, slot)
    :no_slot => (old self).is_earliest(warehouse, notice, now, none)
    :over_limit => true
    else => false
  }

  // No booking puts two trucks at one dock at once.
  claim if (old self).are_apart() { @are_apart() }

  // The slot that it's told of is recorded for this notice, and no other shipment is touched.
  claim if result is :booked(slot) {
    @shipments.row(key) == Booking { arrival: notice.arrival, pallets: notice.pallets, slot }
  } else {
    identical(self, old self)
  }

  claim @shipments.differs_only_at(old @shipments, key)

  if not @has_room(warehouse, partner, now) { return :over_limit }

  slot = @find_slot(warehouse, notice, now) else return :no_slot
  @shipments.insert((partner, notice.shipment), Booking {
    arrival: notice.arrival,
    pallets: notice.pallets,
    slot,
  })

  :booked(slot)
}

// Trades the booking that a shipment holds for a new one, or else leaves it as it was.
fn Bookings.amend(
  edit self,
  warehouse: Warehouse,
  partner: Code,
  notice: Notice,
  held: Booking,
  now: Moment,
) -> Outcome {
  claim @shipments.differs_only_at(old @shipments, (partner, notice.shipment))

  // Correcting a count mustn't rebook a truck that has come.
  has_begun = hours.moment_at(held.slot.span.start) <= now
  if has_begun and notice.arrival == held.arrival { return :not_amended(held.slot, :begun) }

  // A slot that's over no longer counts, so trading it would add one that does.
  if is_over(held.slot, now) and not @has_room(warehouse, partner, now) {
    return :not_amended(held.slot, :over_limit)
  }

  key = (partner, notice.shipment)
  @free_slot(key)  // so that the search counts its old slot as free
  slot = @find_slot(warehouse, notice, now) else {
    @shipments.insert(key, held)
    return :not_amended(held.slot, :no_slot)
  }

  @shipments.insert(key, Booking { arrival: notice.arrival, pallets: notice.pallets, slot })
  :booked(slot)
}

// This is the only way that a booking is removed. It's a function of its own so that the
// `claim never uses` lines in main.stet and receiving.stet can name it.
fn Bookings.free_slot(edit self, key: (Code, Shipment)) { @shipments.remove(key) }

// ## Searching the bookings

// A slot is over from the instant of its end, so it's over just if it ends at this minute or
// before.
fn last_minute_reached(now: Moment) -> Int { now.micros().floor_div(hours.micros_per_minute) }

fn is_over(slot: Slot, now: Moment) -> Bool { slot.span.end <= last_minute_reached(now) }

// Returns whether this partner may have one more slot.
fn Bookings.has_room(self, warehouse: Warehouse, partner: Code, now: Moment) -> Bool {
  claim result == not @is_at_limit(warehouse, partner, now)

  limit = warehouse.partner(partner)?.max_bookings else return true
  @count_due(partner, now) < limit
}

// Returns how many of this partner's slots aren't over.
fn Bookings.count_due(self, partner: Code, now: Moment) -> Size {
  claim result == @shipments_due(partner, now).size

  // The index has each shipment once, but a proof only knows that of a Set.
  due = Set.of(@shipments_ending_after(partner, last_minute_reached(now)))

  // Each list has all of the other's shipments, and none twice.
  prove every key in due.keys() { @shipments_due(partner, now).has(key) }
  proof pigeonhole(due.keys(), key => key, @shipments_due(partner, now))
  proof pigeonhole(@shipments_due(partner, now), key => key, due.keys())
  due.size
}

fn Bookings.shipments_ending_after(self, partner: Code, minute: Int) -> List<(Code, Shipment)> {
  claim every key in result {
    key.0 == partner and @shipments.row(key) is some(booking) and booking.slot.span.end > minute
  }

  claim every key: (Code, Shipment) {
    if key.0 == partner
        and @shipments.row(key) is some(booking)
        and booking.slot.span.end > minute {
      result.has(key)
    }
  }

  @shipments.all_by(it => it.partner_and_end).under(partner).after((partner, minute)).keys()
}

fn Bookings.find_slot(self, warehouse: Warehouse, notice: Notice, now: Moment) -> Slot? {
  claim @is_earliest(warehouse, notice, now, result)

  ready = hours.minute_at(if notice.arrival > now { notice.arrival } else { now })
  horizon = hours.minute_at(now) + warehouse.days_ahead * minutes_per_day
  if ready >= horizon { return none }

  local = warehouse.local_zone()
  diaries = warehouse.docks.map(dock => Diary {
    dock: dock.name,
    max_pallets: dock.max_pallets,
    openings: hours.openings(dock.hours, local, Span { start: ready, end: horizon }),
    booked: @spans_ending_after(dock.name, ready),
  })

  minutes = warehouse.minutes_to_unload(notice.pallets)
  slots.earliest(diaries, Truck { ready, pallets: notice.pallets, minutes })
}

// Returns the first `limit` of them.
fn Bookings.spans_ending_after(
  self,
  dock: Str,
  minute: Int,
  limit: Int = system.no_limit,
) -> List<Span> {
  // Each is a booking at this dock, and with no limit, none is left out.
  claim every span in result {
    any key: (Code, Shipment) {
      @shipments.row(key) is some(booking)
        and booking.slot.dock == dock
        and booking.slot.span == span
    }
  }

  claim if limit == system.no_limit {
    every key: (Code, Shipment) {
      if @shipments.row(key) is some(booking)
          and booking.slot.dock == dock
          and booking.slot.span.end > minute {
        result.has(booking.slot.span)
      }
    }
  }

  later = @shipments.all_by(it => it.dock_and_end).under(dock).after((dock, minute))
  later.limit(limit).values().map(booking => booking.slot.span)
}

// Returns a slot that isn't over, and whose dock isn't in the config. That dock may only have been
// renamed, and then it would look empty.
pub fn Bookings.stranded_slot(self, warehouse: Warehouse, now: Moment) -> Slot? {
  claim if result is none {
    every key: (Code, Shipment) {
      if @is_due(key, now) and @shipments.row(key) is some(booking) {
        any dock in warehouse.docks { dock.name == booking.slot.dock }
      }
    }
  }

  for booking in @shipments.all().values() {
    slot = booking.slot
    if not is_over(slot, now) and not warehouse.docks.any(dock => dock.name == slot.dock) {
      return slot
    }
  }

  none
}

// Returns whether a slot that was just booked is alone at its dock. The earlier ones don't overlap
// each other, so if any overlaps this one, the first that ends after its start does.
pub fn Bookings.is_alone(self, slot: Slot) -> Bool {
  nearest = @spans_ending_after(slot.dock, slot.span.start, limit: 2)
  nearest.count(span => span.start < slot.span.end) == 1
}
