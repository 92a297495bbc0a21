import json
import time
import ./warehouse { sample, sample_with }

// Dock Van takes 5 pallets on Tuesdays from 07:00 to 08:00 UTC. Dock Main takes 33 on Tuesdays and
// Thursdays from 07:00 to 11:00. A truck takes 10 minutes, and 2 for each pallet.
fn depot() -> Warehouse { json.decode<Warehouse>(sample) }

fn at(text: Str) -> Moment { time.parse(text) else panic("that's a time") }

fn monday() -> Moment { at("2027-03-01T00:00:00Z") }

// The depot, with one part of its config replaced.
fn depot_with(usual: Str, other: Str) -> Warehouse {
  json.decode<Warehouse>(sample.replace(usual, other))
}

fn first_start(arrival: Str, now: Str, warehouse: Warehouse) -> Moment? {
  var bookings = Bookings()
  notice = Notice { shipment: "S", arrival: at(arrival), pallets: 20, items: [] }
  :booked(slot) = bookings.book(warehouse, "ACME", notice, at(now)) else return none
  hours.moment_at(slot.span.start)
}

test "a slot is never before the arrival, in the past, or too far ahead" {
  now = "2027-03-02T08:00:30Z"
  expect first_start("2027-03-02T09:00:01Z", now, depot()) == at("2027-03-02T09:01:00Z")
  expect first_start("2027-03-02T09:00:00.000001Z", now, depot()) == at("2027-03-02T09:01:00Z")
  expect first_start("0000-01-01T00:00:00Z", now, depot()) == at("2027-03-02T08:01:00Z")
  expect first_start("2027-03-16T07:11:00Z", now, depot()) == at("2027-03-16T07:11:00Z")
  expect first_start("2027-03-16T07:12:00Z", now, depot()) is none
  expect first_start("9999-12-31T23:59:59Z", now, depot()) is none
}

test "dock hours are in the config's zone" {
  (zone, opening) = each(
    ("Europe/Berlin", "2027-03-02T07:00:00Z"),
    ("America/Los_Angeles", "2027-03-02T16:00:00Z"),
    ("Asia/Kathmandu", "2027-03-02T02:15:00Z"),
    ("Pacific/Kiritimati", "2027-03-01T18:00:00Z"),
  )
  now = "2027-03-01T00:00:00Z"
  expect first_start(now, now, depot_with("Europe/Berlin", zone)) == at(opening)
}

// The truck takes 50 minutes, and each last slot ends as the last day does.
test "a slot may end as late as days_ahead allows, and no later" {
  (days, now, last_start) = each(
    (1, "2027-03-01T09:00:00Z", "2027-03-02T08:10:00Z"),
    (92, "2027-03-01T09:00:00Z", "2027-06-01T08:10:00Z"),
    (366, "2027-03-02T09:00:00Z", "2028-03-02T08:10:00Z"),
  )
  warehouse = depot_with(`"days_ahead": 14`, "\"days_ahead\": {days}")
  expect first_start(last_start, now, warehouse) == at(last_start)
  expect first_start("{at(last_start) + 1m}", now, warehouse) is none
}

// Dock Main is open for 240 minutes on each of its days.
test "a truck is booked after all the others, however many there are" {
  warehouse = depot_with(`"days_ahead": 14`, `"days_ahead": 366`)
  period = Span { start: hours.minute_at(monday()), end: hours.minute_at(monday() + 24h * 100) }
  days = hours.openings(warehouse.docks[1].hours, warehouse.local_zone(), period)
  var bookings = Bookings()
  for day in days[..20] {
    for start in day.start..day.end {
      slot = Slot { dock: "Main", span: Span { start, end: start + 1 } }
      bookings.shipments.insert(("BOLT", "S{start}"), Booking {
        arrival: monday(),
        pallets: 1,
        slot,
      })
    }
  }

  expect bookings.shipments.size() == 4800
  notice = Notice { shipment: "S", arrival: monday(), pallets: 20, items: [] }
  expect bookings.book(warehouse, "ACME", notice, monday()) is :booked(slot)
    and hours.moment_at(slot.span.start) == at("2027-05-11T06:00:00Z")
}

fn depot_with_limit(limit: Int) -> Warehouse {
  json.decode<Warehouse>(sample_with("max_bookings", "{limit}"))
}

test "a slot at any dock counts against its partner until the instant that it ends" {
  warehouse = depot_with_limit(2)
  var bookings = Bookings()
  for (dock, pallets) in [("Van", 5), ("Main", 20)] {
    notice = Notice { shipment: dock, arrival: monday(), pallets, items: [] }
    expect bookings.book(warehouse, "ACME", notice, monday()) is :booked(slot) and slot.dock == dock
  }

  since_van_left = each(-24h, -20m, -1m, -59s, -1us, 0s, 1us, 1h)
  now = at("2027-03-02T07:20:00Z") + since_van_left
  third = Notice { shipment: "S", arrival: monday(), pallets: 1, items: [] }
  outcome = bookings.book(warehouse, "ACME", third, now)
  expect if since_van_left < 0s { outcome is :over_limit } else { outcome is :booked(_) }
}

// S has Van from 07:00 to 07:20, and ACME is at its limit even once that's over.
test "an amendment is refused for the first reason that applies, from the instant that it does" {
  var bookings = Bookings()
  first = Notice { shipment: "S", arrival: monday(), pallets: 5, items: [] }
  :booked(held) = bookings.book(depot(), "ACME", first, monday()) else panic("it fits")
  expect bookings.book(depot(), "ACME", Notice { ..first, shipment: "T", pallets: 20 }, monday())
    is :booked(_)

  since_start = each(-1us, 0s, 20m - 1us, 20m)
  (delay, pallets) = (each(0s, 1us), each(4, 34))
  second = Notice { ..first, arrival: monday() + delay, pallets, given_revision: 2 }
  now = at("2027-03-02T07:00:00Z") + since_start
  outcome = bookings.apply_notice(depot_with_limit(1), "ACME", second, now)
  if since_start >= 0s and delay == 0s {
    expect outcome == :not_amended(held, :begun)
  } else if since_start == 20m {
    expect outcome == :not_amended(held, :over_limit)
  } else if pallets == 34 {
    expect outcome == :not_amended(held, :no_slot)
  } else {
    expect outcome is :booked(slot) and slot != held
  }
}

type Limit = Int where 1 <= it <= 6
type Load = Int where 1 <= it <= 35
type Lateness = Int where 0 <= it <= 300

data Request {
  is_bolt: Bool,
  shipment: time.Hour,
  is_next_week: Bool,
  minute: Lateness,
  pallets: Load,
}

// Tries each minute in turn. Times are minutes since Monday began.
fn plain_slot(taken: [(Text, Int, Int)], arrival: Int, pallets: Int) -> (Text, Int, Int)? {
  length = 10 + 2 * pallets
  for day in [1, 3, 8, 10] {
    for start in max(arrival, day * 1440 + 420)..day * 1440 + 660 {
      for (dock, most, closing) in [("Van", 5, 480), ("Main", 33, 660)] {
        is_open = (dock == "Main" or day % 7 == 1) and start + length <= day * 1440 + closing
        clashes =
          taken.any(((name, from, to)) => name == dock and from < start + length and start < to)
        if pallets <= most and is_open and not clashes { return (dock, start, start + length) }
      }
    }
  }

  none
}

// `limit` is ACME's, and BOLT has none.
test "bookings agree with a search of every minute" (requests: List<Request>, limit: Limit?) {
  warehouse = if limit is some(most) { depot_with_limit(most) } else { depot() }
  zero = hours.minute_at(monday())
  var bookings = Bookings(), taken = List<(Text, Int, Int)>(), firsts = List<Request>()
  for request in requests {
    arrival = (if request.is_next_week { 8 } else { 1 }) * 1440 + 400 + request.minute
    notice = Notice {
      shipment: "S{request.shipment}",
      arrival: monday() + 1m * arrival,
      pallets: request.pallets,
      items: [],
    }

    partner = if request.is_bolt { "BOLT" } else { "ACME" }
    outcome = bookings.apply_notice(warehouse, partner, notice, monday())

    earlier = firsts.find_where(
      first => first.is_bolt == request.is_bolt and first.shipment == request.shipment
    )
    held = firsts.count(first => not first.is_bolt)
    if earlier is none and not request.is_bolt and limit is some(most) and held >= most {
      expect outcome == :over_limit and bookings.shipments.size() == taken.size
      continue
    }

    expected = if earlier is some(index) {
      some(taken[index])
    } else {
      plain_slot(taken, arrival, request.pallets)
    }

    (dock, start, end) = expected else {
      expect outcome == :no_slot
      continue
    }

    slot = Slot { dock, span: Span { start: zero + start, end: zero + end } }
    is_changed = earlier is some(index) and firsts[index] != request
    expect outcome == if is_changed { :conflict(slot) } else { :booked(slot) }
    if earlier is none {
      taken.push((dock, start, end))
      firsts.push(request)
    }

    expect bookings.shipments.size() == taken.size
  }
}

type Few = Int where 1 <= it <= 4
type Pause = Int where 0 <= it <= 30

// A file that's sent `pause` minutes after the last. Its few values make files clash often.
data Step {
  is_bolt: Bool,
  shipment: Few,
  revision: Few,
  cancels: Bool,
  arrival: Few,
  load: Few,
  pause: Pause,
}

// A shipment, in a plain model. Times are minutes since Monday began.
data PlainShipment {
  revision: Int = 0,  // until it has a file
  is_canceled: Bool = false,
  slot: (Text, Int, Int)? = none,
  booked_for: (Int, Int) = (0, 0),
}

// Returns the status, and any reason. `taken` has the other shipments' slots.
fn PlainShipment.receive(
  edit self,
  revision: Int,
  wanted: (Int, Int)?,  // a notice's arrival and pallets, or none for a cancellation
  now: Int,
  taken: [(Text, Int, Int)],
  is_at_limit: Bool,
) -> Text {
  if revision < @revision { return "outdated" }
  if revision == @revision {
    if @slot is not none {
      return if wanted == @booked_for { "booked" } else { "conflict" }
    }

    if @is_canceled { return "canceled" }
  }

  @revision = revision
  @is_canceled = wanted is none
  (arrival, pallets) = wanted else {
    @slot = none
    return "canceled"
  }

  found = plain_slot(taken, max(arrival, now), pallets)
  if @slot is some((_, start, end)) {
    if wanted == @booked_for { return "booked" }
    if now >= start and arrival == @booked_for.0 { return "not_amended begun" }
    if now >= end and is_at_limit { return "not_amended over_limit" }
    if found is none { return "not_amended no_slot" }
  } else {
    if is_at_limit { return "over_limit" }
    if found is none { return "no_slot" }
  }

  @slot = found
  @booked_for = (arrival, pallets)
  "booked"
}

fn Outcome.told(self) -> (Text, Slot?) {
  match self {
    :booked(slot) => ("booked", slot)
    :conflict(slot) => ("conflict", slot)
    :outdated(slot) => ("outdated", slot)
    :not_amended(slot, obstacle) => ("not_amended {obstacle}", slot)
    :no_slot | :over_limit | :canceled => ("{self}", none)
  }
}

// `limit` is ACME's, and BOLT has none. The clock starts just before the docks open.
test "revisions agree with a plain model, as time passes" (steps: List<Step>, limit: Few) {
  (warehouse, zero) = (depot_with_limit(limit), hours.minute_at(monday()))
  var bookings = Bookings(), model = Map<(Code, Shipment), PlainShipment>(), now = 1440 + 410
  for step in steps {
    now += step.pause
    key: (Code, Shipment) = (if step.is_bolt { "BOLT" } else { "ACME" }, "S{step.shipment}")
    (arrival, pallets) = (1440 + 400 + 15 * step.arrival, [1, 5, 10, 34][step.load - 1])

    taken = model.filter_map((other, each) => if other == key { none } else { each.slot })
    due = model.count(
      (other, each) => other.0 == "ACME" and each.slot is some((_, _, end)) and end > now
    )
    wanted = if step.cancels { none } else { some((arrival, pallets)) }
    edit plain = model.get_or_insert(key, PlainShipment {})
    status = plain.receive(step.revision, wanted, now, taken, not step.is_bolt and due >= limit)

    outcome = if step.cancels {
      bookings.cancel(key.0, Cancellation { shipment: key.1, revision: step.revision })
    } else {
      notice = Notice {
        shipment: key.1,
        arrival: monday() + 1m * arrival,
        pallets,
        items: [],
        given_revision: step.revision,
      }

      bookings.apply_notice(warehouse, key.0, notice, monday() + 1m * now)
    }

    expect outcome.told() == (status, bookings.slot(key))
    for other, each in model {
      expect bookings.standing(other)
        == Standing { revision: each.revision, is_canceled: each.is_canceled }
      expect bookings.slot(other)
          .map(slot => (slot.dock, slot.span.start - zero, slot.span.end - zero))
        == each.slot
    }
  }
}

test "a slot is alone unless another at its dock overlaps it" {
  (start, end) = (each(0, 10, 19, 20, 29, 30), each(31, 40, 41, 70))
  var bookings = Bookings()
  spans = [("A", 10, 20), ("A", 40, 50), ("A", 50, 60), ("B", 0, 99), ("A", start, end)]
  slots = spans.map(((dock, from, to)) => Slot { dock, span: Span { start: from, end: to } })
  for index, slot in slots {
    bookings.shipments.insert(("ACME", "S{index}"), Booking { arrival: monday(), pallets: 1, slot })
  }

  expect bookings.is_alone(slots[4]) == (start >= 20 and end <= 40)
}
