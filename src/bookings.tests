import json
import time
import ./supplier

// Dock Van takes 5 pallets on Tuesdays from 07:00 to 08:00 UTC. Dock Main takes 33 on Tuesdays and
// Thursdays from 07:00 to 11:00. A truck takes 10 minutes, and 2 for each pallet.
fn depot() -> Warehouse { json.decode<Warehouse>(supplier.config) }

fn at(text: Str) -> Moment { time.parse(text) else panic("that's a time") }

fn monday() -> Moment { at("2027-03-01T00:00:00Z") }

fn first_start(arrival: Str, now: Str) -> Moment? {
  var bookings = Bookings()
  notice = Notice { shipment: "S", arrival: at(arrival), pallets: 20, items: [] }
  :booked(slot) = bookings.book(depot(), "ACME", notice, at(now)) else return none
  hours.moment_at(slot.span.start)
}

test "a slot is never before the arrival, in the past, or too far ahead" {
  now = "2027-03-02T08:00:30Z"
  expect first_start("2027-03-02T09:00:01Z", now) == at("2027-03-02T09:01:00Z")
  expect first_start("0000-01-01T00:00:00Z", now) == at("2027-03-02T08:01:00Z")
  expect first_start("2027-03-16T07:11:00Z", now) == at("2027-03-16T07:11:00Z")
  expect first_start("2027-03-16T07:12:00Z", now) is none
  expect first_start("9999-12-31T23:59:59Z", now) is none
}

type Load = Int where 1 <= it <= 35
type Lateness = Int where 0 <= it <= 300

data Request {
  is_bolt: Bool,
  shipment: time.Hour,
  is_next_week: Bool,
  minute: Lateness,
  pallets: Load,
}

// Tries each minute in turn. Times are minutes since Monday began.
fn plain_slot(taken: [(Text, Int, Int)], arrival: Int, pallets: Int) -> (Text, Int, Int)? {
  length = 10 + 2 * pallets
  for day in [1, 3, 8, 10] {
    for start in max(arrival, day * 1440 + 420)..day * 1440 + 660 {
      for (dock, most, closing) in [("Van", 5, 480), ("Main", 33, 660)] {
        is_open = (dock == "Main" or day % 7 == 1) and start + length <= day * 1440 + closing
        clashes =
          taken.any(((name, from, to)) => name == dock and from < start + length and start < to)
        if pallets <= most and is_open and not clashes { return (dock, start, start + length) }
      }
    }
  }

  none
}

test "bookings agree with a search of every minute" (requests: List<Request>) {
  warehouse = depot()
  zero = hours.minute_at(monday())
  var bookings = Bookings(), taken = List<(Text, Int, Int)>(), firsts = List<Request>()
  for request in requests {
    arrival = (if request.is_next_week { 8 } else { 1 }) * 1440 + 400 + request.minute
    notice = Notice {
      shipment: "S{request.shipment}",
      arrival: monday() + 1m * arrival,
      pallets: request.pallets,
      items: [],
    }

    outcome =
      bookings.book(warehouse, if request.is_bolt { "BOLT" } else { "ACME" }, notice, monday())

    earlier = firsts.find_where(
      first => first.is_bolt == request.is_bolt and first.shipment == request.shipment
    )
    expected = if earlier is some(index) {
      some(taken[index])
    } else {
      plain_slot(taken, arrival, request.pallets)
    }

    (dock, start, end) = expected else {
      expect outcome == :no_slot
      continue
    }

    slot = Slot { dock, span: Span { start: zero + start, end: zero + end } }
    is_changed = earlier is some(index) and firsts[index] != request
    expect outcome == if is_changed { :conflict(slot) } else { :booked(slot) }
    if earlier is none {
      taken.push((dock, start, end))
      firsts.push(request)
    }

    expect bookings.shipments.size() == taken.size
  }
}

test "a slot is alone unless another at its dock overlaps it" {
  (start, end) = (each(0, 10, 19, 20, 29, 30), each(31, 40, 41, 70))
  var bookings = Bookings()
  spans = [("A", 10, 20), ("A", 40, 50), ("A", 50, 60), ("B", 0, 99), ("A", start, end)]
  slots = spans.map(((dock, from, to)) => Slot { dock, span: Span { start: from, end: to } })
  for index, slot in slots {
    bookings.shipments.insert(("ACME", "S{index}"), Booking { arrival: monday(), pallets: 1, slot })
  }

  expect bookings.is_alone(slots[4]) == (start >= 20 and end <= 40)
}
