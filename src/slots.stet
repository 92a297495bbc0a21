// Finds the earliest free slot. Times are whole minutes since 1970, in UTC.

// A stretch of time, which includes its start and not its end.
pub data Span { start: Int, end: Int } where start < end

// What's known of one dock over the time that's searched.
pub data Diary { dock: Text, max_pallets: Int, openings: List<Span>, booked: List<Span> }

// A truck that's there from `ready` on, and takes `minutes` to unload.
pub data Truck { ready: Int, pallets: Int, minutes: Int } where minutes > 0

pub data Slot { dock: Text, span: Span }

spec fn is_free(booked: [Span], start: Int, minutes: Int) -> Bool {
  every other in booked { other.end <= start or start + minutes <= other.start }
}

spec fn is_within(opening: Span, start: Int, minutes: Int) -> Bool {
  opening.start <= start and start + minutes <= opening.end
}

// Whether this dock could unload this truck from `start` on.
spec fn fits(diary: Diary, truck: Truck, start: Int) -> Bool {
  truck.pallets <= diary.max_pallets
    and truck.ready <= start
    and is_free(diary.booked, start, truck.minutes)
    and any opening in diary.openings { is_within(opening, start, truck.minutes) }
}

// Of the docks that tie, it takes the first.
pub fn earliest(diaries: [Diary], truck: Truck) -> Slot? {
  // The slot is free, is as long as the load needs, and is at an open dock that can take the load.
  claim if result is some(slot) {
    slot.span.end == slot.span.start + truck.minutes and any diary in diaries {
      diary.dock == slot.dock and fits(diary, truck, slot.span.start)
    }
  }

  // No dock could have begun sooner, and a truck is turned away only if nothing fits.
  claim every diary in diaries {
    every start: Int {
      if fits(diary, truck, start) { result is some(slot) and slot.span.start <= start }
    }
  }

  var best: Slot? = none
  for diary in diaries {
    start = earliest_at(diary, truck) else continue
    if best is some(slot) and slot.span.start <= start { continue }
    best = Slot { dock: diary.dock, span: Span { start, end: start + truck.minutes } }
  }

  best
}

fn earliest_at(diary: Diary, truck: Truck) -> Int? {
  claim if result is some(found) { fits(diary, truck, found) }
  claim every start: Int {
    if fits(diary, truck, start) { result is some(found) and found <= start }
  }

  if truck.pallets > diary.max_pallets { return none }
  booked = diary.booked.sorted_by(span => span.start)
  var best: Int? = none
  for opening in diary.openings {
    if best is some(found) and found <= opening.start { continue }
    start = first_gap(booked, max(truck.ready, opening.start), truck.minutes)
    if start + truck.minutes > opening.end { continue }
    best = if best is some(found) { min(found, start) } else { start }
  }

  best
}

// Returns the first time, no sooner than `from`, at which that many minutes are free.
fn first_gap(booked: [Span], from: Int, minutes: Int) -> Int {
  proved require every i in 0..booked.size {
    every j in i..booked.size { booked[i].start <= booked[j].start }
  }

  claim result >= from and is_free(booked, result, minutes)
  claim every start in from..result { not is_free(booked, start, minutes) }

  var start = from
  for other in booked {
    if start + minutes <= other.start { break }
    start = max(start, other.end)
  }

  start
}
