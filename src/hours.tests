import tzdata

fn shift(days: List<Weekday>, from: Str, to: Str) -> Shift {
  Shift {
    days,
    from: time.TimeOfDay.parse(from) else panic("that's a time"),
    to: time.TimeOfDay.parse(to) else panic("that's a time"),
  }
}

fn utc(text: Str) -> Int {
  minute_at(time.parse("2027-{text}:00Z") else panic("that's a time"))
}

fn between(start: Str, end: Str) -> Span { Span { start: utc(start), end: utc(end) } }

fn berlin() -> Zone { tzdata.load("Europe/Berlin") else panic("that's a zone") }

// 1 March 2027 is a Monday.
test "hours are local, and a night shift runs into the next day" {
  shifts = [shift([:mon, :wed], "06:00", "14:00"), shift([:sun], "22:00", "04:00")]
  expect openings(shifts, berlin(), between("03-01T00:00", "03-03T09:00")) == [
    between("03-01T00:00", "03-01T03:00"),
    between("03-01T05:00", "03-01T13:00"),
    between("03-03T05:00", "03-03T09:00"),
  ]
}

test "a dock that never closes has one opening, even when the clocks change" {
  year = between("01-01T00:00", "12-31T00:00")
  expect openings([shift(copy Weekday.all, "02:30", "02:30")], berlin(), year) == [year]
}

test "a shift that ends in a skipped or a repeated hour ends as soon as the clocks reach that time" {
  shifts = [shift([:sun], "01:00", "02:30")]
  expect openings(shifts, berlin(), between("03-27T00:00", "03-29T00:00"))
    == [between("03-28T00:00", "03-28T01:00")]
  expect openings(shifts, berlin(), between("10-30T00:00", "11-01T00:00"))
    == [between("10-30T23:00", "10-31T00:30")]
}

data HourlyShift { day: Weekday, from: time.Hour, to: time.Hour }

test "an hour is in an opening just when some shift covers it" (given: List<HourlyShift>) {
  week = between("03-01T00:00", "03-08T00:00")
  shifts =
    given.map(each => shift([each.day], "{each.from.zero_pad(2)}:00", "{each.to.zero_pad(2)}:00"))
  spans = openings(shifts, Zone.new_utc(), week)
  for index in 1..spans.size { expect spans[index - 1].end < spans[index].start }
  for hour in 0..168 {
    is_covered = given.any(each => {
      since_start = (hour - 24 * Int(each.day) - each.from).floor_mod(168)
      since_start <= (each.to - each.from - 1).floor_mod(24)
    })

    expect spans.any(span => span.start <= week.start + 60 * hour < span.end) == is_covered
  }
}
