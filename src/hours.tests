import tzdata

fn shift(days: List<Weekday>, from: Str, to: Str) -> Shift {
  Shift {
    days,
    from: time.TimeOfDay.parse(from) else panic("that's a time"),
    to: time.TimeOfDay.parse(to) else panic("that's a time"),
  }
}

fn utc(text: Str) -> Int {
  minute_at(time.parse("2027-{text}:00Z") else panic("that's a time"))
}

fn between(start: Str, end: Str) -> Span { Span { start: utc(start), end: utc(end) } }

fn berlin() -> Zone { tzdata.load("Europe/Berlin") else panic("that's a zone") }

// 1 March 2027 is a Monday.
test "hours are local, and a night shift runs into the next day" {
  shifts = [shift([:mon, :wed], "06:00", "14:00"), shift([:sun], "22:00", "04:00")]
  expect openings(shifts, berlin(), between("03-01T00:00", "03-03T09:00")) == [
    between("03-01T00:00", "03-01T03:00"),
    between("03-01T05:00", "03-01T13:00"),
    between("03-03T05:00", "03-03T09:00"),
  ]
}

test "a dock that never closes has one opening, even when the clocks change" {
  year = between("01-01T00:00", "12-31T00:00")
  expect openings([shift(copy Weekday.all, "02:30", "02:30")], berlin(), year) == [year]
}

test "a shift that ends in a skipped or a repeated hour ends as soon as the clocks reach that time" {
  shifts = [shift([:sun], "01:00", "02:30")]
  expect openings(shifts, berlin(), between("03-27T00:00", "03-29T00:00"))
    == [between("03-28T00:00", "03-28T01:00")]
  expect openings(shifts, berlin(), between("10-30T00:00", "11-01T00:00"))
    == [between("10-30T23:00", "10-31T00:30")]
}

data HourlyShift { day: Weekday, from: time.Hour, to: time.Hour }

test "an hour is in an opening just when some shift covers it" (given: List<HourlyShift>) {
  week = between("03-01T00:00", "03-08T00:00")
  shifts =
    given.map(each => shift([each.day], "{each.from.zero_pad(2)}:00", "{each.to.zero_pad(2)}:00"))
  spans = openings(shifts, Zone.new_utc(), week)
  for index in 1..spans.size { expect spans[index - 1].end < spans[index].start }
  for hour in 0..168 {
    is_covered = given.any(each => {
      since_start = (hour - 24 * Int(each.day) - each.from).floor_mod(168)
      since_start <= (each.to - each.from - 1).floor_mod(24)
    })

    expect spans.any(span => span.start <= week.start + 60 * hour < span.end) == is_covered
  }
}

// The zones differ in when their clocks change, and by how much. Each date is a day before that.
const clock_changes = [
  ("Europe/Berlin", "03-27"),
  ("Europe/Berlin", "10-30"),
  ("America/Santiago", "04-03"),
  ("America/Santiago", "09-04"),
  ("Australia/Lord_Howe", "04-03"),
  ("Australia/Lord_Howe", "10-02"),
]

type Quarter = Int where 0 <= it < 96
data WeekendShift { is_sunday: Bool, from: Quarter, to: Quarter }

fn clock_text(quarter: Quarter) -> Text {
  "{(quarter / 4).zero_pad(2)}:{(quarter % 4 * 15).zero_pad(2)}"
}

// This only ever asks what the clocks show, where `openings` asks when they show a given time.
test "when the clocks change, a dock is open just if the latest time they've shown is in a shift" (
  given: WeekendShift,
) {
  shifts = [
    shift(
      [if given.is_sunday { :sun } else { :sat }],
      clock_text(given.from),
      clock_text(given.to),
    ),
  ]
  opens = (if given.is_sunday { 6 } else { 5 }) * 96 + given.from
  length = 1 + (given.to - given.from - 1).floor_mod(96)
  for (name, day) in clock_changes {
    local = tzdata.load(name) else panic("that's a zone")
    start = utc("{day}T00:00")
    spans = openings(shifts, local, Span { start, end: start + 2 * 1440 })
    var latest = 0  // in quarters of an hour since Monday began
    for minute in start..start + 2 * 1440 by 15 {
      shown = local.to_local(moment_at(minute))
      days = if shown.date.weekday() == 1 { 7 } else { shown.date.weekday() - 1 }
      latest = max(latest, days * 96 + shown.time.hour * 4 + shown.time.minute / 15)
      is_open = spans.any(span => span.start <= minute < span.end)
      expect is_open == (opens <= latest < opens + length)
    }
  }
}
