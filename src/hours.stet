// Turns a dock's weekly hours, which are in local time, into the spans when it's open.
import time
import zone { LocalTime, Zone }
import ./slots { Span }

const ms_per_minute = 60_000
pub const micros_per_minute = 60_000_000

pub type Weekday = mon | tue | wed | thu | fri | sat | sun

type WholeMinute = time.TimeOfDay where it.second == 0 and it.ms == 0, "must be a whole minute"

// A shift begins on each of its days. It ends on the next day, unless `to` is later than `from`.
pub data Shift { days: List<Weekday>, from: WholeMinute, to: WholeMinute }

// Rounds up, so that a slot never begins before the moment that it was asked for.
pub fn minute_at(moment: Moment) -> Int {
  claim (result - 1) * 60_000_000 < moment.micros() <= result * 60_000_000

  moment.micros().ceil_div(micros_per_minute)
}

pub fn moment_at(minute: Int) -> Moment {
  claim result.micros() == minute * 60_000_000

  Moment.from_ms(minute * ms_per_minute)
}

// Returns when the dock is open within `period`, in order. Shifts that meet become one span, so
// that a truck can be unloaded across them.
pub fn openings(shifts: [Shift], local: Zone, period: Span) -> List<Span> {
  claim every span in result { period.start <= span.start and span.end <= period.end }
  claim every i in 1..result.size { result[i - 1].end < result[i].start }

  first_day = next_day(local.to_local(moment_at(period.start)).date, -1)
  last_day = local.to_local(moment_at(period.end)).date
  var spans = List<Span>()
  for day in first_day.through(last_day) {
    for shift in shifts {
      if not shift.days.has(Weekday.all[day.weekday() - 1]) { continue }
      ends_today = shift.from.ms_since_midnight() < shift.to.ms_since_midnight()
      end_day = if ends_today { day } else { next_day(day, 1) }
      start = max(period.start, minute_in(local, LocalTime { date: day, time: shift.from }))
      end = min(period.end, minute_in(local, LocalTime { date: end_day, time: shift.to }))
      if start < end { spans.push(Span { start, end }) }
    }
  }

  prove every span in spans { period.start <= span.start and span.end <= period.end }
  open = joined(spans)
  prove every span in open { covers(open, span.start) and covers(open, span.end - 1) }
  open
}

fn next_day(day: time.Date, step: Int) -> time.Date {
  day.plus_days(step) else panic("the period is far from the calendar's ends")
}

// Returns the first minute at which the clocks show this time or a later one.
fn minute_in(local: Zone, wall: LocalTime) -> Int {
  minute_at(match local.to_moment(wall) {
    :unique(moment) | :ambiguous(moment, _) => moment
    :skipped(before, _) => local.next_change(before) else panic("the clocks jump after that")
  })
}

spec fn covers(spans: [Span], minute: Int) -> Bool {
  any span in spans { span.start <= minute < span.end }
}

fn joined(spans: [Span]) -> List<Span> {
  // It neither adds a minute nor loses one, and there's a break between any two of its spans.
  claim every minute: Int { covers(result, minute) == covers(spans, minute) }
  claim every i in 1..result.size { result[i - 1].end < result[i].start }

  var apart = List<Span>()
  in_order = spans.sorted_by(each => each.start)
  for done, span in in_order {
    invariant every minute: Int { covers(apart, minute) == covers(in_order[..done], minute) }
    invariant if apart.last() is some(last) { done > 0 and last.start <= in_order[done - 1].start }

    if apart.last() is some(last) and span.start <= last.end {
      apart[apart.size - 1] = Span { start: last.start, end: max(last.end, span.end) }
    } else {
      apart.push(span)
    }
  }

  apart
}
