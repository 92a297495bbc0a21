// Limits the lines about callers that haven't signed in, so that they can't crowd out the bookings.
import rate_limit { Bucket, BucketLimit }

const limit = BucketLimit { burst: 100, n: 1, per: 1s }

// `left_out` counts the lines since the last that was written.
pub type Tally { lines: Bucket, left_out: Int = 0 }

pub fn Tally.new() -> Tally { Tally { lines: Bucket.full(limit, Clock.monotonic()) } }

pub shared port Allowance = Tally { spend }

// Returns none if this line is to be left out, and otherwise how many were since the last.
fn Tally.spend(edit self, now: MonotonicTime) -> Int? {
  if @lines.try_take(limit, now) is :allowed { return replace(edit @left_out, 0) }
  @left_out += 1
  none
}

pub fn log(line: LogLine) {
  left_out = Allowance.spend(Clock.monotonic()) else return
  if left_out > 0 {
    Log.line("left out {left_out} lines about callers that didn't sign in")
  }

  Log.line(line)
}
