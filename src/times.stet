// The times that callers send, and the seasons that they fall in.
import error
import time

const earliest = Moment.from_seconds(946_684_800)  // The start of 2000.

// A station's clock may run a little fast.
const max_clock_lead = 5m

// Returns the minute that a time falls in, or fails with 400, naming `field`.
pub fn checked_minute(at: Moment, now: Moment, field: Str) -> Moment {
  if at < earliest {
    fail error.with_field(error.bad_request("is before 2000"), field)
  }

  if at > now + max_clock_lead {
    fail error.with_field(error.bad_request("is in the future"), field)
  }

  at.round_down(1m)
}

// Returns the latest start of this month, in UTC, that isn't after `at`.
pub fn season_start(at: Moment, month: time.Month) -> Moment {
  date = time.date(at)
  year = if date.month >= month { date.year } else { date.year - 1 }
  time.Date { year, month, day: 1 }.start_of_day()
}

test "a season starts at midnight on the first of its month" {
  start = time.Date { year: 2026, month: 9, day: 1 }.start_of_day()
  expect season_start(start + each(0s, 24h * 365 - 1m), 9) == start
  expect season_start(start - 1m, 9) == start - 24h * 365
}
