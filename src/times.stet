// The times that callers send.
import error

const earliest = Moment.from_seconds(946_684_800)  // The start of 2000.

// A station's clock may run a little fast.
const max_clock_lead = 5m

// Returns the minute that a time falls in, or fails with 400, naming `field`.
pub fn checked_minute(at: Moment, now: Moment, field: Str) -> Moment {
  if at < earliest {
    fail error.with_field(error.bad_request("is before 2000"), field)
  }

  if at > now + max_clock_lead {
    fail error.with_field(error.bad_request("is in the future"), field)
  }

  at.round_down(1m)
}
