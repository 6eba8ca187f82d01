// Lists that are in order of time.

// Whether each item is later than all of those before it.
pub spec fn in_order<T: Exact>(items: [T], time_of: fn(T) -> Moment) -> Bool {
  every j in 0..items.size {
    every i in 0..j { time_of(items[i]) < time_of(items[j]) }
  }
}

// The same, with nothing before 1970 or after `end`.
pub spec fn runs_until<T: Exact>(items: [T], time_of: fn(T) -> Moment, end: Moment) -> Bool {
  in_order(items, time_of) and every item in items { Moment.epoch() <= time_of(item) <= end }
}

// Tests `runs_until` in one pass.
pub fn is_timeline<T>(items: [T], time_of: fn(T) -> Moment, end: Moment) -> Bool {
  claim result == runs_until(items, time_of, end)

  for index, item in items {
    if not (Moment.epoch() <= time_of(item) <= end) { return false }
    if index > 0 and time_of(items[index - 1]) >= time_of(item) { return false }
  }

  true
}

// Whether any of `times`, which are in order, is `from`, `to` or between them.
pub fn has_between(times: [Moment], from: Moment, to: Moment) -> Bool {
  claim if in_order(times, at => at) {
    result == any at in times { from <= at <= to }
  }

  times.get(times.partition_point(at => at < from)) is some(at) and at <= to
}

// Whether `earlier` is all that `later` has up to `end`, so that nothing arrived late.
pub spec fn is_cut_at<T: Exact>(
  earlier: [T],
  later: [T],
  time_of: fn(T) -> Moment,
  end: Moment,
) -> Bool {
  earlier.is_prefix_of(later)
    and every i in 0..later.size { (i < earlier.size) == (time_of(later[i]) <= end) }
}
