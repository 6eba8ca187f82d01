// Lists that are in order of time.

// Whether each item is later than all of those before it.
pub spec fn in_order<T: Exact>(items: [T], time_of: fn(T) -> Moment) -> Bool {
  every j in 0..items.size {
    every i in 0..j { time_of(items[i]) < time_of(items[j]) }
  }
}

// Whether any of `times`, which are in order, is `from`, `to` or between them.
pub fn has_between(times: [Moment], from: Moment, to: Moment) -> Bool {
  claim if in_order(times, at => at) {
    result == any at in times { from <= at <= to }
  }

  times.get(times.partition_point(at => at < from)) is some(at) and at <= to
}
