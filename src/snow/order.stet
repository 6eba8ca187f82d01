// Lists that are in order of time.

// Whether any of `times`, which are in order, is `from`, `to` or between them.
pub fn has_between(times: [Moment], from: Moment, to: Moment) -> Bool {
  times.get(times.partition_point(at => at < from)) is some(at) and at <= to
}
