import ./helpers { hour }

test "a span is complete just when every hour of it lies between readings two hours apart at most" {
  hours = [0, 1, 2, 3, 4, 5, 6]
  for pattern in 0..128 {
    working = hours.filter(number => (pattern >> number) & 1 == 1)
    coverage = Coverage(working.map(number => hour(number)), hour(7))
    for from in 0..7 {
      var has_no_gap = true
      for to in (from + 1)..=7 {
        before = working.last_where(number => number < to)
        after = working.first_where(number => number >= to) else 7
        has_no_gap = has_no_gap and before is some(number) and after - number <= 2
        expect coverage.is_complete(hour(from), hour(to)) == has_no_gap
      }
    }
  }
}

test "an outage starts one minute past two hours" {
  expect Coverage([hour(0)], hour(2)).is_complete(hour(0), hour(2))
  expect not Coverage([hour(0)], hour(2) + 1m).is_complete(hour(0), hour(2) + 1m)
}
