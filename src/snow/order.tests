import ./helpers { depth_at, hourly, minute }

test "a timeline has no tie, and nothing that's out of order or after its end" {
  expect is_timeline(hourly(0, [1, 1, 1]), it => it.at, minute(120))
  numbers = each([0, 60, 60], [0, 120, 60], [0, 60, 121], [-60_001, 0, 60])
  readings = numbers.map(number => depth_at(minute(number), 1))
  expect not is_timeline(readings[..], it => it.at, minute(120))
}
