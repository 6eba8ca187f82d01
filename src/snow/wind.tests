import ./reading { Wind }

fn hour(number: Int) -> Moment { Moment.epoch() + 1h * (100 + number) }

fn blowing(number: Int, speed_kmh: F64, from_degrees: F64) -> Reading {
  wind = Wind { speed_kmh, from_degrees }
  Reading { at: hour(number), depth_mm: none, temperature_c: none, wind }
}

test "a bearing belongs to the nearest of eight directions" {
  expect direction_of(each(0.0, 22.4, 337.5, 360.0)) == :n
  expect direction_of(22.5) == :ne and direction_of(225.0) == :sw and direction_of(337.4) == :nw
}

test "strong wind is counted by direction, and cut to the span" {
  readings = [
    blowing(0, 50.0, 90.0),
    blowing(1, 30.0, 270.0),
    blowing(2, 29.9, 270.0),
    blowing(4, 60.0, 0.0),
  ]
  log = WindLog(readings, 30.0, hour(4))
  expect log.strong_time(hour(0), hour(4)) == [2h, 0s, 0s, 0s, 0s, 0s, 1h, 0s]
  expect log.strong_time(hour(0) + 15m, hour(3)) == [1h, 0s, 0s, 0s, 0s, 0s, 45m, 0s]
  expect log.coverage.is_complete(hour(0), hour(4))
}

test "no wind is made up for an outage" {
  log = WindLog([blowing(0, 50.0, 0.0), blowing(3, 50.0, 0.0)], 30.0, hour(3))
  expect log.strong_time(hour(0), hour(3)) == [0s; 8]
  expect not log.coverage.is_complete(hour(0), hour(3))
}
