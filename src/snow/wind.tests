import random
import ./helpers { hour }
import ./reading { Wind }

fn blowing(number: Int, speed_kmh: F64, from_degrees: F64) -> Reading {
  wind = Wind { speed_kmh, from_degrees }
  Reading { at: hour(number), depth_mm: none, temperature_c: none, wind }
}

test "a bearing belongs to the nearest of eight directions" {
  expect direction_of(each(0.0, 22.4, 337.5, 360.0)) == :n
  expect direction_of(22.5) == :ne and direction_of(225.0) == :sw and direction_of(337.4) == :nw
}

test "strong wind is counted by direction, and cut to the span" {
  readings = [
    blowing(0, 50.0, 90.0),
    blowing(1, 30.0, 270.0),
    blowing(2, 29.9, 270.0),
    blowing(4, 60.0, 0.0),
  ]
  log = WindLog(readings, 30.0, hour(4))
  expect log.strong_time(hour(0), hour(4)) == [2h, 0s, 0s, 0s, 0s, 0s, 1h, 0s]
  expect log.strong_time(hour(0) + 15m, hour(3)) == [1h, 0s, 0s, 0s, 0s, 0s, 45m, 0s]
  expect log.coverage.is_complete(hour(0), hour(4))
}

test "no wind is made up for an outage" {
  log = WindLog([blowing(0, 50.0, 0.0), blowing(3, 50.0, 0.0)], 30.0, hour(3))
  expect log.strong_time(hour(0), hour(3)) == [0s; 8]
  expect not log.coverage.is_complete(hour(0), hour(3))
}

test "strong wind agrees with a count of each minute" (seed: u32) {
  var rng = random.new(Int(seed)), readings = List<Reading>(), at = hour(0)

  // For each minute, the position of the direction that strong wind came from.
  var minutes = List<Int?>(), silence = 1_000
  for _ in 0..rng.below(12) {
    wait = [1, 10, 60, 120, 121][rng.below(5)]
    at += 1m * wait
    silence += wait
    minutes.grow_by(wait, none)
    (sector, speed_kmh) = (rng.below(8), [0.0, 29.9, 30.0, 80.0][rng.below(4)])
    from_degrees = F64((sector * 45 + rng.below(45) - 22).floor_mod(360))
    wind = if rng.below(5) == 0 { none } else { some(Wind { speed_kmh, from_degrees }) }
    readings.push(Reading { at, depth_mm: 0, temperature_c: none, wind })
    if wind is none { continue }
    if speed_kmh >= 30.0 and silence <= 120 {
      for minute in (minutes.size - silence)..minutes.size { minutes[minute] = sector }
    }

    silence = 0
  }

  to = rng.below(minutes.size + 1)
  from = rng.below(to + 1)
  times = WindLog(readings, 30.0, at).strong_time(hour(0) + 1m * from, hour(0) + 1m * to)
  for sector, time in times {
    expect time == 1m * minutes[from..to].count(it => it == sector)
  }
}
