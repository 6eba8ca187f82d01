// Rules 9 and 15: how a hand measurement corrects a working sensor, and what's left of that later.
import json
import random
import ./helpers {
  after_calm, by_hand, complete, depth_at, first_readings, hour, hourly, layers_mm, minute,
  season_after, snowfalls, spans, storms_mm, surface_depths, thicknesses, two_storms, Winter,
}
import ./reading { Reading }
import ./report { Snowfall }
import ./season { Season }

// What a straight line between two depths gives, this many minutes after the first, rounded down.
fn on_line(from_mm: Int, to_mm: Int, minutes: Int, minutes_apart: Int) -> Int {
  (from_mm * (minutes_apart - minutes) + to_mm * minutes).floor_div(minutes_apart)
}

// 300 mm falls in hours 1 to 6. Hour 18 is missing, and hour 19 is 1 mm high.
fn storm_then_noise() -> List<Reading> {
  after_calm(1_000, List.filled_by(17, index => 1_000 + 50 * min(index + 1, 6)))
    + hourly(19, [1_301] + List.filled(5, 1_300))
}

test "a hand measurement corrects a working sensor, without changing storms or surfaces" {
  var season = season_after([800, 900])
  mm = each(1_050, 700)
  season.correct(hour(2), mm)
  expect season.gauge.depth_mm == mm

  season.read_sensor(hour(3), 920, false)
  expect storms_mm(season) == [120] and layers_mm(season.stack) == [120, mm - 110]
}

test "a hand measurement doesn't lose the start of a storm" {
  var season = season_after([800, 825])
  season.correct(hour(1), 825)
  season.read_sensor(hour(2), 850, false)
  expect storms_mm(season) == [50]
}

test "a guide's difference from the sensor only changes the bottom layer" (seed: u32) {
  var rng = random.new(Int(seed)), mm = 5_000, at = hour(0)
  var measured = season_after([mm]), unmeasured = season_after([mm])
  for _ in 0..5 {
    apart = [2, 7, 60, 120][rng.below(4)]
    next_mm = mm + [0, 12, 25, -25, 60, -60, 200, -200][rng.below(8)]
    (minutes, difference_mm) = (rng.below(apart), rng.below(401) - 200)
    hand_mm = on_line(mm, next_mm, minutes, apart) + difference_mm
    measured.correct(at + 1m * minutes, hand_mm)

    at += 1m * apart
    mm = next_mm
    measured.read_sensor(at, mm, true)
    unmeasured.read_sensor(at, mm, true)
    expect measured.sensor.correction_mm == difference_mm and measured.storms == unmeasured.storms
    var expected = layers_mm(unmeasured.stack)
    expected[expected.size - 1] += difference_mm
    expect layers_mm(measured.stack) == expected
  }
}

test "a difference from the sensor isn't snowfall on bare ground either" {
  var season = season_after([0])
  (hand_mm, layers) = each((0, [5]), (55, [60]))
  season.correct(hour(0) + 55m, hand_mm)
  season.read_sensor(hour(1), 60, false)
  expect storms_mm(season) == [60] and layers_mm(season.stack) == layers[..]
}

test "a guide who finds more than the sensor's first snow has found old snow under it" {
  var season = season_after([each(0, -200)])
  ground_mm = season.sensor.last?.mm else panic("it has read one depth")
  season.correct(hour(0) + 55m, 155)
  season.read_sensor(hour(1), ground_mm + 60, false)
  expect storms_mm(season) == [60] and layers_mm(season.stack) == [60, 100]
}

test "a measurement in the minute of a season's first reading corrects the sensor" {
  report = Winter(first_readings(), [by_hand(hour(2), 1_000)]).report()
  expect report.depth_mm == 1_100 and report.hand_correction_mm == -100
}

test "a mistyped measurement erases a surface until it's withdrawn, though a true one follows" {
  readings = two_storms() + hourly(49, List.filled(12, 1_400))
  mistyped = by_hand(hour(50), 140)
  retaken = by_hand(hour(53), 1_400)
  standing = Winter(readings, [mistyped, retaken]).report()
  withdrawn = Winter(readings, [retaken]).report()
  expect thicknesses(standing) == [100, 1_300] and thicknesses(withdrawn) == [100, 300, 1_000]
  for report in [standing, withdrawn] {
    expect snowfalls(report) == [complete(100, 0), complete(300, 0)]
    expect report.hand_correction_mm == 0
  }
}

test "measuring just what the sensor reads in that minute leaves no correction" {
  readings = after_calm(1_000, [1_025, 1_050, 1_075, 1_100])
  report = Winter(readings, [by_hand(hour(1), 1_025)]).report()
  expect report.depth_mm == 1_100 and report.hand_correction_mm == 0
  expect snowfalls(report) == [Snowfall { mm: 100, board_mm: 0, complete: true }]
}

test "a measurement in falling snow is compared with the sensor at its own minute" {
  readings = after_calm(1_000, [1_060, 1_120, 1_180, 1_240, 1_240, 1_240])
  (measured_mm, correction_mm) = each((1_115, 0), (1_215, 100))
  report = Winter(readings, [by_hand(hour(1) + 55m, measured_mm)]).report()
  expect report.depth_mm == 1_240 + correction_mm and report.hand_correction_mm == correction_mm
  expect thicknesses(report) == [240, 1_000 + correction_mm]
  expect snowfalls(report) == [Snowfall { mm: 240, board_mm: 0, complete: true }]
}

test "a measurement is compared with the averaged depths, once the later one is believed" {
  readings = hourly(0, [1_000, 1_000, 1_000])
    + [130, 190, 250].map(number => depth_at(minute(number), 1_060))
  (number, correction_mm) = each((249, 15), (250, 0))
  history = Winter(readings, [by_hand(minute(125), 1_015)]).history(minute(number))
  expect history.season.sensor.correction_mm == correction_mm
}

test "a measurement is only compared with a next depth that's within two hours of the last" {
  var season = season_after([1_000])
  (late, correction_mm) = each((0m, 0), (1m, 50))
  season.correct(hour(1), 1_050)
  season.read_sensor(hour(2) + late, 1_100, false)
  expect season.sensor.correction_mm == correction_mm and storms_mm(season) == [100]
}

// Six depths, which may be thin or below zero. The guide may first have made a wild measurement.
test "measurements that agree with the sensor leave the season as it would have been" (seed: u32) {
  var rng = random.new(Int(seed)), mm = [-20, 0, 10, 40, 1_000][rng.below(5)], at = hour(0)
  var measured = season_after([mm]), unmeasured = season_after([mm])
  for _ in 0..5 {
    apart = [2, 7, 60, 120][rng.below(4)]
    next_mm = max(mm + [0, 12, 25, -25, 60, -60, 200, -200][rng.below(8)], -20)
    (minutes, is_thawing) = (rng.below(apart), rng.below(2) == 0)
    agreed_mm = on_line(mm, next_mm, minutes, apart)
    if agreed_mm >= 0 {
      if minutes > 0 and rng.below(3) == 0 { measured.correct(at, rng.below(2_000)) }
      measured.correct(at + 1m * minutes, agreed_mm)
    }

    at += 1m * apart
    mm = next_mm
    measured.read_sensor(at, mm, is_thawing)
    unmeasured.read_sensor(at, mm, is_thawing)
    expect measured.sensor.correction_mm == 0
      and measured.gauge.depth_mm == unmeasured.gauge.depth_mm
    expect measured.storms == unmeasured.storms and measured.stack.layers == unmeasured.stack.layers
  }
}

// Days of storms, pauses, noise, and snow so light that it takes over a clear spell to count.
test "measurements that agree with the sensor never move, join or divide storms" (seed: u32) {
  var rng = random.new(Int(seed)), mm = 5_000, at = hour(0)
  var measured = season_after([mm]), unmeasured = season_after([mm])
  for _ in 0..20 {
    gain_mm = [0, 0, 1, 2, -5, 40][rng.below(6)]
    for _ in 0..=rng.below(16) {
      apart = [59, 60, 120][rng.below(3)]
      (minutes, next_mm) = (rng.below(apart), mm + gain_mm + [0, 0, 0, 0, 1, -1][rng.below(6)])
      measured.correct(at + 1m * minutes, on_line(mm, next_mm, minutes, apart))

      at += 1m * apart
      mm = next_mm
      measured.read_sensor(at, mm, false)
      unmeasured.read_sensor(at, mm, false)
      expect measured.storms == unmeasured.storms
      expect measured.stack.layers == unmeasured.stack.layers
    }
  }
}

test "measuring what the sensor reads doesn't make a storm of 1 mm of noise" {
  report = Winter(storm_then_noise(), [by_hand(hour(18) + 30m, 1_300)]).report()
  expect snowfalls(report) == [complete(300, 0)] and spans(report) == [(hour(0), hour(6))]
  expect report.since_clear_spell?.snowfall == complete(300, 0) and surface_depths(report) == [300]
  expect json.encode(report) == json.encode(Winter(storm_then_noise()).report())
}

test "corrected snow still melts away" {
  var season = season_after([100])
  season.correct(hour(1), 180)
  season.read_sensor(hour(2), 0, true)
  expect season.stack.layers.is_empty()
}

test "a correction still ends under thin snow if the sensor wasn't below zero" {
  readings = after_calm(100, List.filled_by(15, index => 95 - 5 * index))
  report = Winter(readings, [by_hand(hour(-10), 300)]).report()
  expect report.depth_mm == 25 and report.hand_correction_mm == 0
}

test "a storm on bare ground is counted, though a guide lowered the depth before the melt" {
  var season = season_after([300])
  season.correct(hour(0), 100)
  season.read_sensor(hour(1), 0, true)
  season.read_sensor(hour(2), 200, false)
  expect storms_mm(season) == [200] and layers_mm(season.stack) == [200]
}

test "a sensor whose zero is low keeps that much of its correction under thin snow" {
  storm = List.filled_by(10, index => -300 + 34 * (index + 1))
  readings = after_calm(-300, storm + List.filled_by(19, index => 39 - index))
  measurements = [by_hand(hour(-10), 0), by_hand(hour(12), 438)]
  report = Winter(readings, measurements[..each(1, 2)]).report()
  expect report.depth_mm == 321 and report.hand_correction_mm == 300

  // The sensor counted as out until it was measured, which was within 12 hours of the storm.
  expect snowfalls(report) == [Snowfall { mm: 340, board_mm: 0, complete: false }]
}

// Snow comes and goes around the depth at which the sensor reads 30. Guides measure it truly.
test "a low sensor that was set on bare ground gives the true depth all season" (seed: u32) {
  var rng = random.new(Int(seed)), snow_mm = 0, at = hour(0)
  zero_mm = -rng.below(501)
  var season = season_after([zero_mm])
  season.correct(at, 0)
  for _ in 0..60 {
    at += [1h, 2h, 5h][rng.below(3)]
    snow_mm = [0, 30 - zero_mm, 31 - zero_mm, rng.below(700)][rng.below(4)]
    season.read_sensor(at, zero_mm + snow_mm, rng.below(2) == 0)
    expect season.sensor.correction_mm == -zero_mm
      and snow_mm - 30 <= season.gauge.depth_mm <= snow_mm
    if season.gauge.depth_mm == snow_mm and rng.below(5) == 0 { season.correct(at, snow_mm) }
  }
}

// Guides find more than the sensor does, or stand in for it. Each depth lasts until it's read
// again, after one hour or after an outage.
test "thin snow leaves as much of a correction as the sensor was found below zero" (seed: u32) {
  var rng = random.new(Int(seed)), season = Season(), at = hour(0), lowest_mm = 0
  for _ in 0..10 {
    mm = [-400, -150, -1, 0, 30, 31, 200][rng.below(7)]
    (last, before_mm) = (season.sensor.last, season.sensor.correction_mm)
    season.read_sensor(at, mm, false)
    is_thin = last is some(previous) and previous.mm > 30 >= mm
    expect season.sensor.correction_mm
      == if is_thin { min(before_mm, -lowest_mm) } else { before_mm }

    hand_mm = max(mm, 0) + rng.below(300)
    match rng.below(4) {
      0 => {
        season.correct(at + 30m, hand_mm)
        lowest_mm = min(lowest_mm, mm)
      }
      1 => season.stand_in(at + 30m, hand_mm, false)
      2 => {
        at += 4h
        season.stand_in(at, hand_mm, false)
      }
      else => {}
    }

    at += [1h, 3h][rng.below(2)]
    season.read_sensor(at, mm, false)
    at += 1h
  }
}
