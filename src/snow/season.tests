import random
import ./helpers { hour, layers_mm, season_after, storms_mm }

test "snow that was there at the first reading is a base, and not a storm" {
  season = season_after([800, 800])
  expect season.storms.is_empty() and layers_mm(season.stack) == [800]
}

test "a storm runs from the last calm reading to its last new snow, and settling leaves it alone" {
  season = season_after([800, 800, 820, 840, 900, 880, 850])
  expect season.storms == [Storm { started_at: hour(1), last_snow_at: hour(4), snowfall_mm: 100 }]
  expect layers_mm(season.stack) == [50, 800]
}

test "twelve hours without snow divide two storms, and eleven don't" {
  expect storms_mm(season_after([0, 100] + List.filled(11, 100) + [150])) == [150]

  divided = season_after([0, 100] + List.filled(12, 100) + [150])
  expect storms_mm(divided) == [100, 50] and layers_mm(divided.stack) == [50, 100]
}

test "a storm whose layer melts away keeps its snowfall" {
  season = season_after([800, 900, 850, 790], is_thawing: true)
  expect storms_mm(season) == [100] and layers_mm(season.stack) == [790]
}

test "an outage isn't a clear spell" {
  var season = season_after([800, 900])
  season.read_sensor(hour(40), 1_000, false)
  expect storms_mm(season) == [200]
}

test "a hand measurement corrects a working sensor, without changing storms or surfaces" {
  var season = season_after([800, 900])
  mm = each(1_050, 700)
  season.correct(hour(2), mm)
  expect season.gauge.depth_mm == mm

  season.read_sensor(hour(3), 920, false)
  expect storms_mm(season) == [120] and layers_mm(season.stack) == [120, mm - 110]
}

test "a hand measurement doesn't lose the start of a storm" {
  var season = season_after([800, 825])
  season.correct(hour(1), 825)
  season.read_sensor(hour(2), 850, false)
  expect storms_mm(season) == [50]
}

test "corrected snow still melts away" {
  var season = season_after([100])
  season.correct(hour(1), 180)
  season.read_sensor(hour(2), 0, true)
  expect season.stack.layers.is_empty()
}

// Snow comes and goes around the depth at which the sensor reads 30. Guides measure it truly.
test "a low sensor that was set on bare ground gives the true depth all season" (seed: u32) {
  var rng = random.new(Int(seed)), snow_mm = 0, at = hour(0)
  zero_mm = -rng.below(501)
  var season = season_after([zero_mm])
  season.correct(at, 0)
  for _ in 0..60 {
    at += [1h, 2h, 5h][rng.below(3)]
    snow_mm = [0, 30 - zero_mm, 31 - zero_mm, rng.below(700)][rng.below(4)]
    season.read_sensor(at, zero_mm + snow_mm, rng.below(2) == 0)
    expect season.sensor.correction_mm == -zero_mm
      and snow_mm - 30 <= season.gauge.depth_mm <= snow_mm
    if season.gauge.depth_mm == snow_mm and rng.below(5) == 0 { season.correct(at, snow_mm) }
  }
}

// Guides find more than the sensor does, or stand in for it. Each depth lasts until it's read
// again, after one hour or after an outage.
test "thin snow leaves as much of a correction as the sensor was found below zero" (seed: u32) {
  var rng = random.new(Int(seed)), season = Season(), at = hour(0), lowest_mm = 0
  for _ in 0..10 {
    mm = [-400, -150, -1, 0, 30, 31, 200][rng.below(7)]
    (last, before_mm) = (season.sensor.last, season.sensor.correction_mm)
    season.read_sensor(at, mm, false)
    is_thin = last is some(previous) and previous.mm > 30 >= mm
    expect season.sensor.correction_mm
      == if is_thin { min(before_mm, -lowest_mm) } else { before_mm }

    hand_mm = max(mm, 0) + rng.below(300)
    match rng.below(4) {
      0 => {
        season.correct(at + 30m, hand_mm)
        lowest_mm = min(lowest_mm, mm)
      }
      1 => season.stand_in(at + 30m, hand_mm, false)
      2 => {
        at += 4h
        season.stand_in(at, hand_mm, false)
      }
      else => {}
    }

    at += [1h, 3h][rng.below(2)]
    season.read_sensor(at, mm, false)
    at += 1h
  }
}

test "a storm on bare ground is counted, though a guide lowered the depth before the melt" {
  var season = season_after([300])
  season.correct(hour(0), 100)
  season.read_sensor(hour(1), 0, true)
  season.read_sensor(hour(2), 200, false)
  expect storms_mm(season) == [200] and layers_mm(season.stack) == [200]
}

test "one low reading in a clear spell doesn't join two storms" {
  season = season_after([1_000, 1_200, 1_160, 1_148] + List.filled(16, 1_160) + [1_260])
  expect storms_mm(season) == [200, 112] and layers_mm(season.stack) == [112, 148, 1_000]
  expect season.storms[1].started_at == hour(19)
}

test "whatever came before, twelve hours with no rise end a storm and leave a surface" (seed: u32) {
  var rng = random.new(Int(seed)), depths = List<Int>(), mm = 5_000
  for _ in 0..=rng.below(30) {
    mm += [0, 1, -1, 12, -12, 25, -25, 60, -60][rng.below(9)]
    depths.push(mm)
  }

  for _ in 0..(12 + rng.below(20)) {
    mm -= [0, 0, 0, 1][rng.below(4)]
    depths.push(mm)
  }

  season = season_after(depths + [mm + 100])
  expect season.storms.size == season_after(depths).storms.size + 1
  expect season.stack.layers.size == season_after(depths).stack.layers.size + 1
  expect season.storms.last()?.started_at == hour(depths.size - 1)
}

// Each depth is the sensor's or a guide's. The noise spans 30 mm, around the top of the first
// storm. It's only above that from two hours on, and is gone at the last depth before the second.
test "noise in a clear spell adds nothing to a storm, and doesn't hide its surface" (seed: u32) {
  var rng = random.new(Int(seed)), season = season_after([1_000, 1_100])
  (step, low_mm) = ([10, 30, 60, 120, 180][rng.below(5)], 1_100 - rng.below(31))
  clear_minutes = (12 * 60 + rng.below(2) * rng.below(24 * 60)).round_up(step)
  for minutes in step..clear_minutes by step {
    noisy_mm = if rng.below(2) == 0 { 1_100 } else { low_mm + rng.below(31) }
    (at, mm) = (hour(1) + 1m * minutes, if minutes > 120 { noisy_mm } else { min(noisy_mm, 1_100) })
    if rng.below(4) == 0 {
      season.stand_in(at, mm, false)
    } else {
      season.read_sensor(at, mm, false)
    }
  }

  season.read_sensor(hour(1) + 1m * clear_minutes, 1_100, false)
  season.read_sensor(hour(2) + 1m * clear_minutes, 1_200, false)
  expect season.storms[0] == Storm { started_at: hour(0), last_snow_at: hour(1), snowfall_mm: 100 }
  expect season.stack.layers.map(layer => layer.storm) == [none, some(0), some(1)]

  // A later dip is between storms, where the whole of a rise counts.
  if clear_minutes == 12 * 60 { expect storms_mm(season) == [100, 100] }
}

test "light snow that never stops is one storm" {
  mm_per_hour = each(1..=10)
  expect storms_mm(season_after(List.filled_by(73, i => 500 + i * mm_per_hour)))
    == [72 * mm_per_hour]
}

// What a straight line between two depths gives, this many minutes after the first, rounded down.
fn on_line(from_mm: Int, to_mm: Int, minutes: Int, minutes_apart: Int) -> Int {
  (from_mm * (minutes_apart - minutes) + to_mm * minutes).floor_div(minutes_apart)
}

// Six depths, which may be thin or below zero. The guide may first have made a wild measurement.
test "measurements that agree with the sensor leave the season as it would have been" (seed: u32) {
  var rng = random.new(Int(seed)), mm = [-20, 0, 10, 40, 1_000][rng.below(5)], at = hour(0)
  var measured = season_after([mm]), unmeasured = season_after([mm])
  for _ in 0..5 {
    apart = [2, 7, 60, 120][rng.below(4)]
    next_mm = max(mm + [0, 12, 25, -25, 60, -60, 200, -200][rng.below(8)], -20)
    (minutes, is_thawing) = (rng.below(apart), rng.below(2) == 0)
    agreed_mm = on_line(mm, next_mm, minutes, apart)
    if agreed_mm >= 0 {
      if minutes > 0 and rng.below(3) == 0 { measured.correct(at, rng.below(2_000)) }
      measured.correct(at + 1m * minutes, agreed_mm)
    }

    at += 1m * apart
    mm = next_mm
    measured.read_sensor(at, mm, is_thawing)
    unmeasured.read_sensor(at, mm, is_thawing)
    expect measured.sensor.correction_mm == 0
      and measured.gauge.depth_mm == unmeasured.gauge.depth_mm
    expect measured.storms == unmeasured.storms and measured.stack.layers == unmeasured.stack.layers
  }
}

// Days of storms, pauses, noise, and snow so light that it takes over a clear spell to count.
test "measurements that agree with the sensor never move, join or divide storms" (seed: u32) {
  var rng = random.new(Int(seed)), mm = 5_000, at = hour(0)
  var measured = season_after([mm]), unmeasured = season_after([mm])
  for _ in 0..20 {
    gain_mm = [0, 0, 1, 2, -5, 40][rng.below(6)]
    for _ in 0..=rng.below(16) {
      apart = [59, 60, 120][rng.below(3)]
      (minutes, next_mm) = (rng.below(apart), mm + gain_mm + [0, 0, 0, 0, 1, -1][rng.below(6)])
      measured.correct(at + 1m * minutes, on_line(mm, next_mm, minutes, apart))

      at += 1m * apart
      mm = next_mm
      measured.read_sensor(at, mm, false)
      unmeasured.read_sensor(at, mm, false)
      expect measured.storms == unmeasured.storms
      expect measured.stack.layers == unmeasured.stack.layers
    }
  }
}

test "a guide's difference from the sensor only changes the bottom layer" (seed: u32) {
  var rng = random.new(Int(seed)), mm = 5_000, at = hour(0)
  var measured = season_after([mm]), unmeasured = season_after([mm])
  for _ in 0..5 {
    apart = [2, 7, 60, 120][rng.below(4)]
    next_mm = mm + [0, 12, 25, -25, 60, -60, 200, -200][rng.below(8)]
    (minutes, difference_mm) = (rng.below(apart), rng.below(401) - 200)
    hand_mm = on_line(mm, next_mm, minutes, apart) + difference_mm
    measured.correct(at + 1m * minutes, hand_mm)

    at += 1m * apart
    mm = next_mm
    measured.read_sensor(at, mm, true)
    unmeasured.read_sensor(at, mm, true)
    expect measured.sensor.correction_mm == difference_mm and measured.storms == unmeasured.storms
    var expected = layers_mm(unmeasured.stack)
    expected[expected.size - 1] += difference_mm
    expect layers_mm(measured.stack) == expected
  }
}

test "a measurement is only compared with a next depth that's within two hours of the last" {
  var season = season_after([1_000])
  (late, correction_mm) = each((0m, 0), (1m, 50))
  season.correct(hour(1), 1_050)
  season.read_sensor(hour(2) + late, 1_100, false)
  expect season.sensor.correction_mm == correction_mm and storms_mm(season) == [100]
}

test "a difference from the sensor isn't snowfall on bare ground either" {
  var season = season_after([0])
  (hand_mm, layers) = each((0, [5]), (55, [60]))
  season.correct(hour(0) + 55m, hand_mm)
  season.read_sensor(hour(1), 60, false)
  expect storms_mm(season) == [60] and layers_mm(season.stack) == layers[..]
}

test "a guide who finds more than the sensor's first snow has found old snow under it" {
  var season = season_after([each(0, -200)])
  ground_mm = season.sensor.last?.mm else panic("it has read one depth")
  season.correct(hour(0) + 55m, 155)
  season.read_sensor(hour(1), ground_mm + 60, false)
  expect storms_mm(season) == [60] and layers_mm(season.stack) == [60, 100]
}
