// Where storms begin and end, and rule 13: noise and dips neither add to storms nor join them.
import random
import ./helpers {
  after_calm, complete, depth_at, hour, layers_mm, minute, season_after, snowfalls, spans,
  storms_mm, surface_depths, thicknesses, Winter,
}
import ./history { History }
import ./reading { Reading }
import ./report { Report }
import ./season { Storm }
import ./smoothing { smoothed }

// 100 mm falls in hours 1 and 2, and these depths follow from hour 3.
fn after_storm(depths: [Int]) -> Report {
  Winter(after_calm(1_000, [1_050, 1_100] + depths)).report()
}

// How much of a steady change of `mm` has happened after this many minutes.
fn ramp(minutes: Int, from_hour: Int, hours: Int, mm: Int) -> Int {
  (minutes - from_hour * 60).clamp(0, hours * 60) * mm / (hours * 60)
}

// A made-up week, in which storms of 400 and 120 mm fall on a base of 1,000, and then settle.
fn true_depth(minutes: Int) -> Int {
  1_000
    + ramp(minutes, 24, 10, 400)
    - ramp(minutes, 36, 40, 120)
    + ramp(minutes, 100, 12, 120)
    - ramp(minutes, 114, 20, 40)
}

// If noise or spikes hid the last of a storm, which really ended at this hour, how much of it
// showed over two hours after the rest. Up to 30 mm of that isn't snowfall.
fn History.late_rise_mm(self, storm: Storm, end_hour: Int) -> Int {
  if storm.last_snow_at >= minute(end_hour * 60) { return 0 }
  depths = smoothed(@screened.kept)
  last = depths.first_where(it => it.at == storm.last_snow_at) else panic("no such depth")
  late = depths.filter(it => 2h < it.at - last.at <= 12h and 0 < it.mm - last.mm <= 30)
  late.map(it => it.mm - last.mm).max() else 0
}

test "snow that was there at the first reading is a base, and not a storm" {
  season = season_after([800, 800])
  expect season.storms.is_empty() and layers_mm(season.stack) == [800]
}

test "a storm runs from the last calm reading to its last new snow, and settling leaves it alone" {
  season = season_after([800, 800, 820, 840, 900, 880, 850])
  expect season.storms == [Storm { started_at: hour(1), last_snow_at: hour(4), snowfall_mm: 100 }]
  expect layers_mm(season.stack) == [50, 800]
}

test "twelve hours without snow divide two storms, and eleven don't" {
  expect storms_mm(season_after([0, 100] + List.filled(11, 100) + [150])) == [150]

  divided = season_after([0, 100] + List.filled(12, 100) + [150])
  expect storms_mm(divided) == [100, 50] and layers_mm(divided.stack) == [50, 100]
}

test "whatever came before, twelve hours with no rise end a storm and leave a surface" (seed: u32) {
  var rng = random.new(Int(seed)), depths = List<Int>(), mm = 5_000
  for _ in 0..=rng.below(30) {
    mm += [0, 1, -1, 12, -12, 25, -25, 60, -60][rng.below(9)]
    depths.push(mm)
  }

  for _ in 0..(12 + rng.below(20)) {
    mm -= [0, 0, 0, 1][rng.below(4)]
    depths.push(mm)
  }

  season = season_after(depths + [mm + 100])
  expect season.storms.size == season_after(depths).storms.size + 1
  expect season.stack.layers.size == season_after(depths).stack.layers.size + 1
  expect season.storms.last()?.started_at == hour(depths.size - 1)
}

test "an outage isn't a clear spell" {
  var season = season_after([800, 900])
  season.read_sensor(hour(40), 1_000, false)
  expect storms_mm(season) == [200]
}

test "light snow that never stops is one storm" {
  mm_per_hour = each(1..=10)
  expect storms_mm(season_after(List.filled_by(73, i => 500 + i * mm_per_hour)))
    == [72 * mm_per_hour]
}

test "a small rise is snow for two hours after the last, and later has to pass 30 mm" {
  (depths, mm, last_hour) = each(
    ([1_100] + List.filled(7, 1_120), 120, 4),
    ([1_100, 1_100] + List.filled(6, 1_120), 100, 2),
    ([1_100, 1_100, 1_120] + List.filled(5, 1_140), 140, 6),
  )
  report = after_storm(depths)
  expect snowfalls(report) == [complete(mm, 0)] and spans(report) == [(hour(0), hour(last_hour))]
  expect report.depth_mm == 1_000 + mm
}

test "a small rise that stays joins two storms, if it's enough to be a sign of snow" {
  joined = after_storm(List.filled(10, 1_100) + List.filled(11, 1_120) + List.filled(5, 1_170))
  expect snowfalls(joined) == [complete(170, 0)] and spans(joined) == [(hour(0), hour(24))]

  apart = after_storm(List.filled(10, 1_100) + List.filled(11, 1_109) + List.filled(5, 1_170))
  expect snowfalls(apart) == [complete(70, 0), complete(100, 0)]
  expect spans(apart) == [(hour(23), hour(24)), (hour(0), hour(2))]
}

test "one reading that's a little high doesn't join two storms" {
  clear = List.filled(10, 1_100) + [each(1_101, 1_120, 1_130)] + List.filled(10, 1_100)
  report = after_storm(clear + [1_150] + List.filled(4, 1_200))
  expect snowfalls(report) == [complete(100, 0), complete(100, 0)]
  expect spans(report) == [(hour(23), hour(25)), (hour(0), hour(2))]
  expect report.since_clear_spell?.snowfall == complete(100, 0)
  expect surface_depths(report) == [100, 200] and report.spikes_removed == 0
}

// Each depth is the sensor's or a guide's. The noise spans 30 mm, around the top of the first
// storm. It's only above that from two hours on, and is gone at the last depth before the second.
test "noise in a clear spell adds nothing to a storm, and doesn't hide its surface" (seed: u32) {
  var rng = random.new(Int(seed)), season = season_after([1_000, 1_100])
  (step, low_mm) = ([10, 30, 60, 120, 180][rng.below(5)], 1_100 - rng.below(31))
  clear_minutes = (12 * 60 + rng.below(2) * rng.below(24 * 60)).round_up(step)
  for minutes in step..clear_minutes by step {
    noisy_mm = if rng.below(2) == 0 { 1_100 } else { low_mm + rng.below(31) }
    (at, mm) = (hour(1) + 1m * minutes, if minutes > 120 { noisy_mm } else { min(noisy_mm, 1_100) })
    if rng.below(4) == 0 {
      season.stand_in(at, mm, false)
    } else {
      season.read_sensor(at, mm, false)
    }
  }

  season.read_sensor(hour(1) + 1m * clear_minutes, 1_100, false)
  season.read_sensor(hour(2) + 1m * clear_minutes, 1_200, false)
  expect season.storms[0] == Storm { started_at: hour(0), last_snow_at: hour(1), snowfall_mm: 100 }
  expect season.stack.layers.map(layer => layer.storm) == [none, some(0), some(1)]

  // A later dip is between storms, where the whole of a rise counts.
  if clear_minutes == 12 * 60 { expect storms_mm(season) == [100, 100] }
}

test "a noisy, spiky sensor gives the true storms, to within its noise" (seed: u32) {
  var rng = random.new(Int(seed)), readings = List<Reading>(), next_spike = 300
  step = [5, 10, 30, 60][rng.below(4)]
  for minutes in 0..(168 * 60) by step {
    var mm = true_depth(minutes) + rng.below(21) - 10
    if minutes >= next_spike {
      mm += (150 + rng.below(800)) * (if rng.below(2) == 0 { 1 } else { -1 })
      next_spike = minutes + 240 + rng.below(1_200)
    }

    readings.push(depth_at(minute(minutes), mm))
  }

  history = Winter(readings).history()
  [first, second] = history.season.storms else panic("found {storms_mm(history.season)}")
  expect (first.snowfall_mm + history.late_rise_mm(first, 34) - 400).abs() <= 20
  expect (second.snowfall_mm + history.late_rise_mm(second, 112) - 120).abs() <= 20
  expect (history.season.gauge.depth_mm - 1_360).abs() <= 10
}

test "one low reading in a clear spell doesn't join two storms" {
  season = season_after([1_000, 1_200, 1_160, 1_148] + List.filled(16, 1_160) + [1_260])
  expect storms_mm(season) == [200, 112] and layers_mm(season.stack) == [112, 148, 1_000]
  expect season.storms[1].started_at == hour(19)
}

test "a dip that comes back in a pause isn't new snow" {
  report = after_storm(List.filled(4, 1_100) + [1_080, 1_100] + List.filled(4, 1_125))
  expect snowfalls(report) == [complete(125, 0)] and report.depth_mm == 1_125
}

test "a dip that came back neither joins two storms, nor is counted with the second" {
  clear = List.filled(4, 1_100) + [1_080] + List.filled(each(7, 12, 40), 1_100)
  report = after_storm(clear + [1_150] + List.filled(4, 1_200))
  expect snowfalls(report) == [complete(100, 0), complete(100, 0)]
  expect spans(report)[0] == (hour(2 + clear.size), hour(4 + clear.size))
  expect thicknesses(report) == [100, 100, 1_000]
}

test "after a dip that came back, a small rise is a storm once the two are over 30 mm" {
  clear = List.filled(4, 1_100) + [1_080] + List.filled(42, 1_100)
  within = after_storm(clear + List.filled(5, 1_110))
  expect snowfalls(within) == [complete(100, 0)] and within.depth_mm == 1_080

  beyond = after_storm(clear + List.filled(5, 1_111))
  expect snowfalls(beyond) == [complete(11, 0), complete(100, 0)]
  expect spans(beyond)[0] == (hour(49), hour(50)) and thicknesses(beyond) == [11, 100, 1_000]
}
