import random
import ./helpers {
  by_hand, depth_at, hour, hourly, layers_mm, minute, random_winter, storms_mm, Winter,
}
import ./season { Storm }

// How much of a steady change of `mm` has happened after this many minutes.
fn ramp(minutes: Int, from_hour: Int, hours: Int, mm: Int) -> Int {
  (minutes - from_hour * 60).clamp(0, hours * 60) * mm / (hours * 60)
}

// A made-up week, in which storms of 400 and 120 mm fall on a base of 1,000, and then settle.
fn true_depth(minutes: Int) -> Int {
  1_000
    + ramp(minutes, 24, 10, 400)
    - ramp(minutes, 36, 40, 120)
    + ramp(minutes, 100, 12, 120)
    - ramp(minutes, 114, 20, 40)
}

// If noise or spikes hid the last of a storm, which really ended at this hour, how much of it
// showed over two hours after the rest. Up to 30 mm of that isn't snowfall.
fn History.late_rise_mm(self, storm: Storm, end_hour: Int) -> Int {
  if storm.last_snow_at >= minute(end_hour * 60) { return 0 }
  depths = smoothed(@screened.kept)
  last = depths.first_where(it => it.at == storm.last_snow_at) else panic("no such depth")
  late = depths.filter(it => 2h < it.at - last.at <= 12h and 0 < it.mm - last.mm <= 30)
  late.map(it => it.mm - last.mm).max() else 0
}

test "a noisy, spiky sensor gives the true storms, to within its noise" (seed: u32) {
  var rng = random.new(Int(seed)), readings = List<Reading>(), next_spike = 300
  step = [5, 10, 30, 60][rng.below(4)]
  for minutes in 0..(168 * 60) by step {
    var mm = true_depth(minutes) + rng.below(21) - 10
    if minutes >= next_spike {
      mm += (150 + rng.below(800)) * (if rng.below(2) == 0 { 1 } else { -1 })
      next_spike = minutes + 240 + rng.below(1_200)
    }

    readings.push(depth_at(minute(minutes), mm))
  }

  history = Winter(readings).history()
  [first, second] = history.season.storms else panic("found {storms_mm(history.season)}")
  expect (first.snowfall_mm + history.late_rise_mm(first, 34) - 400).abs() <= 20
  expect (second.snowfall_mm + history.late_rise_mm(second, 112) - 120).abs() <= 20
  expect (history.season.gauge.depth_mm - 1_360).abs() <= 10
}

// Each of these times has every storm of the time before, with the same start and no less snow.
fn expect_no_storm_to_shrink(winter: Winter, times: [Moment]) {
  var before = List<Storm>()
  for at in times {
    after = winter.history(at).season.storms
    expect after.size >= before.size
    for index, storm in before {
      expect after[index].started_at == storm.started_at
      expect after[index].snowfall_mm >= storm.snowfall_mm
    }

    before = after
  }
}

// Each step is the minutes since the last reading, and the change in depth.
test "no later reading reduces a storm's snowfall" (steps: List<(u8, i8)>) {
  var readings = hourly(0, [10_000, 10_000, 10_000]), minutes = 120, mm = 10_000
  for (wait, change) in steps.first_items(70) {
    minutes += Int(wait) + 1
    mm += change
    readings.push(depth_at(minute(minutes), mm))
  }

  expect_no_storm_to_shrink(Winter(readings), readings.map(it => it.at))
}

// Few values, so that ties and the exact limit of two hours are common.
test "no later report has less of a storm, whatever guides measure" (seed: u32) {
  var rng = random.new(Int(seed)), readings = hourly(0, [5_000, 5_000, 5_000])
  var measurements = List<Measurement>(), minutes = 120, mm = 5_000, times = List<Moment>()
  for _ in 0..40 {
    minutes += [1, 30, 60, 60, 120, 121, 600][rng.below(7)]
    mm += [0, 0, 20, -20, 60, -60, 120][rng.below(7)]
    if rng.below(4) > 0 {
      readings.push(depth_at(minute(minutes), mm + [0, 0, 0, 0, 100, -100, 900][rng.below(7)]))
    }

    if rng.below(4) == 0 {
      measurements.push(by_hand(minute(minutes), mm + 100 * (rng.below(3) - 1)))
    }

    times.push(minute(minutes))
  }

  expect_no_storm_to_shrink(Winter(readings, measurements), times)
}

test "a loss melts the top layer only if it was lately above freezing" {
  depths = [0, 0, 0, 30, 60] + List.filled(12, 60) + [90, 120, 100]
  (warm_hour, temperature_c, expected) =
    each((19, 0.1, [40, 60]), (17, 5.0, [40, 60]), (16, 5.0, [50, 50]), (19, 0.0, [50, 50]))
  var readings = hourly(0, depths, temperature_c: none)
  readings[warm_hour].temperature_c = temperature_c
  expect layers_mm(Winter(readings).history().season.stack) == expected[..]
}

// Two layers of 60 mm lose 20 between two depths, each the sensor's or a guide's. Temperatures are
// read around both, with ties likely, and some before the loss come with a spike.
test "a loss melts only if most of an outage was mild, or else if it lately was" (seed: u32) {
  var rng = random.new(Int(seed)), measurements = List<Measurement>()
  var readings =
    hourly(-20, [0, 0, 0, 30] + List.filled(13, 60) + [90, 120, 120, 120], temperature_c: none)
  from = [0, 90, 300][rng.below(3)]
  to = from + [60, 120, 121, 180, 6_000][rng.below(5)]
  if from > 0 { measurements.push(by_hand(minute(from), 120)) }
  if to > 120 and rng.below(2) == 0 {
    measurements.push(by_hand(minute(to), 100))
  } else {
    readings.append([depth_at(minute(to), 100), depth_at(minute(to + 60), 100)])
  }

  for number in [from - 1, from, from + 1, from + 30, to - 20, to - 1, to, to + 1] {
    if readings.all(it => it.at != minute(number)) {
      depth_mm = if rng.below(4) == 0 and number < to { some(19_000) } else { none }
      readings.push(Reading { ..depth_at(minute(number), 0), depth_mm })
    }
  }

  readings.sort_by(it => it.at)
  for edit reading in readings {
    if rng.below(2) == 0 { reading.temperature_c = [-10.0, 0.0, 0.1, 8.0][rng.below(4)] }
  }

  is_outage = to - from > 120
  since = minute(if is_outage { from } else { to - 120 })
  read = readings.filter(it => since <= it.at <= minute(to)).filter_map(it => it.temperature_c)
  has_melted = if is_outage {
    read.count(it => it > 0.0) > read.count(it => it <= 0.0)
  } else {
    read.last() is some(latest) and latest > 0.0
  }

  stack = Winter(readings, measurements).history(minute(to + 60)).season.stack
  expect layers_mm(stack) == if has_melted { [40, 60] } else { [50, 50] }
}

test "a jump that's held isn't an outage, and a long run of spikes is" {
  held = Winter(hourly(0, [500, 500, 500, 560, 620])).history(minute(290))
  expect held.unconfirmed_change_mm == 120 and held.coverage.is_complete(minute(0), minute(290))

  rimed = Winter(hourly(0, [500, 500, 500, 5_000, 5_000])).history(minute(290))
  expect rimed.unconfirmed_change_mm is none and rimed.screened.spike_count == 2
  expect not rimed.coverage.is_complete(minute(0), minute(290))
}

test "a timeline has no tie, and nothing that's out of order or after its end" {
  expect is_timeline(hourly(0, [1, 1, 1]), it => it.at, minute(120))
  numbers = each([0, 60, 60], [0, 120, 60], [0, 60, 121], [-60_001, 0, 60])
  readings = numbers.map(number => depth_at(minute(number), 1))
  expect not is_timeline(readings[..], it => it.at, minute(120))
}

test "no later report has less of a storm, whatever boards are read" (seed: u32) {
  expect_no_storm_to_shrink(random_winter(seed), List.filled_by(97, number => hour(number)))
}
