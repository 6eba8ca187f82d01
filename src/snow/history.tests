// Rule 2: newer data never takes snow from a storm.
import random
import ./helpers { by_hand, depth_at, hour, hourly, minute, random_winter, Winter }
import ./season { Storm }

// Each of these times has every storm of the time before, with the same start and no less snow.
fn expect_no_storm_to_shrink(winter: Winter, times: [Moment]) {
  var before = List<Storm>()
  for at in times {
    after = winter.history(at).season.storms
    expect after.size >= before.size
    for index, storm in before {
      expect after[index].started_at == storm.started_at
      expect after[index].snowfall_mm >= storm.snowfall_mm
    }

    before = after
  }
}

// Each step is the minutes since the last reading, and the change in depth.
test "no later reading reduces a storm's snowfall" (steps: List<(u8, i8)>) {
  var readings = hourly(0, [10_000, 10_000, 10_000]), minutes = 120, mm = 10_000
  for (wait, change) in steps.first_items(70) {
    minutes += Int(wait) + 1
    mm += change
    readings.push(depth_at(minute(minutes), mm))
  }

  expect_no_storm_to_shrink(Winter(readings), readings.map(it => it.at))
}

// Few values, so that ties and the exact limit of two hours are common.
test "no later report has less of a storm, whatever guides measure" (seed: u32) {
  var rng = random.new(Int(seed)), readings = hourly(0, [5_000, 5_000, 5_000])
  var measurements = List<Measurement>(), minutes = 120, mm = 5_000, times = List<Moment>()
  for _ in 0..40 {
    minutes += [1, 30, 60, 60, 120, 121, 600][rng.below(7)]
    mm += [0, 0, 20, -20, 60, -60, 120][rng.below(7)]
    if rng.below(4) > 0 {
      readings.push(depth_at(minute(minutes), mm + [0, 0, 0, 0, 100, -100, 900][rng.below(7)]))
    }

    if rng.below(4) == 0 {
      measurements.push(by_hand(minute(minutes), mm + 100 * (rng.below(3) - 1)))
    }

    times.push(minute(minutes))
  }

  expect_no_storm_to_shrink(Winter(readings, measurements), times)
}

test "no later report has less of a storm, whatever boards are read" (seed: u32) {
  expect_no_storm_to_shrink(random_winter(seed), List.filled_by(97, number => hour(number)))
}
