import random

fn spaced(step: Duration, depths: [Int]) -> List<Sample> {
  List.filled_by(depths.size, i => Sample { at: Moment.epoch() + step * i, mm: depths[i] })
}

fn screen_all(samples: [Sample]) -> Screened {
  screen(Evidence { samples, measured: [], end: samples.last()?.at else Moment.epoch() })
}

fn kept_hourly(depths: [Int]) -> List<Int> {
  screen_all(spaced(1h, depths)).kept.map(it => Int(it.mm))
}

test "spikes up and down are removed, even two in a row or the very first reading" {
  expect kept_hourly([500, 500, 500, 700, 502, 300, 498, 499]) == [500, 500, 500, 502, 498, 499]
  expect kept_hourly([500, 500, 500, 700, 700, 505]) == [500, 500, 500, 505]
  expect kept_hourly([each(0, 300, 3_000), 500, 500, 500]) == [500, 500, 500]
}

test "heavy snow is kept with its peak, and a spike in the middle of it isn't" {
  expect kept_hourly([500, 500, 500, 560, 800, 680, 740, 725, 712])
    == [500, 500, 500, 560, 680, 740, 725, 712]
}

test "a jump is held until it has lasted for two hours" {
  waiting = screen_all(spaced(1h, [500, 500, 500, 600, 600]))
  expect waiting.kept.size == 3 and waiting.held.size == 2 and waiting.spike_count == 0
  expect kept_hourly([500, 500, 500, 600, 600, 600]) == [500, 500, 500, 600, 600, 600]
  expect kept_hourly([500, 500, 500, 400, 400, 400]) == [500, 500, 500, 400, 400, 400]
}

test "a sensor that sticks at an impossible depth isn't believed for two days" {
  depths = List.filled(3, 1_000) + List.filled(47, each(0, 2_000))
  expect kept_hourly(depths + [1_010]) == [1_000, 1_000, 1_000, 1_010]
  expect kept_hourly(depths + List.filled(3, depths[3])).size == 6
}

test "snow that fell during an outage is believed" {
  after = [24, 25, 26].map(hour => Sample { at: Moment.epoch() + 1h * hour, mm: 1_400 })
  expect screen_all(spaced(1h, [500, 500, 500]) + after).kept.size == 6
}

test "a spike just before an outage isn't taken for snow that then settled" {
  calm = spaced(1h, [1_000, 1_000, 1_000])
  after = [27, 28, 29].map(hour => Sample { at: Moment.epoch() + 1h * hour, mm: 1_040 })
  for (mm, is_kept) in [(1_280, false), (1_091, false), (1_090, true)] {
    jump = Sample { at: Moment.epoch() + 3h, mm }
    expect screen_all(calm + [jump] + after).kept.has(jump) == is_kept
  }
}

test "a later reading never changes a verdict" (depths: List<u8>, cut: u8, minutes: u8) {
  samples = spaced(1m * (Int(minutes) + 1), depths.map(depth => Int(depth) * 2))
  earlier = screen_all(samples.first_items(cut))
  later = screen_all(samples)
  expect later.kept.first_items(earlier.kept.size) == earlier.kept[..]
  expect later.kept.size + later.held.size + later.spike_count == samples.size
}

test "a downward spike in heavy snow isn't taken for the depth coming back" {
  expect kept_hourly([1_000, 1_006, 1_003, 1_044, 1_073, 975, 1_160, 1_198, 1_249])
    == [1_000, 1_006, 1_003, 1_160]
}

test "a jump waits through impossible readings for under six hours" {
  (hours, held_count) = each((5, 1), (6, 0))
  screened = screen_all(spaced(1h, [500, 500, 500, 600] + List.filled(hours, 5_000)))
  expect screened.kept.size == 3 and screened.held.size == held_count
}

test "after a silence of any length, a lasting change is believed just if it's possible" (
  seed: u32,
) {
  var rng = random.new(Int(seed))
  (minutes, sign) = (1 + rng.below([600, 9_000][rng.below(2)]), [1, -1][rng.below(2)])
  most_mm = min(100 + minutes * 200 / 60, 1_000 + minutes * 40 / 60)
  calm = spaced(1h, [10_000, 10_000, 10_000])
  for change_mm in [most_mm, most_mm + 1] {
    after = [0, 1, 2].map(hour => {
      Sample { at: calm[2].at + 1m * minutes + 1h * hour, mm: 10_000 + sign * change_mm }
    })

    expect screen_all(calm + after).kept.has(after[0]) == (change_mm == most_mm)
  }
}
