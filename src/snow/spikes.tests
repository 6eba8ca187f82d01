// Rule 5: which depths are believed, and what a spike can do to a storm.
import random
import ./helpers { after_calm, depth_at, hour, minute, snowfalls, storms_mm, Winter }
import ./report { Snowfall }

fn spaced(step: Duration, depths: [Int]) -> List<Sample> {
  List.filled_by(depths.size, i => Sample { at: hour(0) + step * i, mm: depths[i] })
}

fn screen_all(samples: [Sample]) -> Screened {
  screen(Evidence { samples, measured: [], end: samples.last()?.at else hour(0) })
}

fn kept_hourly(depths: [Int]) -> List<Int> {
  screen_all(spaced(1h, depths)).kept.map(it => Int(it.mm))
}

// All the snow that a whole replay of these depths finds.
fn snowfall_in(minutes_apart: Int, depths: [Int]) -> Int {
  readings =
    List.filled_by(depths.size, index => depth_at(minute(index * minutes_apart), depths[index]))
  storms_mm(Winter(readings).history().season).sum()
}

test "spikes up and down are removed, even two in a row or the very first reading" {
  expect kept_hourly([500, 500, 500, 700, 502, 300, 498, 499]) == [500, 500, 500, 502, 498, 499]
  expect kept_hourly([500, 500, 500, 700, 700, 505]) == [500, 500, 500, 505]
  expect kept_hourly([each(0, 300, 3_000), 500, 500, 500]) == [500, 500, 500]
}

test "heavy snow is kept with its peak, and a spike in the middle of it isn't" {
  expect kept_hourly([500, 500, 500, 560, 800, 680, 740, 725, 712])
    == [500, 500, 500, 560, 680, 740, 725, 712]
}

test "a jump is held until it has lasted for two hours" {
  waiting = screen_all(spaced(1h, [500, 500, 500, 600, 600]))
  expect waiting.kept.size == 3 and waiting.held.size == 2 and waiting.spike_count == 0
  expect kept_hourly([500, 500, 500, 600, 600, 600]) == [500, 500, 500, 600, 600, 600]
  expect kept_hourly([500, 500, 500, 400, 400, 400]) == [500, 500, 500, 400, 400, 400]
}

test "a sensor that sticks at an impossible depth isn't believed for two days" {
  depths = List.filled(3, 1_000) + List.filled(47, each(0, 2_000))
  expect kept_hourly(depths + [1_010]) == [1_000, 1_000, 1_000, 1_010]
  expect kept_hourly(depths + List.filled(3, depths[3])).size == 6
}

test "snow that fell during an outage is believed" {
  after = [24, 25, 26].map(number => Sample { at: hour(number), mm: 1_400 })
  expect screen_all(spaced(1h, [500, 500, 500]) + after).kept.size == 6
}

test "a spike just before an outage isn't taken for snow that then settled" {
  calm = spaced(1h, [1_000, 1_000, 1_000])
  after = [27, 28, 29].map(number => Sample { at: hour(number), mm: 1_040 })
  for (mm, is_kept) in [(1_280, false), (1_091, false), (1_090, true)] {
    jump = Sample { at: hour(3), mm }
    expect screen_all(calm + [jump] + after).kept.has(jump) == is_kept
  }
}

test "a later reading never changes a verdict" (depths: List<u8>, cut: u8, minutes: u8) {
  samples = spaced(1m * (Int(minutes) + 1), depths.map(depth => Int(depth) * 2))
  earlier = screen_all(samples.first_items(cut))
  later = screen_all(samples)
  expect later.kept.first_items(earlier.kept.size) == earlier.kept[..]
  expect later.kept.size + later.held.size + later.spike_count == samples.size
}

test "a downward spike in heavy snow isn't taken for the depth coming back" {
  expect kept_hourly([1_000, 1_006, 1_003, 1_044, 1_073, 975, 1_160, 1_198, 1_249])
    == [1_000, 1_006, 1_003, 1_160]
}

test "a jump waits through impossible readings for under six hours" {
  (hours, held_count) = each((5, 1), (6, 0))
  screened = screen_all(spaced(1h, [500, 500, 500, 600] + List.filled(hours, 5_000)))
  expect screened.kept.size == 3 and screened.held.size == held_count
}

test "after a silence of any length, a lasting change is believed just if it's possible" (
  seed: u32,
) {
  var rng = random.new(Int(seed))
  (minutes, sign) = (1 + rng.below([600, 9_000][rng.below(2)]), [1, -1][rng.below(2)])
  most_mm = min(100 + minutes * 200 / 60, 1_000 + minutes * 40 / 60)
  calm = spaced(1h, [10_000, 10_000, 10_000])
  for change_mm in [most_mm, most_mm + 1] {
    after = [0, 1, 2].map(hours => {
      Sample { at: calm[2].at + 1m * minutes + 1h * hours, mm: 10_000 + sign * change_mm }
    })

    expect screen_all(calm + after).kept.has(after[0]) == (change_mm == most_mm)
  }
}

test "a peak that's within noise and settling of the next readings is believed, and no higher one" {
  (peak, snowfall_mm) = each((1_080, 110), (1_160, 160), (1_161, 120))
  depths = List.filled(24, 1_000) + [1_040, peak, 1_120, 1_110, 1_100, 1_090]
  expect snowfall_in(60, depths) == snowfall_mm
}

test "a season's first depth is believed up to 130 mm from the next, since snow may be falling" {
  (first, snowfall_mm) = each((870, 130), (869, 0))
  expect snowfall_in(each(120, 600), [first, 1_000, 1_000, 1_000]) == snowfall_mm
  expect snowfall_in(360, [1_150, first, 1_000, 1_000, 1_000]) == snowfall_mm
}

test "a spike that only later snow catches up with isn't counted, and nor is that snow twice" {
  depths = List.filled(7, 3_000) + [3_048, 3_096, 3_284, 3_192, 3_240] + List.filled(5, 3_234)
  expect snowfall_in(45, depths) == 240
}

// Snow falls at up to 100 mm an hour, and then settles at up to 40. The spike is up or down. One
// in the first two readings may become the season's first believed depth, whose margin is wider.
test "one spike adds at most 50 mm to the snow that really fell" (seed: u32) {
  var rng = random.new(Int(seed)), mm = 3_000
  step = [1, 5, 10, 20, 30, 45, 60, 90, 120, 360][rng.below(10)]
  calm_count = 240 / step + 2
  var depths = List.filled(calm_count, mm)
  for _ in 0..rng.below(360 / step + 2) {
    mm += rng.below(101) * step / 60
    depths.push(mm)
  }

  fallen_mm = mm - 3_000
  for _ in 0..rng.below(360 / step + 2) {
    mm -= rng.below(41) * step / 60
    depths.push(mm)
  }

  place = rng.below(depths.size + 2)
  depths.grow_by(calm_count, mm)
  true_mm = depths[place]
  for error_mm in -400..=400 by 10 {
    depths[place] = true_mm + error_mm
    expect snowfall_in(step, depths) <= fallen_mm + (if place < 2 { 130 } else { 50 })
  }
}

// Snow falls at up to 100 mm an hour. The spike is up or down, and anywhere in the storm.
test "one spike hides no more of a storm than noise could" (seed: u32) {
  var rng = random.new(Int(seed))
  step = [5, 10, 20, 30, 45, 60, 90, 120][rng.below(8)]
  (calm_count, count, gain_mm) = (240 / step + 2, 600 / step, rng.below(101) * step / 60)
  var depths = List.filled_by(2 * calm_count + count, i => {
    5_000 + (i - calm_count).clamp(0, count) * gain_mm
  })

  place = calm_count + rng.below(count)
  true_mm = depths[place]
  for error_mm in -800..=800 by 10 {
    depths[place] = true_mm + error_mm
    expect snowfall_in(step, depths) >= count * gain_mm - 30
  }
}

// The tests of spikes would all pass if nothing were believed.
test "one or two impossible spikes in heavy snow take none of it away" (seed: u32) {
  var rng = random.new(Int(seed))
  step = [5, 10, 30, 60, 120][rng.below(5)]
  (calm_count, count, gain_mm) = (240 / step + 2, 600 / step, (12 + rng.below(89)) * step / 60)
  var depths = List.filled_by(2 * calm_count + count, i => {
    5_000 + (i - calm_count).clamp(0, count) * gain_mm
  })

  (place, error_mm) = (calm_count + rng.below(count), 1_000 + rng.below(3_000))
  spike_count = 1 + rng.below(2)
  for i in 0..spike_count { depths[place + i] += error_mm }

  // If they hide the end of the storm for over two hours, that has to pass 30 mm to count.
  rest_mm = 5_000 + count * gain_mm - depths[place - 1]
  is_late = (spike_count + 1) * step > 120 and rest_mm <= 30
  expect snowfall_in(step, depths) == count * gain_mm - (if is_late { rest_mm } else { 0 })
}

test "a downward spike in very heavy snow doesn't make the real depth impossible" {
  depths = List.filled(3, 3_000) + [3_090, 3_180, 3_270, 3_360, each(3_190, 3_220), 3_540]
  expect snowfall_in(60, depths + List.filled(3, 3_630)) == 630
}

test "spikes don't confirm a spike" {
  calm = List.filled(3, 1_000)
  spikes = each([1_250, 3_900, 3_900], [750, 0, 0], [1_250, 1_700, 1_700])
  expect snowfall_in(60, calm + spikes + calm) == 0
}

test "real snow just before a run of spikes still shows that they're impossible" {
  depths = List.filled(3, 3_000) + [3_080, 3_400, 3_400, 3_400] + List.filled(3, 3_080)
  expect snowfall_in(60, depths) == 80
}

test "snow is believed when it reaches a depth that a passing spike gave" {
  depths = List.filled(3, 3_000) + [3_350, 5_000, 5_000] + List.filled(3, 3_300)
  expect snowfall_in(60, depths) == 300
}

test "a depth that's possible and lasts is believed, even just after a spike" {
  calm = List.filled(4, 10_000)
  expect snowfall_in(120, calm + [10_059] + List.filled(3, 10_726) + calm) == 726
}

// The false depths that could be real last for less than an hour. The sensor may have been stuck
// before them, and afterward is either stuck again or impossibly far from them.
test "false depths that only impossible ones follow add no snow" (seed: u32) {
  var rng = random.new(Int(seed))
  (step, sign) = ([5, 10, 30, 60, 120][rng.below(5)], [1, -1][rng.below(2)])
  calm = List.filled(240 / step + 2, 10_000)
  var depths = copy calm, spike_mm = 31 + rng.below(70 + step * 200 / 60)
  var wild_mm = max(spike_mm + 501, 101 + 2 * step * 200 / 60) + rng.below(3_000)
  if rng.below(2) == 0 {
    depths.grow_by((240 + rng.below(1_200)) / step, 10_000 + sign * wild_mm)
    spike_mm = wild_mm - rng.below(400)
  }

  depths.grow_by(1 + rng.below(60.ceil_div(step)), 10_000 + sign * spike_mm)
  depths.grow_by(rng.below(600 / step), 10_000 + sign * wild_mm)
  expect snowfall_in(step, depths + calm) == 0
}

test "a spike doesn't make a rimed sensor believable" {
  rimed = List.filled(10, 2_000)
  expect snowfall_in(60, List.filled(3, 1_000) + rimed + [5_000] + rimed) == 0
}

test "a rimed sensor doesn't confirm a spike that's on the way to its depth" {
  rimed = List.filled(10, 2_000)
  expect snowfall_in(60, List.filled(3, 1_000) + rimed + [1_800] + rimed) == 0
  expect snowfall_in(120, [1_000, 1_000, 2_671, 2_671, 2_517] + List.filled(4, 2_671)) == 0
}

// The snow stays at 10,000 mm. Each false depth is impossible when the sensor first gives it. It
// may come back to any at which it stayed for two hours.
test "a sensor that wanders among impossible depths for two days adds no snow" (seed: u32) {
  var rng = random.new(Int(seed)), stuck_depths = List<Int>(), depths = List<Int>()
  step = [10, 30, 60, 120][rng.below(4)]
  while depths.size * step < 40 * 60 {
    count = 1 + rng.below(360 / step)
    error_mm = 200 + (depths.size + 1) * step * 200 / 60 + rng.below(1_000)
    var mm = 10_000 + error_mm.round_up(250) * [1, -1][rng.below(2)]
    if not stuck_depths.is_empty() and rng.below(2) == 0 {
      mm = stuck_depths[rng.below(stuck_depths.size)]
    }

    if (count - 1) * step >= 120 { stuck_depths.push(mm) }
    for _ in 0..count { depths.push(mm + rng.below(101) - 50) }
  }

  calm = List.filled(240 / step + 2, 10_000)
  expect snowfall_in(step, calm + depths + calm) == 0
}

test "a rimed sensor that returns from an outage makes up no storm" {
  depths = List.filled(5, 4_000) + List.filled(3, 1_000)
  report = Winter(after_calm(1_000, depths, first_hour: 24)).report()
  expect report.storms.is_empty() and report.surfaces.is_empty()
  expect report.depth_mm == 1_000 and report.spikes_removed == 5
  expect report.last_24h.snowfall == Snowfall { mm: 0, board_mm: 0, complete: false }
}

test "a day's outage can hide 1,960 mm of snow, and no more" {
  believed = Winter(after_calm(1_000, List.filled(3, 2_960), first_hour: 24)).report()
  expect snowfalls(believed) == [Snowfall { mm: 1_960, board_mm: 0, complete: false }]

  refused = Winter(after_calm(1_000, List.filled(3, 2_961), first_hour: 24)).report()
  expect refused.storms.is_empty() and refused.depth_mm == 1_000 and refused.spikes_removed == 3
}
