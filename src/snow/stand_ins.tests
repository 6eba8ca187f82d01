// What a hand measurement does while the sensor is out, hasn't started, or has a jump that's held.
import random
import ./helpers {
  after_calm, board, by_hand, depth_at, first_readings, hour, hourly, minute, snowfalls, spans,
  storms_mm, thicknesses, Winter,
}
import ./reading { Measurement }
import ./report { Snowfall, Surface }

test "a measurement corrects the sensor for two hours, and a minute later stands in for it" {
  (readings, boards) = (after_calm(1_000, []), [board(0, 2, 150)])
  corrected = Winter(readings, [by_hand(hour(2), 1_100)], boards).report(hour(3))
  expect corrected.depth_mm == 1_100 and corrected.hand_correction_mm == 100
  expect corrected.storms.is_empty() and corrected.boards_waiting == 1

  late = Winter(readings, [by_hand(hour(2) + 1m, 1_100)], boards).report(hour(3))
  expect late.hand_correction_mm == 0 and late.boards_waiting == 0
  expect snowfalls(late) == [Snowfall { mm: 150, board_mm: 50, complete: false }]
  expect thicknesses(late) == [150, 950]
}

test "a hand measurement stands in for a sensor that's out, and its snow is counted once" {
  readings = hourly(-1, [800, 800, 800]) + hourly(12, [1_050, 1_050, 1_050])
  winter = Winter(readings, [by_hand(hour(10), 1_000)])
  expect storms_mm(winter.history(hour(10)).season) == [200]

  season = winter.history().season
  expect storms_mm(season) == [250] and season.gauge.depth_mm == 1_050
}

test "snow that a guide measures early in an outage is new snow, and isn't in the depth twice" {
  readings = hourly(0, [1_000, 1_000, 1_000]) + hourly(12, [1_150, 1_150, 1_150])
  history = Winter(readings, [by_hand(minute(270), 1_150)]).history(minute(each(14 * 60, 270)))
  expect storms_mm(history.season) == [150] and history.season.gauge.depth_mm == 1_150
}

test "hand measurements are read in their place, and don't end an outage" {
  calm = hourly(0, [500, 500, 500])
  measurements = [by_hand(minute(60), 540), by_hand(minute(400), 640)]
  history = Winter(calm, measurements).history(minute(400))
  expect storms_mm(history.season) == [100] and history.season.gauge.depth_mm == 640
  expect not history.coverage.is_complete(minute(390), minute(400))
}

test "a measurement stands in for a sensor that hasn't started, however soon it does" {
  (mm, snowfalls) = each((950, [150]), (700, List<Int>()))
  first = each(1, 60, 120, 180)
  readings = [0, 60, 120].map(wait => depth_at(minute(first + wait), mm))
  season = Winter(readings, [by_hand(hour(0), 800)]).history().season
  expect storms_mm(season) == snowfalls and season.gauge.depth_mm == mm
  expect season.sensor.correction_mm == 0
}

test "a measurement just before a season's first reading stands in for the sensor" {
  report = Winter(first_readings(), [by_hand(hour(0), 1_000)]).report()
  expect report.depth_mm == 1_200 and report.hand_correction_mm == 0
  expect snowfalls(report) == [Snowfall { mm: 200, board_mm: 0, complete: false }]
  expect spans(report) == [(hour(0), hour(4))]
  expect report.surfaces
    == [Surface { buried_by_storm: 1, buried_at: hour(0), depth_mm: 200, complete: false }]
}

test "a measurement that follows a held jump sets the depth, and adds no snow to take back" {
  readings = hourly(0, List.filled(21, 1_000)) + hourly(30, [1_200, 1_200, 1_200])
  measurements = [by_hand(minute(30 * 60 + 30), 1_300)]
  waiting = Winter(readings, measurements).history(hour(31))
  expect storms_mm(waiting.season).is_empty() and waiting.season.gauge.depth_mm == 1_300
  expect waiting.unconfirmed_change_mm == 200

  decided = Winter(readings, measurements).history(hour(32))
  expect storms_mm(decided.season) == [200] and decided.season.gauge.depth_mm == 1_300
}

test "a guide who agrees with a held reading hasn't corrected the sensor" {
  readings = hourly(0, List.filled(3, 1_000)) + hourly(3, [1_200])
  measured = by_hand(hour(3), 1_200)
  expect Winter(readings, [measured]).report(hour(3)).hand_correction_mm == 0
}

test "a measurement stands in for a sensor that went out while its jump was held" {
  readings = hourly(0, [1_000, 1_000, 1_000, 1_100]) + hourly(20, [1_090, 1_090, 1_090])
  measurements = [by_hand(minute(each(180, 210, 301)), 1_090)]
  expect storms_mm(Winter(readings, measurements).history(minute(300)).season).is_empty()

  // The sensor's first reading when it's back is a jump too, so it's held in its turn.
  for (number, unconfirmed_mm) in [(301, none), (20 * 60, some(0)), (22 * 60, none)] {
    history = Winter(readings, measurements).history(minute(number))
    expect storms_mm(history.season) == [90] and history.season.gauge.depth_mm == 1_090
    expect history.screened.spike_count == 1 and history.unconfirmed_change_mm == unconfirmed_mm
  }
}

test "with no measurement since, a jump is still judged by the reading after an outage" {
  readings = hourly(0, [1_000, 1_000, 1_000, 1_100]) + hourly(20, [1_090])
  history = Winter(readings, [by_hand(minute(179), 1_000)]).history()
  expect storms_mm(history.season) == [100]
}

// The jump at minute 150 is thrown out, but the next is believed within two hours of the last
// depth.
test "snow that a guide stood in for is counted once, though an earlier measurement is revised" {
  readings = hourly(0, [1_000, 1_000, 1_000])
    + [depth_at(minute(150), 1_040)]
    + [210, 270, 330].map(number => depth_at(minute(number), 1_360))
  history = Winter(readings, [by_hand(minute(130), 1_040), by_hand(minute(180), 1_240)])
    .history(minute(330))
  expect history.screened.overtaken == [minute(150)] and storms_mm(history.season) == [360]
  expect history.season.sensor.correction_mm == 0 and history.season.gauge.depth_mm == 1_360
}

test "snow that a guide measured in an outage isn't unconfirmed when the sensor comes back" {
  readings = hourly(0, List.filled(3, 1_000)) + hourly(20, [1_300])
  measured = by_hand(hour(15), 1_300)
  report = Winter(readings, [measured]).report(hour(20))
  expect report.last_24h.snowfall.mm == 300 and report.unconfirmed_change_mm == 0
}

// Guides may measure while the sensor works, while it's out, and while its jump is held.
test "what a report calls unconfirmed is what the jump adds once it's believed" (seed: u32) {
  var rng = random.new(Int(seed)), measurements = List<Measurement>()
  jump_hour = 3 + rng.below(8)
  readings =
    hourly(0, List.filled(3, 1_000)) + hourly(jump_hour, List.filled(3, 1_031 + rng.below(270)))
  for number in 0..jump_hour {
    if rng.below(3) > 0 { continue }
    measurements.push(by_hand(hour(number), 800 + rng.below(600)))
  }

  before = Winter(readings, measurements).report(hour(jump_hour - 1))
  believed = Winter(readings, measurements).report(hour(jump_hour + 2))
  (some(before_mm), some(believed_mm)) = (before.depth_mm, believed.depth_mm) else panic("no depth")
  if rng.below(2) == 0 { measurements.push(by_hand(hour(jump_hour), believed_mm)) }

  // A measurement just before the jump is only compared with it once it's believed.
  revision_mm = believed.hand_correction_mm - before.hand_correction_mm
  is_compared = jump_hour <= 4 and measurements.any(it => hour(2) < it.at < hour(jump_hour))
  if not is_compared { expect revision_mm == 0 }

  waiting = Winter(readings, measurements).report(hour(jump_hour))
  expect waiting.last_24h.snowfall.mm == before.last_24h.snowfall.mm
  expect waiting.unconfirmed_change_mm == believed_mm - before_mm - revision_mm
  expect waiting.hand_correction_mm == before.hand_correction_mm
}
