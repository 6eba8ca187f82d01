// Rule 14: whether a loss of depth melts the top layer, or settles the layers.
import random
import ./helpers {
  by_hand, complete, depth_at, hourly, layers_mm, minute, season_after, snowfalls, storms_mm,
  surface_depths, thicknesses, two_storms, Winter,
}
import ./reading { Measurement, Reading }

test "a storm whose layer melts away keeps its snowfall" {
  season = season_after([800, 900, 850, 790], is_thawing: true)
  expect storms_mm(season) == [100] and layers_mm(season.stack) == [790]
}

test "a loss melts the top layer only if it was lately above freezing" {
  depths = [0, 0, 0, 30, 60] + List.filled(12, 60) + [90, 120, 100]
  (warm_hour, temperature_c, expected) =
    each((19, 0.1, [40, 60]), (17, 5.0, [40, 60]), (16, 5.0, [50, 50]), (19, 0.0, [50, 50]))
  var readings = hourly(0, depths, temperature_c: none)
  readings[warm_hour].temperature_c = temperature_c
  expect layers_mm(Winter(readings).history().season.stack) == expected[..]
}

test "a sudden loss in the cold is settling, even if it's more than the top layer had" {
  report = Winter(two_storms() + hourly(49, List.filled(6, 1_250))).report()
  expect thicknesses(report) == [62, 188, 1_000]
  expect snowfalls(report) == [complete(100, 0), complete(300, 0)]
}

test "a loss in an outage goes by most of its temperatures, and not by the last" {
  (outage_c, return_c, layers, surfaces) =
    each((-10.0, 0.5, [72, 218, 1_000], [72, 290]), (8.0, -1.0, [290, 1_000], [290]))
  var outage = hourly(49, List.filled(95, 0), outage_c)
  for edit reading in outage { reading.depth_mm = none }
  back = hourly(144, [1_290], return_c) + hourly(145, List.filled(5, 1_290))
  report = Winter(two_storms() + outage + back).report()
  expect thicknesses(report) == layers[..] and surface_depths(report) == surfaces[..]
  expect report.surfaces.all(surface => not surface.complete)
  expect snowfalls(report).map(snowfall => snowfall.mm) == [100, 300]
}

test "a loss in a silence only melts if it was above freezing at both ends" {
  (last_c, layers) = each((-5.0, [72, 218, 1_000]), (3.0, [290, 1_000]))
  var readings = two_storms()
  readings[readings.size - 1].temperature_c = last_c
  expect thicknesses(Winter(readings + hourly(144, List.filled(6, 1_290), 3.0)).report())
    == layers[..]
}

// Two layers of 60 mm lose 20 between two depths, each the sensor's or a guide's. Temperatures are
// read around both, with ties likely, and some before the loss come with a spike.
test "a loss melts only if most of an outage was mild, or else if it lately was" (seed: u32) {
  var rng = random.new(Int(seed)), measurements = List<Measurement>()
  var readings =
    hourly(-20, [0, 0, 0, 30] + List.filled(13, 60) + [90, 120, 120, 120], temperature_c: none)
  from = [0, 90, 300][rng.below(3)]
  to = from + [60, 120, 121, 180, 6_000][rng.below(5)]
  if from > 0 { measurements.push(by_hand(minute(from), 120)) }
  if to > 120 and rng.below(2) == 0 {
    measurements.push(by_hand(minute(to), 100))
  } else {
    readings.append([depth_at(minute(to), 100), depth_at(minute(to + 60), 100)])
  }

  for number in [from - 1, from, from + 1, from + 30, to - 20, to - 1, to, to + 1] {
    if readings.all(it => it.at != minute(number)) {
      depth_mm = if rng.below(4) == 0 and number < to { some(19_000) } else { none }
      readings.push(Reading { ..depth_at(minute(number), 0), depth_mm })
    }
  }

  readings.sort_by(it => it.at)
  for edit reading in readings {
    if rng.below(2) == 0 { reading.temperature_c = [-10.0, 0.0, 0.1, 8.0][rng.below(4)] }
  }

  is_outage = to - from > 120
  since = minute(if is_outage { from } else { to - 120 })
  read = readings.filter(it => since <= it.at <= minute(to)).filter_map(it => it.temperature_c)
  has_melted = if is_outage {
    read.count(it => it > 0.0) > read.count(it => it <= 0.0)
  } else {
    read.last() is some(latest) and latest > 0.0
  }

  stack = Winter(readings, measurements).history(minute(to + 60)).season.stack
  expect layers_mm(stack) == if has_melted { [40, 60] } else { [50, 50] }
}
