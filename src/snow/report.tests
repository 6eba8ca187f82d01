import random
import time
import ./helpers {
  after_calm, board, by_hand, complete, hour, sample_depth, sample_readings, snowfalls, spans,
  storm_on, surface_depths, thicknesses, Winter,
}

test "a report has the storms, the layers and the depth of each old surface" {
  report = Winter(sample_readings()).report()
  expect report.depth_mm == 1_250 and report.depth_outages.is_empty()
  expect report.storms.map(storm => (storm.number, storm.totals.value.snowfall.mm))
    == [(2, 100), (1, 200)]
  expect report.layers.map(layer => (layer.storm, layer.thickness_mm))
    == [(some(2), 100), (some(1), 150), (none, 1_000)]
  expect report.surfaces == [
    Surface { buried_by_storm: 2, buried_at: hour(80), depth_mm: 100, complete: true },
    Surface { buried_by_storm: 1, buried_at: hour(24), depth_mm: 250, complete: true },
  ]
  expect report.last_24h.snowfall == Snowfall { mm: 100, board_mm: 0, complete: true }
  expect Winter(sample_readings()).report(hour(98)).last_72h.snowfall.mm == 200
}

test "the wind since the clear spell includes what blew after the snow stopped" {
  report = Winter(sample_readings()).report()
  since = report.since_clear_spell else panic("there was a storm")
  expect since.from == hour(80)
    and since.snowfall == Snowfall { mm: 100, board_mm: 0, complete: true }
  expect since.strong_wind.hours.get("sw") == 6.00 and since.strong_wind.complete
  expect report.storms[0].totals.value.strong_wind.hours.get("sw") == 2.00
}

test "a station with no readings has no depth" {
  report = Winter([]).report(hour(100))
  expect report.depth_mm is none and report.layers.is_empty() and report.since_clear_spell is none
  expect report.last_24h.snowfall == Snowfall { mm: 0, board_mm: 0, complete: false }
}

// A new word in a report has to be added here, by someone who has read rule 4 in NOTES.md.
const vocabulary = """
  notice at season_start depth_mm depth_at unconfirmed_change_mm since_clear_spell last_24h last_72h
  from to snowfall mm complete strong_wind hours n ne e se s sw w nw storms number layers storm
  thickness_mm surfaces buried_by_storm buried_at depth_outages wind_outages spikes_removed
  hand_correction_mm board_mm boards_waiting round_mm
  """

test "no report rates a slope, since it has only measurements and the notice" (changes: List<i8>) {
  var readings = sample_readings()
  for index, change in changes.first_items(101) {
    readings[index].depth_mm = if change % 3 == 0 { none } else { sample_depth(index) + change }
  }

  strings = json.encode(Winter(readings).report()).split('"').list()
  for index in 1..strings.size by 2 {
    text = strings[index]
    expect vocabulary.words().has(text)
      or time.parse(text) is not none
      or text == "These are measurements at one station. They are not an avalanche forecast."
  }
}

// Each step is the minutes since the last one, a depth, and whether a guide measured it.
test "any mix of readings and measurements gives a report that adds up" (
  steps: List<(u8, u8, Bool)>,
) {
  var readings = List<Reading>(), measurements = List<Measurement>(), at = hour(0)
  for (wait, depth_mm, is_by_hand) in steps {
    at += 1m * (Int(wait) * 2 + 1)
    if is_by_hand {
      measurements.push(Measurement { at, depth_mm: Int(depth_mm) })
    } else {
      temperature_c = F64(wait % 3) - 1.0
      readings.push(Reading { at, depth_mm: Int(depth_mm) - 20, temperature_c, wind: none })
    }
  }

  report = Winter { ..Winter(readings, measurements), season_start: hour(0) }.report(at)
  expect report.layers.sum(layer => layer.thickness_mm) == (report.depth_mm else 0)
  expect report.surfaces.map(surface => surface.depth_mm).is_sorted()
  expect report.surfaces.all(surface => 0 < surface.depth_mm < (report.depth_mm else 0))
}

test "a rounded report has each length at a multiple of the step" {
  exact = Winter(after_calm(1_002, [1_022, 1_042, 1_062] + List.filled(5, 1_079))).report()
  (step, snow_mm, depth_mm) =
    each((1, 77, 1_079), (10, 80, 1_080), (25, 75, 1_075), (100, 100, 1_100))
  report = exact.rounded(step)
  expect report.round_mm == step and report.depth_mm == depth_mm
  expect snowfalls(report) == [complete(snow_mm, 0)]
  expect report.since_clear_spell?.snowfall == complete(snow_mm, 0)
  expect report.last_24h.snowfall == complete(snow_mm, 0)
  expect report.last_72h.snowfall == complete(snow_mm, 0)
  expect thicknesses(report) == [snow_mm, depth_mm - snow_mm]
  expect surface_depths(report) == [snow_mm]
}

test "a half is rounded up" {
  report = Winter(after_calm(1_000, [1_020, 1_040] + List.filled(6, 1_065))).report().rounded(10)
  expect snowfalls(report) == [complete(70, 0)]
  expect report.depth_mm == 1_070 and surface_depths(report) == [70]
}

test "a half below zero is rounded down" {
  readings = after_calm(1_000, [1_000, 1_000, 1_000, 1_064])
  report = Winter(readings, [by_hand(hour(1), 975)]).report().rounded(10)
  expect report.depth_mm == 980 and report.hand_correction_mm == -30
  expect report.unconfirmed_change_mm == 60
}

test "what a board added is rounded too" {
  report = Winter(storm_on(1_000), boards: [board(0, 24, 263)]).report(hour(24)).rounded(10)
  expect snowfalls(report) == [complete(260, 60)] and surface_depths(report) == [260]
}

test "a storm that's rounded to nothing is still listed, with its layer and its surface" {
  winter = Winter(after_calm(1_000, List.filled(6, 1_000)), boards: [board(0, 6, 4)])
  report = winter.report(hour(6)).rounded(10)
  expect snowfalls(report) == [complete(0, 0)] and spans(report) == [(hour(0), hour(6))]
  expect thicknesses(report) == [0, 1_000] and surface_depths(report) == [0]
}

test "rounding hides no outage" {
  exact = Winter(after_calm(1_000, List.filled(3, 1_252), first_hour: 30)).report()
  report = exact.rounded(10)
  expect snowfalls(report) == [Snowfall { mm: 250, board_mm: 0, complete: false }]
  expect report.depth_outages == [OutageView { from: hour(0), to: hour(30) }]
  expect report.depth_outages == exact.depth_outages and report.wind_outages == exact.wind_outages
}

test "rounding leaves a null as it is" {
  report = Winter([]).report(hour(100)).rounded(10)
  expect report.depth_mm is none and report.unconfirmed_change_mm is none
  expect report.since_clear_spell is none
}

test "rounded layers add up to the rounded depth, where their own nearest multiples wouldn't" {
  exact = Winter(after_calm(1_005, [1_025, 1_045] + List.filled(6, 1_070))).report()
  expect thicknesses(exact) == [65, 1_005]

  report = exact.rounded(10)
  expect report.depth_mm == 1_070 and thicknesses(report) == [70, 1_000]
}

// Up to four days of storms, settling, outages, measurements and boards.
fn made_up_report(edit rng: random.Rng) -> Report {
  var readings = sample_readings(), measurements = List<Measurement>(), boards = List<Board>()
  var depth_mm = rng.below(300)
  for number, edit reading in readings {
    depth_mm = max(depth_mm + if number % 20 < 4 { rng.below(60) } else { -rng.below(4) }, 0)
    reading.depth_mm = if rng.below(8) == 0 { none } else { depth_mm }
    if rng.below(40) == 0 {
      measurements.push(by_hand(hour(number), rng.below(depth_mm + 100)))
    }

    if rng.below(20) == 0 {
      boards.push(board(number - 1 - rng.below(6), number, rng.below(90)))
    }
  }

  Winter { readings, measurements, boards, season_start: hour(-99) }.report(hour(rng.below(104)))
}

const punctuation = ascii_set(`:,{}[]`)

// This goes by the JSON, so it covers any length that a report gains later.
test "rounding changes only lengths, each by less than a step, and the layers still add up" (
  seed: u32,
  step: Step,
) {
  var rng = random.new(Int(seed))
  exact = made_up_report(edit rng)
  report = exact.rounded(step)
  expect json.encode(exact.rounded(1)) == json.encode(exact)
  expect thicknesses(report).sum() == (report.depth_mm else 0)
  for index, mm in surface_depths(report) { expect mm == thicknesses(report)[..index + 1].sum() }

  (before, after) = (json.encode(exact), json.encode(report))
  (exact_parts, parts) = (before.split('"').list(), after.split('"').list())
  expect parts.size == exact_parts.size
  for index in 1..parts.size {
    (name, part, exact_part) = (parts[index - 1], parts[index], exact_parts[index])
    if name == "round_mm" {
      expect part == ":{step},"
    } else if name.ends_with("mm")
        and exact_part.trim_chars(punctuation).to_int() is some(exact_mm) {
      mm = part.trim_chars(punctuation).to_int() else panic("a length became {part}")
      expect mm % step == 0 and (mm - exact_mm).abs() < step
      if name != "thickness_mm" { expect exact_mm.mul_div(1, step, :half_up) == mm / step }
    } else {
      expect part == exact_part
    }
  }
}
