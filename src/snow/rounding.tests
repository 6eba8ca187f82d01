// Rule 12: rounding only changes how a report shows its lengths.
import random
import ./helpers {
  after_calm, board, by_hand, complete, hour, sample_readings, snowfalls, spans, storm_on,
  surface_depths, thicknesses, Winter,
}

const punctuation = ascii_set(`:,{}[]`)

// Up to four days of storms, settling, outages, measurements and boards.
fn made_up_report(edit rng: random.Rng) -> Report {
  var readings = sample_readings(), measurements = List<Measurement>(), boards = List<Board>()
  var depth_mm = rng.below(300)
  for number, edit reading in readings {
    depth_mm = max(depth_mm + if number % 20 < 4 { rng.below(60) } else { -rng.below(4) }, 0)
    reading.depth_mm = if rng.below(8) == 0 { none } else { depth_mm }
    if rng.below(40) == 0 {
      measurements.push(by_hand(hour(number), rng.below(depth_mm + 100)))
    }

    if rng.below(20) == 0 {
      boards.push(board(number - 1 - rng.below(6), number, rng.below(90)))
    }
  }

  Winter { readings, measurements, boards, season_start: hour(-99) }.report(hour(rng.below(104)))
}

test "a rounded report has each length at a multiple of the step" {
  exact = Winter(after_calm(1_002, [1_022, 1_042, 1_062] + List.filled(5, 1_079))).report()
  (step, snow_mm, depth_mm) =
    each((1, 77, 1_079), (10, 80, 1_080), (25, 75, 1_075), (100, 100, 1_100))
  report = exact.rounded(step)
  expect report.round_mm == step and report.depth_mm == depth_mm
  expect snowfalls(report) == [complete(snow_mm, 0)]
  expect report.since_clear_spell?.snowfall == complete(snow_mm, 0)
  expect report.last_24h.snowfall == complete(snow_mm, 0)
  expect report.last_72h.snowfall == complete(snow_mm, 0)
  expect thicknesses(report) == [snow_mm, depth_mm - snow_mm]
  expect surface_depths(report) == [snow_mm]
}

test "a half is rounded up" {
  report = Winter(after_calm(1_000, [1_020, 1_040] + List.filled(6, 1_065))).report().rounded(10)
  expect snowfalls(report) == [complete(70, 0)]
  expect report.depth_mm == 1_070 and surface_depths(report) == [70]
}

test "a half below zero is rounded down" {
  readings = after_calm(1_000, [1_000, 1_000, 1_000, 1_064])
  report = Winter(readings, [by_hand(hour(1), 975)]).report().rounded(10)
  expect report.depth_mm == 980 and report.hand_correction_mm == -30
  expect report.unconfirmed_change_mm == 60
}

test "what a board added is rounded too" {
  report = Winter(storm_on(1_000), boards: [board(0, 24, 263)]).report(hour(24)).rounded(10)
  expect snowfalls(report) == [complete(260, 60)] and surface_depths(report) == [260]
}

test "a storm that's rounded to nothing is still listed, with its layer and its surface" {
  winter = Winter(after_calm(1_000, List.filled(6, 1_000)), boards: [board(0, 6, 4)])
  report = winter.report(hour(6)).rounded(10)
  expect snowfalls(report) == [complete(0, 0)] and spans(report) == [(hour(0), hour(6))]
  expect thicknesses(report) == [0, 1_000] and surface_depths(report) == [0]
}

test "rounding hides no outage" {
  exact = Winter(after_calm(1_000, List.filled(3, 1_252), first_hour: 30)).report()
  report = exact.rounded(10)
  expect snowfalls(report) == [Snowfall { mm: 250, board_mm: 0, complete: false }]
  expect report.depth_outages == [OutageView { from: hour(0), to: hour(30) }]
  expect report.depth_outages == exact.depth_outages and report.wind_outages == exact.wind_outages
}

test "rounding leaves a null as it is" {
  report = Winter([]).report(hour(100)).rounded(10)
  expect report.depth_mm is none and report.unconfirmed_change_mm is none
  expect report.since_clear_spell is none
}

test "rounded layers add up to the rounded depth, where their own nearest multiples wouldn't" {
  exact = Winter(after_calm(1_005, [1_025, 1_045] + List.filled(6, 1_070))).report()
  expect thicknesses(exact) == [65, 1_005]

  report = exact.rounded(10)
  expect report.depth_mm == 1_070 and thicknesses(report) == [70, 1_000]
}

// This goes by the JSON, so it covers any length that a report gains later.
test "rounding changes only lengths, each by less than a step, and the layers still add up" (
  seed: u32,
  step: RoundingStep,
) {
  var rng = random.new(Int(seed))
  exact = made_up_report(edit rng)
  report = exact.rounded(step)
  expect json.encode(exact.rounded(1)) == json.encode(exact)
  expect thicknesses(report).sum() == (report.depth_mm else 0)
  for index, mm in surface_depths(report) { expect mm == thicknesses(report)[..index + 1].sum() }

  (before, after) = (json.encode(exact), json.encode(report))
  (exact_parts, parts) = (before.split('"').list(), after.split('"').list())
  expect parts.size == exact_parts.size
  for index in 1..parts.size {
    (name, part, exact_part) = (parts[index - 1], parts[index], exact_parts[index])
    if name == "round_mm" {
      expect part == ":{step},"
    } else if name.ends_with("mm")
        and exact_part.trim_chars(punctuation).to_int() is some(exact_mm) {
      mm = part.trim_chars(punctuation).to_int() else panic("a length became {part}")
      expect mm % step == 0 and (mm - exact_mm).abs() < step
      if name != "thickness_mm" { expect exact_mm.mul_div(1, step, :half_up) == mm / step }
    } else {
      expect part == exact_part
    }
  }
}
