// What the tests in this folder share.
import random
import ./history { History, replay }
import ./reading { Board, Measurement, Reading, Wind }
import ./report { Report, report_at, Snowfall }
import ./season { Season }
import ./stack { Stack }

// Hour 0 is long after 1970, so that a test can have readings before it.
pub fn hour(number: Int) -> Moment { Moment.epoch() + 1h * (1_000 + number) }
pub fn minute(number: Int) -> Moment { hour(0) + 1m * number }

pub fn depth_at(at: Moment, depth_mm: Int) -> Reading {
  Reading { at, depth_mm, temperature_c: none, wind: none }
}

pub fn hourly(first_hour: Int, depths: [Int], temperature_c: F64? = -5.0) -> List<Reading> {
  List.filled_by(depths.size, index => {
    Reading { ..depth_at(hour(first_hour + index), depths[index]), temperature_c }
  })
}

// These depths from hour 1 on, after 100 calm hours.
pub fn after_calm(calm_mm: Int, depths: [Int], first_hour: Int = 1) -> List<Reading> {
  hourly(-99, List.filled(100, calm_mm)) + hourly(first_hour, depths)
}

pub fn by_hand(at: Moment, depth_mm: Int) -> Measurement { Measurement { at, depth_mm } }

pub fn board(cleared_hour: Int, read_hour: Int, snow_mm: Int) -> Board {
  Board { cleared_at: hour(cleared_hour), at: hour(read_hour), snow_mm }
}

// All that was sent for a station. With no `season_start`, its season starts at its first reading.
pub data Winter {
  readings: List<Reading>,
  measurements: List<Measurement>,
  boards: List<Board>,
  season_start: Moment? = none,
}

pub fn Winter.new(
  readings: [Reading],
  measurements: [Measurement] = [],
  boards: [Board] = [],
) -> Winter {
  Winter { readings, measurements, boards }
}

// The history as it was known at this time, or else at the last reading.
pub fn Winter.history(self, at: Moment? = none) -> History {
  end = at else @last_read_at()
  known = @until(end)
  replay(known.readings, known.measurements, known.boards, end)
}

// The report at this time, or else at the last reading.
pub fn Winter.report(self, at: Moment? = none) -> Report {
  end = at else @last_read_at()
  known = @until(end)
  start = @season_start else @readings.first()?.at else hour(0)
  report_at(end, known.readings, known.measurements, known.boards, 30.0, start)
}

fn Winter.last_read_at(self) -> Moment { @readings.last()?.at else hour(0) }

fn Winter.until(self, end: Moment) -> Winter {
  Winter {
    readings: @readings.filter(it => it.at <= end),
    measurements: @measurements.filter(it => it.at <= end),
    boards: @boards.filter(it => it.at <= end),
  }
}

// 200 mm falls in hours 1 to 10, and lies until hour 34.
pub fn storm_on(base_mm: Int) -> List<Reading> {
  after_calm(base_mm, List.filled_by(34, index => base_mm + 20 * min(index + 1, 10)))
}

// Has spikes, thaws and outages, and boards that overlap, tie and wait for the same depth.
pub fn random_winter(seed: u32) -> Winter {
  var rng = random.new(Int(seed)), minutes = 0, mm = [0, 100, 2_000][rng.below(3)]
  var winter = Winter([])
  while minutes < 96 * 60 {
    mm = max(mm + [0, 0, 0, 12, 20, -20, 60, -60][rng.below(8)], 0)
    if rng.below(3) > 0 {
      reading = depth_at(minute(minutes), mm + [0, 0, 0, 0, 0, 100, -100][rng.below(7)])
      winter.readings.push(Reading { ..reading, temperature_c: F64(rng.below(4) - 2) })
    }

    if rng.below(5) == 0 {
      winter.measurements.push(by_hand(minute(minutes), mm + 25 * rng.below(3)))
    }

    for span in [1m, 1h, 2h, 12h, 24h] {
      if rng.below(10) > 0 { continue }
      (at, snow_mm) = (minute(minutes), [0, 1, 20, 60, 150][rng.below(5)])
      winter.boards.push(Board { cleared_at: at - span, at, snow_mm })
    }

    minutes += [1, 60, 60, 60, 120, 121, 780][rng.below(7)]
  }

  winter
}

// Storms of 300 and 100 mm, which lie until hour 48.
pub fn two_storms() -> List<Reading> {
  first = List.filled_by(30, index => 1_000 + 25 * min(index + 1, 12))
  after_calm(1_000, first + [1_350] + List.filled(17, 1_400))
}

// A season's first readings, which begin at hour 2 in falling snow.
pub fn first_readings() -> List<Reading> { hourly(2, [1_100, 1_150] + List.filled(97, 1_200)) }

// A base of 1,000 mm gets 200 in hours 24 to 28, which settles to 150, and 100 in hours 80 to 82.
pub fn sample_depth(number: Int) -> Int {
  1_000
    + (number - 24).clamp(0, 4) * 50
    - (number - 30).clamp(0, 10) * 5
    + (number - 80).clamp(0, 2) * 50
}

// The wind is strong from the southwest in hours 80 to 86.
pub fn sample_readings() -> List<Reading> {
  List.filled_by(101, number => {
    wind = Wind { speed_kmh: if 80 < number <= 86 { 45.0 } else { 5.0 }, from_degrees: 220.0 }
    Reading { at: hour(number), depth_mm: sample_depth(number), temperature_c: -8.0, wind }
  })
}

// A season that has been given a depth each hour from hour 0, with no screening or averaging.
pub fn season_after(depths: [Int], is_thawing: Bool = false) -> Season {
  var season = Season()
  for number, mm in depths { season.read_sensor(hour(number), mm, is_thawing) }
  season
}

// Each storm's snowfall, from the earliest.
pub fn storms_mm(season: Season) -> List<Int> { season.storms.map(storm => Int(storm.snowfall_mm)) }

// Each layer's thickness, from the top as in a report.
pub fn layers_mm(stack: Stack) -> List<Int> { stack.layers.reversed().map(layer => Int(layer.mm)) }

pub fn complete(mm: Int, board_mm: Int) -> Snowfall { Snowfall { mm, board_mm, complete: true } }

// These are in a report's own order, from the latest storm or from the top.
pub fn snowfalls(report: Report) -> List<Snowfall> {
  report.storms.map(storm => storm.totals.value.snowfall)
}

pub fn spans(report: Report) -> List<(Moment, Moment)> {
  report.storms.map(storm => (storm.totals.value.from, storm.totals.value.to))
}

pub fn thicknesses(report: Report) -> List<Int> { report.layers.map(layer => layer.thickness_mm) }
pub fn surface_depths(report: Report) -> List<Int> { report.surfaces.map(it => it.depth_mm) }
