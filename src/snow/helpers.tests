// What the tests in this folder share.
import ./history { History, replay }
import ./reading { Board, Measurement, Reading }
import ./season { Season }
import ./stack { Stack }

// Hour 0 is long after 1970, so that a test can have readings before it.
pub fn hour(number: Int) -> Moment { Moment.epoch() + 1h * (1_000 + number) }
pub fn minute(number: Int) -> Moment { hour(0) + 1m * number }

pub fn depth_at(at: Moment, depth_mm: Int) -> Reading {
  Reading { at, depth_mm, temperature_c: none, wind: none }
}

pub fn hourly(first_hour: Int, depths: [Int], temperature_c: F64? = -5.0) -> List<Reading> {
  List.filled_by(depths.size, index => {
    Reading { ..depth_at(hour(first_hour + index), depths[index]), temperature_c }
  })
}

pub fn by_hand(at: Moment, depth_mm: Int) -> Measurement { Measurement { at, depth_mm } }

pub fn board(cleared_hour: Int, read_hour: Int, snow_mm: Int) -> Board {
  Board { cleared_at: hour(cleared_hour), at: hour(read_hour), snow_mm }
}

// All that was sent for a station.
pub data Winter { readings: List<Reading>, measurements: List<Measurement>, boards: List<Board> }

pub fn Winter.new(
  readings: [Reading],
  measurements: [Measurement] = [],
  boards: [Board] = [],
) -> Winter {
  Winter { readings, measurements, boards }
}

// The history as it was known at this time, or else at the last reading.
pub fn Winter.history(self, at: Moment? = none) -> History {
  end = at else @last_read_at()
  known = @until(end)
  replay(known.readings, known.measurements, known.boards, end)
}

fn Winter.last_read_at(self) -> Moment { @readings.last()?.at else hour(0) }

fn Winter.until(self, end: Moment) -> Winter {
  Winter {
    readings: @readings.filter(it => it.at <= end),
    measurements: @measurements.filter(it => it.at <= end),
    boards: @boards.filter(it => it.at <= end),
  }
}

// A season that has been given a depth each hour from hour 0, with no screening or averaging.
pub fn season_after(depths: [Int], is_thawing: Bool = false) -> Season {
  var season = Season()
  for number, mm in depths { season.read_sensor(hour(number), mm, is_thawing) }
  season
}

// Each storm's snowfall, from the earliest.
pub fn storms_mm(season: Season) -> List<Int> { season.storms.map(storm => Int(storm.snowfall_mm)) }

// Each layer's thickness, from the top as in a report.
pub fn layers_mm(stack: Stack) -> List<Int> { stack.layers.reversed().map(layer => Int(layer.mm)) }
