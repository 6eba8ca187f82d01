// What the tests in this folder share.
import ./reading { Board }
import ./season { Season }
import ./stack { Stack }

// Hour 0 is long after 1970, so that a test can have readings before it.
pub fn hour(number: Int) -> Moment { Moment.epoch() + 1h * (1_000 + number) }

pub fn board(cleared_hour: Int, read_hour: Int, snow_mm: Int) -> Board {
  Board { cleared_at: hour(cleared_hour), at: hour(read_hour), snow_mm }
}

// A season that has been given a depth each hour from hour 0, with no screening or averaging.
pub fn season_after(depths: [Int], is_thawing: Bool = false) -> Season {
  var season = Season()
  for number, mm in depths { season.read_sensor(hour(number), mm, is_thawing) }
  season
}

// Each storm's snowfall, from the earliest.
pub fn storms_mm(season: Season) -> List<Int> { season.storms.map(storm => Int(storm.snowfall_mm)) }

// Each layer's thickness, from the top as in a report.
pub fn layers_mm(stack: Stack) -> List<Int> { stack.layers.reversed().map(layer => Int(layer.mm)) }
