fn hour(number: Int) -> Moment { Moment.epoch() + 1h * number }

fn hourly(depths: [Int], is_thawing: Bool = false) -> Season {
  var season = Season()
  for number, mm in depths { season.read_sensor(hour(number), mm, is_thawing) }
  season
}

fn Season.snowfalls(self) -> List<Int> { @storms.map(storm => Int(storm.snowfall_mm)) }
fn Season.thicknesses(self) -> List<Int> { @stack.layers.map(layer => Int(layer.mm)) }

test "snow that was there at the first reading is a base, and not a storm" {
  season = hourly([800, 800])
  expect season.storms.is_empty() and season.thicknesses() == [800]
}

test "a storm runs from the last calm reading to its last new snow, and settling leaves it alone" {
  season = hourly([800, 800, 820, 840, 900, 880, 850])
  expect season.storms == [Storm { started_at: hour(1), last_snow_at: hour(4), snowfall_mm: 100 }]
  expect season.thicknesses() == [800, 50]
}

test "twelve hours without snow divide two storms, and eleven don't" {
  expect hourly([0, 100] + List.filled(11, 100) + [150]).snowfalls() == [150]

  divided = hourly([0, 100] + List.filled(12, 100) + [150])
  expect divided.snowfalls() == [100, 50] and divided.thicknesses() == [100, 50]
}

test "a storm whose layer melts away keeps its snowfall" {
  season = hourly([800, 900, 850, 790], is_thawing: true)
  expect season.snowfalls() == [100] and season.thicknesses() == [790]
}

test "an outage isn't a clear spell" {
  var season = hourly([800, 900])
  season.read_sensor(hour(40), 1_000, false)
  expect season.snowfalls() == [200]
}
