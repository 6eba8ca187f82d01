import random
import ./helpers { hour, layers_mm, season_after, storms_mm }

test "snow that was there at the first reading is a base, and not a storm" {
  season = season_after([800, 800])
  expect season.storms.is_empty() and layers_mm(season.stack) == [800]
}

test "a storm runs from the last calm reading to its last new snow, and settling leaves it alone" {
  season = season_after([800, 800, 820, 840, 900, 880, 850])
  expect season.storms == [Storm { started_at: hour(1), last_snow_at: hour(4), snowfall_mm: 100 }]
  expect layers_mm(season.stack) == [50, 800]
}

test "twelve hours without snow divide two storms, and eleven don't" {
  expect storms_mm(season_after([0, 100] + List.filled(11, 100) + [150])) == [150]

  divided = season_after([0, 100] + List.filled(12, 100) + [150])
  expect storms_mm(divided) == [100, 50] and layers_mm(divided.stack) == [50, 100]
}

test "a storm whose layer melts away keeps its snowfall" {
  season = season_after([800, 900, 850, 790], is_thawing: true)
  expect storms_mm(season) == [100] and layers_mm(season.stack) == [790]
}

test "an outage isn't a clear spell" {
  var season = season_after([800, 900])
  season.read_sensor(hour(40), 1_000, false)
  expect storms_mm(season) == [200]
}

test "one low reading in a clear spell doesn't join two storms" {
  season = season_after([1_000, 1_200, 1_160, 1_148] + List.filled(16, 1_160) + [1_260])
  expect storms_mm(season) == [200, 112] and layers_mm(season.stack) == [112, 148, 1_000]
  expect season.storms[1].started_at == hour(19)
}

test "whatever came before, twelve hours with no rise end a storm and leave a surface" (seed: u32) {
  var rng = random.new(Int(seed)), depths = List<Int>(), mm = 5_000
  for _ in 0..=rng.below(30) {
    mm += [0, 1, -1, 12, -12, 25, -25, 60, -60][rng.below(9)]
    depths.push(mm)
  }

  for _ in 0..(12 + rng.below(20)) {
    mm -= [0, 0, 0, 1][rng.below(4)]
    depths.push(mm)
  }

  season = season_after(depths + [mm + 100])
  expect season.storms.size == season_after(depths).storms.size + 1
  expect season.stack.layers.size == season_after(depths).stack.layers.size + 1
  expect season.storms.last()?.started_at == hour(depths.size - 1)
}

// Each depth is the sensor's or a guide's. The noise spans 30 mm, around the top of the first
// storm. It's only above that from two hours on, and is gone at the last depth before the second.
test "noise in a clear spell adds nothing to a storm, and doesn't hide its surface" (seed: u32) {
  var rng = random.new(Int(seed)), season = season_after([1_000, 1_100])
  (step, low_mm) = ([10, 30, 60, 120, 180][rng.below(5)], 1_100 - rng.below(31))
  clear_minutes = (12 * 60 + rng.below(2) * rng.below(24 * 60)).round_up(step)
  for minutes in step..clear_minutes by step {
    noisy_mm = if rng.below(2) == 0 { 1_100 } else { low_mm + rng.below(31) }
    (at, mm) = (hour(1) + 1m * minutes, if minutes > 120 { noisy_mm } else { min(noisy_mm, 1_100) })
    if rng.below(4) == 0 {
      season.stand_in(at, mm, false)
    } else {
      season.read_sensor(at, mm, false)
    }
  }

  season.read_sensor(hour(1) + 1m * clear_minutes, 1_100, false)
  season.read_sensor(hour(2) + 1m * clear_minutes, 1_200, false)
  expect season.storms[0] == Storm { started_at: hour(0), last_snow_at: hour(1), snowfall_mm: 100 }
  expect season.stack.layers.map(layer => layer.storm) == [none, some(0), some(1)]

  // A later dip is between storms, where the whole of a rise counts.
  if clear_minutes == 12 * 60 { expect storms_mm(season) == [100, 100] }
}

test "light snow that never stops is one storm" {
  mm_per_hour = each(1..=10)
  expect storms_mm(season_after(List.filled_by(73, i => 500 + i * mm_per_hour)))
    == [72 * mm_per_hour]
}
