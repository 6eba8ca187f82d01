// Replays a season's readings. Nothing that's worked out here is stored, so readings can arrive in
// any order, and one that's late just fills its gap.
import ./coverage { Coverage, max_silence }
import ./gauge
import ./reading { Measurement, Reading }
import ./season { Season }
import ./spikes { Sample }

// `unconfirmed_change_mm` is how far the sensor has moved in readings that may yet be spikes.
pub data History {
  season: Season,
  coverage: Coverage,
  spike_count: Size,
  unconfirmed_change_mm: Int?,
}

// Both lists are in order of time, and have nothing after `end`.
pub fn replay(readings: [Reading], measurements: [Measurement], end: Moment) -> History {
  // Only a depth from the sensor shows that it was working.
  claim result.coverage.end == end
  claim every at in result.coverage.times {
    any reading in readings { reading.at == at and reading.depth_mm is not none }
  }

  samples = readings.filter_map(reading => Sample { at: reading.at, mm: try reading.depth_mm })
  screened = spikes.screen(samples)
  thaws = thaws_in(readings)
  var season = Season(), waiting = measurements
  for sample in gauge.smoothed(screened.kept) {
    due = waiting.partition_point(measurement => measurement.at < sample.at)
    read_hands(edit season, waiting[..due], thaws)
    waiting = waiting[due..]
    season.read_sensor(sample.at, sample.mm, is_thawing(thaws, sample.at))
  }

  read_hands(edit season, waiting, thaws)

  History {
    season,
    coverage: Coverage((screened.kept + screened.held).map(sample => sample.at), end),
    spike_count: screened.spike_count,
    unconfirmed_change_mm: screened.unconfirmed_change_mm(),
  }
}

fn read_hands(edit season: Season, measurements: [Measurement], thaws: [(Moment, Bool)]) {
  for hand in measurements {
    season.read_hand(hand.at, hand.depth_mm, is_thawing(thaws, hand.at))
  }
}

// Whether it was above freezing, at each time that a temperature was read.
fn thaws_in(readings: [Reading]) -> List<(Moment, Bool)> {
  readings.filter_map(reading => (reading.at, (try reading.temperature_c) > 0.0))
}

// With no recent temperature, a loss is taken as settling, which keeps the buried surfaces.
fn is_thawing(thaws: [(Moment, Bool)], at: Moment) -> Bool {
  known = thaws[..thaws.partition_point(((read_at, _)) => read_at <= at)]
  known.last() is some((read_at, is_warm)) and is_warm and at - read_at <= max_silence
}
