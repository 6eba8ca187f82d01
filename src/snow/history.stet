// Replays a season's readings. Nothing that's worked out here is stored, so readings can arrive in
// any order, and one that's late just fills its gap.
import ./coverage { Coverage, is_silence, max_silence }
import ./gauge
import ./order { has_between, is_timeline }
import ./reading { Measurement, Reading }
import ./season { Season }
import ./spikes { has_no_spike, Sample, Screened }

pub data History { season: Season, screened: Screened, coverage: Coverage }

pub fn replay(readings: [Reading], measurements: [Measurement], end: Moment) -> History {
  require is_timeline(readings, it => it.at, end), is_timeline(measurements, it => it.at, end)

  // Only a depth from the sensor shows that it was working.
  claim result.coverage.end == end
  claim every at in result.coverage.times {
    any reading in readings { reading.at == at and reading.depth_mm is not none }
  }

  // A spike doesn't, though a held reading does until it has its verdict.
  claim has_no_spike(result.screened.kept, samples_in(readings))
  claim result.coverage.times == (result.screened.kept + result.screened.held).map(it => it.at)
  claim result.coverage.times.size + result.screened.spike_count == samples_in(readings).size

  // So held readings can put off an outage, but not for long.
  claim if result.screened.kept.last() is some(believed) and end - believed.at >= 6h {
    result.coverage.has_silence(believed.at, end)
  }

  samples = samples_in(readings)
  screened = spikes.screen(samples, measurements.map(hand => hand.at), end)
  ready = measurements.partition_point(hand => screened.is_decided(hand.at))
  depths = gauge.smoothed(screened.kept)
  var season = season_of(depths, measurements[..ready], screened.overtaken, thaws_in(readings))

  // What these mean depends on readings that are still held. If one were taken for snowfall now, a
  // later report might have to take that back.
  for hand in measurements[ready..] { season.correct(hand.at, hand.depth_mm) }

  coverage = Coverage((screened.kept + screened.held).map(sample => sample.at), end)
  History { season, screened, coverage }
}

pub fn samples_in(readings: [Reading]) -> List<Sample> {
  readings.filter_map(reading => Sample { at: reading.at, mm: try reading.depth_mm })
}

// Reads the sensor's depths and the hand measurements in order of time, the sensor's first in a
// tie.
fn season_of(
  depths: [Sample],
  hands: [Measurement],
  overtaken: [Moment],
  thaws: [(Moment, Bool)],
) -> Season {
  var season = Season(), depths_read: Size = 0
  for step in 0..(depths.size + hands.size) {
    next_hand = hands.get(step - depths_read)
    if depths.get(depths_read) is some(depth)
        and not (next_hand is some(hand) and hand.at < depth.at) {
      season.read_sensor(depth.at, depth.mm, is_thawing(thaws, depth.at))
      depths_read += 1
      continue
    }

    // If a jump has been thrown out since the sensor's last depth, that depth may be far behind.
    hand = hands[step - depths_read]
    if depths.get(depths_read - 1) is some(last) and has_between(overtaken, last.at, hand.at) {
      season.stand_in(hand.at, hand.depth_mm, is_thawing(thaws, hand.at))
    } else {
      season.read_hand(hand.at, hand.depth_mm, is_thawing(thaws, hand.at))
    }
  }

  season
}

// Whether it was above freezing, at each time that a temperature was read.
fn thaws_in(readings: [Reading]) -> List<(Moment, Bool)> {
  readings.filter_map(reading => (reading.at, (try reading.temperature_c) > 0.0))
}

// With no recent temperature, a loss is taken as settling, which keeps the buried surfaces.
fn is_thawing(thaws: [(Moment, Bool)], at: Moment) -> Bool {
  known = thaws[..thaws.partition_point(((read_at, _)) => read_at <= at)]
  known.last() is some((read_at, is_warm)) and is_warm and at - read_at <= max_silence
}
