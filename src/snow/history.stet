// Replays a season's readings. Nothing that's worked out here is stored, so readings can arrive in
// any order, and one that's late just fills its gap.
part proofs/history

import ./coverage { Coverage, is_silence, max_silence }
import ./order { has_between, in_order, is_cut_at, is_timeline, runs_until }
import ./reading { Board, HandDepth, Measurement, Reading, SensorDepth }
import ./season { keeps_snowfall, Season }
import ./smoothing { smoothed }
import ./spikes { Evidence, has_no_leap, has_no_spike, noise_mm, Sample, Screened }

pub type History {
  pub readonly season: Season,
  pub readonly screened: Screened,
  pub readonly coverage: Coverage,
  pub readonly unconfirmed_change_mm: Int?,
  pub readonly boards_waiting: Size,
}
  claim @season.gauge.time() <= @coverage.end and @coverage.end >= Moment.epoch()

pub fn replay(
  readings: [Reading],
  measurements: [Measurement],
  boards: [Board],
  end: Moment,
) -> History {
  require end >= Moment.epoch()
  require is_timeline(readings, it => it.at, end), is_timeline(measurements, it => it.at, end)
  require is_queue(boards, end)

  // Only a depth from the sensor shows that it was working.
  claim result.coverage.end == end
  claim every at in result.coverage.times {
    any reading in readings { reading.at == at and reading.depth_mm is not none }
  }

  // One that's too far below zero to see new snow doesn't, unless a guide has corrected it.
  claim if measurements.is_empty() {
    every at in result.coverage.times {
      any sample in samples_in(readings) { sample.at == at and sample.mm >= -30 }
    }
  }

  // A spike doesn't, though a held reading does until it has its verdict.
  claim has_no_spike(result.screened.kept, samples_in(readings))
  claim has_no_leap(result.screened.kept)
  claim is_working_at(result.coverage.times, result.screened, result.season)
  claim result.screened.kept.size + result.screened.held.size + result.screened.spike_count
    == samples_in(readings).size

  // So held readings can put off an outage, but not for long.
  claim if result.screened.kept.last() is some(believed) and end - believed.at >= 6h {
    result.coverage.has_silence(believed.at, end)
  }

  // Storms come from the readings that have their verdicts. proofs/history.stet starts from this.
  claim result.screened == screen_depths(readings, measurements, end)
  claim decided_season(readings, measurements, boards, result.screened) returns _
  claim result.season.storms
    == decided_season(readings, measurements, boards, result.screened).storms

  screened = screen_depths(readings, measurements, end)
  var season = decided_season(readings, measurements, boards, screened)
  unconfirmed_change_mm = if screened.held.last() is some(held) {
    season.change_if_believed(held)
  } else {
    none
  }

  // What these mean depends on readings that are still held. If one were taken for snowfall now, a
  // later report might have to take that back.
  for hand in measurements[ready_count(measurements, screened)..] {
    season.set_depth(hand.at, hand.depth_mm)
  }

  coverage = coverage_of(screened, season, end)
  boards_waiting = boards.size - season.boards_read
  History { season, screened, coverage, unconfirmed_change_mm, boards_waiting }
}

// Whether these are in the order that they take effect, with none read after `end`.
pub spec fn go_in_turn(boards: [Board], end: Moment) -> Bool {
  every j in 0..boards.size {
    boards[j].at <= end and every i in 0..j { boards[i].goes_before(boards[j]) }
  }
}

// Tests `go_in_turn` in one pass.
fn is_queue(boards: [Board], end: Moment) -> Bool {
  claim result == go_in_turn(boards, end)

  for index, board in boards {
    if board.at > end or (index > 0 and not boards[index - 1].goes_before(board)) { return false }
  }

  true
}

// Whether these are the times of just those believed and held depths that, with their hand
// corrections, are no more than 30 mm below zero.
pub spec fn is_working_at(times: [Moment], screened: Screened, season: Season) -> Bool {
  season.corrections_mm.size == screened.kept.size and every at: Moment {
    times.has(at)
      == ((any i in 0..screened.kept.size {
        screened.kept[i].at == at and screened.kept[i].mm + season.corrections_mm[i] >= -30
      })
        or (any sample in screened.held {
          sample.at == at and sample.mm + max(season.sensor.correction_mm, 0) >= -30
        }))
  }
}

fn coverage_of(screened: Screened, season: Season, end: Moment) -> Coverage {
  proved require screened.is_in_order(), screened.is_within(end), screened.is_held_briefly()
  proved require season.corrections_mm.size == screened.kept.size
  claim result.end == end and is_working_at(result.times, screened, season)
  claim if screened.kept.last() is some(believed) and end - believed.at >= 6h {
    result.has_silence(believed.at, end)
  }

  var times = List<Moment>()
  for index, sample in screened.kept {
    if can_see_snow(sample, season.corrections_mm[index]) { times.push(sample.at) }
  }

  // A downward correction would shrink to fit a held depth, so it can't take one below zero.
  for sample in screened.held {
    if can_see_snow(sample, max(season.sensor.correction_mm, 0)) { times.push(sample.at) }
  }

  coverage = Coverage(times, end)

  // The silence is either before the held readings or after them.
  prove if screened.kept.last() is some(believed) and end - believed.at >= 6h {
    is_silence(coverage.times, believed.at, screened.held.first()?.at else end)
      or is_silence(coverage.times, screened.held.last()?.at else end, end)
  }

  coverage
}

// A depth below zero is taken as zero, so new snow is missed until it has made up the difference.
fn can_see_snow(sample: Sample, correction_mm: Int) -> Bool {
  sample.mm + correction_mm >= -noise_mm
}

fn screen_depths(readings: [Reading], measurements: [Measurement], end: Moment) -> Screened {
  proved require runs_until(readings, it => it.at, end)

  measured = measurements.map(hand => hand.at)
  spikes.screen(Evidence { samples: samples_in(readings), measured, end })
}

fn decided_season(
  readings: [Reading],
  measurements: [Measurement],
  boards: [Board],
  screened: Screened,
) -> Season {
  proved require screened.is_in_order()

  season_of(Decided {
    depths: smoothed(screened.kept),
    hands: measurements[..ready_count(measurements, screened)],
    boards,
    overtaken: screened.overtaken,
    temperatures: temperatures_in(readings),
  })
}

// How many of the measurements come before any held reading.
fn ready_count(measurements: [Measurement], screened: Screened) -> Size {
  measurements.partition_point(hand => screened.is_decided(hand.at))
}

pub fn samples_in(readings: [Reading]) -> List<Sample> {
  readings.filter_map(reading => Sample { at: reading.at, mm: try reading.depth_mm })
}

// All that matters of a temperature that was read.
data Temperature { at: Moment, is_above_freezing: Bool }

// What a season is made from. Newer data can only add to the ends of these lists.
data Decided {
  depths: [Sample],
  hands: [Measurement],
  boards: [Board],
  overtaken: [Moment],
  temperatures: [Temperature],
}

// A depth is the sensor's, or a guide's that corrects the sensor or stands in for it.
type Depth = sensor(SensorDepth) | correcting(HandDepth) | stand_in(HandDepth)

// `boards` is all those that were read by `at`, whether or not they've taken effect.
data ReplayStep { at: Moment, depth: Depth, is_thawing: Bool, boards: [Board] }

fn season_of(decided: Decided) -> Season {
  claim result.gauge.read_at is none
    or (any sample in decided.depths { result.gauge.read_at == sample.at })
    or (any hand in decided.hands { result.gauge.read_at == hand.at })
  claim result.corrections_mm.size == decided.depths.size

  // Only a hand measurement corrects the sensor.
  claim if decided.hands.is_empty() { result.is_uncorrected() }

  // None corrects a sensor that's out, or that hasn't started.
  claim before read_step(so_far, next) {
    if next.depth is :correcting(_) { so_far.sensor.was_read_near(next.at) }
  }

  var season = Season(), depths_read: Size = 0
  for count in 0..(decided.depths.size + decided.hands.size) {
    invariant season.corrections_mm.size == depths_read <= decided.depths.size
    invariant 0 <= count - depths_read <= decided.hands.size
    invariant season.sensor.last == decided.depths.get(depths_read - 1)

    step = decided.step_after(depths_read, count - depths_read)
    if step.depth is :sensor(_) { depths_read += 1 }
    read_step(edit season, step)
  }

  season
}

// The next of the sensor's depths and the hand measurements. The sensor's goes first in a tie.
fn Decided.step_after(self, depths_read: Size, hands_read: Int) -> ReplayStep {
  last_at = max(
    @depths.get(depths_read - 1)?.at else Moment.epoch(),
    @hands.get(hands_read - 1)?.at else Moment.epoch(),
  )

  if @depths.get(depths_read) is some(sample)
      and not (@hands.get(hands_read) is some(hand) and hand.at < sample.at) {
    return @step_at(last_at, sample.at, :sensor(sample.mm))
  }

  hand = @hands[hands_read]
  @step_at(last_at, hand.at, depth_by_hand(hand, @depths.get(depths_read - 1), @overtaken))
}

// A measurement corrects the sensor if it's of the same snow as the sensor's last depth, and
// otherwise stands in for it. That depth may be far behind if a jump has been thrown out since.
fn depth_by_hand(hand: Measurement, last: Sample?, overtaken: [Moment]) -> Depth {
  claim if last is some(sample)
      and hand.at - sample.at <= 2h
      and not has_between(overtaken, sample.at, hand.at) {
    result == :correcting(hand.depth_mm)
  } else {
    result == :stand_in(hand.depth_mm)
  }

  is_working = last is some(sample)
    and hand.at - sample.at <= max_silence
    and not has_between(overtaken, sample.at, hand.at)
  if is_working { :correcting(hand.depth_mm) } else { :stand_in(hand.depth_mm) }
}

fn Decided.step_at(self, last_at: Moment, at: Moment, depth: Depth) -> ReplayStep {
  boards = @boards[..@boards.partition_point(board => board.at <= at)]
  ReplayStep { at, depth, is_thawing: is_thawing(@temperatures, last_at, at), boards }
}

fn read_step(edit season: Season, step: ReplayStep) {
  // `season_of` proves this. With a `proved require`, no proof could compare two of its runs.
  require if step.depth is :correcting(_) { season.sensor.was_read_near(step.at) }

  claim keeps_snowfall(old season.storms, season.storms) and season.gauge.read_at == step.at
  claim if step.depth is :sensor(_) and (old season).is_uncorrected() { season.is_uncorrected() }
  claim season.corrections_mm.size
    == (old season).corrections_mm.size + (if step.depth is :sensor(_) { 1 } else { 0 })

  claim season.sensor.last
    == if step.depth is :sensor(mm) { Sample { at: step.at, mm } } else { old season.sensor.last }

  // No board raises the depth above what the corrected sensor or a guide found.
  claim season.gauge.depth_mm <= match step.depth {
    :sensor(mm) => max(mm + season.sensor.correction_mm, 0)
    :correcting(mm) | :stand_in(mm) => mm
  }

  found_mm: Size = match step.depth {
    :sensor(mm) => {
      season.read_sensor(step.at, mm, step.is_thawing)
      season.sensor.corrected_mm()
    }
    :stand_in(mm) => {
      season.stand_in(step.at, mm, step.is_thawing)
      mm
    }
    // This can't show new snow, so boards go on waiting.
    :correcting(mm) => return season.correct(step.at, mm)
  }

  for board in step.boards[season.boards_read..] { season.read_board(board, found_mm) }
}

fn temperatures_in(readings: [Reading]) -> List<Temperature> {
  readings.filter_map(reading => Temperature {
    at: reading.at,
    is_above_freezing: (try reading.temperature_c) > 0.0,
  })
}

// Whether depth that was lost between these two depths' times melted. Where the temperatures don't
// say, it's taken as settling, which keeps the buried surfaces.
fn is_thawing(temperatures: [Temperature], last_at: Moment, at: Moment) -> Bool {
  known = temperatures[..temperatures.partition_point(it => it.at <= at)]
  if at - last_at <= max_silence {
    latest = known.last() else return false
    return latest.is_above_freezing and at - latest.at <= max_silence
  }

  // It may have been lost at any time in the outage.
  between = known[known.partition_point(it => it.at < last_at)..]
  between.count(it => it.is_above_freezing) * 2 > between.size
}
