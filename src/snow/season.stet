// One station's season so far: its storms, and the layers that they left.
part proofs/season

import ./falls { Fall, Falls, snow_read_after }
import ./gauge { Change, clear_spell, Gauge }
import ./reading { Board, HandDepth, Measurement, SensorDepth }
import ./sensor { Sensor }
import ./spikes { Sample }
import ./stack { Stack }

// `board_mm` is the part of `snowfall_mm` that boards added.
pub data Storm { started_at: Moment, last_snow_at: Moment, snowfall_mm: Size, board_mm: Size = 0 }

// The latest measurement that corrected the sensor since its last depth, with the correction and
// the snow as they were before any of them. Setting the depth back wouldn't undo them, since that
// can't bring back a layer that one removed.
data Pending { hand: Measurement, correction_mm: Int, gauge: Gauge, stack: Stack }

// `corrections_mm` has the hand correction that each of the sensor's depths was left with.
pub type Season {
  pub readonly sensor: Sensor = Sensor(),
  pub readonly gauge: Gauge = Gauge(),
  pub readonly stack: Stack = Stack(),
  pub readonly storms: List<Storm> = [],
  pub readonly falls: Falls = Falls(),
  pub readonly corrections_mm: List<Int> = [],
  pub readonly boards_read: Size = 0,
  pending: Pending? = none,
}
  // The layers add up to the cleaned depth.
  claim @stack.total_mm() == @gauge.depth_mm
  claim if @pending is some(pending) { pending.stack.total_mm() == pending.gauge.depth_mm }

  // The gauge only takes it to be snowing after snow that a depth showed.
  claim has_fall_when_it_snowed(@gauge, @falls.all)
  claim if @pending is some(pending) { has_fall_when_it_snowed(pending.gauge, @falls.all) }

  // All new snow belongs to just one storm.
  claim @storms.sum(storm => storm.snowfall_mm) == @falls.all.sum(fall => fall.mm)

  // A storm's snowfall is the new snow between its own times.
  claim storms_match_falls(@storms, @falls.all, @gauge.time())

  // Nothing that happens later takes back a storm, or any of its snowfall.
  claim every method { keeps_snowfall(old @storms, @storms) }

  // A low zero that a measurement found is known for the rest of the season.
  claim every method { @sensor.low_zero_mm >= old @sensor.low_zero_mm }

// The new snow that's dated after `from`, and no later than `to`.
pub spec fn snow_between(falls: [Fall], from: Moment, to: Moment) -> Int {
  falls.sum(fall => if from < fall.at <= to { fall.mm } else { 0 })
}

// The part of that which boards added.
pub spec fn board_snow_between(falls: [Fall], from: Moment, to: Moment) -> Int {
  falls.sum(fall => if from < fall.at <= to and fall.board_at is not none { fall.mm } else { 0 })
}

// Whether each storm has just the new snow between its own times, with a clear spell after the one
// before it, and no snow is dated after the latest.
pub spec fn storms_match_falls(storms: [Storm], falls: [Fall], now: Moment) -> Bool {
  (every storm in storms {
    storm.started_at < storm.last_snow_at <= now
      and storm.snowfall_mm == snow_between(falls, storm.started_at, storm.last_snow_at)
      and storm.board_mm == board_snow_between(falls, storm.started_at, storm.last_snow_at)
  })
    and (every i in 1..storms.size { storms[i].started_at - storms[i - 1].last_snow_at >= 12h })
    and (every fall in falls {
      storms.last() is some(latest) and fall.at <= latest.last_snow_at
    })
}

// Whether a depth showed new snow at the time that the gauge says it last snowed.
spec fn has_fall_when_it_snowed(gauge: Gauge, falls: [Fall]) -> Bool {
  at = gauge.snowed_at else return true
  any fall in falls { fall.board_at is none and fall.at == at }
}

pub spec fn keeps_snowfall(before: [Storm], after: [Storm]) -> Bool {
  before.size <= after.size and every i in 0..before.size {
    after[i].started_at == before[i].started_at and after[i].snowfall_mm >= before[i].snowfall_mm
  }
}

pub fn Season.new() -> Season { Season {} }

pub spec fn Season.total_snow_mm(self) -> Int { @falls.all.sum(fall => fall.mm) }

pub spec fn Season.is_uncorrected(self) -> Bool {
  @sensor.correction_mm == 0 and @pending is none and every mm in @corrections_mm { mm == 0 }
}

// Whether this is `before` with one more depth. Only a rise in the cleaned depth is new snow, which
// is dated to that depth's time. One that may be noise isn't, unless it was snowing.
pub spec fn Season.follows(self, before: Season, at: Moment) -> Bool {
  gain_mm = @gauge.depth_mm - before.gauge.depth_mm
  @gauge.read_at == at
    and if @falls.all.size == before.falls.all.size {
      @falls.all == before.falls.all and @storms == before.storms
    } else {
      @falls.all.last() is some(fall)
        and @falls.all == before.falls.all + [fall]
        and fall.at == at
        and fall.board_at is none
        and 0 < fall.mm <= gain_mm
        and (gain_mm > 30 or was_snowing(before.falls.all, at))
    }
}

// Whether a depth showed new snow in the two hours before this time.
pub spec fn was_snowing(falls: [Fall], at: Moment) -> Bool {
  any fall in falls { fall.board_at is none and at - fall.at <= 2h }
}

// Whether any rise since `before` was counted, but for the part that may be noise.
pub spec fn Season.counts_rise(self, before: Season) -> Bool {
  before.gauge.read_at is none
    or @total_snow_mm() - before.total_snow_mm() >= @gauge.depth_mm - before.gauge.depth_mm - 30
}

// Depths have to be given in order of time. This one may show what the sensor read at the minute of
// a measurement, which is then compared with that in place of the last depth.
pub fn Season.read_sensor(edit self, at: Moment, mm: SensorDepth, is_thawing: Bool) {
  claim @gauge.read_at == at and @sensor.last == Sample { at, mm }

  // A revised correction still shrinks under thin snow, and to what the sensor sees. With none,
  // this only follows the sensor. It then makes no correction, and keeps what a low zero needs.
  claim if old @pending is some(pending)
      and (old @sensor).difference_from(pending.hand, Sample { at, mm }) is some(correction_mm) {
    is_thin = old @sensor.last is some(last) and last.mm > 30 >= mm
    kept_mm = if is_thin { min(correction_mm, old @sensor.low_zero_mm) } else { correction_mm }
    @sensor.correction_mm == max(kept_mm, -max(mm, 0))
  } else {
    @follows(old self, at)
      and @counts_rise(old self)
      and @sensor.correction_mm >= min(old @sensor.correction_mm, old @sensor.low_zero_mm)
      and @sensor.correction_mm <= max(old @sensor.correction_mm, 0)
  }

  if @pending.take() is some(pending)
      and @sensor.difference_from(pending.hand, Sample { at, mm }) is some(correction_mm) {
    // The correction goes up before the snow changes, or down after. So the depth is never too
    // shallow to show all that fell or settled.
    @undo(pending)
    @revise_correction(max(correction_mm, @sensor.correction_mm))
    @follow_sensor(at, mm, is_thawing)
    @revise_correction(min(correction_mm, @sensor.correction_mm))
  } else {
    @follow_sensor(at, mm, is_thawing)
  }

  @corrections_mm.push(@sensor.correction_mm)
}

fn Season.follow_sensor(edit self, at: Moment, mm: SensorDepth, is_thawing: Bool) {
  proved require @pending is none
  claim @follows(old self, at) and @counts_rise(old self)

  // The cleaned depth is the sensor's, with any hand correction, or is below it by noise at most.
  claim @gauge.depth_mm <= max(mm + @sensor.correction_mm, 0) <= @gauge.depth_mm + 30

  @sensor.read(Sample { at, mm })
  change = @gauge.follow(at, @sensor.corrected_mm())
  apply(change, at, is_thawing, edit @stack, edit @storms, edit @falls)
}

// How far the depth would move if this reading were believed, or none if there's no depth yet.
pub fn Season.change_if_believed(self, sample: Sample) -> Int? {
  if @gauge.read_at is none { return none }
  var sensor = copy @sensor, gauge = copy @gauge
  sensor.read(sample)
  _ = gauge.follow(sample.at, sensor.corrected_mm())
  gauge.depth_mm - @gauge.depth_mm
}

// Undoes the pending measurements, but for what they showed of the sensor's zero.
fn Season.undo(edit self, take pending: Pending) {
  proved require @pending is none, pending.stack.total_mm() == pending.gauge.depth_mm
  proved require has_fall_when_it_snowed(pending.gauge, @falls.all)
  claim @storms == old @storms and @falls.all == old @falls.all

  now = @gauge.time()
  Pending { hand: _, correction_mm, gauge, stack } = take pending
  @sensor.set_correction(correction_mm)
  @gauge = gauge
  @stack = stack

  // The snow goes back, but the time doesn't.
  _ = @gauge.set_depth(now, @gauge.depth_mm)
}

// Changes the correction, and the depth with it.
fn Season.revise_correction(edit self, correction_mm: Int) {
  claim @storms == old @storms and @falls.all == old @falls.all

  before_mm = @sensor.corrected_mm()
  @sensor.set_correction(correction_mm)
  @set_depth(@gauge.time(), max(@gauge.depth_mm + @sensor.corrected_mm() - before_mm, 0))
}

// Corrects a working sensor by a hand measurement, which is never taken for snow that fell or
// settled.
pub fn Season.correct(edit self, at: Moment, mm: HandDepth) {
  proved require @sensor.was_read_near(at)
  claim @follows(old self, at) and @gauge.depth_mm == mm and @storms == old @storms
  claim old @sensor.last is some(last)
    and @sensor.low_zero_mm == max(old @sensor.low_zero_mm, -last.mm)

  hand = Measurement { at, depth_mm: mm }
  if edit @pending is some(pending) { pending.hand = hand } else { @pending = @pending_for(hand) }

  @sensor.correct(@gauge.depth_mm, mm)
  @set_depth(at, mm)
}

// Follows a hand measurement in place of a sensor that's out. What the guide finds on top of the
// depth is new snow, and the sensor isn't corrected.
pub fn Season.stand_in(edit self, at: Moment, mm: HandDepth, is_thawing: Bool) {
  claim @follows(old self, at) and @counts_rise(old self)
  claim @gauge.depth_mm <= mm <= @gauge.depth_mm + 30
  claim @sensor == old @sensor

  change = @gauge.follow(at, mm)
  apply(change, at, is_thawing, edit @stack, edit @storms, edit @falls)
  @keep_new_snow()
}

// Adds what a board has beyond the snow that counts against it. It has to come just after the first
// depth since it was read, which the corrected sensor or a guide found to be `found_mm`.
pub fn Season.read_board(edit self, board: Board, found_mm: Size) {
  require board.at <= @gauge.time()

  // What it adds and what counted against it come to its reading, or else it changes nothing.
  spec missing_mm = board.snow_mm - snow_read_after(old @falls.all, board.cleared_at)
  claim if missing_mm > 0 {
    @falls.all.last() is some(fall)
      and @falls.all == old @falls.all + [fall]
      and fall.mm == missing_mm
      and fall.board_at == board.at
      and board.cleared_at < fall.at <= @gauge.time()
  } else {
    @falls.all == old @falls.all
      and @storms == old @storms
      and @sensor == old @sensor
      and @gauge == old @gauge
      and @stack == old @stack
  }

  // It never lowers the depth, or raises it above what was found, or by more than it adds.
  claim old @gauge.depth_mm <= @gauge.depth_mm <= max(old @gauge.depth_mm, found_mm)
  claim @gauge.depth_mm - old @gauge.depth_mm <= max(missing_mm, 0)

  @boards_read += 1
  counted_mm = @falls.read_after(board.cleared_at)
  if counted_mm >= board.snow_mm { return }

  // If any snow that counted is dated after the clearing, the latest of it is the season's last.
  at = if counted_mm > 0
      and @storms.last() is some(latest)
      and latest.last_snow_at > board.cleared_at {
    latest.last_snow_at
  } else {
    @gauge.time()
  }

  mm = board.snow_mm - counted_mm
  record_fall(edit @storms, edit @falls, Fall { at, mm, board_at: board.at }, board.cleared_at)
  rise_mm = @gauge.take_rise(found_mm, mm)
  if rise_mm > 0 { @stack.add_snow(@storms.size - 1, rise_mm) }
  @stack.grow_downward(@storms.size - 1, mm - rise_mm)
  @keep_new_snow()
}

fn Season.pending_for(self, hand: Measurement) -> Pending {
  Pending { hand, correction_mm: @sensor.correction_mm, gauge: @gauge, stack: @stack }
}

// Revising a pending measurement mustn't undo new snow that came after it, or count that again.
fn Season.keep_new_snow(edit self) {
  if @pending is some(pending) { @pending = @pending_for(pending.hand) }
}

// Sets the depth by changing the bottom layer. That's no snowfall, and corrects no sensor.
pub fn Season.set_depth(edit self, at: Moment, mm: Size) {
  claim @follows(old self, at)
  claim @gauge.depth_mm == mm and @storms == old @storms

  change = @gauge.set_depth(at, mm)
  apply(change, at, false, edit @stack, edit @storms, edit @falls)
}

// This takes the season's parts, since a whole Season's layers always match its gauge.
fn apply(
  change: Change,
  at: Moment,
  is_thawing: Bool,
  edit stack: Stack,
  edit storms: List<Storm>,
  edit falls: Falls,
) {
  proved require stack.total_mm() + change.net_mm() >= 0
  proved require storms_match_falls(storms, falls.all, at)
  proved require if change is :rose(rise) {
    rise.since < at and every storm in storms { storm.last_snow_at < at }
  }

  match change {
    :steady => {}
    :adjusted(mm) => stack.adjust_bottom(mm)
    :sank(mm) => if is_thawing { stack.melt(mm) } else { stack.settle(mm) }
    :rose(rise) => {
      if rise.rebound_mm > 0 { stack.rebound(rise.rebound_mm) }
      if rise.fresh_mm == 0 { return }
      record_fall(edit storms, edit falls, Fall { at, mm: rise.fresh_mm }, rise.since)
      stack.add_snow(storms.size - 1, rise.fresh_mm)
    }
  }
}

// Adds new snow to the latest storm, or starts another if there was a clear spell before `since`.
fn record_fall(edit storms: List<Storm>, edit falls: Falls, fall: Fall, since: Moment) {
  proved require storms_match_falls(storms, falls.all, fall.at), since < fall.at
  claim storms_match_falls(storms, falls.all, fall.at) and falls.all == old falls.all + [fall]
  claim keeps_snowfall(old storms, storms) and storms.size > 0
  claim storms.sum(storm => storm.snowfall_mm)
    == (old storms).sum(storm => storm.snowfall_mm) + fall.mm

  if not (storms.last() is some(latest) and since - latest.last_snow_at < clear_spell) {
    storms.push(Storm { started_at: since, last_snow_at: fall.at, snowfall_mm: 0 })
  }

  current = storms.size - 1
  storms[current].last_snow_at = fall.at
  storms[current].snowfall_mm += fall.mm
  storms[current].board_mm += fall.board_mm()
  falls.push(fall)
}
