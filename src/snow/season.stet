// One station's season so far: its storms, and the layers that they left.
import ./gauge { Change, clear_spell, Gauge }
import ./reading { HandDepth, SensorDepth }
import ./stack { Stack }

pub data Storm { started_at: Moment, last_snow_at: Moment, snowfall_mm: Size }

// New snow, and when it was seen.
pub data Fall { at: Moment, mm: Size }

pub type Season {
  pub readonly gauge: Gauge = Gauge(),
  pub readonly stack: Stack = Stack(),
  pub readonly storms: List<Storm> = [],
  pub readonly falls: List<Fall> = [],
}
  // The layers add up to the cleaned depth.
  claim @stack.total_mm() == @gauge.depth_mm

  // All new snow belongs to just one storm.
  claim @storms.sum(storm => storm.snowfall_mm) == @falls.sum(fall => fall.mm)

  // Nothing that happens later takes back a storm, or any of its snowfall.
  claim every method { keeps_snowfall(old @storms, @storms) }

pub spec fn keeps_snowfall(before: [Storm], after: [Storm]) -> Bool {
  before.size <= after.size and every i in 0..before.size {
    after[i].started_at == before[i].started_at and after[i].snowfall_mm >= before[i].snowfall_mm
  }
}

pub fn Season.new() -> Season { Season {} }

// Depths have to be given in order of time.
pub fn Season.read_sensor(edit self, at: Moment, mm: SensorDepth, is_thawing: Bool) {
  claim if @gauge.depth_mm <= old @gauge.depth_mm { @storms == old @storms }

  change = @gauge.read_sensor(at, mm)
  apply(change, at, is_thawing, edit @stack, edit @storms, edit @falls)
}

pub fn Season.read_hand(edit self, at: Moment, mm: HandDepth, is_thawing: Bool) {
  claim if @gauge.depth_mm <= old @gauge.depth_mm { @storms == old @storms }

  change = @gauge.read_hand(at, mm)
  apply(change, at, is_thawing, edit @stack, edit @storms, edit @falls)
}

// Reads a hand measurement as if the sensor were out, however lately it was believed.
pub fn Season.stand_in(edit self, at: Moment, mm: HandDepth, is_thawing: Bool) {
  claim if @gauge.depth_mm <= old @gauge.depth_mm { @storms == old @storms }

  change = @gauge.follow(at, mm)
  apply(change, at, is_thawing, edit @stack, edit @storms, edit @falls)
}

// Sets the depth to a hand measurement that can't be taken for snowfall yet.
pub fn Season.correct(edit self, at: Moment, mm: HandDepth) {
  claim @gauge.depth_mm == mm and @storms == old @storms

  change = @gauge.correct(at, mm)
  apply(change, at, false, edit @stack, edit @storms, edit @falls)
}

// This takes the season's parts, since a whole Season's layers always match its gauge.
fn apply(
  change: Change,
  at: Moment,
  is_thawing: Bool,
  edit stack: Stack,
  edit storms: List<Storm>,
  edit falls: List<Fall>,
) {
  proved require stack.total_mm() + change.net_mm() >= 0

  match change {
    :steady => {}
    :shifted(mm) => stack.shift_ground(mm)
    :sank(mm) => if is_thawing { stack.melt(mm) } else { stack.settle(mm) }
    :rose(rise) => {
      if rise.rebound_mm > 0 { stack.rebound(rise.rebound_mm) }
      if rise.fresh_mm == 0 { return }
      if not (storms.last() is some(latest) and rise.since - latest.last_snow_at < clear_spell) {
        storms.push(Storm { started_at: rise.since, last_snow_at: at, snowfall_mm: 0 })
      }

      current = storms.size - 1
      storms[current].last_snow_at = at
      storms[current].snowfall_mm += rise.fresh_mm
      falls.push(Fall { at, mm: rise.fresh_mm })
      stack.add_snow(current, rise.fresh_mm)
    }
  }
}
