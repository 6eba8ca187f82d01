// Works out the cleaned snow depth from readings that have no spikes, and says what each change
// was. Adding up every rise would turn a sensor's noise into meters of snow. So the cleaned depth
// follows the sensor down at once, but follows it up only once the rise is more than noise.
import ./spikes { noise_mm }

// This long without new snow ends a storm.
pub const clear_spell = 12h

// For this long after a depth shows new snow, even the smallest rise is more of it.
const snowing_time = 2h

// A smaller rise than this is no sign of snow.
const calm_mm = 10

// `fresh_mm` is new snow, which began to fall after `since`. `rebound_mm` just undoes a dip.
pub data Rise { fresh_mm: Size, rebound_mm: Size, since: Moment }

// `adjusted` is a change in what's known of the depth, and not in the snow.
pub type Change = steady | adjusted(Int) | sank(Size) | rose(Rise)

pub spec fn Change.net_mm(self) -> Int {
  match self {
    :steady => 0
    :adjusted(mm) => mm
    :sank(mm) => -mm
    :rose(rise) => rise.fresh_mm + rise.rebound_mm
  }
}

pub spec fn Change.fresh_mm(self) -> Int {
  if self is :rose(rise) { rise.fresh_mm } else { 0 }
}

// The depth after the latest new snow. A rise as far as this only undoes a dip. A board's doesn't
// show that it's snowing, since the sensor has shown no more than noise there.
data Peak { at: Moment, mm: Int, is_from_board: Bool = false }

// What's left of a peak at a depth with no new snow. After a clear spell, a storm's only keeps the
// part of a dip that has come back and stayed, so that the next storm doesn't count it.
fn Peak.left_at(self, at: Moment, mm: Size) -> Peak? {
  if @mm - mm > noise_mm { return none }
  if at - @at < clear_spell { return self }
  if @is_from_board { none } else { Peak { at: @at, mm: min(@mm, mm) } }
}

// A rise above the peak that's too small to count yet, and when it last grew.
data Dusting { at: Moment, mm: Int }

// The next new snow will be taken to have begun at `calm_at`, the last depth with no sign of it.
data Onset { calm_at: Moment, dusting: Dusting? = none }

// A dusting may be the start of a storm, until it has lain through a clear spell. It may grow for
// days before more snow joins it, but the storm only reaches back one clear spell.
fn Onset.after_depth(self, at: Moment, dusting_mm: Int) -> Onset {
  if dusting_mm < calm_mm { return Onset { calm_at: at } }
  dusting = if @dusting is some(earlier) and dusting_mm < earlier.mm + calm_mm {
    earlier
  } else {
    Dusting { at, mm: dusting_mm }
  }

  calm_at = if at - dusting.at < clear_spell { max(@calm_at, at - clear_spell) } else { at }
  Onset { calm_at, dusting }
}

// Only what a board leaves of a rise can be the first sign of another storm.
fn Onset.after_board(self, at: Moment, taken_mm: Size, left_mm: Int) -> Onset {
  if left_mm < calm_mm { return Onset { calm_at: at } }
  Onset { ..self, dusting: @dusting.map(it => Dusting { ..it, mm: it.mm - taken_mm }) }
}

pub type Gauge {
  pub readonly depth_mm: Size = 0,
  pub readonly read_at: Moment? = none,
  peak: Peak? = none,
  onset: Onset = Onset { calm_at: Moment.epoch() },
}
  claim @onset.calm_at <= @time()
  claim if @read_at is none { @depth_mm == 0 }
  claim if @peak is some(peak) { peak.mm - @depth_mm <= 30 }

pub fn Gauge.new() -> Gauge { Gauge {} }

// When the latest depth was read, or 1970 before the first.
pub fn Gauge.time(self) -> Moment { @read_at else Moment.epoch() }

// When a depth showed the snow that left the peak, or none if there's no peak or it's a board's.
pub fn Gauge.snowed_at(self) -> Moment? {
  peak = try @peak
  if peak.is_from_board { none } else { peak.at }
}

// Whether `change` says how the depth went from `before` to this. If it's new snow, that began to
// fall before now.
pub spec fn Gauge.is_after(self, before: Gauge, change: Change) -> Bool {
  @depth_mm == before.depth_mm + change.net_mm()
    and @time() >= before.time()
    and if change is :rose(rise) { rise.since <= before.time() < @time() }
}

// Sets the depth, without taking the difference for snow that fell or settled. That says
// nothing of when the next snow began, so it mustn't move the onset.
pub fn Gauge.set_depth(edit self, at: Moment, mm: Size) -> Change {
  require at >= @time()
  claim @is_after(old self, result) and @read_at == at
  claim @depth_mm == mm and result == :adjusted(mm - old @depth_mm)

  change_mm = mm - @depth_mm
  @depth_mm = mm
  @read_at = at
  if edit @peak is some(peak) { peak.mm += change_mm }
  :adjusted(change_mm)
}

// Takes any difference from this depth for a change in the snow.
pub fn Gauge.follow(edit self, at: Moment, mm: Size) -> Change {
  require at >= @time() and @read_at != at
  claim @is_after(old self, result) and @read_at == at
  claim @depth_mm <= mm <= @depth_mm + 30

  // All of a rise is new snow, but for the part that may be noise.
  claim if old @read_at is not none { result.fresh_mm() >= result.net_mm() - 30 }

  change = @change_to(at, mm)
  @read_at = at
  if change is not :steady { @depth_mm = mm }
  if change is :rose(rise) and rise.fresh_mm > 0 {
    @peak = Peak { at, mm }
  } else {
    @peak = @peak?.left_at(at, mm)
  }

  // A dusting is measured from the peak. A dip that comes back would otherwise be one, and join its
  // storm to the next.
  @onset = @onset.after_depth(at, mm - (@peak?.mm else @depth_mm))
  change
}

// Adds up to `wanted_mm` of a rise that was too small to count to the depth, and returns how much.
// `found_mm` is the depth that was just followed.
pub fn Gauge.take_rise(edit self, found_mm: Size, wanted_mm: Size) -> Size {
  claim result == min(wanted_mm, max(found_mm - old @depth_mm, 0))
  claim @depth_mm == old @depth_mm + result

  taken_mm = min(wanted_mm, found_mm - @depth_mm)
  if taken_mm <= 0 { return 0 }
  now = @read_at else panic("a depth was just followed")
  @depth_mm += taken_mm

  // So this rise isn't counted again if the sensor dips and comes back.
  @peak = Peak { at: now, mm: max(@depth_mm, @peak?.mm else 0), is_from_board: true }
  @onset = @onset.after_board(now, taken_mm, found_mm - @depth_mm)
  taken_mm
}

fn Gauge.change_to(self, at: Moment, mm: Size) -> Change {
  if @read_at is none { return :adjusted(mm - @depth_mm) }
  if mm < @depth_mm { return :sank(@depth_mm - mm) }

  gain = mm - @depth_mm
  is_snowing = @snowed_at() is some(snowed_at) and at - snowed_at <= snowing_time
  if gain <= noise_mm and not is_snowing { return :steady }

  fresh_mm = if @peak is some(peak) { min(max(mm - peak.mm, 0), gain) } else { gain }
  :rose(Rise { fresh_mm, rebound_mm: gain - fresh_mm, since: @onset.calm_at })
}
