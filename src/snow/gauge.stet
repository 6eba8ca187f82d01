// Works out the cleaned snow depth from readings that have no spikes, and says what each change
// was. Adding up every rise would turn a sensor's noise into meters of snow. So the cleaned depth
// follows the sensor down at once, but follows it up only once the rise is more than noise.
import ./spikes { noise_mm }

// This long without new snow ends a storm.
pub const clear_spell = 12h

// For this long after a depth shows new snow, even the smallest rise is more of it.
const snowing_time = 2h

// A smaller rise than this is no sign of snow.
const calm_mm = 10

// `fresh_mm` is new snow, which began to fall after `since`. `rebound_mm` just undoes a dip.
pub data Rise { fresh_mm: Size, rebound_mm: Size, since: Moment }

// `adjusted` is a change in what's known of the depth, and not in the snow.
pub type Change = steady | adjusted(Int) | sank(Size) | rose(Rise)

pub spec fn Change.net_mm(self) -> Int {
  match self {
    :steady => 0
    :adjusted(mm) => mm
    :sank(mm) => -mm
    :rose(rise) => rise.fresh_mm + rise.rebound_mm
  }
}

pub spec fn Change.fresh_mm(self) -> Int {
  if self is :rose(rise) { rise.fresh_mm } else { 0 }
}

// The depth up to which snow has been counted. The cleaned depth is only below it by a dip that may
// be noise, and a rise as far as the peak just undoes that dip.
data Peak { mm: Int, memory: DipMemory = :while_back }

// Which dips a peak outlasts.
type DipMemory =
  // Any, for a clear spell from when a depth showed new snow. It then becomes `while_back`.
  | after_snow(Moment)
  // Any, for a clear spell from when a board took a rise. The dip is then forgotten.
  | after_board(Moment)
  // Only as much of one as has come back and stayed, so that the next storm doesn't count it.
  | while_back

// What's left of a peak when a depth is found within noise of it, and leaves this cleaned depth.
fn Peak.left_at(self, at: Moment, found_mm: Size, cleaned_mm: Size) -> Peak {
  match @memory {
    :after_snow(since) | :after_board(since) if at - since < clear_spell => self
    :after_board(_) => Peak { mm: cleaned_mm }
    :after_snow(_) | :while_back => Peak { mm: min(@mm, found_mm) }
  }
}

// A rise above the peak that's too small to count yet, and when it last grew.
data Dusting { at: Moment, mm: Int }

// The next new snow will be taken to have begun at `calm_at`, the last depth with no sign of it.
data Onset { calm_at: Moment, dusting: Dusting? = none }

// A dusting may be the start of a storm, until it has lain through a clear spell. It may grow for
// days before more snow joins it, but the storm only reaches back one clear spell.
fn Onset.after_depth(self, at: Moment, dusting_mm: Int) -> Onset {
  if dusting_mm < calm_mm { return Onset { calm_at: at } }
  dusting = if @dusting is some(earlier) and dusting_mm < earlier.mm + calm_mm {
    earlier
  } else {
    Dusting { at, mm: dusting_mm }
  }

  calm_at = if at - dusting.at < clear_spell { max(@calm_at, at - clear_spell) } else { at }
  Onset { calm_at, dusting }
}

// Only what a board leaves of a rise can be the first sign of another storm.
fn Onset.after_board(self, at: Moment, taken_mm: Size, left_mm: Int) -> Onset {
  if left_mm < calm_mm { return Onset { calm_at: at } }
  Onset { ..self, dusting: @dusting.map(it => Dusting { ..it, mm: it.mm - taken_mm }) }
}

// `snowed_at` is when a depth last showed new snow, or none if more than noise has been lost since.
// A board doesn't show that it's snowing, since the sensor has shown no more than noise there.
pub type Gauge {
  pub readonly depth_mm: Size = 0,
  pub readonly read_at: Moment? = none,
  pub readonly snowed_at: Moment? = none,
  peak: Peak = Peak { mm: 0 },
  onset: Onset = Onset { calm_at: Moment.epoch() },
}
  claim @onset.calm_at <= @time()
  claim if @read_at is none { @depth_mm == 0 }
  claim @depth_mm <= @peak.mm <= @depth_mm + 30

pub fn Gauge.new() -> Gauge { Gauge {} }

// When the latest depth was read, or 1970 before the first.
pub fn Gauge.time(self) -> Moment { @read_at else Moment.epoch() }

// Whether `change` says how the depth went from `before` to this. If it's new snow, that began to
// fall before now.
pub spec fn Gauge.is_after(self, before: Gauge, change: Change) -> Bool {
  @depth_mm == before.depth_mm + change.net_mm()
    and @time() >= before.time()
    and if change is :rose(rise) { rise.since <= before.time() < @time() }
}

// Sets the depth, without taking the difference for snow that fell or settled. That says
// nothing of when the next snow began, so it mustn't move the onset.
pub fn Gauge.set_depth(edit self, at: Moment, mm: Size) -> Change {
  require at >= @time()
  claim @is_after(old self, result) and @read_at == at
  claim @depth_mm == mm and result == :adjusted(mm - old @depth_mm)

  change_mm = mm - @depth_mm
  @depth_mm = mm
  @read_at = at
  @peak.mm += change_mm
  :adjusted(change_mm)
}

// Moves the cleaned depth to one that the sensor or a guide found, unless that's a rise that may be
// noise. The first only says where the depth starts.
pub fn Gauge.follow(edit self, at: Moment, mm: Size) -> Change {
  require at >= @time() and @read_at != at
  claim @is_after(old self, result) and @read_at == at
  claim @depth_mm <= mm <= @depth_mm + 30

  // All of a rise is new snow, but for the part that may be noise.
  claim if old @read_at is not none { result.fresh_mm() >= result.net_mm() - 30 }

  change = @change_to(at, mm)
  @read_at = at
  if change is not :steady { @depth_mm = mm }
  if change is :rose(rise) and rise.fresh_mm > 0 {
    @snowed_at = at
    @peak = Peak { mm, memory: :after_snow(at) }
  } else if change is :adjusted(_) or @peak.mm - mm > noise_mm {
    @snowed_at = none
    @peak = Peak { mm }
  } else {
    @peak = @peak.left_at(at, mm, @depth_mm)
  }

  // A dusting is measured from the peak. A dip that comes back would otherwise be one, and join its
  // storm to the next.
  @onset = @onset.after_depth(at, mm - @peak.mm)
  change
}

// Adds up to `wanted_mm` of a rise that was too small to count to the depth, and returns how much.
// `found_mm` is the depth that was just followed.
pub fn Gauge.take_rise(edit self, found_mm: Size, wanted_mm: Size) -> Size {
  claim result == min(wanted_mm, max(found_mm - old @depth_mm, 0))
  claim @depth_mm == old @depth_mm + result

  taken_mm = min(wanted_mm, found_mm - @depth_mm)
  if taken_mm <= 0 { return 0 }
  now = @read_at else panic("a depth was just followed")
  @depth_mm += taken_mm

  // So this rise isn't counted again if the sensor dips and comes back.
  @peak = Peak { mm: max(@depth_mm, @peak.mm), memory: :after_board(now) }
  @onset = @onset.after_board(now, taken_mm, found_mm - @depth_mm)
  taken_mm
}

fn Gauge.change_to(self, at: Moment, mm: Size) -> Change {
  if @read_at is none { return :adjusted(mm - @depth_mm) }
  if mm < @depth_mm { return :sank(@depth_mm - mm) }

  gain = mm - @depth_mm
  is_snowing = @snowed_at is some(snowed_at) and at - snowed_at <= snowing_time
  if gain <= noise_mm and not is_snowing { return :steady }

  fresh_mm = max(mm - @peak.mm, 0)
  :rose(Rise { fresh_mm, rebound_mm: gain - fresh_mm, since: @onset.calm_at })
}
