// Tells a depth sensor's spikes from real changes.
//
// A verdict waits for the readings that it needs, and is then final. A filter that looked again at
// older readings could take a storm's peak for a spike once the snow had settled, and so take back
// snowfall that had been reported.
part proofs/spikes

import ./coverage { max_silence }
import ./order { has_between, in_order, is_cut_at, runs_until }
import ./reading { SensorDepth }

pub data Sample { at: Moment, mm: SensorDepth }

// A sensor's readings wander by up to this much while the snow stays as it is.
pub const noise_mm = 30

// A larger change has to last this long to be believed.
const confirm_time = 2h

// Impossible readings can only keep a jump waiting this long, since each jump reads all of them.
const max_wait = 6h

// Snow can't come or go faster than this, however long the sensor says so.
const max_sudden_mm = 100
const max_mm_per_hour = 200

// Nor can it keep that up for long, as it would have to through an outage.
const max_burst_mm = 1_000
const max_lasting_mm_per_hour = 40

// A sensor that's stuck may still move by this much from one reading to the next.
const max_wobble_mm = 100

// A sensor that stays at an impossible depth for this long has probably been moved.
const max_stuck_time = 48h

const settling_mm_per_hour = 10
const heavy_snow_mm_per_hour = 50

// `held` is the latest readings, which are still waiting for a verdict. `overtaken` is the times of
// those that were thrown out in favor of a hand measurement, which `spike_count` includes.
pub data Screened {
  kept: List<Sample> = [],
  held: List<Sample> = [],
  overtaken: List<Moment> = [],
  spike_count: Size = 0,
}

// Whether every reading up to this time has its verdict.
pub fn Screened.is_decided(self, at: Moment) -> Bool {
  not (@held.first() is some(first) and first.at <= at)
}

pub spec fn Screened.is_in_order(self) -> Bool {
  in_order(@kept, it => it.at)
    and in_order(@held, it => it.at)
    and in_order(@overtaken, at => at)
    and (every sample in @kept { @is_decided(sample.at) })
    and (every at in @overtaken { @is_decided(at) })
}

pub spec fn Screened.is_held_briefly(self) -> Bool {
  every sample in @held { sample.at - @held[0].at < 2h }
}

pub spec fn Screened.is_within(self, end: Moment) -> Bool {
  (every sample in @kept { Moment.epoch() <= sample.at <= end })
    and (every sample in @held { Moment.epoch() <= sample.at <= end })
    and (every at in @overtaken { at <= end })
}

// What makes a depth believable, given the last one that was believed and the reading after it. It
// has its own numbers, so that a change to the filter's thresholds has to be made here too.
pub spec fn is_borne_out(last: Sample?, sample: Sample, next: Sample?) -> Bool {
  if last is some(before) and (sample.mm - before.mm).abs() <= 30 { return true }
  after = next else return false
  before = last else return (sample.mm - after.mm).abs() <= 130
  overshoot_mm = if sample.mm > before.mm { sample.mm - after.mm } else { after.mm - sample.mm }
  (after.mm - before.mm).abs() > 30 and overshoot_mm <= 50
}

pub spec fn has_no_spike(kept: [Sample], samples: [Sample]) -> Bool {
  every k in 0..kept.size {
    any i in 0..samples.size {
      samples[i] == kept[k] and is_borne_out(kept.get(k - 1), kept[k], samples.get(i + 1))
    }
  }
}

// Whether snow could come or go so fast. These numbers are its own too.
pub spec fn is_possible(before: Sample, after: Sample) -> Bool {
  (mm, seconds) = ((after.mm - before.mm).abs(), (after.at - before.at).seconds())
  (mm - 100) * 3_600 <= 200 * seconds and (mm - 1_000) * 3_600 <= 40 * seconds
}

pub spec fn has_no_leap(kept: [Sample]) -> Bool {
  every k in 1..kept.size { is_possible(kept[k - 1], kept[k]) }
}

type Verdict = real | spike | overtaken | undecided

// All that's known at `end`. `measured` is when guides measured the snow.
pub data Evidence { samples: [Sample], measured: [Moment], end: Moment }

pub fn screen(evidence: Evidence) -> Screened {
  proved require runs_until(evidence.samples, it => it.at, evidence.end)
  claim every sample in result.kept { evidence.samples.has(sample) }
  claim every sample in result.held { evidence.samples.has(sample) }

  // Each reading is believed, held or counted as a spike, and only one of those.
  claim result.kept.size + result.held.size + result.spike_count == evidence.samples.size
  claim result.is_in_order() and result.is_within(evidence.end)

  // No spike is believed, and nor is an impossible change, however long it lasts.
  claim has_no_spike(result.kept, evidence.samples)
  claim has_no_leap(result.kept)

  claim result.is_held_briefly()

  var screened = Screened {}, faults = Faults {}, follows_spike = false
  for index, sample in evidence.samples {
    invariant every i in index..evidence.samples.size {
      (every earlier in screened.kept { earlier.at < evidence.samples[i].at })
        and (every earlier in screened.held { earlier.at < evidence.samples[i].at })
        and (every at in screened.overtaken { at < evidence.samples[i].at })
    }

    last = screened.kept.last()
    if last is some(previous) and is_impossible(previous, sample, faults) {
      faults.add(sample)
      follows_spike = true
      screened.spike_count += 1
      continue
    }

    // A jump is only held past its two hours by readings that are impossible after it.
    verdict: Verdict = match screened.held.first() {
      none => judge(evidence, index, last, follows_spike, faults)
      some(jump) => if sample.at - jump.at < confirm_time { :undecided } else { :spike }
    }

    follows_spike = verdict is :spike
    match verdict {
      :real => {
        screened.kept.push(sample)
        faults = Faults {}
      }
      :spike => screened.spike_count += 1
      :overtaken => {
        screened.overtaken.push(sample.at)
        screened.spike_count += 1
      }
      :undecided => screened.held.push(sample)
    }
  }

  screened
}

// An impossible depth that a sensor first gave at `since`, and has given as lately as `latest`.
data Fault { since: Moment, latest: Sample }

// A sensor's faults since it was last believed, ending with the latest. Without them, a rimed
// sensor would be believed as soon as enough time had passed for that much snow to fall.
data Faults { all: List<Fault> = [] }

fn Faults.add(edit self, sample: Sample) {
  known = @all.find_where(fault => is_within_wobble(fault.latest, sample))
  since = if known is some(place) { @all.remove(place).since } else { sample.at }
  @all.push(Fault { since, latest: sample })
}

// Whether the sensor is back at a depth where it stuck for two hours. A passing spike doesn't
// count, since real snow may reach the same depth.
fn Faults.has_stuck_at(self, sample: Sample) -> Bool {
  @all.any(
    fault => fault.latest.at - fault.since >= confirm_time
      and is_within_wobble(fault.latest, sample)
  )
}

fn may_be_stuck(last: Sample, sample: Sample) -> Bool {
  not is_within_wobble(last, sample) and sample.at - last.at < max_stuck_time
}

fn is_stuck_again(last: Sample?, sample: Sample, faults: Faults) -> Bool {
  last is some(before) and may_be_stuck(before, sample) and faults.has_stuck_at(sample)
}

fn is_impossible(last: Sample, sample: Sample, faults: Faults) -> Bool {
  has_stayed = faults.all.last() is some(fault) and is_within_wobble(fault.latest, sample)
  (may_be_stuck(last, sample) and (has_stayed or faults.has_stuck_at(sample)))
    or distance(last, sample) > max_change_in(sample.at - last.at)
}

fn max_change_in(time: Duration) -> Int {
  min(
    max_sudden_mm + change_in(time, max_mm_per_hour),
    max_burst_mm + change_in(time, max_lasting_mm_per_hour),
  )
}

// A small change is believed at once, unless it follows a spike, and a jump is put to a vote.
fn judge(
  evidence: Evidence,
  place: Size,
  last: Sample?,
  follows_spike: Bool,
  faults: Faults,
) -> Verdict {
  require place < evidence.samples.size
  claim if result is :real {
    is_borne_out(last, evidence.samples[place], evidence.samples.get(place + 1))
  }

  if follows_spike and doubt_drop(evidence, place, last, faults) is some(verdict) { return verdict }
  if is_near(last, evidence.samples[place]) { :real } else { vote(evidence, place, last, faults) }
}

// In heavy snow, a downward spike can pass for the depth coming back. If it were believed, the
// storm would be measured from too low, or the real depth would seem impossible. So a small dip
// after a spike waits for the next reading, and so does a drop that ends a rise. Returns none if
// this reading is neither, or if the next one clears it.
fn doubt_drop(evidence: Evidence, place: Size, last: Sample?, faults: Faults) -> Verdict? {
  sample = evidence.samples[place]
  is_dip = is_near(last, sample) and last is some(previous) and sample.mm < previous.mm
  top = top_of_rise(evidence.samples, place, last, faults)
  if not is_dip and top is none { return none }

  next = evidence.samples.get(place + 1) else return verdict_at_end(evidence, sample, sample.at)
  if is_overtaken(sample, sample.at, next.at, evidence.measured) { return :overtaken }
  if is_dip and not is_near(sample, next) { return :spike }
  if top is some(high) and resumes_rise(high, sample, next) { :spike } else { none }
}

// A jump is a spike if the depth comes back, or if the next reading or most of those after it
// disagree.
fn vote(evidence: Evidence, place: Size, last: Sample?, faults: Faults) -> Verdict {
  require place < evidence.samples.size
  claim if result is :real {
    is_borne_out(last, evidence.samples[place], evidence.samples.get(place + 1))
  }

  jump = evidence.samples[place]
  var votes = 0, agreeing = 0, heard_at = jump.at, later_faults = Faults {}
  for index, witness in evidence.samples[place + 1..] {
    invariant if index == 0 {
      votes == 0
    } else {
      is_borne_out(last, jump, evidence.samples.get(place + 1))
    }

    if is_overtaken(jump, heard_at, witness.at, evidence.measured) { return :overtaken }
    if is_near(last, witness) { return :spike }
    if agrees(last, jump, witness) {
      // One spike can't confirm another, so the jump waits for other readings.
      if is_stuck_again(last, witness, faults) or is_impossible(jump, witness, later_faults) {
        if witness.at - jump.at >= max_wait { return :spike }
        later_faults.add(witness)
        continue
      }

      agreeing += 1
    } else if votes == 0 {
      return :spike
    }

    votes += 1
    if witness.at - jump.at >= confirm_time {
      return if agreeing * 2 > votes { :real } else { :spike }
    }

    later_faults = Faults {}
    heard_at = witness.at
  }

  verdict_at_end(evidence, jump, heard_at)
}

// The verdict on a reading that needs another, when the sensor was last heard at `heard_at`.
fn verdict_at_end(evidence: Evidence, sample: Sample, heard_at: Moment) -> Verdict {
  if is_overtaken(sample, heard_at, evidence.end, evidence.measured) {
    :overtaken
  } else {
    :undecided
  }
}

// The reading before this place, if that was higher, and had risen as heavy snow could.
fn top_of_rise(samples: [Sample], place: Size, last: Sample?, faults: Faults) -> Sample? {
  (below, top) = (try samples.get(place - 2), try samples.get(place - 1))
  is_top = top.mm - below.mm > noise_mm and top.mm > samples[place].mm
  if is_top and not is_impossible(try last, top, faults) { top } else { none }
}

// Whether `next` could follow the top of a rise, but not the drop that's between them.
fn resumes_rise(top: Sample, drop: Sample, next: Sample) -> Bool {
  next.mm > drop.mm
    and is_impossible(drop, next, Faults {})
    and not is_impossible(top, next, Faults {})
}

// A hand measurement waits for the verdicts on earlier readings, but a sensor that has gone out may
// never give them. So if it was silent from `heard_at` to `until`, the guide's word is taken.
fn is_overtaken(sample: Sample, heard_at: Moment, until: Moment, measured: [Moment]) -> Bool {
  until - heard_at > max_silence and has_between(measured, sample.at, until)
}

// A witness agrees with a jump if it has gone as far or farther, allowing for settling. The
// season's first reading has nothing before it, so its witnesses have to be close on both sides.
fn agrees(last: Sample?, jump: Sample, witness: Sample) -> Bool {
  // With no limit on this, a reading that came days later would agree with any spike.
  wait = min(witness.at - jump.at, confirm_time)
  before =
    last else return distance(jump, witness) <= noise_mm + change_in(wait, heavy_snow_mm_per_hour)

  retreat = if jump.mm > before.mm { jump.mm - witness.mm } else { witness.mm - jump.mm }
  retreat <= noise_mm + change_in(wait, settling_mm_per_hour)
}

fn is_near(last: Sample?, sample: Sample) -> Bool {
  last is some(previous) and distance(previous, sample) <= noise_mm
}

fn is_within_wobble(a: Sample, b: Sample) -> Bool { distance(a, b) <= max_wobble_mm }

fn distance(a: Sample, b: Sample) -> Int { (a.mm - b.mm).abs() }

fn change_in(time: Duration, mm_per_hour: u8) -> Int { time.seconds() * mm_per_hour / 3_600 }
