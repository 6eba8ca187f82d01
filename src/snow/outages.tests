// Rule 3: when the depth sensor counts as out, and which totals that makes incomplete.
import random
import ./helpers { after_calm, by_hand, hour, hourly, minute, sample_readings, snowfalls, Winter }
import ./reading { Reading }
import ./report { OutageView, Snowfall }

fn slow_storm_on(ground_mm: Int) -> List<Reading> {
  after_calm(ground_mm, List.filled_by(15, index => ground_mm + 20 * (index + 1)))
}

test "an outage marks just the totals that it touches, and only for its own sensor" {
  var readings = sample_readings()
  for number in 55..58 { readings[number].depth_mm = none }
  report = Winter(readings).report()
  expect report.depth_outages == [OutageView { from: hour(54), to: hour(58) }]
  expect not report.last_72h.snowfall.complete and report.last_72h.strong_wind.complete
  expect report.last_24h.snowfall.complete
  expect report.storms.all(storm => storm.totals.value.snowfall.complete)
  expect report.surfaces.map(surface => surface.complete) == [true, false]
}

test "a storm is incomplete if the clear spell before or after it wasn't seen" {
  var readings = sample_readings()
  (first, last) = each((13, 15), (38, 40))
  for number in first..=last { readings[number].depth_mm = none }
  expect not Winter(readings).report().storms[1].totals.value.snowfall.complete
}

test "a station that has gone quiet doesn't report a complete zero" {
  report = Winter(sample_readings()).report(hour(200))
  expect report.last_24h.snowfall == Snowfall { mm: 0, board_mm: 0, complete: false }
  expect report.since_clear_spell?.snowfall == Snowfall { mm: 100, board_mm: 0, complete: false }
  expect report.depth_at == hour(100) and not report.last_24h.strong_wind.complete
}

test "a jump that's held isn't an outage, and a long run of spikes is" {
  held = Winter(hourly(0, [500, 500, 500, 560, 620])).history(minute(290))
  expect held.unconfirmed_change_mm == 120 and held.coverage.is_complete(minute(0), minute(290))

  rimed = Winter(hourly(0, [500, 500, 500, 5_000, 5_000])).history(minute(290))
  expect rimed.unconfirmed_change_mm is none and rimed.screened.spike_count == 2
  expect not rimed.coverage.is_complete(minute(0), minute(290))
}

test "a sensor that reads far below zero is out, since it can't see new snow" {
  report = Winter(slow_storm_on(-200)).report()
  expect snowfalls(report) == [Snowfall { mm: 100, board_mm: 0, complete: false }]
  expect report.last_24h.snowfall == Snowfall { mm: 100, board_mm: 0, complete: false }
  expect report.depth_outages == [OutageView { from: hour(-99), to: hour(9) }]
  expect report.spikes_removed == 0
}

test "a sensor that reads below zero by no more than noise is working" {
  expect snowfalls(Winter(slow_storm_on(-30)).report())
    == [Snowfall { mm: 270, board_mm: 0, complete: true }]
}

test "a hand measurement puts a sensor that reads far below zero back to work" {
  report = Winter(slow_storm_on(-200), [by_hand(hour(-48), 0)]).report()
  expect snowfalls(report) == [Snowfall { mm: 300, board_mm: 0, complete: true }]
  expect report.depth_mm == 300 and report.hand_correction_mm == 200
}

// A guide may have measured the bare ground. If the report is to be trusted, it has to be right.
test "wherever a sensor's zero is, a complete total misses no more snow than noise" (seed: u32) {
  var rng = random.new(Int(seed))
  (zero_mm, gain_mm, hours) = (50 - rng.below(551), 10 + rng.below(50), 7 + rng.below(12))
  readings = after_calm(zero_mm, List.filled_by(hours + 3, i => zero_mm + gain_mm * min(i, hours)))
  measurements = List.filled(rng.below(2), by_hand(hour(-48), 0))
  report = Winter(readings, measurements).report()
  for total in snowfalls(report) + [report.last_24h.snowfall] {
    expect total.complete == (zero_mm >= -30 or not measurements.is_empty())
    if total.complete { expect gain_mm * hours - 30 <= total.mm <= gain_mm * hours }
  }
}

// The low readings may be believed, held or thrown out.
test "over two hours far below zero make a total incomplete at once" (seed: u32) {
  var rng = random.new(Int(seed)), readings = after_calm(-20, []), at = hour(0), seen_at = hour(0)
  var was_out = false
  for _ in 0..10 {
    at += 1m * [1, 30, 60, 60, 119, 120][rng.below(6)]
    depth_mm = [0, -20, -30, -31, -40, -100, -200][rng.below(7)]
    readings.push(Reading { at, depth_mm, temperature_c: none, wind: none })
    was_out = was_out or at - seen_at > 2h
    if depth_mm >= -30 { seen_at = at }
    if was_out {
      expect not Winter(readings).report().last_24h.snowfall.complete
    }
  }
}
