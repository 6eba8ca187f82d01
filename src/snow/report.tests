// What a report has in it, and rules 1 and 4: its layers add up, and it gives no verdict.
import time
import ./helpers { hour, sample_depth, sample_readings, Winter }

// A new word in a report has to be added here, by someone who has read rule 4 in NOTES.md.
const vocabulary = """
  notice at season_start depth_mm depth_at unconfirmed_change_mm since_clear_spell last_24h last_72h
  from to snowfall mm complete strong_wind hours n ne e se s sw w nw storms number layers storm
  thickness_mm surfaces buried_by_storm buried_at depth_outages wind_outages spikes_removed
  hand_correction_mm board_mm boards_waiting round_mm
  """

test "a report has the storms, the layers and the depth of each old surface" {
  report = Winter(sample_readings()).report()
  expect report.depth_mm == 1_250 and report.depth_outages.is_empty()
  expect report.storms.map(storm => (storm.number, storm.totals.value.snowfall.mm))
    == [(2, 100), (1, 200)]
  expect report.layers.map(layer => (layer.storm, layer.thickness_mm))
    == [(some(2), 100), (some(1), 150), (none, 1_000)]
  expect report.surfaces == [
    Surface { buried_by_storm: 2, buried_at: hour(80), depth_mm: 100, complete: true },
    Surface { buried_by_storm: 1, buried_at: hour(24), depth_mm: 250, complete: true },
  ]
  expect report.last_24h.snowfall == Snowfall { mm: 100, board_mm: 0, complete: true }
  expect Winter(sample_readings()).report(hour(98)).last_72h.snowfall.mm == 200
}

test "the wind since the clear spell includes what blew after the snow stopped" {
  report = Winter(sample_readings()).report()
  since = report.since_clear_spell else panic("there was a storm")
  expect since.from == hour(80)
    and since.snowfall == Snowfall { mm: 100, board_mm: 0, complete: true }
  expect since.strong_wind.hours.get("sw") == 6.00 and since.strong_wind.complete
  expect report.storms[0].totals.value.strong_wind.hours.get("sw") == 2.00
}

test "a station with no readings has no depth" {
  report = Winter([]).report(hour(100))
  expect report.depth_mm is none and report.layers.is_empty() and report.since_clear_spell is none
  expect report.last_24h.snowfall == Snowfall { mm: 0, board_mm: 0, complete: false }
}

test "no report rates a slope, since it has only measurements and the notice" (changes: List<i8>) {
  var readings = sample_readings()
  for index, change in changes.first_items(101) {
    readings[index].depth_mm = if change % 3 == 0 { none } else { sample_depth(index) + change }
  }

  strings = json.encode(Winter(readings).report()).split('"').list()
  for index in 1..strings.size by 2 {
    text = strings[index]
    expect vocabulary.words().has(text)
      or time.parse(text) is not none
      or text == "These are measurements at one station. They are not an avalanche forecast."
  }
}

// Each step is the minutes since the last one, a depth, and whether a guide measured it.
test "any mix of readings and measurements gives a report that adds up" (
  steps: List<(u8, u8, Bool)>,
) {
  var readings = List<Reading>(), measurements = List<Measurement>(), at = hour(0)
  for (wait, depth_mm, is_by_hand) in steps {
    at += 1m * (Int(wait) * 2 + 1)
    if is_by_hand {
      measurements.push(Measurement { at, depth_mm: Int(depth_mm) })
    } else {
      temperature_c = F64(wait % 3) - 1.0
      readings.push(Reading { at, depth_mm: Int(depth_mm) - 20, temperature_c, wind: none })
    }
  }

  report = Winter { ..Winter(readings, measurements), season_start: hour(0) }.report(at)
  expect report.layers.sum(layer => layer.thickness_mm) == (report.depth_mm else 0)
  expect report.surfaces.map(surface => surface.depth_mm).is_sorted()
  expect report.surfaces.all(surface => 0 < surface.depth_mm < (report.depth_mm else 0))
}
