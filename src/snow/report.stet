// What a guide or a client is told about a station.
//
// A report has only measurements, and one fixed notice. It has no field for a verdict, and no text
// that a user wrote, not even the station's name. So it can't rate a slope as safe.
part rounding, proofs/report

import format
import json { Json }
import ./coverage { Coverage }
import ./gauge { clear_spell }
import ./history { History }
import ./order { is_cut_at, runs_until }
import ./reading { Board, Kmh, Measurement, Reading }
import ./season { board_snow_between, snow_between, Storm }
import ./wind { Direction, WindLog }

const notice = "These are measurements at one station. They are not an avalanche forecast."

pub type Hours = Decimal(2)

// `board_mm` is the part of `mm` that boards added.
pub data Snowfall { mm: Int, board_mm: Int, complete: Bool }

// `hours` is by the direction that the wind came from.
pub data StrongWind { hours: Map<Text, Hours>, complete: Bool }

pub data Totals { from: Moment, to: Moment, snowfall: Snowfall, strong_wind: StrongWind }

// Storms are numbered from 1 in each season.
pub data StormTotals { number: Int, totals: format.Flat<Totals> }

pub data LayerView { storm: Int?, thickness_mm: Int }

// An old snow surface, `depth_mm` below today's.
pub data Surface { buried_by_storm: Int, buried_at: Moment, depth_mm: Int, complete: Bool }

pub data OutageView { from: Moment, to: Moment }

// The lists begin with the latest storm, the top layer, the shallowest surface and the latest
// outage.
pub data Report {
  notice: Text,
  at: Moment,
  season_start: Moment,
  round_mm: RoundingStep,
  depth_mm: Int?,
  depth_at: Moment?,
  unconfirmed_change_mm: Int?,
  hand_correction_mm: Int,
  boards_waiting: Int,
  since_clear_spell: Totals?,
  last_24h: Totals,
  last_72h: Totals,
  storms: List<StormTotals>,
  layers: List<LayerView>,
  surfaces: List<Surface>,
  depth_outages: List<OutageView>,
  wind_outages: List<OutageView>,
  spikes_removed: Int,
}

pub Report is Json { writes_null = true }
pub LayerView is Json { writes_null = true }

// The lists are in order of time, and have nothing after `end`.
pub fn report_at(
  end: Moment,
  readings: [Reading],
  measurements: [Measurement],
  boards: [Board],
  strong_kmh: Kmh,
  season_start: Moment,
) -> Report {
  // So all that's claimed of these three is true of this station's data.
  claim identical(
    result,
    Report(
      history.replay(readings, measurements, boards, end),
      WindLog(readings, strong_kmh, end),
      season_start,
    ),
  )

  replayed = history.replay(readings, measurements, boards, end)
  Report(replayed, WindLog(readings, strong_kmh, end), season_start)
}

pub fn Report.new(history: History, wind: WindLog, season_start: Moment) -> Report {
  require wind.coverage.end == history.coverage.end
  claim result.layers.sum(layer => layer.thickness_mm) == history.season.gauge.depth_mm
  claim (result.depth_mm else 0) == history.season.gauge.depth_mm
  claim result.storms.size == history.season.storms.size
  claim every index, storm in result.storms {
    storm.number == result.storms.size - index
      and storm.totals.value.is_of(history.season.storms[storm.number - 1])
  }

  // Each total covers the time that its name says.
  claim result.at == history.coverage.end
  claim result.last_24h.to == result.at and result.last_24h.from == result.at - 24h
  claim result.last_72h.to == result.at and result.last_72h.from == result.at - 72h
  claim (result.since_clear_spell is none) == result.storms.is_empty()
  claim if result.since_clear_spell is some(totals) {
    totals.from == result.storms[0].totals.value.from and totals.to == result.at
  }

  claim has_amounts_of_its_span(result.last_24h, history, wind)
  claim has_amounts_of_its_span(result.last_72h, history, wind)
  claim if result.since_clear_spell is some(totals) {
    has_amounts_of_its_span(totals, history, wind)
  }

  claim every storm in result.storms { has_amounts_of_its_span(storm.totals.value, history, wind) }

  // Unbroken data is marked complete. For a storm, that includes the clear spells around it.
  claim is_complete_unless_out(result.last_24h, history, 0s)
  claim is_complete_unless_out(result.last_72h, history, 0s)
  claim if result.since_clear_spell is some(totals) { is_complete_unless_out(totals, history, 12h) }
  claim every storm in result.storms { is_complete_unless_out(storm.totals.value, history, 12h) }

  // A surface lies under each layer but the bottom one, as deep as the layers above it are thick.
  claim result.surfaces.size == max(result.layers.size - 1, 0)
  claim every index, surface in result.surfaces {
    surface.depth_mm == result.layers[..index + 1].sum(layer => layer.thickness_mm)
      and result.layers[index].storm == surface.buried_by_storm
      and surface.buried_at
        == result.storms[result.storms.size - surface.buried_by_storm].totals.value.from
  }

  claim every surface in result.surfaces {
    surface.complete == not history.coverage.has_silence(surface.buried_at, result.at)
  }

  // Its only text is this notice and the names of the directions.
  claim result.notice
    == "These are measurements at one station. They are not an avalanche forecast."

  season = history.season
  now = history.coverage.end
  storms = List.filled_by(season.storms.size, index => {
    storm = season.storms[index]
    totals = storm_totals(history, wind, storm, storm.last_snow_at)
    StormTotals { number: index + 1, totals: format.Flat(totals) }
  })

  layers = season.stack.layers.reversed().map(layer => {
    LayerView { storm: layer.storm.map(index => index + 1), thickness_mm: layer.mm }
  })

  Report {
    notice,
    at: now,
    season_start,
    round_mm: 1,
    depth_mm: if season.gauge.read_at is none { none } else { season.gauge.depth_mm },
    depth_at: season.gauge.read_at,
    unconfirmed_change_mm: history.unconfirmed_change_mm,
    hand_correction_mm: season.sensor.correction_mm,
    boards_waiting: history.boards_waiting,
    since_clear_spell: season.storms.last().map(storm => storm_totals(history, wind, storm, now)),
    last_24h: recent_totals(history, wind, 24h),
    last_72h: recent_totals(history, wind, 72h),
    storms: storms.reversed(),
    layers,
    surfaces: surfaces(history, layers),
    depth_outages: outages(history.coverage, season_start),
    wind_outages: outages(wind.coverage, season_start),
    spikes_removed: history.screened.spike_count,
  }
}

pub spec fn Totals.is_of(self, storm: Storm) -> Bool {
  @from == storm.started_at and @to == storm.last_snow_at and @snowfall.mm == storm.snowfall_mm
}

// Whether these are the amounts between `from` and `to`, and are marked incomplete if their sensors
// were out for any of that time.
pub spec fn has_amounts_of_its_span(totals: Totals, history: History, wind: WindLog) -> Bool {
  totals.snowfall.mm == snow_between(history.season.falls.all, totals.from, totals.to)
    and totals.snowfall.board_mm
      == board_snow_between(history.season.falls.all, totals.from, totals.to)
    and not (totals.snowfall.complete and history.coverage.has_silence(totals.from, totals.to))
    and totals.strong_wind.has_hours_between(wind, totals.from, totals.to)
}

// Whether the snowfall is marked incomplete if, and only if, the depth sensor was out in its span
// or within `margin` of it.
pub spec fn is_complete_unless_out(totals: Totals, history: History, margin: Duration) -> Bool {
  totals.snowfall.complete
    == not history.coverage.has_silence(totals.from - margin, totals.to + margin)
}

// Hours are rounded to hundredths, which are 36 seconds. So each of the eight may be 18 seconds
// out, and a span that was all strong wind may seem to be overfilled by as much.
pub spec fn StrongWind.has_hours_between(self, wind: WindLog, from: Moment, to: Moment) -> Bool {
  @complete == not wind.coverage.has_silence(from, to)
    and @hours.size == 8
    and (every direction: Direction {
      @hours.get(direction.name) is some(hours)
        and (hours.units * 36 - wind.strong_micros(direction, from, to) / 1_000_000).abs() <= 18
    })
    and @hours.values().sum(hours => hours.units * 36) <= (to - from).seconds() + 8 * 18
}

fn recent_totals(history: History, wind: WindLog, length: Duration) -> Totals {
  require length >= 0s
  claim has_amounts_of_its_span(result, history, wind)
    and is_complete_unless_out(result, history, 0s)
  claim result.to == history.coverage.end and result.from == result.to - length

  to = history.coverage.end
  from = to - length
  falls = history.season.falls.all.filter(fall => fall.at > from)
  mm = falls.sum(fall => fall.mm)
  board_mm = falls.sum(fall => fall.board_mm())
  snowfall = Snowfall { mm, board_mm, complete: history.coverage.is_complete(from, to) }
  Totals { from, to, snowfall, strong_wind: strong_wind(wind, from, to) }
}

// A storm may have had more snow unless the clear spells on both sides of it were seen too.
fn storm_totals(history: History, wind: WindLog, storm: Storm, to: Moment) -> Totals {
  from = storm.started_at
  complete = history.coverage.is_complete(from - clear_spell, to + clear_spell)
  snowfall = Snowfall { mm: storm.snowfall_mm, board_mm: storm.board_mm, complete }
  Totals { from, to, snowfall, strong_wind: strong_wind(wind, from, to) }
}

fn strong_wind(wind: WindLog, from: Moment, to: Moment) -> StrongWind {
  claim result.has_hours_between(wind, from, to)

  hours = by_direction(wind.strong_time(from, to))
  StrongWind { hours, complete: wind.coverage.is_complete(from, to) }
}

fn by_direction(times: [Duration; 8]) -> Map<Text, Hours> {
  claim result.size == 8
  claim every direction: Direction {
    result.get(direction.name) is some(hours)
      and (hours.units * 36 - times[Int(direction)].seconds()).abs() <= 18
  }

  claim result.values().sum(hours => hours.units * 36) <= times.sum(time => time.seconds()) + 8 * 18

  hours = Map.of(Direction.all, direction => ("{direction.name}", in_hours(times[Int(direction)])))
  prove hours.size == 8
  prove every i in 0..8 {
    hours.entry_list()[i].key == Direction.all[i].name
      and hours.entry_list()[i].value == in_hours(times[i])
  }

  prove every i in 0..8 { hours.values()[i] == in_hours(times[i]) }
  prove every i in 0..8 { hours.get(Direction.all[i].name) == in_hours(times[i]) }
  hours
}

fn in_hours(time: Duration) -> Hours {
  claim (result.units * 36 - time.seconds()).abs() <= 18

  Hours.from_ratio(time.seconds(), 3_600, :half_even) else panic("a season's hours fit")
}

// Each layer but the bottom one lies on an old surface.
fn surfaces(history: History, layers: [LayerView]) -> List<Surface> {
  var found = List<Surface>(), depth_mm = 0
  for index in 0..(layers.size - 1) {
    invariant depth_mm == layers[..index].sum(layer => layer.thickness_mm)

    storm = layers[index].storm else panic("only the bottom layer has no storm")
    buried_at = history.season.storms[storm - 1].started_at
    depth_mm += layers[index].thickness_mm
    complete = history.coverage.is_complete(buried_at, history.coverage.end)
    found.push(Surface { buried_by_storm: storm, buried_at, depth_mm, complete })
  }

  found
}

fn outages(coverage: Coverage, season_start: Moment) -> List<OutageView> {
  coverage.outages.reversed()
    .filter(outage => outage.to > season_start)
    .map(outage => OutageView { from: max(outage.from, season_start), to: outage.to })
}
