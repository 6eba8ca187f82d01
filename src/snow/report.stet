// What a guide or a client is told about a station.
//
// A report has only measurements, and one fixed notice. It has no field for a verdict, and no text
// that a user wrote, not even the station's name. So it can't rate a slope as safe.
import format
import json { Json }
import ./coverage { Coverage }
import ./gauge { clear_spell }
import ./history { History }
import ./season { Storm }
import ./wind { Direction, WindLog }

const notice = "These are measurements at one station. They are not an avalanche forecast."

pub type Hours = Decimal(2)

pub data Snowfall { mm: Int, complete: Bool }

// `hours` is by the direction that the wind came from.
pub data StrongWind { hours: Map<Text, Hours>, complete: Bool }

pub data Totals { from: Moment, to: Moment, snowfall: Snowfall, strong_wind: StrongWind }

// Storms are numbered from 1 in each season.
pub data StormTotals { number: Int, totals: format.Flat<Totals> }

pub data LayerView { storm: Int?, thickness_mm: Int }

// An old snow surface, `depth_mm` below today's.
pub data Surface { buried_by_storm: Int, buried_at: Moment, depth_mm: Int, complete: Bool }

pub data OutageView { from: Moment, to: Moment }

// The lists begin with the latest storm, the top layer, the shallowest surface and the latest
// outage.
pub data Report {
  notice: Text,
  at: Moment,
  season_start: Moment,
  depth_mm: Int?,
  depth_at: Moment?,
  unconfirmed_change_mm: Int?,
  hand_correction_mm: Int,
  since_clear_spell: Totals?,
  last_24h: Totals,
  last_72h: Totals,
  storms: List<StormTotals>,
  layers: List<LayerView>,
  surfaces: List<Surface>,
  depth_outages: List<OutageView>,
  wind_outages: List<OutageView>,
  spikes_removed: Int,
}

pub Report is Json { writes_null = true }
pub LayerView is Json { writes_null = true }

pub fn Report.new(history: History, wind: WindLog, season_start: Moment) -> Report {
  claim result.layers.sum(layer => layer.thickness_mm) == history.season.gauge.depth_mm
  claim if result.depth_mm is some(mm) { mm == history.season.gauge.depth_mm }
  claim result.storms.size == history.season.storms.size
  claim every index, storm in result.storms {
    storm.totals.value.snowfall.mm
      == history.season.storms[result.storms.size - 1 - index].snowfall_mm
  }

  claim result.at == history.coverage.end
  claim every surface in result.surfaces {
    not (surface.complete and history.coverage.has_silence(surface.buried_at, result.at))
  }

  claim is_marked(result.last_24h, history, wind) and is_marked(result.last_72h, history, wind)
  claim if result.since_clear_spell is some(totals) { is_marked(totals, history, wind) }
  claim every storm in result.storms { is_marked(storm.totals.value, history, wind) }

  season = history.season
  now = history.coverage.end
  storms = List.filled_by(season.storms.size, index => {
    storm = season.storms[index]
    totals = storm_totals(history, wind, storm, storm.last_snow_at)
    StormTotals { number: index + 1, totals: format.Flat(totals) }
  })

  Report {
    notice,
    at: now,
    season_start,
    depth_mm: if season.gauge.read_at is none { none } else { season.gauge.depth_mm },
    depth_at: season.gauge.read_at,
    unconfirmed_change_mm: history.screened.unconfirmed_change_mm(),
    hand_correction_mm: season.gauge.offset_mm,
    since_clear_spell: season.storms.last().map(storm => storm_totals(history, wind, storm, now)),
    last_24h: recent_totals(history, wind, 24h),
    last_72h: recent_totals(history, wind, 72h),
    storms: storms.reversed(),
    layers: season.stack.layers.reversed().map(layer => {
      LayerView { storm: layer.storm.map(index => index + 1), thickness_mm: layer.mm }
    }),
    surfaces: surfaces(history),
    depth_outages: outages(history.coverage, season_start),
    wind_outages: outages(wind.coverage, season_start),
    spikes_removed: history.screened.spike_count,
  }
}

// Whether these totals are marked incomplete, if their sensors were out for any of their time.
pub spec fn is_marked(totals: Totals, history: History, wind: WindLog) -> Bool {
  not (totals.snowfall.complete and history.coverage.has_silence(totals.from, totals.to))
    and not (totals.strong_wind.complete and wind.coverage.has_silence(totals.from, totals.to))
}

fn recent_totals(history: History, wind: WindLog, length: Duration) -> Totals {
  to = history.coverage.end
  from = to - length
  mm = history.season.falls.filter(fall => fall.at > from).sum(fall => fall.mm)
  snowfall = Snowfall { mm, complete: history.coverage.is_complete(from, to) }
  Totals { from, to, snowfall, strong_wind: strong_wind(wind, from, to) }
}

// A storm may have had more snow unless the clear spells on both sides of it were seen too.
fn storm_totals(history: History, wind: WindLog, storm: Storm, to: Moment) -> Totals {
  from = storm.started_at
  complete = history.coverage.is_complete(from - clear_spell, to + clear_spell)
  snowfall = Snowfall { mm: storm.snowfall_mm, complete }
  Totals { from, to, snowfall, strong_wind: strong_wind(wind, from, to) }
}

fn strong_wind(wind: WindLog, from: Moment, to: Moment) -> StrongWind {
  times = wind.strong_time(from, to)
  hours = Map.of(Direction.all, direction => ("{direction.name}", in_hours(times[Int(direction)])))
  StrongWind { hours, complete: wind.coverage.is_complete(from, to) }
}

fn in_hours(time: Duration) -> Hours {
  Hours.from_ratio(time.seconds(), 3_600, :half_even) else panic("a season's hours fit")
}

// Each layer but the bottom one lies on an old surface.
fn surfaces(history: History) -> List<Surface> {
  layers = history.season.stack.layers
  var found = List<Surface>(), depth_mm = 0
  for index in reverse 1..layers.size {
    storm = layers[index].storm else panic("only the bottom layer has no storm")
    buried_at = history.season.storms[storm].started_at
    depth_mm += layers[index].mm
    complete = history.coverage.is_complete(buried_at, history.coverage.end)
    found.push(Surface { buried_by_storm: storm + 1, buried_at, depth_mm, complete })
  }

  found
}

fn outages(coverage: Coverage, season_start: Moment) -> List<OutageView> {
  coverage.outages.reversed()
    .filter(outage => outage.to > season_start)
    .map(outage => OutageView { from: max(outage.from, season_start), to: outage.to })
}
