// How long strong wind blew from each direction.
import ./coverage { Coverage, max_silence }
import ./order { is_timeline, runs_until }
import ./reading { Bearing, Kmh, Reading }

pub type Direction = n | ne | e | se | s | sw | w | nw

fn direction_of(bearing: Bearing) -> Direction {
  sector = ((bearing + 22.5) / 45.0).floor().to_int(0, 8) else panic("a bearing is 0 to 360")
  Direction.all[sector % 8]
}

// A stretch of strong wind.
data Blow { from: Moment, to: Moment, direction: Direction }

pub type WindLog { blows: List<Blow>, pub readonly coverage: Coverage }

// Each reading speaks for the time since the wind reading before it, unless that was an outage.
pub fn WindLog.new(readings: [Reading], strong_kmh: Kmh, end: Moment) -> WindLog {
  require is_timeline(readings, it => it.at, end)
  claim result.coverage.end == end
  claim every at in result.coverage.times {
    any reading in readings { reading.at == at and reading.wind is not none }
  }

  claim every reading in readings {
    if reading.wind is not none { result.coverage.times.has(reading.at) }
  }

  var blows = List<Blow>(), times = List<Moment>()
  for index, reading in readings {
    invariant runs_until(times, at => at, end)
    invariant every at in times { index > 0 and at <= readings[index - 1].at }

    wind = reading.wind else continue
    if times.last() is some(from)
        and reading.at - from <= max_silence
        and wind.speed_kmh >= strong_kmh {
      blows.push(Blow { from, to: reading.at, direction: direction_of(wind.from_degrees) })
    }

    times.push(reading.at)
  }

  WindLog { blows, coverage: Coverage(times, end) }
}

// Returns the time for each direction, in the order of `Direction.all`.
pub fn WindLog.strong_time(self, from: Moment, to: Moment) -> [Duration; 8] {
  var totals = [0s; 8]
  for blow in @blows[@blows.partition_point(blow => blow.to <= from)..] {
    if blow.from >= to { break }
    totals[Int(blow.direction)] += min(blow.to, to) - max(blow.from, from)
  }

  totals
}
