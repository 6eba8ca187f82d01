// How long strong wind blew from each direction.
import ./coverage { Coverage, max_silence }
import ./order { is_timeline, runs_until }
import ./reading { Bearing, Kmh, Reading }

pub type Direction = n | ne | e | se | s | sw | w | nw

fn direction_of(bearing: Bearing) -> Direction {
  sector = ((bearing + 22.5) / 45.0).floor().to_int(0, 8) else panic("a bearing is 0 to 360")
  Direction.all[sector % 8]
}

// A stretch of strong wind.
data Blow { from: Moment, to: Moment, direction: Direction }

pub type WindLog { blows: List<Blow>, pub readonly coverage: Coverage }
  // No moment is in two blows.
  claim every j in 0..@blows.size {
    @blows[j].from < @blows[j].to and every i in 0..j { @blows[i].to <= @blows[j].from }
  }

// How many microseconds of strong wind came from this direction between two times.
pub spec fn WindLog.strong_micros(self, direction: Direction, from: Moment, to: Moment) -> Int {
  @blows.sum(blow => if blow.direction == direction { blow.micros_between(from, to) } else { 0 })
}

spec fn Blow.micros_between(self, from: Moment, to: Moment) -> Int {
  max(min(@to.micros(), to.micros()) - max(@from.micros(), from.micros()), 0)
}

// Whether each blow is the wait, of two hours at most, for a reading of strong wind.
pub spec fn WindLog.is_measured(self, readings: [Reading], strong_kmh: Kmh) -> Bool {
  every blow in @blows {
    blow.to - blow.from <= 2h and @coverage.times.has(blow.from) and any reading in readings {
      reading.at == blow.to and reading.wind is some(wind) and wind.speed_kmh >= strong_kmh
    }
  }
}

// Each reading speaks for the time since the wind reading before it, unless that was an outage.
pub fn WindLog.new(readings: [Reading], strong_kmh: Kmh, end: Moment) -> WindLog {
  require is_timeline(readings, it => it.at, end)
  claim result.coverage.end == end
  claim every at in result.coverage.times {
    any reading in readings { reading.at == at and reading.wind is not none }
  }

  claim every reading in readings {
    if reading.wind is not none { result.coverage.times.has(reading.at) }
  }

  claim result.is_measured(readings, strong_kmh)

  var blows = List<Blow>(), times = List<Moment>()
  for index, reading in readings {
    invariant every at in times { index > 0 and at <= readings[index - 1].at }
    invariant every blow in blows { times.last() is some(latest) and blow.to <= latest }

    wind = reading.wind else continue
    if times.last() is some(from)
        and reading.at - from <= max_silence
        and wind.speed_kmh >= strong_kmh {
      blows.push(Blow { from, to: reading.at, direction: direction_of(wind.from_degrees) })
    }

    times.push(reading.at)
  }

  WindLog { blows, coverage: Coverage(times, end) }
}

// Returns the time for each direction, in the order of `Direction.all`.
pub fn WindLog.strong_time(self, from: Moment, to: Moment) -> [Duration; 8] {
  require from <= to
  claim every direction: Direction {
    result[Int(direction)].micros() == @strong_micros(direction, from, to)
  }

  // The wind can't have blown for longer than the span lasted.
  claim (every time in result { time >= 0s })
  claim result.sum(time => time.micros()) <= to.micros() - from.micros()

  var totals = [0s; 8]
  first = @blows.partition_point(blow => blow.to <= from)
  for index in first..@blows.size {
    invariant every time in totals { time >= 0s }
    invariant totals.sum(time => time.micros())
      <= if index == first { 0 } else { min(@blows[index - 1].to, to).micros() - from.micros() }
    invariant every direction: Direction {
      totals[Int(direction)].micros()
        == @blows[..index].sum(blow => if blow.direction == direction {
          blow.micros_between(from, to)
        } else {
          0
        })
    }

    blow = @blows[index]
    if blow.from >= to { break }
    totals[Int(blow.direction)] += min(blow.to, to) - max(blow.from, from)
  }

  totals
}
