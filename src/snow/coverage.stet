// When a sensor was working, and when it was out.
import ./order { runs_until }

// A longer wait between two readings is an outage.
pub const max_silence = 2h

pub data Outage { from: Moment, to: Moment }

// `times` is when the sensor gave a reading, in order, and `end` is the time that's reported on.
// The time before the first reading is an outage too, which starts in 1970.
pub type Coverage {
  pub readonly times: List<Moment>,
  pub readonly end: Moment,
  pub readonly outages: List<Outage>,
}
  claim every a: Moment, b: Moment {
    if is_silence(@times, a, b) and b <= @end { lies_in(@outages, a, b) }
  }

  // No outage is made up.
  claim every outage in @outages {
    is_silence(@times, outage.from, outage.to) and outage.to <= @end
  }

// Whether over two hours passed from `a` to `b`, with no reading between them.
pub spec fn is_silence(times: [Moment], a: Moment, b: Moment) -> Bool {
  a >= Moment.epoch() and b - a > 2h and every at in times { at <= a or at >= b }
}

spec fn lies_in(outages: [Outage], a: Moment, b: Moment) -> Bool {
  any outage in outages { outage.from <= a and b <= outage.to }
}

// Whether any part of such a silence is between `from` and `to`.
pub spec fn Coverage.has_silence(self, from: Moment, to: Moment) -> Bool {
  any a: Moment, b: Moment {
    is_silence(@times, a, b) and b <= @end and a < to and from < b
  }
}

pub fn Coverage.new(take times: List<Moment>, end: Moment) -> Coverage {
  proved require runs_until(times, at => at, end)
  claim result.times == old times and result.end == end

  var outages = List<Outage>(), previous = Moment.epoch()
  for index, at in times {
    invariant every a: Moment, b: Moment {
      if is_silence(times[..index], a, b) { previous <= a or lies_in(outages, a, b) }
    }

    invariant previous == if index == 0 { Moment.epoch() } else { times[index - 1] }

    if at - previous > max_silence { outages.push(Outage { from: previous, to: at }) }
    previous = at
  }

  if end - previous > max_silence { outages.push(Outage { from: previous, to: end }) }
  Coverage { times, end, outages }
}

pub fn Coverage.is_complete(self, from: Moment, to: Moment) -> Bool {
  claim result == not @has_silence(from, to)

  not @outages.any(outage => outage.from < to and from < outage.to)
}
