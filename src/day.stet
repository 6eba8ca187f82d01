// One station's readings for one UTC day. They're stored together, so that a season is a few
// hundred rows however often the station posts.
import server/store
import ./snow/order { in_order }
import ./snow/reading { Reading }

// The readings are in order of time, with one at most for each time.
pub type Day { pub readonly readings: List<Reading> = [] }
pub Day is store.Row

pub fn Day.new() -> Day { Day {} }

pub type Outcome = added | repeated | conflict

pub fn Day.add(edit self, reading: Reading) -> Outcome {
  // Nothing that a day has is lost or changed, and nothing else comes in.
  claim if result is :added {
    any place in 0..@readings.size {
      identical(@readings[place], reading) and identical(@readings.without(place), old @readings)
    }
  } else {
    identical(@readings, old @readings)
  }

  claim if in_order(old @readings, it => it.at) {
    in_order(@readings, it => it.at)
      and (result is :added) == (old @readings).all(stored => stored.at != reading.at)
      and (result is :repeated) == (old @readings).any(stored => stored == reading)
  }

  place = @place_for(reading.at)
  if @readings.get(place) is some(stored) and stored.at == reading.at {
    return if stored == reading { :repeated } else { :conflict }
  }

  @readings.insert(place, reading)
  :added
}

pub fn Day.has_all_of(self, other: Day) -> Bool {
  // The rule that readings stay as they were relies on this.
  claim if result {
    every reading in other.readings {
      any kept in @readings { kept == reading }
    }
  }

  other.readings.all(reading => @readings.get(@place_for(reading.at)) == reading)
}

fn Day.place_for(self, at: Moment) -> Size { @readings.partition_point(stored => stored.at < at) }

test "a day keeps the first reading for each time, in order" (sent: List<(u8, Bool)>) {
  var day = Day(), first = Map<Moment, Reading>()
  for (minute, is_deep) in sent {
    at = Moment.epoch() + 1m * Int(minute % 8)
    depth_mm = if is_deep { 900 } else { 100 }
    reading = Reading { at, depth_mm, temperature_c: none, wind: none }
    expected: Outcome = match first.get(at) {
      none => :added
      some(earlier) => if earlier == reading { :repeated } else { :conflict }
    }

    expect day.add(reading) == expected
    _ = first.get_or_insert(at, reading)
  }

  expect day.readings == first.values().sorted_by(reading => reading.at)
}
