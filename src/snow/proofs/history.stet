// Proves that newer data never takes back snowfall.
part of history

// A later history has every storm of an earlier one, with the same start and no less snow, unless
// something arrived late.
pub proof fn later_history_keeps_snowfall(
  readings: [Reading],
  measurements: [Measurement],
  boards: [Board],
  end: Moment,
  more_readings: [Reading],
  more_measurements: [Measurement],
  more_boards: [Board],
  later_end: Moment,
) {
  require Moment.epoch() <= end <= later_end
  require is_cut_at(readings, more_readings, it => it.at, end)
  require is_cut_at(measurements, more_measurements, it => it.at, end)
  require is_cut_at(boards, more_boards, it => it.at, end)
  require runs_until(more_readings, it => it.at, later_end)
  require runs_until(more_measurements, it => it.at, later_end)
  require go_in_turn(more_boards, later_end)
  claim if replay(readings, measurements, boards, end) returns earlier
      and replay(more_readings, more_measurements, more_boards, later_end) returns later {
    keeps_snowfall(earlier.season.storms, later.season.storms)
  }

  if replay(readings, measurements, boards, end) returns earlier
      and replay(more_readings, more_measurements, more_boards, later_end) returns later {
    samples_are_cut(readings, more_readings, end)
    spikes.screening_is_final(
      Evidence { samples: samples_in(readings), measured: measurements.map(hand => hand.at), end },
      Evidence {
        samples: samples_in(more_readings),
        measured: more_measurements.map(hand => hand.at),
        end: later_end,
      },
    )
    decided_season_grows(
      readings, measurements, boards, earlier.screened, end, more_readings, more_measurements,
      more_boards, later.screened,
    )
  }
}

proof fn samples_are_cut(readings: [Reading], more: [Reading], end: Moment) {
  require is_cut_at(readings, more, it => it.at, end), in_order(more, it => it.at)
  claim is_cut_at(samples_in(readings), samples_in(more), it => it.at, end)
  claim is_cut_at(temperatures_in(readings), temperatures_in(more), it => it.at, end)
  claim in_order(samples_in(more), it => it.at) and in_order(temperatures_in(more), it => it.at)

  prove more == readings + more[readings.size..]
}

proof fn decided_season_grows(
  readings: [Reading],
  measurements: [Measurement],
  boards: [Board],
  screened: Screened,
  end: Moment,
  more_readings: [Reading],
  more_measurements: [Measurement],
  more_boards: [Board],
  later: Screened,
) {
  require is_cut_at(readings, more_readings, it => it.at, end), in_order(more_readings, it => it.at)
  require is_cut_at(measurements, more_measurements, it => it.at, end),
    in_order(more_measurements, it => it.at)
  require is_cut_at(boards, more_boards, it => it.at, end), are_by_time(more_boards)
  require screened.is_in_order(), later.is_in_order(), screened.leads_to(later, end)
  require screened.is_within(end)
  require decided_season(readings, measurements, boards, screened) returns _
  require decided_season(more_readings, more_measurements, more_boards, later) returns _
  claim keeps_snowfall(
    decided_season(readings, measurements, boards, screened).storms,
    decided_season(more_readings, more_measurements, more_boards, later).storms,
  )

  // Up to this time, both have the same verdicts.
  spec cut = if screened.held.first() is some(first) { first.at - 1us } else { end }
  samples_are_cut(readings, more_readings, end)
  prove is_cut_at(
    measurements[..ready_count(measurements, screened)],
    more_measurements[..ready_count(more_measurements, later)],
    it => it.at,
    cut,
  )
  season_grows(
    Decided {
      depths: smoothed(screened.kept),
      hands: measurements[..ready_count(measurements, screened)],
      boards,
      overtaken: screened.overtaken,
      temperatures: temperatures_in(readings),
    },
    Decided {
      depths: smoothed(later.kept),
      hands: more_measurements[..ready_count(more_measurements, later)],
      boards: more_boards,
      overtaken: later.overtaken,
      temperatures: temperatures_in(more_readings),
    },
    cut,
  )
}

spec fn are_by_time(boards: [Board]) -> Bool {
  every j in 0..boards.size {
    every i in 0..j { boards[i].at <= boards[j].at }
  }
}

// Whether `later` has only added what came after `cut`.
spec fn Decided.grows_into(self, later: Decided, cut: Moment) -> Bool {
  is_cut_at(@depths, later.depths, it => it.at, cut)
    and is_cut_at(@hands, later.hands, it => it.at, cut)
    and @boards.is_prefix_of(later.boards)
    and are_by_time(later.boards)
    and (every i in @boards.size..later.boards.size { later.boards[i].at > cut })
    and is_cut_at(@overtaken, later.overtaken, at => at, cut)
    and in_order(later.overtaken, at => at)
    and @temperatures.is_prefix_of(later.temperatures)
    and in_order(later.temperatures, it => it.at)
    and every i in @temperatures.size..later.temperatures.size { later.temperatures[i].at > cut }
}

proof fn step_is_final(
  earlier: Decided,
  later: Decided,
  cut: Moment,
  depths_read: Size,
  hands_read: Int,
) {
  require earlier.grows_into(later, cut)
  require depths_read <= earlier.depths.size, 0 <= hands_read <= earlier.hands.size
  require depths_read + hands_read < earlier.depths.size + earlier.hands.size
  claim earlier.step_after(depths_read, hands_read) == later.step_after(depths_read, hands_read)
}

proof fn season_grows(earlier: Decided, later: Decided, cut: Moment) {
  require earlier.grows_into(later, cut), season_of(earlier) returns _, season_of(later) returns _
  claim keeps_snowfall(season_of(earlier).storms, season_of(later).storms)

  // The later run starts with the same steps, and no step after those takes any snow back.
  spec steps = earlier.depths.size + earlier.hands.size
  prove every n in 0..steps + 1 {
    season_of.given(earlier).after(n).depths_read <= earlier.depths.size
      and 0 <= n - season_of.given(earlier).after(n).depths_read <= earlier.hands.size
  }

  prove every n in 0..steps + 1 {
    season_of.given(earlier).after(n).depths_read == season_of.given(later).after(n).depths_read
  } by {
    if n > 0 {
      spec read = season_of.given(earlier).after(n - 1).depths_read
      step_is_final(earlier, later, cut, read, n - 1 - read)
    }
  }

  prove every n in 0..steps + 1 {
    season_of.given(earlier).after(n).season == season_of.given(later).after(n).season
  } by {
    if n > 0 {
      spec read = season_of.given(earlier).after(n - 1).depths_read
      step_is_final(earlier, later, cut, read, n - 1 - read)
    }
  }

  // So each measurement that corrects the sensor finds it working.
  prove every n in 0..later.depths.size + later.hands.size + 1 {
    season_of.given(later).after(n).season.sensor.last
      == later.depths.get(season_of.given(later).after(n).depths_read - 1)
  }

  prove every n in steps..later.depths.size + later.hands.size + 1 {
    keeps_snowfall(season_of(earlier).storms, season_of.given(later).after(n).season.storms)
  }
}
