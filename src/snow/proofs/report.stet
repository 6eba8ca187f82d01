// Proves rule 2 of the reports themselves.
part of report

// Unless something arrived late, a later report has each storm of an earlier one, with the same
// number and start, and no less snow.
pub proof fn later_report_keeps_snowfall(
  readings: [Reading],
  measurements: [Measurement],
  boards: [Board],
  end: Moment,
  more_readings: [Reading],
  more_measurements: [Measurement],
  more_boards: [Board],
  later_end: Moment,
  strong_kmh: Kmh,
  season_start: Moment,
) {
  require Moment.epoch() <= end <= later_end
  require is_cut_at(readings, more_readings, it => it.at, end)
  require is_cut_at(measurements, more_measurements, it => it.at, end)
  require is_cut_at(boards, more_boards, it => it.at, end)
  require runs_until(more_readings, it => it.at, later_end)
  require runs_until(more_measurements, it => it.at, later_end)
  require history.go_in_turn(more_boards, later_end)
  claim if report_at(end, readings, measurements, boards, strong_kmh, season_start) returns earlier
      and report_at(
        later_end, more_readings, more_measurements, more_boards, strong_kmh, season_start,
      ) returns later {
    earlier.storms.size <= later.storms.size and every storm in earlier.storms {
      later.storms[later.storms.size - storm.number].is_no_less_than(storm)
    }
  }

  history.later_history_keeps_snowfall(
    readings, measurements, boards, end, more_readings, more_measurements, more_boards, later_end,
  )
}

// That's still so if both reports are rounded to the same step.
pub proof fn rounding_keeps_snowfall(earlier: Report, later: Report, step: RoundingStep) {
  require earlier.adds_up(), later.adds_up()
  claim every i in 0..earlier.storms.size {
    every j in 0..later.storms.size {
      if later.storms[j].is_no_less_than(earlier.storms[i]) {
        later.rounded(step).storms[j].is_no_less_than(earlier.rounded(step).storms[i])
      }
    }
  }
}

pub spec fn StormTotals.is_no_less_than(self, earlier: StormTotals) -> Bool {
  @number == earlier.number
    and @totals.value.from == earlier.totals.value.from
    and @totals.value.snowfall.mm >= earlier.totals.value.snowfall.mm
}
