// Rules 10 and 11: when a board takes effect, what it adds, and which storm and layer get that.
import json
import ./falls { Fall }
import ./helpers {
  after_calm, board, by_hand, complete, hour, hourly, layers_mm, random_winter, season_after,
  snowfalls, spans, storm_on, storms_mm, thicknesses, Winter,
}
import ./reading { Board, Measurement }
import ./report { OutageView, Snowfall }
import ./spikes { Sample, Screened }

// When there was a believed depth, or a measurement that stood in for one.
fn depth_times(screened: Screened, measurements: [Measurement]) -> List<Moment> {
  stand_ins = measurements.filter(hand => {
    if screened.held.any(it => it.at <= hand.at) { return false }
    last = screened.kept.last_where(it => it.at <= hand.at) else return true
    hand.at - last.at > 2h or screened.overtaken.any(at => last.at <= at <= hand.at)
  })

  (screened.kept.map(it => it.at) + stand_ins.map(it => it.at)).sorted()
}

test "a board adds what the sensor missed, at the storm's last snow" {
  winter = Winter(storm_on(1_000), boards: [board(0, 24, 260)])
  before = winter.report(hour(23))
  expect snowfalls(before) == [complete(200, 0)] and before.boards_waiting == 0

  report = winter.report(hour(24))
  expect snowfalls(report) == [complete(260, 60)] and spans(report) == [(hour(0), hour(10))]
  expect report.since_clear_spell?.snowfall == complete(260, 60)
  expect report.last_72h.snowfall == complete(260, 60)
  expect report.depth_mm == 1_200 and thicknesses(report) == [260, 940]
  expect report.surfaces.map(surface => surface.depth_mm) == [260]
  expect winter.report(hour(33)).last_24h.snowfall == complete(80, 60)
  expect winter.report(hour(34)).last_24h.snowfall == complete(0, 0)
}

test "a board with no more than the sensor saw changes nothing" {
  report = Winter(storm_on(1_000), boards: [board(0, 24, each(0, 150, 200))]).report(hour(24))
  expect snowfalls(report) == [complete(200, 0)] and thicknesses(report) == [200, 1_000]
  expect json.encode(report) == json.encode(Winter(storm_on(1_000)).report(hour(24)))
}

test "boards that overlap don't add the same snow twice" {
  (storm_board_mm, snowfall) = each((260, complete(260, 60)), (240, complete(250, 50)))
  boards = [board(0, 5, 130), board(5, 24, 120), board(0, 24, storm_board_mm)]
  expect snowfalls(Winter(storm_on(1_000), boards: boards).report(hour(5))) == [complete(130, 30)]
  expect snowfalls(Winter(storm_on(1_000), boards: boards).report(hour(24))) == [snowfall]
}

// A slow model, from the words of NOTES.md. It's given the snow that the depths showed.
test "each board adds just what the rules say, to the date and storm that they say" (seed: u32) {
  winter = random_winter(seed)
  history = winter.history(hour(96))
  (falls, storms) = (history.season.falls.all, history.season.storms)
  times = depth_times(history.screened, winter.measurements)
  var added = List<Fall>(), waiting = 0
  for board in winter.boards {
    now = times.first_where(at => at >= board.at) else {
      waiting += 1
      continue
    }

    shown = falls.filter(fall => fall.board_at is none and fall.at <= now)
    counted = shown.filter(fall => fall.at > board.cleared_at)
      + added.filter(fall => fall.board_at is some(at) and at > board.cleared_at)
    mm = board.snow_mm - counted.sum(fall => fall.mm)
    if mm <= 0 { continue }

    date = counted.map(fall => fall.at).filter(at => at > board.cleared_at).max()
    if date is none {
      storm =
        storms.first_where(it => it.started_at < now <= it.last_snow_at) else panic("no storm")
      if (shown + added).map(fall => fall.at).max() is some(last)
          and board.cleared_at - last < 12h {
        expect storm.started_at < last
      } else {
        expect storm.started_at == board.cleared_at
      }
    }

    added.push(Fall { at: date else now, mm, board_at: board.at })
  }

  expect falls.filter(fall => fall.board_at is not none) == added
  expect history.boards_waiting == waiting
}

test "snow that a frozen sensor only shows after a board has added it is counted twice" {
  readings = after_calm(1_000, List.filled(12, 1_000) + List.filled(6, 1_200))
  report = Winter(readings, boards: [board(0, 10, 200)]).report(hour(18))
  expect snowfalls(report) == [complete(400, 200)] and spans(report) == [(hour(0), hour(13))]
  expect thicknesses(report) == [400, 800]
}

test "a board waits for the next depth to be believed, whose snow counts against it" {
  readings = after_calm(1_000, [1_060, 1_120, 1_180, 1_240, 1_240, 1_240])
  read = Board { cleared_at: hour(0), at: hour(1) + 55m, snow_mm: 150 }
  for (number, snowfall, waiting) in [
    (3, complete(60, 0), 1),
    (4, complete(150, 30), 0),
    (6, complete(270, 30), 0),
  ] {
    report = Winter(readings, boards: [read]).report(hour(number))
    expect snowfalls(report) == [snowfall] and report.boards_waiting == waiting
  }

  expect thicknesses(Winter(readings, boards: [read]).report(hour(6))) == [270, 970]
  expect snowfalls(Winter(readings, boards: [Board { ..read, snow_mm: 115 }]).report(hour(6)))
    == [complete(240, 0)]
}

test "in an outage, a board waits for the sensor or for a guide's measurement" {
  readings = after_calm(1_000, List.filled(3, 1_250), first_hour: 30)
  (boards, measured) = ([board(0, 24, 300)], [by_hand(hour(24), 1_250)])
  waiting = Winter(readings, boards: boards).report(hour(24))
  expect waiting.storms.is_empty() and waiting.boards_waiting == 1
  expect waiting.depth_outages == [OutageView { from: hour(0), to: hour(24) }]
  for report in [
    Winter(readings, boards: boards).report(hour(32)),
    Winter(readings, measured, boards).report(hour(24)),
    Winter(readings, measured, boards).report(hour(32)),
  ] {
    expect snowfalls(report) == [Snowfall { mm: 300, board_mm: 50, complete: false }]
    expect thicknesses(report) == [300, 950] and report.boards_waiting == 0
  }
}

test "a board doesn't take effect at a measurement that only corrects the depth" {
  readings = after_calm(1_000, List.filled(each(0, 1), 1_100))
  report = Winter(readings, [by_hand(hour(2), 1_050)], [board(0, 2, 50)]).report(hour(2))
  expect report.storms.is_empty() and report.boards_waiting == 1
}

test "boards end no outage, and confirm no held depth" (seed: u32) {
  winter = random_winter(seed)
  for number in 0..=96 by 8 {
    boarded = winter.history(hour(number))
    plain = Winter { ..winter, boards: [] }.history(hour(number))
    expect boarded.screened == plain.screened
    (corrections_mm, correction_mm) =
      (boarded.season.corrections_mm, boarded.season.sensor.correction_mm)
    if corrections_mm == plain.season.corrections_mm
        and correction_mm == plain.season.sensor.correction_mm {
      expect boarded.coverage.outages == plain.coverage.outages
    }

    // A board can change a hand correction, and so which depths are too far below zero.
    var working = List<Sample>()
    for index, sample in plain.screened.kept {
      if sample.mm + corrections_mm[index] >= -30 { working.push(sample) }
    }

    working.append(plain.screened.held.filter(it => it.mm + max(correction_mm, 0) >= -30))
    expect boarded.coverage.times == working.map(it => it.at)
  }
}

test "revising a measurement doesn't undo a board that came after it" {
  var season = season_after([1_000])
  season.correct(hour(0) + 10m, 1_000)
  season.stand_in(hour(1), 1_000, false)
  season.read_board(board(0, 1, 50), 1_000)
  season.read_sensor(hour(2), 1_000, false)
  expect storms_mm(season) == [50] and layers_mm(season.stack) == [50, 950]
}

test "boards make storms that the sensor never saw, which a clear spell divides" {
  readings = after_calm(1_000, List.filled(72, 1_000))
  boards = [board(0, 24, 50), board(24, 48, 20), board(60, 72, 30)]
  first = Winter(readings, boards: boards).report(hour(48))
  expect snowfalls(first) == [complete(70, 70)] and spans(first) == [(hour(0), hour(48))]
  expect first.last_24h.snowfall == complete(20, 20)

  second = Winter(readings, boards: boards).report(hour(72))
  expect snowfalls(second) == [complete(30, 30), complete(70, 70)]
  expect spans(second) == [(hour(60), hour(72)), (hour(0), hour(48))]
  expect second.depth_mm == 1_000 and thicknesses(second) == [30, 40, 930]
}

test "snow that only an uncleared board shows goes to the storm before it, however long ago" {
  readings = storm_on(1_000) + hourly(35, [1_220, 1_240])
  expect snowfalls(Winter(readings).report(hour(36))) == [complete(40, 0), complete(200, 0)]

  report = Winter(readings, boards: [board(0, 35, 220), board(0, 36, 240)]).report(hour(36))
  expect snowfalls(report) == [complete(240, 40)] and spans(report) == [(hour(0), hour(10))]
  expect report.last_24h.snowfall == complete(0, 0) and thicknesses(report) == [240, 1_000]
}

test "a board only keeps two storms apart if it was cleared 12 hours after the first" {
  first = List.filled_by(39, index => 1_000 + 50 * min(index + 1, 6))
  readings = after_calm(1_000, first + List.filled_by(10, index => 1_320 + 20 * index))
  joined = Winter(readings, boards: [board(16, 40, 20)]).report(hour(49))
  expect snowfalls(joined) == [complete(500, 20)] and spans(joined) == [(hour(0), hour(49))]

  apart = Winter(readings, boards: [board(18, 40, 20)]).report(hour(49))
  expect snowfalls(apart) == [complete(200, 20), complete(300, 0)]
  expect spans(apart) == [(hour(18), hour(49)), (hour(0), hour(6))]
}

test "a board takes a rise that was too small to count, which isn't counted again" {
  readings = after_calm(1_000, List.filled(7, 1_025) + List.filled(3, 1_065))
  report = Winter(readings, boards: [board(0, 6, 40)]).report(hour(6))
  expect snowfalls(report) == [complete(40, 40)] and spans(report) == [(hour(0), hour(6))]
  expect report.depth_mm == 1_025 and thicknesses(report) == [40, 985]

  later = Winter(readings, boards: [board(0, 6, 40)]).report(hour(10))
  expect snowfalls(later) == [complete(80, 40)] and later.depth_mm == 1_065
}

test "a board takes no more of a small rise than it adds, and the rest is counted later" {
  var season = season_after([1_000, 1_025])
  season.read_board(board(0, 1, 10), 1_025)
  expect storms_mm(season) == [10] and layers_mm(season.stack) == [10, 1_000]

  season.read_sensor(hour(2), 1_040, false)
  expect storms_mm(season) == [10]
  season.read_sensor(hour(3), 1_041, false)
  expect storms_mm(season) == [41] and layers_mm(season.stack) == [41, 1_000]
}

test "a rise that a board took isn't counted again after a dip" {
  var season = season_after([1_000, 1_025])
  season.read_board(board(0, 1, 25), 1_025)
  season.read_sensor(hour(2), 1_000, false)
  season.read_sensor(hour(3), 1_035, false)
  expect storms_mm(season) == [35] and season.gauge.depth_mm == 1_035
}

test "noise after a board is never snow" (noise: List<u8>) {
  var season = season_after([1_000, 1_005])
  season.read_board(board(0, 1, 5), 1_005)
  for index, mm in noise {
    season.read_sensor(hour(2 + index), 1_000 + Int(mm) % 31, false)
  }

  expect storms_mm(season) == [5]
}

test "a rise that a board gave to one storm doesn't join it to the next" {
  var season = season_after([1_000, 1_200, 1_150] + List.filled(11, 1_170))
  season.read_board(board(0, 13, 220), 1_170)
  season.read_sensor(hour(14), 1_270, false)
  expect storms_mm(season) == [220, 100] and season.storms[1].started_at == hour(13)
}

test "a dip that comes back doesn't join two storms after a board has taken a rise either" {
  var season = season_after([1_000, 1_100, 1_100, 1_100, 1_080, 1_100])
  season.read_board(board(0, 5, each(105, 150)), 1_100)
  for index, mm in [1_080] + List.filled(8, 1_100) + [1_200] {
    season.read_sensor(hour(6 + index), mm, false)
  }

  expect season.storms.size == 2 and season.storms[1].started_at == hour(14)
  expect season.storms[1].snowfall_mm == 100
}

test "a hand correction doesn't keep a small rise that a board has taken" {
  plain = Winter(hourly(0, [100, 100, 100, 120]), [by_hand(hour(3), 170)])
  boarded = Winter { ..plain, boards: [board(0, 3, 60)] }
  expect plain.history().season.sensor.correction_mm == 70
  expect boarded.history().season.sensor.correction_mm == 50
}

test "a storm keeps a board's snow that the layers beneath have no room for" {
  report = Winter(storm_on(100), boards: [board(0, 24, 300)]).report(hour(24))
  expect snowfalls(report) == [complete(300, 100)] and thicknesses(report) == [240, 60]
}

test "a board makes its storm's layer again if that had melted away" {
  var season = season_after([800, 900, 790], is_thawing: true)
  season.read_board(board(0, 2, 120), 790)
  expect storms_mm(season) == [120] and layers_mm(season.stack) == [20, 770]
}

test "on bare ground, a board's snowfall has no layer" {
  var season = season_after([0, 0])
  season.read_board(board(0, 1, 1), 0)
  expect storms_mm(season) == [1] and season.stack.layers.is_empty()
}
