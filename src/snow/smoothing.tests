test "a depth is averaged with those of the half hour before it" {
  samples = [(0, 100), (10, 130), (20, 100), (30, 70), (60, 200)].map(((minute, mm)) => Sample {
    at: Moment.epoch() + 1m * minute,
    mm,
  })

  expect smoothed(samples).map(it => Int(it.mm)) == [100, 115, 110, 100, 200]
}
