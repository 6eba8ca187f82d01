import ./helpers { hour }

// Returns the new snow that a gauge finds in each of these hourly depths.
fn fresh_snow(depths: [Int]) -> List<Int> {
  var gauge = Gauge(), found = List<Int>()
  for number, mm in depths {
    change = gauge.follow(hour(number), mm)
    found.push(if change is :rose(rise) { rise.fresh_mm } else { 0 })
  }

  found
}

test "snow counts once it's more than noise, and then to the millimeter" {
  expect fresh_snow([500, 515, 530, 531, 533]) == [0, 0, 0, 31, 2]
}

test "a dip during a storm isn't counted twice" {
  expect fresh_snow([500, 550, 535, 555]) == [0, 50, 0, 5]
  expect fresh_snow([500, 550, 540, 550, 535, 555, 566]) == [0, 50, 0, 0, 0, 0, 16]
}

test "snow that falls after real settling counts from where the depth had sunk to" {
  expect fresh_snow([500, 700, 650, 690]) == [0, 200, 0, 40]
}

test "noise alone is never snow" (noise: List<u8>) {
  expect fresh_snow(noise.map(it => 500 + Int(it) % 31)).all(mm => mm == 0)
}
