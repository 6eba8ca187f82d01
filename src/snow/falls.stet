// A season's new snow, whether a depth showed it or a board added it.

// `at` is the time that the snow is dated to. `board_at` is when the board that added it was read,
// or none if a depth showed it.
pub data Fall { at: Moment, mm: Size, board_at: Moment? = none }

// When the depth or the board that showed this snow was read.
fn Fall.read_at(self) -> Moment { @board_at else @at }

pub fn Fall.board_mm(self) -> Size {
  if @board_at is none { 0 } else { @mm }
}

// All the snow that was read up to and including a time.
data Subtotal { until: Moment, mm: Int }

// A season may have 50,000 boards that overlap, so the subtotals spare each from adding up the
// rest.
pub type Falls {
  pub readonly all: List<Fall> = [],
  subtotals: List<Subtotal> = [],
  total_mm: Int = 0,
}
  claim @total_mm == @all.sum(fall => fall.mm)
  claim is_by_time(@subtotals)
  claim every at: Moment {
    @total_mm - read_until(@subtotals, at) == snow_read_after(@all, at)
  }

pub spec fn snow_read_after(falls: [Fall], at: Moment) -> Int {
  falls.sum(fall => if (fall.board_at else fall.at) > at { fall.mm } else { 0 })
}

spec fn is_by_time(subtotals: [Subtotal]) -> Bool {
  every j in 0..subtotals.size {
    every i in 0..j { subtotals[i].until <= subtotals[j].until }
  }
}

pub fn Falls.new() -> Falls { Falls {} }

pub fn Falls.push(edit self, fall: Fall) {
  claim @all == old @all + [fall]

  // This is at or next to the end, since a board only goes before the depth that it waited for.
  until = fall.read_at()
  place = @subtotals.partition_point(subtotal => subtotal.until <= until)
  @subtotals.insert(place, Subtotal { until, mm: read_until(@subtotals, until) })
  for index in place..@subtotals.size { @subtotals[index].mm += fall.mm }
  @total_mm += fall.mm
  @all.push(fall)
}

// The snow from depths and boards that were read after this time.
pub fn Falls.read_after(self, at: Moment) -> Int {
  claim result == snow_read_after(@all, at)

  @total_mm - read_until(@subtotals, at)
}

fn read_until(subtotals: [Subtotal], at: Moment) -> Int {
  count = subtotals.partition_point(subtotal => subtotal.until <= at)
  if count == 0 { 0 } else { subtotals[count - 1].mm }
}

test "a board's snow goes by when the board was read, and not by its date" {
  start = Moment.epoch()
  var falls = Falls()
  falls.push(Fall { at: start + 1h, mm: 100 })
  falls.push(Fall { at: start + 1h, mm: 20, board_at: start + 2h })
  falls.push(Fall { at: start + 4h, mm: 300 })
  falls.push(Fall { at: start + 4h, mm: 4, board_at: start + 3h })
  expect List.filled_by(5, hour => falls.read_after(start + 1h * hour)) == [424, 324, 304, 300, 0]
}
