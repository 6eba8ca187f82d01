// What stations and guides send.
import json { Json }

// A sensor over bare ground may read a little below zero.
pub type SensorDepth = Int where -500 <= it <= 20_000
pub type Celsius = F64 where -90.0 <= it <= 60.0
pub type Kmh = F64 where 0.0 <= it <= 500.0
pub type Bearing = F64 where 0.0 <= it <= 360.0

pub data Wind is Json { speed_kmh: Kmh, from_degrees: Bearing }

// A sensor that has nothing to say is left out.
pub data Reading is Json {
  at: Moment,
  depth_mm: SensorDepth?,
  temperature_c: Celsius?,
  wind: Wind?,
}

pub type HandDepth = Int where 0 <= it <= 20_000

// The whole depth of snow at a station, as a guide measured it.
pub data Measurement { at: Moment, depth_mm: HandDepth }

pub type BoardSnow = Int where 0 <= it <= 5_000

// The snow that a guide found at `at`, on a board that they had cleared.
pub data Board { cleared_at: Moment, at: Moment, snow_mm: BoardSnow } where cleared_at < at

// Boards take effect in the order that they were read, and in a tie the latest cleared goes first.
pub fn Board.goes_before(self, other: Board) -> Bool {
  @at < other.at or (@at == other.at and @cleared_at > other.cleared_at)
}
