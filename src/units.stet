// Every measurement is kept exactly, to a tenth of a foot or of a degree. Only the geometry works
// in floats.
import vectors { vec2 }
import ./geometry { Vector }

pub type Tenths = Decimal(1)

// The map reaches about 19 miles each way, where floats are still exact to far less than a hair.
pub type Coordinate = Tenths where -100_000 <= it <= 100_000

// In feet east and north of the map's origin.
pub data Point { x: Coordinate, y: Coordinate }

pub fn Point.vector(self) -> Vector { vec2(F64(@x), F64(@y)) }

// Returns none if that's off the map.
pub fn Point.moved(self, east: Tenths, north: Tenths) -> Point? {
  Point { x: try Coordinate.of(@x + east), y: try Coordinate.of(@y + north) }
}

// Writes 12.0 as "12" and 12.5 as "12.5".
pub fn brief(value: Tenths) -> Text { value.text().without_trailing_zeros() }

expect brief(120.0) == "120" and brief(-0.5) == "-0.5" and brief(0.0) == "0"
