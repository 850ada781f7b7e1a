// Writes the places, headings and angles that both the screen and the report show.
import ./geometry { Vector, to_compass }
import ./path { Move }
import ./units { Point, Tenths, brief }

pub fn wheels(move: Move) -> Text {
  if move.steering == 0 { return "straight" }
  "{brief(move.steering.abs())}° {if move.steering > 0 { "left" } else { "right" }}"
}

pub fn place(point: Point) -> Text { "({brief(point.x)}, {brief(point.y)})" }

pub fn position(at: Vector) -> Text { "({brief(rounded(at.x))}, {brief(rounded(at.y))})" }

pub fn compass(angle: F64) -> Text { brief(rounded(to_compass(angle)) % 360) }

// Rounds up, so that an angle that's past a limit never reads as the limit itself.
pub fn degrees_up(degrees: F64) -> Text { brief(rounded((degrees * 10.0).ceil() / 10.0)) }

pub fn rounded(value: F64) -> Tenths {
  Tenths.from_float(value, :half_even) else panic("it's on the map")
}

expect compass(geometry.from_compass(359.99)) == "0"
