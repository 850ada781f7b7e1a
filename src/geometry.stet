// Shapes on the ground, and the distances between them, in feet. East is +x and north is +y, and an
// angle is in radians counterclockwise from east.
import vectors { Vec2, vec2 }

pub type Vector = Vec2<F64>

pub fn direction(angle: F64) -> Vector { vec2(angle.cos(), angle.sin()) }

// People give a heading in degrees clockwise from north.
pub fn from_compass(degrees: F64) -> F64 { (90.0 - degrees).to_radians() }

pub fn to_compass(angle: F64) -> F64 { (90.0 - angle.to_degrees()).floor_mod(360.0) }

// A rectangle at any angle, with all the ground that's within `radius` of it. The rectangle may
// have no width or no length, so a line and a circle are shapes too.
pub data Shape {
  center: Vector,
  // A unit vector along the length.
  axis: Vector,
  half_length: F64,
  half_width: F64,
  radius: F64 = 0.0,
}

// The rectangle whose center line runs between these points.
pub fn rectangle(from: Vector, to: Vector, width: F64) -> Shape {
  Shape {
    center: from.mix(to, 0.5),
    axis: (to - from).normalize() else vec2(1.0, 0.0),
    half_length: (to - from).length() / 2.0,
    half_width: width / 2.0,
  }
}

// Like `rectangle`, with a half circle added at each end.
pub fn capsule(from: Vector, to: Vector, width: F64) -> Shape {
  Shape { ..rectangle(from, to, 0.0), radius: width / 2.0 }
}

// The shape with each side moved outward.
pub fn Shape.grown(self, margin: F64) -> Shape {
  Shape { ..self, half_length: @half_length + margin, half_width: @half_width + margin }
}

// The corners of the rectangle, in order around it.
pub fn Shape.corners(self) -> [Vector; 4] {
  along = @axis * @half_length
  across = @axis.perpendicular() * @half_width
  [
    @center + along + across,
    @center - along + across,
    @center - along - across,
    @center + along - across,
  ]
}

// The distance to a point, which is 0 inside the shape.
pub fn Shape.distance_to(self, point: Vector) -> F64 {
  max(@rectangle_distance(point) - @radius, 0.0)
}

// Like `distance_to`, but inside the shape it's minus the distance to the edge.
pub fn Shape.signed_distance(self, point: Vector) -> F64 {
  offset = point - @center
  along = @axis.dot(offset).abs() - @half_length
  across = @axis.cross(offset).abs() - @half_width
  @rectangle_distance(point) + min(max(along, across), 0.0) - @radius
}

// The southwest and northeast corners of the box around the shape.
pub fn Shape.bounds(self) -> (Vector, Vector) {
  reach =
    @axis.abs() * @half_length + @axis.perpendicular().abs() * @half_width + vec2(@radius, @radius)
  (@center - reach, @center + reach)
}

// Returns where the line at this northing enters and leaves the rectangle, if it does.
pub fn Shape.cut_at(self, y: F64) -> (F64, F64)? {
  var west = -F64.infinity(), east = F64.infinity()
  for (normal, half) in [(@axis, @half_length), (@axis.perpendicular(), @half_width)] {
    offset = normal.y * (y - @center.y)
    if normal.x == 0.0 {
      if offset.abs() > half { return none }
    } else {
      (a, b) = ((-half - offset) / normal.x, (half - offset) / normal.x)
      (west, east) = (max(west, min(a, b)), min(east, max(a, b)))
    }
  }

  if west <= east { (@center.x + west, @center.x + east) } else { none }
}

// The distance between two shapes, which is 0 if they meet.
pub fn Shape.gap(self, other: Shape) -> F64 {
  if not @separates(other) and not other.separates(self) { return 0.0 }

  // Between two rectangles that are apart, a shortest line begins at a corner.
  var nearest = F64.infinity()
  for corner in other.corners() { nearest = min(nearest, @rectangle_distance(corner)) }
  for corner in @corners() { nearest = min(nearest, other.rectangle_distance(corner)) }
  max(nearest - @radius - other.radius, 0.0)
}

// Like `gap`, but where the shapes overlap it's minus how deeply they do. It's quicker for shapes
// that are over `enough` apart, where it may give any distance from `enough` up to the true one.
pub fn Shape.signed_gap(self, other: Shape, enough: F64) -> F64 {
  rims = @radius + other.radius
  least = max(@beyond_sides(other), other.beyond_sides(self))
  if least <= 0.0 or least - rims >= enough { return least - rims }
  Shape { ..self, radius: 0.0 }.gap(Shape { ..other, radius: 0.0 }) - rims
}

// How far the other shape's rectangle reaches out of this shape, which is 0 if it's all inside.
pub fn Shape.overreach(self, other: Shape) -> F64 {
  claim every corner in other.corners() { not (@distance_to(corner) > result) }
  claim if result > 0.0 {
    any corner in other.corners() { @distance_to(corner) == result }
  }

  var farthest = 0.0
  for corner in other.corners() { farthest = max(farthest, @distance_to(corner)) }
  farthest
}

fn Shape.rectangle_distance(self, point: Vector) -> F64 {
  offset = point - @center
  along = max(@axis.dot(offset).abs() - @half_length, 0.0)
  across = max(@axis.cross(offset).abs() - @half_width, 0.0)
  vec2(along, across).length()
}

// Whether the other rectangle is wholly beyond one of this one's sides.
fn Shape.separates(self, other: Shape) -> Bool {
  offset = other.center - @center
  cos = @axis.dot(other.axis).abs()
  sin = @axis.cross(other.axis).abs()
  @axis.dot(offset).abs() > @half_length + other.half_length * cos + other.half_width * sin
    or @axis.cross(offset).abs() > @half_width + other.half_length * sin + other.half_width * cos
}

// How far the other rectangle is beyond one of this one's sides, which is negative if it isn't.
fn Shape.beyond_sides(self, other: Shape) -> F64 {
  offset = other.center - @center
  cos = @axis.dot(other.axis).abs()
  sin = @axis.cross(other.axis).abs()
  max(
    @axis.dot(offset).abs() - @half_length - other.half_length * cos - other.half_width * sin,
    @axis.cross(offset).abs() - @half_width - other.half_length * sin - other.half_width * cos,
  )
}
