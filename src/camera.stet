// Which part of the park the map shows.
import vectors { vec2 }
import ./geometry { Shape, Vector }

const nearest_span = 20.0
const farthest_span = 1_000_000.0

// The map shows at least `span` feet each way, and more along whichever side has room.
pub data Camera { center: Vector, span: Vector }

pub fn Camera.around(shapes: [Shape]) -> Camera {
  require not shapes.is_empty()

  var low = shapes[0].center, high = low
  for shape in shapes {
    (southwest, northeast) = shape.bounds()
    (low, high) = (low.min(southwest), high.max(northeast))
  }

  size = (high - low) * 1.06 + 10.0
  Camera { center: low.mix(high, 0.5), span: vec2(max(size.x, size.y), max(size.y, size.x * 0.6)) }
}

// Moves as little as it can to keep the point away from the edge.
pub fn Camera.follow(edit self, point: Vector) {
  reach = @span * 0.47
  @center = @center.max(point - reach).min(point + reach)
}

// `focus` stays where it is on the screen. If it's been scrolled away, the middle does.
pub fn Camera.zoom(edit self, factor: F64, focus: Vector) {
  if factor < 1.0 and @span.x < nearest_span or factor > 1.0 and @span.x > farthest_span { return }
  offset = focus - @center
  if offset.x.abs() <= @span.x / 2.0 and offset.y.abs() <= @span.y / 2.0 {
    @center = focus - offset * factor
  }

  @span = @span * factor
}

pub fn Camera.scroll(edit self, east: Int, north: Int) {
  @center = @center + vec2(F64(east), F64(north)) * (@span.y / 8.0)
}

test "zooming keeps the focus in its place, and following brings a point into view" {
  var camera = Camera { center: vec2(0.0, 0.0), span: vec2(200.0, 100.0) }
  camera.zoom(0.5, vec2(40.0, 0.0))
  expect camera == Camera { center: vec2(20.0, 0.0), span: vec2(100.0, 50.0) }
  camera.follow(vec2(147.0, 10.0))
  expect camera.center == vec2(100.0, 0.0)
}
