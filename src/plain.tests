// Plain geometry for tests to compare with. It works from corners and edges, and reads the plan's
// numbers for itself. It mustn't use geometry.stet or `Kind.shape`, since it's there to check them.
import vectors { Vec2, vec2 }
import ./park { Obstacle, Strip }
import ./units { Point }

pub type Spot = Vec2<F64>

pub fn spot(point: Point) -> Spot { vec2(F64(point.x.units), F64(point.y.units)) / 10.0 }

// The ground inside four corners, which run counterclockwise, and all within `rim` of that.
pub data Patch { corners: [Spot; 4], rim: F64 = 0.0 }

// A rectangle from its center line. One with no length lies north and south.
pub fn box(from: Spot, to: Spot, width: F64) -> Patch {
  angle = (to.y - from.y).atan2(to.x - from.x)
  left = vec2(-angle.sin(), angle.cos()) * (width / 2.0)
  Patch { corners: [to + left, from + left, from - left, to - left] }
}

pub fn lot(strip: Strip) -> Patch { box(spot(strip.from), spot(strip.to), F64(strip.width)) }

// A tree or a hedge is all the ground within half its width of its line.
pub fn obstacle(drawn: Obstacle) -> Patch {
  (from, to, width) = (spot(drawn.strip.from), spot(drawn.strip.to), F64(drawn.strip.width))
  match drawn.kind {
    :tree => Patch { corners: [to, from, from, to], rim: width / 2.0 }
    :home | :fence => box(from, to, width)
  }
}

// The distance to a point. Inside the corners, it's minus the distance to the edge.
pub fn Patch.signed_distance(self, point: Spot) -> F64 {
  var nearest = F64.infinity(), is_inside = true
  for index, from in @corners {
    to = @corners[(index + 1) % 4]
    nearest = min(nearest, distance_to_edge(point, from, to))
    if side(point, from, to) <= 0 { is_inside = false }
  }

  (if is_inside { -nearest } else { nearest }) - @rim
}

// Two patches meet if their edges cross. If not, a corner is the nearest point or is inside.
pub fn Patch.gap(self, other: Patch) -> F64 {
  var nearest = F64.infinity()
  for corner in other.corners { nearest = min(nearest, @signed_distance(corner) - other.rim) }
  for corner in @corners { nearest = min(nearest, other.signed_distance(corner) - @rim) }
  if nearest <= 0.0 or @crosses(other) { 0.0 } else { nearest }
}

// How far the other patch's worst corner is outside this one.
pub fn Patch.overreach(self, other: Patch) -> F64 {
  var farthest = 0.0
  for corner in other.corners { farthest = max(farthest, @signed_distance(corner)) }
  farthest
}

fn Patch.crosses(self, other: Patch) -> Bool {
  for i, a in @corners {
    for j, c in other.corners {
      (b, d) = (@corners[(i + 1) % 4], other.corners[(j + 1) % 4])
      if side(c, a, b) * side(d, a, b) < 0 and side(a, c, d) * side(b, c, d) < 0 { return true }
    }
  }

  false
}

// 1 if the point is left of the line, -1 if it's to the right, and 0 if it's on it.
fn side(point: Spot, from: Spot, to: Spot) -> Int {
  area = (to.x - from.x) * (point.y - from.y) - (to.y - from.y) * (point.x - from.x)
  if area > 1e-10 { 1 } else if area < -1e-10 { -1 } else { 0 }
}

fn distance_to_edge(point: Spot, from: Spot, to: Spot) -> F64 {
  (run, rise, x, y) = (to.x - from.x, to.y - from.y, point.x - from.x, point.y - from.y)
  squared = run * run + rise * rise
  along = if squared == 0.0 { 0.0 } else { ((x * run + y * rise) / squared).clamp(0.0, 1.0) }
  (east, north) = (x - run * along, y - rise * along)
  (east * east + north * north).sqrt()
}
