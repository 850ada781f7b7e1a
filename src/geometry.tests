import ./plain { Patch }

const home = rectangle(vec2(0.0, 0.0), vec2(60.0, 0.0), 16.0)

fn line(x1: F64, y1: F64, x2: F64, y2: F64) -> Shape { rectangle(vec2(x1, y1), vec2(x2, y2), 0.0) }

fn circle(x: F64, y: F64, width: F64) -> Shape { capsule(vec2(x, y), vec2(x, y), width) }

test "a gap is measured from a side or from a corner" {
  expect home.gap(circle(30.0, 20.0, 4.0)) == 10.0
  expect home.gap(circle(63.0, 12.0, 2.0)) == 4.0
  expect home.gap(line(-100.0, -11.0, 100.0, -11.0)) == 3.0
}

test "shapes meet when they cross, or when one is inside the other" {
  expect home.gap(line(30.0, -50.0, 30.0, 50.0)) == 0.0
  expect home.gap(circle(30.0, 0.0, 1.0)) == 0.0
  expect home.gap(circle(30.0, 0.0, 500.0)) == 0.0
}

test "two pieces of one line are apart" {
  expect line(0.0, 0.0, 3.0, 4.0).gap(line(6.0, 8.0, 9.0, 12.0)).is_near(5.0, 1e-9)
}

test "overreach is how far the worst corner is outside" {
  expect home.overreach(rectangle(vec2(1.0, 0.0), vec2(60.0, 0.0), 16.0)) == 0.0
  expect home.overreach(rectangle(vec2(1.0, 0.0), vec2(62.0, 0.0), 10.0)) == 2.0
}

type Small = Int where -20 <= it <= 20

data Sketch { x1: Small, y1: Small, x2: Small, y2: Small, width: Small, is_round: Bool }

fn Sketch.shape(self) -> Shape {
  (from, to) = (vec2(F64(@x1), F64(@y1)), vec2(F64(@x2), F64(@y2)))
  width = F64(@width.abs())
  if @is_round { capsule(from, to, width) } else { rectangle(from, to, width) }
}

// The distance to `other` from the nearest of many points around the shape's rectangle.
fn sampled_gap(shape: Shape, other: Shape) -> F64 {
  corners = shape.corners()
  var nearest = F64.infinity()
  for side in 0..4 {
    for step in 0..600 {
      point = corners[side].mix(corners[(side + 1) % 4], F64(step) / 600.0)
      nearest = min(nearest, other.distance_to(point))
    }
  }

  max(nearest - shape.radius, 0.0)
}

test "a gap is the least distance from a point of either outline" (first: Sketch, second: Sketch) {
  (a, b) = (first.shape(), second.shape())
  sampled = min(sampled_gap(a, b), sampled_gap(b, a))
  expect sampled - 0.05 <= a.gap(b) <= sampled + 1e-9
}

fn Sketch.patch(self) -> Patch {
  (from, to) = (vec2(F64(@x1), F64(@y1)), vec2(F64(@x2), F64(@y2)))
  width = F64(@width.abs())
  if @is_round {
    Patch { corners: [to, from, from, to], rim: width / 2.0 }
  } else {
    plain.box(from, to, width)
  }
}

test "a gap and an overreach are those of plain geometry" (first: Sketch, second: Sketch) {
  (a, b) = (first.shape(), second.shape())
  expect a.gap(b).is_near(first.patch().gap(second.patch()), 1e-9)
  expect a.overreach(b).is_near(first.patch().overreach(second.patch()), 1e-9)
}

test "a signed gap is the gap, or anything from enough up to it" (
  first: Sketch,
  second: Sketch,
  enough: Small,
) {
  (a, b) = (first.shape(), second.shape())
  signed = a.signed_gap(b, F64(enough.abs()))
  expect min(a.gap(b), F64(enough.abs())) - 1e-9 <= max(signed, 0.0) <= a.gap(b) + 1e-9
}

test "a signed gap says how far one shape has to move to get out of the other" {
  expect home.signed_gap(circle(30.0, 7.0, 4.0), 1.0) == -3.0
  expect home.signed_gap(line(57.5, -50.0, 57.5, 50.0), 1.0) == -2.5
}
