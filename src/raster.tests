import ./geometry { capsule, rectangle }

// Sixteen dots by eight, each a foot wide, with the origin in the middle.
fn small() -> Raster { Raster(8, 2, vec2(0.0, 0.0), vec2(16.0, 8.0)) }

fn painted(raster: Raster) -> List<Text> {
  var frame = Frame.new((8, 2))
  raster.paint(edit frame)
  frame.text().lines().map(line => Text(line.trim_end()))
}

test "north is up, and a shape is drawn as its outline" {
  var raster = small()
  raster.draw(rectangle(vec2(-7.5, 2.0), vec2(-0.5, 2.0), 3.0), :home)
  raster.plot(vec2(7.5, -3.5), :forward)
  expect painted(raster) == ["⣏⣉⣉⣹", "       ⢀"]
}

test "a fence thinner than a dot still shows, and what's outside the picture is clipped" {
  var raster = small()
  raster.draw(rectangle(vec2(-900.0, -0.2), vec2(900.0, -0.2), 0.1), :removable)
  raster.draw(capsule(vec2(500.0, 0.0), vec2(500.0, 0.0), 5.0), :tree)
  raster.plot(vec2(8.1, 0.0), :forward)
  expect painted(raster) == ["", "⠉⠉⠉⠉⠉⠉⠉⠉"]
}

test "exactly the dots in a rectangle are shaded" (
  x1: i8,
  y1: i8,
  x2: i8,
  y2: i8,
  width: u8,
  is_large: Bool,
) {
  shape = rectangle(vec2(F64(x1), F64(y1)) / 8.0, vec2(F64(x2), F64(y2)) / 8.0, F64(width) / 16.0)

  // The larger picture's rows are longer than a word, and don't begin at one.
  var raster = if is_large { Raster(75, 9, vec2(0.0, 0.0), vec2(32.0, 8.0)) } else { small() }
  raster.shade(shape)
  for y in 0..raster.height {
    for x in 0..raster.width {
      outside = shape.signed_distance(raster.ground_at(x, y))
      if outside.abs() > 1e-9 { expect raster.is_swept(x, y) == (outside < 0.0) }
    }
  }
}

test "a lane's edge doesn't take the color of a line that shares its cell" {
  var raster = small()
  raster.plot(vec2(-7.5, 3.5), :lane)
  raster.plot(vec2(-7.5, 0.5), :forward)
  expect painted(raster)[0] == "⡀"
}
