// A picture of the ground, in Braille dots. A terminal's cell holds two across and four down, which
// makes them about square.
import vectors { vec2 }
import extra/tui { Color, Frame, Style }
import ./geometry { Shape, Vector }

// What a line is drawn for. A cell has one color, so there a later ink wins.
pub table Ink  | color: Color {
  blank        | :usual
  lane         | :numbered(243)
  lot          | :numbered(77)
  forward      | :numbered(117)
  reverse      | :numbered(177)
  home         | :numbered(250)
  tree         | :numbered(34)
  removable    | :numbered(180)
  take_down    | :numbered(208)
  current_move | :numbered(231)
  rig          | :numbered(51)
  hit          | :numbered(196)
  selection    | :numbered(226)
}

const grass: Color = :numbered(233)
const pavement: Color = :numbered(237)
const swept_ground: Color = :numbered(58)
const shading: Color = :numbered(142)

data Dot { ink: Ink = :blank, is_paved: Bool = false }

pub type Raster {
  pub readonly width: Size,
  pub readonly height: Size,
  pub readonly feet_per_dot: F64,
  center: Vector,
  dots: List<Dot>,
  // A bit for each dot. The rig covers the same ground many times over, so it's shaded by words.
  swept: List<u64>,
}

// Returns a picture for these cells, which shows at least `span` feet each way.
pub fn Raster.new(columns: Size, rows: Size, center: Vector, span: Vector) -> Raster {
  require columns > 0, rows > 0

  (width, height) = (columns * 2, rows * 4)
  feet_per_dot = max(span.x / F64(width), span.y / F64(height))
  Raster {
    width,
    height,
    feet_per_dot,
    center,
    dots: List.filled(width * height, Dot {}),
    swept: List.filled((width * height).ceil_div(64), u64(0)),
  }
}

// The ground that's shown.
pub fn Raster.window(self) -> Shape {
  half = vec2(F64(@width), F64(@height)) * (@feet_per_dot / 2.0)
  Shape { center: @center, axis: vec2(1.0, 0.0), half_length: half.x, half_width: half.y }
}

// The ground at the middle of a dot.
pub fn Raster.ground_at(self, x: Int, y: Int) -> Vector {
  @center + vec2(F64(x) - F64(@width - 1) / 2.0, F64(@height - 1) / 2.0 - F64(y)) * @feet_per_dot
}

pub fn Raster.is_swept(self, x: Size, y: Size) -> Bool {
  at = y * @width + x
  (@swept[at / 64] >> (at % 64)) & 1 == 1
}

// Returns the column and row of the cell that shows a point, if one does.
pub fn Raster.cell_of(self, point: Vector) -> (Int, Int)? {
  (x, y) = try @dot_of(point)
  (x / 2, y / 4)
}

pub fn Raster.plot(edit self, point: Vector, ink: Ink) {
  if @dot_of(point) is some((x, y)) { @mark(x, y, ink) }
}

// Draws the shape's edge.
pub fn Raster.draw(edit self, shape: Shape, ink: Ink) {
  half_dot = @feet_per_dot / 2.0
  ((left, right), (top, bottom)) = @dots_around(shape)
  for y in top..bottom {
    for x in left..right {
      if shape.signed_distance(@ground_at(x, y)).abs() <= half_dot { @mark(x, y, ink) }
    }
  }

  // A shape this small may lie between four dots, and too far from each of them.
  if max(shape.half_length, shape.half_width) + shape.radius < @feet_per_dot {
    @plot(shape.center, ink)
  }
}

// Paves what's inside the shape's edge. That erases any line there, so lanes join up.
pub fn Raster.pave(edit self, shape: Shape) {
  half_dot = @feet_per_dot / 2.0
  ((left, right), (top, bottom)) = @dots_around(shape)
  for y in top..bottom {
    for x in left..right {
      if shape.signed_distance(@ground_at(x, y)) < -half_dot {
        @dots[y * @width + x] = Dot { is_paved: true }
      }
    }
  }
}

// Shades each dot whose middle is in this rectangle.
pub fn Raster.shade(edit self, rectangle: Shape) {
  (low, high) = rectangle.bounds()
  (top, bottom) = @rows_between(low.y, high.y)
  for y in top..bottom {
    (west, east) = rectangle.cut_at(@ground_at(0, y).y) else continue
    (left, right) = @columns_between(west, east)
    var at = y * @width + left
    end = y * @width + right
    while at < end {
      count = min(end - at, 64 - at % 64)
      @swept[at / 64] |= (u64.max_value() >> (64 - count)) << (at % 64)
      at += count
    }
  }
}

pub fn Raster.paint(self, edit frame: Frame) {
  for row in 0..@height / 4 {
    for column in 0..@width / 2 {
      (glyph, style) = @cell(column, row)
      frame.put(column, row, "{glyph}", style)
    }
  }
}

// Writes over the picture, and keeps its background.
pub fn Raster.write(self, edit frame: Frame, column: Int, row: Int, text: Str, ink: Ink) {
  if 0 <= column < @width / 2 and 0 <= row < @height / 4 {
    frame.put(column, row, text, Style { ..@cell(column, row).1, color: ink.color })
  }
}

// The bit of a Braille character for each dot, by rows.
const dot_bits: [u32; 8] = [0x01, 0x08, 0x02, 0x10, 0x04, 0x20, 0x40, 0x80]

// Every other dot, so that shading can be told from a line even without color.
const checkered: u32 = 0x01 | 0x10 | 0x04 | 0x80

// A cell shows its lines if it has any, or else its shading, or else the edge of a lane.
fn Raster.cell(self, column: Int, row: Int) -> (Char, Style) {
  var lines: u32 = 0, swept: u32 = 0, paved: u32 = 0, lane_edge: u32 = 0, ink = Ink.blank
  for index, bit in dot_bits {
    (x, y) = (column * 2 + index % 2, row * 4 + index / 2)
    dot = @dots[y * @width + x]
    ink = stronger(ink, dot.ink)
    if dot.ink is :lane { lane_edge |= bit } else if dot.ink is not :blank { lines |= bit }
    if @is_swept(x, y) { swept |= bit }
    if dot.is_paved { paved |= bit }
  }

  // Lines take the place of the shading's dots, so behind them only the background can show it.
  is_mostly_swept = swept.count_ones() >= 4
  background = if is_mostly_swept or (swept != 0 and lines != 0) {
    swept_ground
  } else if paved.count_ones() >= 4 {
    pavement
  } else {
    grass
  }

  (bits, color) = if lines != 0 {
    (lines, ink.color)
  } else if swept != 0 {
    (if is_mostly_swept { swept & checkered } else { swept }, shading)
  } else {
    (lane_edge, ink.color)
  }

  (braille(bits), Style { color, background })
}

fn braille(bits: u32) -> Char {
  if bits == 0 {
    ' '
  } else {
    Char.of(0x2800 + bits) else panic("Braille has all 256 patterns")
  }
}

fn stronger(a: Ink, b: Ink) -> Ink {
  if Int(a) > Int(b) { a } else { b }
}

fn Raster.mark(edit self, x: Int, y: Int, ink: Ink) {
  edit dot = @dots[y * @width + x]
  dot.ink = stronger(dot.ink, ink)
}

// A position in dots, where each dot's middle is at a whole number.
fn Raster.x_of(self, east: F64) -> F64 {
  (east - @center.x) / @feet_per_dot + F64(@width - 1) / 2.0
}

fn Raster.y_of(self, north: F64) -> F64 {
  (@center.y - north) / @feet_per_dot + F64(@height - 1) / 2.0
}

fn Raster.dot_of(self, point: Vector) -> (Int, Int)? {
  (
    try @x_of(point.x).round().to_int(0, @width - 1),
    try @y_of(point.y).round().to_int(0, @height - 1),
  )
}

fn Raster.dots_around(self, shape: Shape) -> ((Int, Int), (Int, Int)) {
  (low, high) = shape.grown(@feet_per_dot / 2.0).bounds()
  (@columns_between(low.x, high.x), @rows_between(low.y, high.y))
}

// These return the first dot and one past the last, clipped to the picture.
fn Raster.columns_between(self, west: F64, east: F64) -> (Int, Int) {
  (
    @x_of(west).ceil().to_int_clamped(0, @width),
    (@x_of(east).floor() + 1.0).to_int_clamped(0, @width),
  )
}

fn Raster.rows_between(self, south: F64, north: F64) -> (Int, Int) {
  (
    @y_of(north).ceil().to_int_clamped(0, @height),
    (@y_of(south).floor() + 1.0).to_int_clamped(0, @height),
  )
}
