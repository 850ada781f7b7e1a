import vectors { vec2 }
import extra/tui { Color, Run }
import ./model
import ./park { Kind, Strip }
import ./path { Gear, Heading, Move, Start }
import ./rig { Rig }
import ./route { follow }
import ./sample
import ./units { Point, Tenths }

type Zoom = Int where 1 <= it <= 30

test "ground is shaded if the plain model sweeps it, and not if it stays clear" (
  rig: Rig,
  any_moves: List<Move>,
  zoom: Zoom,
  east: i8,
  north: i8,
) {
  moves = model.comparable_moves(rig, any_moves.first_items(2))
  start = Plan.blank().start
  var raster = Raster(8, 4, vec2(F64(east), F64(north)) / 4.0, vec2(10.0, 10.0) * F64(zoom))
  for leg in follow(rig, start, moves) { sweep(edit raster, leg, :forward) }
  snapshots = model.drive(rig, start, moves)
  for y in 0..raster.height {
    for x in 0..raster.width {
      point = raster.ground_at(x, y)
      var outside = F64.infinity()
      for each in snapshots {
        for patch in [each.home, each.tongue, each.truck] {
          outside = min(outside, patch.signed_distance(point))
        }
      }

      if outside < -0.005 { expect raster.is_swept(x, y) }
      if outside > 0.3 + raster.feet_per_dot / 2.0 { expect not raster.is_swept(x, y) }
    }
  }
}

const swept_background: Color = :numbered(58)
const shading: Color = :numbered(142)

fn is_shaded(style: Style) -> Bool {
  style.background == swept_background or style.color == shading
}

fn cells(runs: [Run]) -> List<(Char, Style)> {
  runs.flat_map(run => run.text.char_list().map(char => (char, run.style)))
}

// Checks the cells that reach the screen against the ground that the model covers.
fn expect_shading(plan: Plan, snapshots: [model.Snapshot], camera: Camera, selected: Size) {
  var frame = Frame.new((20, 9))
  draw(edit frame, plan, review(plan), camera, Overlay { move: selected, rolled: 0.0 })
  grid = Raster(frame.columns, frame.rows, camera.center, camera.span)
  patches =
    snapshots.flat_map(each => List.filled_by(3, at => [each.home, each.tongue, each.truck][at]))

  // The last row has the scale bar.
  for row, runs in frame.runs()[..frame.rows - 1] {
    for column, (glyph, style) in cells(runs) {
      swept = List
        .filled_by(8, dot => grid.ground_at(column * 2 + dot % 2, row * 4 + dot / 2))
        .count(point => patches.any(patch => patch.signed_distance(point) < -0.05))
      if swept >= 4 { expect style.background == swept_background }

      // At the edge, a cell is shaded too, even if a line runs through it.
      if swept > 0 { expect glyph != ' ' and is_shaded(style) }
    }
  }
}

test "every move's ground is shaded on the screen, from afar and close up, whichever is selected" {
  var plan = sample.plan()
  plan.park.obstacles.clear()
  all = model.drive(plan.rig, plan.start, plan.moves)
  snapshots = all.chunks(40).map(chunk => chunk[0])
  camera = match each(0..=plan.moves.size) {
    0 => overview(plan, review(plan))
    move => {
      during = all.filter(each => each.move == move)
      Camera { center: during[during.size / 2].home.corners[2], span: vec2(20.0, 20.0) }
    }
  }

  expect_shading(plan, snapshots, camera, each(0, plan.moves.size))
}

test "a close-up of a long move is shaded, though both of its ends are out of sight" {
  gear = each(Gear.all)
  plan = Plan { ..Plan.blank(), moves: [Move { gear, distance: 1000 }] }
  snapshots = model.drive(plan.rig, plan.start, plan.moves).chunks(200).map(chunk => chunk[0])
  east = each(300.0, 450.0, 800.0) * if gear is :forward { 1.0 } else { -1.0 }
  expect_shading(plan, snapshots, Camera { center: vec2(east, 5.0), span: vec2(20.0, 20.0) }, 0)
}

// The map's size on a terminal of 80 by 24.
const smallest_map = (50, 20)

fn picture(plan: Plan, size: (Int, Int) = (120, 45)) -> Frame {
  var frame = Frame.new(size)
  checked = review(plan)
  draw(edit frame, plan, checked, overview(plan, checked), Overlay { move: 0, rolled: 0.0 })
  frame
}

fn uses(frame: Frame, ink: Ink) -> Bool {
  frame.runs().any(row => row.any(run => run.style.color == ink.color))
}

// A straight run east, which ends on the lot.
fn run_east(feet: Tenths) -> Plan {
  var plan = Plan { ..Plan.blank(), moves: [Move { gear: :forward, distance: feet }] }
  plan.park.lot = Strip {
    from: Point { x: feet - 90, y: 0 },
    to: Point { x: feet, y: 0 },
    width: 20,
  }

  plan
}

test "a mile of path is shaded when all of it is in view" {
  expect picture(run_east(5280), smallest_map)
    .runs()
    .any(row => row.any(run => is_shaded(run.style)))
}

// Returns the styles of the cells that are within a dot of a point.
fn styles_around(frame: Frame, camera: Camera, point: Vector) -> List<Style> {
  grid = Raster(frame.columns, frame.rows, camera.center, camera.span)
  rows = frame.runs().map(runs => cells(runs))
  List
    .filled_by(9, at => point + vec2(F64(at % 3 - 1), F64(at / 3 - 1)) * grid.feet_per_dot)
    .filter_map(near => grid.cell_of(near))
    .map(((column, row)) => rows[row][column].1)
}

type FeetPerDot = Int where 1 <= it <= 500

// It looks at the point from this far out, on a map of 20 by 9 cells, and is up to a cell off it.
data View { scale: FeetPerDot, east: i8, north: i8 }

fn View.camera(self, point: Vector) -> Camera {
  offset = vec2(F64(@east), F64(@north)) / 64.0
  Camera { center: point + offset * F64(@scale), span: vec2(40.0, 36.0) * F64(@scale) }
}

test "however far out the map is zoomed, the shading has no breaks" (
  rig: Rig,
  heading: Heading,
  gear: Gear,
  view: View,
) {
  start = Start { ..Plan.blank().start, heading }
  plan = Plan { ..Plan.blank(), rig, start, moves: [Move { gear, distance: 5280 }] }
  angle = F64(heading).to_radians()
  ahead = vec2(angle.sin(), angle.cos()) * if gear is :forward { 1.0 } else { -1.0 }
  camera = view.camera(ahead * 2640.0)
  var frame = Frame.new((20, 9))
  draw(edit frame, plan, review(plan), camera, Overlay { move: 0, rolled: 0.0 })
  for dots in -4..=4 {
    point = ahead * F64(2640 + dots * view.scale)
    expect styles_around(frame, camera, point).any(style => is_shaded(style))
  }
}

test "the map has names and a scale, and shows a hit in its own color" {
  var plan = sample.plan()
  frame = picture(plan)
  expect frame.text().contains("No. 11") and frame.text().contains("┤ 50 ft")
  expect uses(frame, :take_down) and not uses(frame, :hit)
  plan.rig.home_width = 22
  expect uses(picture(plan), :hit)
}

test "a hydrant that's hit is on the map" {
  var plan = run_east(300)
  at = Point { x: 100, y: 0 }
  _ = plan.park.add_obstacle(:tree, Strip { from: at, to: at, width: 1 })
  expect uses(picture(plan, smallest_map), :hit)
}

test "an obstacle in view is on the map, however small it is and however far out" (
  kind: Kind,
  run: i8,
  rise: i8,
  width: u8,
  view: View,
) {
  // It's too far from the rig to be touched, and nothing else has a removable obstacle's color.
  from = Point { x: 20_000, y: 20_000 }
  to = from.moved(Tenths.units(Int(run)), Tenths.units(Int(rise))) else panic("it's on the map")
  strip = Strip { from, to, width: Tenths.units(1 + Int(width)) }
  var plan = Plan.blank(), frame = Frame.new((20, 9))
  plan.park.obstacles.push(Obstacle { name: "Some thing", kind, strip, is_removable: true })
  draw(edit frame, plan, review(plan), view.camera(from.vector()), Overlay { move: 0, rolled: 0.0 })
  expect uses(frame, :removable)
}

test "the cache draws again when the plan, the camera, the overlay or the size changes" {
  var document = Document(sample.plan()), cache = Cache.new(), frame = Frame.new((60, 20))
  var camera = overview(sample.plan(), document.checked.value)
  var overlay = Overlay { move: 1, rolled: 0.0 }
  cache.draw(edit frame, document, camera, overlay)
  var size = (60, 20)
  match each(0..8) {
    0 => document.change(Plan { ..sample.plan(), rig: Rig { home_width: 30 } })
    1 => camera.scroll(1, 0)
    2 => overlay.rolled = 20.0
    3 => size = (60, 25)
    4 => document.change(Plan { ..sample.plan(), start: sample.plan().start.turned(30) })
    5 => document.change(Plan { ..sample.plan(), moves: sample.plan().moves[..2] })
    6 => document.change(Plan { ..sample.plan(), park: Plan.blank().park })
    else => {}
  }

  var cached = Frame.new(size), fresh = Frame.new(size)
  cache.draw(edit cached, document, camera, overlay)
  draw(edit fresh, document.plan.value, document.checked.value, camera, overlay)
  expect cached.runs() == fresh.runs()
}
