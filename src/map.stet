// Draws the park, the path and the ground that the rig sweeps.
import extra/tui { Frame, Style, display_width }
import ./camera { Camera }
import ./document { Document }
import ./geometry { Shape, Vector }
import ./park { Obstacle }
import ./plan { Plan }
import ./raster { Ink, Raster }
import ./review { Review, review }
import ./route { Footprint, Leg, Part }

// What the map shows besides the plan.
pub data Overlay {
  // The move that stands out, and how far through it the rig is drawn.
  move: Size,
  rolled: F64,
  selection: Shape? = none,
  cursor: Vector? = none,
}

// A camera that shows everything.
pub fn overview(plan: Plan, checked: Review) -> Camera {
  var shapes: List<Shape> = [plan.park.lot.square_ended()]
  for lane in plan.park.lanes { shapes.push(lane.round_ended()) }
  for obstacle in plan.park.obstacles { shapes.push(obstacle.shape()) }
  for leg in checked.legs {
    for eighth in 0..=8 {
      footprint = leg.footprint(leg.distance * (F64(eighth) / 8.0))
      shapes.extend(footprint.outline())
    }
  }

  Camera.around(shapes)
}

// The last map that was drawn, with all that it depends on. The view runs several times for each
// key, and a close-up takes a while to shade.
pub type Cache { last: Frozen<Picture>? = none }

data Picture { plan: Frozen<Plan>, camera: Camera, overlay: Overlay, frame: Frame }

pub fn Cache.new() -> Cache { Cache {} }

pub fn Cache.draw(
  edit self,
  edit frame: Frame,
  document: Document,
  camera: Camera,
  overlay: Overlay,
) {
  if @last is some(last)
      and (last.frame.columns, last.frame.rows) == (frame.columns, frame.rows)
      and (last.camera, last.overlay) == (camera, overlay)
      and last.plan.value == document.plan.value {
    return frame.put_frame(0, 0, last.frame)
  }

  draw(edit frame, document.plan.value, document.checked.value, camera, overlay)
  @last = Frozen.of(Picture { plan: document.plan, camera, overlay, frame })
}

fn draw(edit frame: Frame, plan: Plan, checked: Review, camera: Camera, overlay: Overlay) {
  proved require identical(checked, review(plan))

  if frame.columns == 0 or frame.rows == 0 { return }
  var raster = Raster(frame.columns, frame.rows, camera.center, camera.span)
  for lane in plan.park.lanes { raster.draw(lane.round_ended(), :lane) }
  for lane in plan.park.lanes { raster.pave(lane.round_ended()) }
  raster.draw(plan.park.lot.square_ended(), :lot)
  for move, leg in checked.legs {
    sweep(edit raster, leg, if move == overlay.move { :current_move } else { path_ink(plan, move) })
  }

  for index, obstacle in plan.park.obstacles {
    raster.draw(obstacle.shape(), obstacle_ink(obstacle, checked.approaches[index]?.gap == 0))
  }

  footprint = checked.legs[overlay.move].footprint(overlay.rolled)
  is_jackknifed =
    checked.legs[overlay.move].pose(overlay.rolled).hitch_degrees() > F64(plan.rig.hitch_limit)
  for part in Part.all {
    raster.draw(footprint.shape(part), if is_jackknifed { :hit } else { :rig })
  }

  if overlay.selection is some(shape) { raster.draw(shape, :selection) }

  raster.paint(edit frame)
  name_homes(edit frame, raster, plan, checked)
  scale_bar(edit frame, raster)
  if overlay.cursor is some(point) and raster.cell_of(point) is some((column, row)) {
    frame.put(column, row, "+", Style { color: Ink.selection.color, bold: true, reverse: true })
  }
}

// Shades all the ground that the rig covers in a move, and draws the track of the truck's rear
// axle.
fn sweep(edit raster: Raster, leg: Leg, track: Ink) {
  // No point moves more than a stride between two stamps, so none gets more than half a stride from
  // the nearer one. Each stamp is grown by that much. It's also at least a dot wide, or it could
  // pass between two rows of dots.
  stride = raster.feet_per_dot / 2.0
  (window, speed) = (raster.window(), leg.top_speed())
  var rolled = 0.0
  loop {
    pose = leg.pose(rolled)
    footprint = Footprint(leg.rig, pose)
    var out_of_sight = F64.infinity()
    for shape in footprint.outline() {
      stamp = shape.grown(stride / 2.0)
      raster.shade(Shape { ..stamp, half_width: max(stamp.half_width, raster.feet_per_dot / 2.0) })
      out_of_sight = min(out_of_sight, window.gap(shape))
    }

    raster.plot(pose.axle, track)
    if rolled == leg.distance { return }
    rolled = min(rolled + max(stride, out_of_sight) / speed, leg.distance)
  }
}

fn path_ink(plan: Plan, move: Size) -> Ink {
  if move > 0 and plan.moves[move - 1].gear is :reverse { :reverse } else { :forward }
}

fn obstacle_ink(obstacle: Obstacle, is_touched: Bool) -> Ink {
  match (obstacle.is_removable, is_touched) {
    (true, true) => :take_down
    (true, false) => :removable
    (false, true) => :hit
    (false, false) => if obstacle.kind is :tree { :tree } else { :home }
  }
}

// Writes each home's name on it, if that leaves most of its outline showing.
fn name_homes(edit frame: Frame, raster: Raster, plan: Plan, checked: Review) {
  for index, obstacle in plan.park.obstacles {
    if obstacle.kind is not :home { continue }
    shape = obstacle.shape()
    width = display_width(obstacle.name)
    if F64(width) * 2.0 * raster.feet_per_dot > shape.half_length { continue }
    (column, row) = raster.cell_of(shape.center) else continue
    ink = obstacle_ink(obstacle, checked.approaches[index]?.gap == 0)
    raster.write(edit frame, column - width / 2, row, obstacle.name, ink)
  }
}

// A bar of about ten columns, for a round number of feet.
fn scale_bar(edit frame: Frame, raster: Raster) {
  feet_per_column = raster.feet_per_dot * 2.0
  var feet = 1
  while F64(feet) < feet_per_column * 6.0 {
    feet = if "{feet}".starts_with("2") { feet / 2 * 5 } else { feet * 2 }
  }

  columns = (F64(feet) / feet_per_column).round().to_int_clamped(1, frame.columns + 1)
  bar = "├{"─".repeat(columns - 1)}┤ {feet.with_commas()} ft  N↑"
  raster.write(edit frame, frame.columns - display_width(bar) - 1, frame.rows - 1, bar, :home)
}
