import vectors { vec2 }
import ./model
import ./path { Move }
import ./review { review }
import ./rig { Rig }
import ./route { follow }
import ./sample

type Zoom = Int where 1 <= it <= 30

test "ground is shaded if the plain model sweeps it, and not if it stays clear" (
  rig: Rig,
  any_moves: List<Move>,
  zoom: Zoom,
  east: i8,
  north: i8,
) {
  moves = model.comparable_moves(rig, any_moves.first_items(2))
  start = Plan.blank().start
  var raster = Raster(8, 4, vec2(F64(east), F64(north)) / 4.0, vec2(10.0, 10.0) * F64(zoom))
  for leg in follow(rig, start, moves) { sweep(edit raster, leg, :forward) }
  snapshots = model.drive(rig, start, moves)
  for y in 0..raster.height {
    for x in 0..raster.width {
      point = raster.ground_at(x, y)
      var outside = F64.infinity()
      for each in snapshots {
        for patch in [each.home, each.tongue, each.truck] {
          outside = min(outside, patch.signed_distance(point))
        }
      }

      if outside < -0.005 { expect raster.is_swept(x, y) }
      if outside > 0.3 + raster.feet_per_dot / 2.0 { expect not raster.is_swept(x, y) }
    }
  }
}

fn picture(plan: Plan) -> Frame {
  var frame = Frame.new((120, 45))
  checked = review(plan)
  draw(edit frame, plan, checked, overview(plan, checked), Overlay { move: 0, rolled: 0.0 })
  frame
}

fn uses(frame: Frame, ink: Ink) -> Bool {
  frame.runs().any(row => row.any(run => run.style.color == ink.color))
}

test "the map has names and a scale, and shows a hit in its own color" {
  var plan = sample.plan()
  frame = picture(plan)
  expect frame.text().contains("No. 11") and frame.text().contains("┤ 50 ft")
  expect uses(frame, :take_down) and not uses(frame, :hit)
  plan.rig.home_width = 22
  expect uses(picture(plan), :hit)
}

test "the cache draws again when the plan, the camera, the overlay or the size changes" {
  var document = Document(sample.plan()), cache = Cache.new(), frame = Frame.new((60, 20))
  var camera = overview(sample.plan(), document.checked.value)
  var overlay = Overlay { move: 1, rolled: 0.0 }
  cache.draw(edit frame, document, camera, overlay)
  var size = (60, 20)
  match each(0..5) {
    0 => document.change(Plan { ..sample.plan(), rig: Rig { home_width: 30 } })
    1 => camera.scroll(1, 0)
    2 => overlay.rolled = 20.0
    3 => size = (60, 25)
    else => {}
  }

  var cached = Frame.new(size), fresh = Frame.new(size)
  cache.draw(edit cached, document, camera, overlay)
  draw(edit fresh, document.plan.value, document.checked.value, camera, overlay)
  expect cached.runs() == fresh.runs()
}
