import math { pi }
import vectors { vec2 }
import ./model
import ./units { Point }

const origin = Start { at: Point { x: 0, y: 0 }, heading: 90 }

fn end_of(rig: Rig, moves: [Move]) -> Pose { follow(rig, origin, moves)[moves.size].end() }

test "the home starts straight behind the truck" {
  footprint = follow(Rig {}, origin, [])[0].footprint(0.0)
  expect footprint.shape(:truck).corners()[0] == vec2(17.0, 4.0)
  expect footprint.shape(:overhang).corners()[0] == vec2(-59.0, 8.0)
  expect footprint.home().corners()[2] == vec2(-83.0, -8.0)
}

test "a mile straight back stays straight" {
  pose = end_of(Rig {}, [Move { gear: :reverse, distance: 5280 }])
  expect pose.axle == vec2(-5280.0, 0.0) and pose.hitch_angle == 0.0
}

test "left wheels turn the truck left going forward, and swing its nose right in reverse" {
  rig = Rig { wheelbase: 20 }
  forward = end_of(rig, [Move { gear: :forward, distance: 31.4, steering: 45 }])
  expect (forward.axle - vec2(20.0, 20.0)).length() < 0.02
  back = end_of(rig, [Move { gear: :reverse, distance: 31.4, steering: 45 }])
  expect (back.axle - vec2(-20.0, 20.0)).length() < 0.02 and back.heading.is_near(-pi / 2.0, 0.001)
}

test "pulling straight, the home follows the textbook tractrix" {
  turn = Move { gear: :forward, distance: 30, steering: 25 }
  bent = end_of(Rig {}, [turn]).hitch_angle
  pulled = end_of(Rig {}, [turn, Move { gear: :forward, distance: 56 }]).hitch_angle
  expect (pulled / 2.0).tan().is_near((bent / 2.0).tan() * (-1.0).exp(), 1e-9)
}

test "on a long circle, the home's axles settle on the inner circle that Pythagoras gives" {
  legs = follow(Rig {}, origin, [Move { gear: :forward, distance: 3000, steering: 8 }])
  radius = 13.0 / (8.0).to_radians().tan()
  body = legs[1].footprint(3000.0).shape(:body)
  axles = body.center - body.axis * body.half_length
  inner = (radius * radius + 3.0 * 3.0 - 56.0 * 56.0).sqrt()
  expect (axles - vec2(0.0, radius)).length().is_near(inner, 1e-6)
}

test "backing along the same arc undoes a move" {
  out = Move { gear: :forward, distance: 47.3, steering: -18 }
  pose = end_of(Rig {}, [out, Move { ..out, gear: :reverse }])
  expect pose.axle.length() < 1e-9 and pose.hitch_angle.abs() < 1e-8
}

fn farthest_corner(shape: Shape, corners: [Vector; 4]) -> F64 {
  var farthest = 0.0
  for index, corner in shape.corners() {
    farthest = max(farthest, (corner - corners[index]).length())
  }

  farthest
}

test "each move ends where the plain model does" (rig: Rig, start: Start, any_moves: List<Move>) {
  moves = model.comparable_moves(rig, any_moves)
  snapshots = model.drive(rig, start, moves)
  for index, leg in follow(rig, start, moves) {
    expected = snapshots.last_where(each => each.move == index) else panic("every move has one")
    footprint = leg.footprint(leg.distance)
    expect farthest_corner(footprint.shape(:truck), expected.truck.corners) < 0.005
    expect farthest_corner(footprint.shape(:tongue), expected.tongue.corners) < 0.005
    expect farthest_corner(footprint.home(), expected.home.corners) < 0.005

    // The body and the overhang meet at the axles, and make up the home.
    [front_left, back_left, back_right, front_right] = expected.home.corners
    share = F64(rig.overhang) / F64(rig.home_length)
    (left, right) = (back_left.mix(front_left, share), back_right.mix(front_right, share))
    expect farthest_corner(footprint.shape(:body), [front_left, left, right, front_right]) < 0.005
    expect farthest_corner(footprint.shape(:overhang), [left, back_left, back_right, right]) < 0.005
  }
}

test "no corner outruns the top speed" (rig: Rig, moves: List<Move>) {
  for leg in follow(rig, origin, moves.first_items(4)) {
    step = min(leg.distance, 100.0) / 256.0
    for at in 0..256 {
      (before, after) = (leg.footprint(F64(at) * step), leg.footprint(F64(at + 1) * step))
      for part in Part.all {
        moved = farthest_corner(before.shape(part), after.shape(part).corners())
        expect moved <= step * leg.top_speed()
      }
    }
  }
}

test "the hitch angle is greatest at one end of a move" (rig: Rig, moves: List<Move>) {
  for leg in follow(rig, origin, moves.first_items(4)) {
    greatest = max(leg.pose(0.0).hitch_angle.abs(), leg.end().hitch_angle.abs())
    for at in 0..256 {
      expect leg.pose(leg.distance * F64(at) / 256.0).hitch_angle.abs() <= greatest + 1e-9
    }
  }
}

test "the start's heading is a compass heading" {
  for (heading, x, y) in [(0, 0.0, 10.0), (90, 10.0, 0.0), (180, 0.0, -10.0), (270, -10.0, 0.0)] {
    start = Start { ..origin, heading: Tenths(heading) }
    end = follow(Rig {}, start, [Move { gear: :forward, distance: 10 }])[1].end()
    expect (end.axle - vec2(x, y)).length() < 1e-9
    expect geometry.to_compass(end.heading).is_near(F64(heading), 1e-9)
  }
}
