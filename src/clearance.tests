import vectors { vec2 }
import ./geometry { Vector, capsule, rectangle }
import ./model
import ./path { Move, Start }
import ./rig { Rig }
import ./route { follow }
import ./units { Point }

const origin = Start { at: Point { x: 0, y: 0 }, heading: 90 }

fn post(at: Vector) -> Shape { capsule(at, at, 0.1) }

test "a thin post is found in the middle of a mile, where the bumper first meets it" {
  legs = follow(Rig {}, origin, [Move { gear: :forward, distance: 5280 }])
  found = nearest_approach(legs, post(vec2(2017.0, 0.0)), 30) else panic("it was missed")
  expect found.move == 1 and found.gap == 0
  expect 1999.8 < rolled_at(legs[1], found.tick) < 2000.0
}

test "a tenth of a foot is clear, and less is a touch" {
  legs = follow(Rig {}, origin, [Move { gear: :forward, distance: 300 }])
  expect nearest_approach(legs, post(vec2(100.0, 8.15)), 30)?.gap == 1
  expect nearest_approach(legs, post(vec2(100.0, 8.14)), 30)?.gap == 0
  expect nearest_approach(legs, post(vec2(100.0, 11.05)), 30) is none
}

test "the start is checked, even with no moves" {
  expect nearest_approach(follow(Rig {}, origin, []), post(vec2(-40.0, 0.0)), 30)
    == Approach { move: 0, tick: 0, gap: 0 }
}

test "in a left turn, the rear overhang swings out to the right" {
  legs = follow(Rig {}, origin, [Move { gear: :forward, distance: 35, steering: 25 }])
  beside_the_tail = post(vec2(-66.0, -8.6))
  found = nearest_approach(legs, beside_the_tail, 30) else panic("it was missed")
  footprint = legs[1].footprint(rolled_at(legs[1], found.tick))
  expect found.gap == 0 and nearest_part(footprint, beside_the_tail) is :overhang
}

type Offset = Int where -300 <= it <= 300

// A post or a fence near a corner of the home, at some point of its path.
data Stray {
  when: u16,
  corner: u8,
  x: Offset,
  y: Offset,
  is_fence: Bool,
  run: Offset,
  rise: Offset,
}

fn Stray.shape(self, snapshots: [model.Snapshot]) -> Shape {
  corner = snapshots[Int(@when) * 97 % snapshots.size].home.corners()[@corner % 4]
  at = corner + vec2(F64(@x), F64(@y)) / 50.0
  if @is_fence { rectangle(at, at + vec2(F64(@run), F64(@rise)) / 5.0, 0.1) } else { post(at) }
}

test "the nearest approach is the plain model's" (rig: Rig, any_moves: List<Move>, stray: Stray) {
  moves = model.comparable_moves(rig, any_moves)
  snapshots = model.drive(rig, origin, moves)
  shape = stray.shape(snapshots)
  expected = snapshots.map(each => each.gap(shape)).min_by(gap => gap) else panic("there's a start")
  found = F64(nearest_approach(follow(rig, origin, moves), shape, 1000)?.gap else 1000) / 10.0

  // The gap is rounded down, and each side may look a little before or after the nearest point.
  expect expected - 0.3 <= found <= expected + 0.06
}

test "the gap is gradual" (rig: Rig, any_moves: List<Move>, stray: Stray) {
  moves = model.comparable_moves(rig, any_moves.first_items(3))
  shape = stray.shape(model.drive(rig, origin, moves))
  for leg in follow(rig, origin, moves) {
    expect rolled_at(leg, last_tick(leg)).is_near(leg.distance, 1e-9)
    for tick in 0..last_tick(leg) {
      expect gap_at(leg, shape, tick + 1) >= gap_at(leg, shape, tick) - 1
    }
  }
}
