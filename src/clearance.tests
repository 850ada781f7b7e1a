import vectors { vec2 }
import ./geometry { Vector, capsule }
import ./model { Stray }
import ./park { Kind, Obstacle, Strip }
import ./path { Heading, Move, Start }
import ./plain
import ./rig { Rig }
import ./route { follow }
import ./units { Point }

const origin = Start { at: Point { x: 0, y: 0 }, heading: 90 }

fn post(at: Vector) -> Shape { capsule(at, at, 0.1) }

test "a thin post is found in the middle of a mile, where the bumper first meets it" {
  legs = follow(Rig {}, origin, [Move { gear: :forward, distance: 5280 }])
  found = nearest_approach(legs, post(vec2(2017.0, 0.0)), 30) else panic("it was missed")
  expect found.move == 1 and found.gap == 0
  expect 1999.8 < rolled_at(legs[1], found.tick) < 2000.0
}

test "a tenth of a foot is clear, and less is a touch" {
  legs = follow(Rig {}, origin, [Move { gear: :forward, distance: 300 }])
  expect nearest_approach(legs, post(vec2(100.0, 8.15)), 30)?.gap == 1
  expect nearest_approach(legs, post(vec2(100.0, 8.14)), 30)?.gap == 0
  expect nearest_approach(legs, post(vec2(100.0, 11.05)), 30) is none
}

test "the start is checked, even with no moves" {
  expect nearest_approach(follow(Rig {}, origin, []), post(vec2(-40.0, 0.0)), 30)
    == Approach { move: 0, tick: 0, gap: 0 }
}

test "in a left turn, the rear overhang swings out to the right" {
  legs = follow(Rig {}, origin, [Move { gear: :forward, distance: 35, steering: 25 }])
  beside_the_tail = post(vec2(-66.0, -8.6))
  found = nearest_approach(legs, beside_the_tail, 30) else panic("it was missed")
  footprint = legs[1].footprint(rolled_at(legs[1], found.tick))
  expect found.gap == 0 and nearest_part(footprint, beside_the_tail) is :overhang
}

test "the gap is the plain model's, for each kind of thing all around a bent rig" {
  (kind, run) = (each(Kind.all), each(0.0, 4.0))
  (rig, moves) = (Rig { tongue: 12 }, [Move { gear: :forward, distance: 30, steering: 25 }])
  leg = follow(rig, origin, moves)[1]
  snapshot = model.drive(rig, origin, moves).last() else panic("there's a start")
  for x in -80..50 by 3 {
    for y in -20..40 by 3 {
      from = model.nearest_point(vec2(F64(x), F64(y)))
      to = model.nearest_point(vec2(F64(x) + run, F64(y) - run))
      strip = Strip { from, to, width: 2 }
      obstacle = Obstacle { name: "Thing", kind, strip, is_removable: false }
      expected = snapshot.gap(plain.obstacle(obstacle))
      found = F64(gap_at(leg, obstacle.shape(), last_tick(leg))) / 10.0
      expect expected - 0.101 <= found <= expected + 0.001
    }
  }
}

test "the nearest approach is the plain model's" (rig: Rig, any_moves: List<Move>, stray: Stray) {
  moves = model.comparable_moves(rig, any_moves)
  snapshots = model.drive(rig, origin, moves)
  obstacle = stray.along(snapshots)
  expected = model.least_gap(snapshots, plain.obstacle(obstacle))
  nearest = nearest_approach(follow(rig, origin, moves), obstacle.shape(), 1000)
  found = F64(nearest?.gap else 1000) / 10.0

  // The gap is rounded down, and each side may look a little before or after the nearest point.
  expect expected - 0.3 <= found <= expected + 0.06
}

test "the gap is gradual" (rig: Rig, any_moves: List<Move>, stray: Stray) {
  moves = model.comparable_moves(rig, any_moves.first_items(3))
  shape = stray.along(model.drive(rig, origin, moves)).shape()
  for leg in follow(rig, origin, moves) {
    expect rolled_at(leg, last_tick(leg)).is_near(leg.distance, 1e-9)
    for tick in 0..last_tick(leg) {
      expect gap_at(leg, shape, tick + 1) >= gap_at(leg, shape, tick) - 1
    }
  }
}

// The model can't follow a long move, but the premise of the proofs has to hold in one too.
test "no corner moves a tenth in a tick, however far into a long move" (
  rig: Rig,
  heading: Heading,
  moves: List<Move>,
  when: u16,
) {
  far_corner = Start { at: Point { x: 100_000, y: -100_000 }, heading }
  for leg in follow(rig, far_corner, moves.first_items(4)) {
    for first in [last_tick(leg) * Int(when) / 65_536, max(last_tick(leg) - 40, 0)] {
      for tick in first..min(first + 40, last_tick(leg)) {
        before = leg.footprint(rolled_at(leg, tick))
        after = leg.footprint(rolled_at(leg, tick + 1))
        for part in Part.all {
          for index, corner in before.shape(part).corners() {
            expect (after.shape(part).corners()[index] - corner).length() < 0.1
          }
        }
      }
    }
  }
}
