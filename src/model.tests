// A slow, plain model of towing for tests to compare with, which shares none of the tracing. The
// truck creeps along, and after each step the home's axles are pulled straight toward the hitch.
import vectors { vec2 }
import ./geometry { Shape, Vector, rectangle }
import ./path { Move, Start }
import ./rig { Rig }
import ./units { Tenths }

const steps_per_tenth = 10

pub data Snapshot { move: Size, truck: Shape, tongue: Shape, home: Shape, hitch_degrees: F64 }

pub fn Snapshot.gap(self, shape: Shape) -> F64 {
  min(@home.gap(shape), min(@truck.gap(shape), @tongue.gap(shape)))
}

// Returns the rig at the start, and after every tenth of a foot.
pub fn drive(rig: Rig, start: Start, moves: [Move]) -> List<Snapshot> {
  towed = F64(rig.tongue + rig.home_length - rig.overhang)
  var axle = start.at.vector(), heading = (90.0 - F64(start.heading)).to_radians()
  var hitch = axle - facing(heading) * F64(rig.tail)
  var wheels = hitch - facing(heading) * towed
  var snapshots: List<Snapshot> = [snapshot(rig, 0, hitch, facing(heading), facing(heading))]
  for index, move in moves {
    step = (if move.gear is :forward { 0.1 } else { -0.1 }) / F64(steps_per_tenth)
    turn = step * F64(move.steering).to_radians().tan() / F64(rig.wheelbase)
    for _ in 0..move.distance.units {
      for _ in 0..steps_per_tenth {
        axle = axle + facing(heading + turn / 2.0) * step
        heading += turn
        before = (hitch - wheels) / towed
        hitch = axle - facing(heading) * F64(rig.tail)

        // Rolling along the mean of the old and new directions makes the error far smaller.
        after = (hitch - wheels).normalize_or_zero()
        wheels = wheels + before.mix(after, 0.5) * ((hitch - wheels).length() - towed)
        wheels = hitch - (hitch - wheels).normalize_or_zero() * towed
      }

      snapshots.push(snapshot(rig, index + 1, hitch, facing(heading), (hitch - wheels) / towed))
    }
  }

  snapshots
}

fn facing(angle: F64) -> Vector { vec2(angle.cos(), angle.sin()) }

fn snapshot(rig: Rig, move: Size, hitch: Vector, truck: Vector, home: Vector) -> Snapshot {
  bumper = hitch + truck * F64(rig.tail + rig.wheelbase + rig.nose)
  front_wall = hitch - home * F64(rig.tongue)
  Snapshot {
    move,
    truck: rectangle(hitch, bumper, F64(rig.truck_width)),
    tongue: rectangle(front_wall, hitch, min(6.0, F64(rig.home_width))),
    home: rectangle(front_wall - home * F64(rig.home_length), front_wall, F64(rig.home_width)),
    hitch_degrees: home.cross(truck).atan2(home.dot(truck)).to_degrees().abs(),
  }
}

// A few moves, each of up to twice the rig's towed length forward or half of it in reverse.
// Reversing magnifies any difference between two tracings, so they can't be compared after more.
pub fn comparable_moves(rig: Rig, moves: [Move]) -> List<Move> {
  towed = (rig.tongue + rig.home_length - rig.overhang).units
  moves.first_items(5).map(move => {
    longest = if move.gear is :forward { towed * 2 } else { towed / 2 }
    Move { ..move, distance: Tenths.units(1 + move.distance.units % longest) }
  })
}
