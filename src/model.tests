// A slow, plain model of towing for tests to compare with, which shares none of the tracing or the
// shapes. The truck creeps along, and after each step the home's axles are pulled straight toward
// the hitch.
import vectors { vec2 }
import ./park { Kind, Obstacle, Strip }
import ./path { Move, Start }
import ./plain { Patch, Spot, box }
import ./plan { Plan }
import ./rig { Rig }
import ./units { Point, Tenths }

const steps_per_tenth = 10

pub data Snapshot {
  move: Size,
  axle: Spot,
  truck: Patch,
  tongue: Patch,
  home: Patch,
  hitch_degrees: F64,
}

pub fn Snapshot.gap(self, patch: Patch) -> F64 {
  min(@home.gap(patch), min(@truck.gap(patch), @tongue.gap(patch)))
}

// The tongue doesn't count.
pub fn Snapshot.truck_to_home(self) -> F64 { @truck.gap(@home) }

// Bends the hitch a tenth of a degree at a time, and returns the last bend before the truck is
// under a tenth of a foot from the home.
pub fn meeting_angle(rig: Rig) -> Tenths? {
  for tenths in 0..1800 {
    truck = facing((F64(tenths + 1) / 10.0).to_radians())
    bent = snapshot(rig, 0, vec2(0.0, 0.0), truck, facing(0.0))
    if bent.truck_to_home() < 0.1 - 1e-9 { return Tenths.units(tenths) }
  }

  none
}

pub fn least_gap(snapshots: [Snapshot], patch: Patch) -> F64 {
  var least = F64.infinity()
  for each in snapshots {
    least = min(least, each.gap(patch))
    if least == 0.0 { break }
  }

  least
}

// Returns the rig at the start, and after every tenth of a foot.
pub fn drive(rig: Rig, start: Start, moves: [Move]) -> List<Snapshot> {
  towed = F64(rig.tongue + rig.home_length - rig.overhang)
  var axle = plain.spot(start.at), heading = (90.0 - F64(start.heading)).to_radians()
  var hitch = axle - facing(heading) * F64(rig.tail)
  var wheels = hitch - facing(heading) * towed
  var snapshots: List<Snapshot> = [snapshot(rig, 0, hitch, facing(heading), facing(heading))]
  for index, move in moves {
    step = (if move.gear is :forward { 0.1 } else { -0.1 }) / F64(steps_per_tenth)
    turn = step * F64(move.steering).to_radians().tan() / F64(rig.wheelbase)
    for _ in 0..move.distance.units {
      for _ in 0..steps_per_tenth {
        axle = axle + facing(heading + turn / 2.0) * step
        heading += turn
        before = (hitch - wheels) / towed
        hitch = axle - facing(heading) * F64(rig.tail)

        // Rolling along the mean of the old and new directions makes the error far smaller.
        after = (hitch - wheels).normalize_or_zero()
        wheels = wheels + before.mix(after, 0.5) * ((hitch - wheels).length() - towed)
        wheels = hitch - (hitch - wheels).normalize_or_zero() * towed
      }

      snapshots.push(snapshot(rig, index + 1, hitch, facing(heading), (hitch - wheels) / towed))
    }
  }

  snapshots
}

fn facing(angle: F64) -> Spot { vec2(angle.cos(), angle.sin()) }

fn snapshot(rig: Rig, move: Size, hitch: Spot, truck: Spot, home: Spot) -> Snapshot {
  bumper = hitch + truck * F64(rig.tail + rig.wheelbase + rig.nose)
  front_wall = hitch - home * F64(rig.tongue)
  Snapshot {
    move,
    axle: hitch + truck * F64(rig.tail),
    truck: box(hitch, bumper, F64(rig.truck_width)),
    tongue: box(front_wall, hitch, min(6.0, F64(rig.home_width))),
    home: box(front_wall - home * F64(rig.home_length), front_wall, F64(rig.home_width)),
    hitch_degrees: home.cross(truck).atan2(home.dot(truck)).to_degrees().abs(),
  }
}

// A few moves, each of up to twice the rig's towed length forward or half of it in reverse.
// Reversing magnifies any difference between two tracings, so they can't be compared after more.
pub fn comparable_moves(rig: Rig, moves: [Move]) -> List<Move> {
  towed = (rig.tongue + rig.home_length - rig.overhang).units
  moves.first_items(5).map(move => {
    longest = if move.gear is :forward { towed * 2 } else { towed / 2 }
    Move { ..move, distance: Tenths.units(1 + move.distance.units % longest) }
  })
}

type Offset = Int where -300 <= it <= 300

// An obstacle that begins near a corner of the rig, where a wrong shape would show.
pub data Stray {
  kind: Kind,
  is_removable: Bool,
  when: u16,
  corner: u8,
  x: Offset,
  y: Offset,
  has_length: Bool,
  run: Offset,
  rise: Offset,
  width: u8,
}

// Puts it beside the rig at some point of its path.
pub fn Stray.along(self, snapshots: [Snapshot]) -> Obstacle {
  @beside(snapshots[Int(@when) * 97 % snapshots.size])
}

pub fn Stray.beside(self, rig: Snapshot) -> Obstacle {
  corner = [rig.home, rig.tongue, rig.truck][@corner / 4 % 3].corners[@corner % 4]
  from = corner + vec2(F64(@x), F64(@y)) / 50.0
  to = if @has_length { from + vec2(F64(@run), F64(@rise)) / 5.0 } else { from }
  width = Tenths.units(1 + Int(@width) / 4)
  strip = Strip { from: nearest_point(from), to: nearest_point(to), width }
  Obstacle { name: "Stray", kind: @kind, strip, is_removable: @is_removable }
}

// A plan with a few things near its path, which are named "Thing 0" and so on.
pub fn plan_among(rig: Rig, moves: List<Move>, snapshots: [Snapshot], strays: [Stray]) -> Plan {
  var plan = Plan { ..Plan.blank(), rig, moves }
  for index, stray in strays.first_items(5) {
    plan.park.obstacles.push(Obstacle { ..stray.along(snapshots), name: "Thing {index}" })
  }

  plan
}

pub fn nearest_point(spot: Spot) -> Point {
  Point {
    x: Tenths.from_float(spot.x, :half_even) else panic("it's on the map"),
    y: Tenths.from_float(spot.y, :half_even) else panic("it's on the map"),
  }
}
