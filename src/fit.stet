// Bends a rough sketch of a way into moves that can be driven.
//
// Each arc of a sketch has a place of its own, so they needn't join up, and they may cut through
// things. Every such flaw is measured in feet, and the arcs are nudged until none is left. Then the
// moves are rounded to tenths one at a time, and the later ones make up for each rounding.
import math { pi, tau }
import ./arc { Arc, roll }
import ./least_squares { Row, solve }
import ./path { Distance, Gear, Move, Steering }
import ./route { Footprint, Pose }
import ./site { Site }
import ./units { Tenths }
import ./way { deepest_front, front_depth }

// The fit aims for these margins, in feet, and settles for `tolerance` less.
const narrow_margin = 0.35
const roomy_margin = 1.25
const lane_margin = 0.15
const tolerance = 0.1

// A step is planned as if what has this many feet to spare weren't there.
const plenty = 2.0

// An arc is measured at this spacing, and only the worst of each batch of samples is a flaw.
const spacing = 0.5
const samples_in_batch = 24

// A flaw in an angle is measured this many feet out.
const lever = 30.0

// How much more a flaw weighs if it can't be traded against others.
const firm = 20.0

// The numbers that make up an arc, as `nudged` takes them.
const unknowns = 6

pub data Sketch {
  arcs: List<Arc>,
  // The removable hazards that may come down.
  may_touch: List<Size>,
  // Whether to keep a foot from everything fixed.
  is_roomy: Bool,
}

// What's asked of an arc. A place along it is given as a share of its length.
type Demand =
  | joins(number: Size, weight: F64)  // one of the four numbers of its first pose
  | keeps_curvature(F64)
  | clears(hazard: Size, share: F64)
  | keeps_to_lanes(share: F64)
  | keeps_hitch
  | keeps_lock
  | ends_on_lot(corner: Size, is_lengthwise: Bool)
  | ends_facing_out

// By how much an arc misses a demand. It's negative if there's that much to spare, unless it
// has to be exact.
data Flaw { arc: Size, demand: Demand, feet: F64 }

fn Flaw.is_exact(self) -> Bool { @demand is :joins(_, _) | :keeps_curvature(_) }

type Fit {
  site: read Site,
  sketch: Sketch,
  // Where the first arc has to begin.
  from: Pose,
  // The curvature that the first arc has to keep, once its steering has been rounded.
  set_curvature: F64? = none,
  // How many poses have been measured.
  effort: Int = 0,
}

// Returns the sketch as it was fitted and its moves, which still have to be judged. It adds the
// number of poses that it measured to `effort`.
pub fn fit(site: Site, sketch: Sketch, edit effort: Int) -> (Sketch, List<Move>)? {
  var work = Fit { site, sketch, from: site.start }
  is_close = work.settle(patience: 5) < 4.0 * tolerance
  fitted = copy work.sketch
  moves = if is_close { work.round_off() } else { none }
  effort += work.effort
  (fitted, try moves)
}

fn Fit.round_off(edit self) -> List<Move>? {
  rig = @site.rig
  var moves = List<Move>()
  while not @sketch.arcs.is_empty() {
    steering = try @round_steering()
    travel = try Tenths.from_float(@sketch.arcs.remove(0).travel(), :half_even)
    (@from, @set_curvature) = (roll(rig, @from, rig.curvature(steering), F64(travel)), none)
    if travel != 0 {
      gear: Gear = if travel > 0 { :forward } else { :reverse }
      moves.push(Move { gear, distance: try Distance.of(travel.abs()), steering })
    }

    _ = @settle(patience: 2)
  }

  moves
}

// Sets the first arc's wheels to the tenth of a degree on one side or the other, and refits the
// rest. Returns none if neither will do.
fn Fit.round_steering(edit self) -> Steering? {
  rig = @site.rig
  arcs = copy @sketch.arcs
  exact = (arcs[0].curvature * F64(rig.wheelbase)).atan().to_degrees()
  nearest = (try Tenths.from_float(exact, :half_even)).clamp(-rig.steering_lock, rig.steering_lock)
  var best: (Tenths, List<Arc>)? = none, least = 1.0
  for wheels in [nearest, if exact < F64(nearest) { nearest - 0.1 } else { nearest + 0.1 }] {
    if wheels.abs() > rig.steering_lock { continue }
    (@sketch.arcs, @set_curvature) = (arcs, rig.curvature(wheels))
    left = @settle(patience: 2)
    if left < least { (best, least) = ((wheels, @sketch.arcs), left) }
    if least < tolerance { break }
  }

  (steering, fitted) = try best
  @sketch.arcs = fitted
  Steering.of(steering)
}

// Takes damped steps toward having no flaws, by the method of Levenberg and Marquardt, and returns
// the size of those that are left. It stops once `patience` steps in a row have done little good.
fn Fit.settle(edit self, patience: Size) -> F64 {
  var flaws = @flaws(), damping = 1e-4, slow_steps = 0
  for _ in 0..patience * 8 {
    if flaws.all(flaw => flaw.is_slight()) or slow_steps == patience { break }
    before = copy @sketch.arcs
    steps = solve(flaws.map(flaw => @row(flaw)), before.size * unknowns, damping)
    @effort += flaws.size * unknowns * 2
    for index, step in steps {
      edit arc = @sketch.arcs[index / unknowns]
      arc = nudged(arc, index % unknowns, step)
    }

    // A wild step isn't worth measuring.
    is_sane = @sketch.arcs.all(arc => -20.0 < arc.length <= 5280.0)
    remaining = if is_sane { @flaws() } else { copy flaws }
    slow_steps = if size(remaining) < size(flaws) * 0.9 { 0 } else { slow_steps + 1 }
    if size(remaining) < size(flaws) {
      (flaws, damping) = (remaining, damping / 8.0)
    } else {
      (@sketch.arcs, damping) = (before, max(damping, 1e-6) * 12.0)
    }
  }

  size(flaws)
}

fn Flaw.is_slight(self) -> Bool {
  if @is_exact() { @feet.abs() < 0.002 } else { @feet < tolerance }
}

fn size(flaws: [Flaw]) -> F64 {
  var squares = 0.0
  for flaw in flaws {
    if flaw.feet > 0.0 or flaw.is_exact() { squares += flaw.feet * flaw.feet }
  }

  squares.sqrt()
}

// The last two unknowns are the length and the whole turn, whose effects are more nearly linear
// than the curvature's.
fn nudged(take arc: Arc, unknown: Int, by: F64) -> Arc {
  match unknown {
    0 => arc.rearmost.axle.x += by
    1 => arc.rearmost.axle.y += by
    2 => arc.rearmost.heading += by
    3 => arc.rearmost.hitch_angle += by
    4 => (arc.length, arc.curvature) =
      (arc.length + by, arc.curvature * arc.length / (arc.length + by))
    else => arc.curvature += by / arc.length
  }

  arc
}

// How the flaw changes with each number of its arc, and for a joint, of the arc before.
fn Fit.row(self, flaw: Flaw) -> Row {
  nudge = 1e-7
  (arc, from) = (@sketch.arcs[flaw.arc], @pose_before(flaw.arc))
  has_two_arcs = flaw.demand is :joins(_, _) and flaw.arc > 0
  first = if has_two_arcs { flaw.arc - 1 } else { flaw.arc }
  var slopes = List<F64>()
  if has_two_arcs {
    for unknown in 0..unknowns {
      moved = nudged(@sketch.arcs[first], unknown, nudge).last(@site.rig)
      slopes.push((@shortfall(moved, arc, flaw.demand) - flaw.feet) / nudge)
    }
  }

  for unknown in 0..unknowns {
    slopes.push((@shortfall(from, nudged(arc, unknown, nudge), flaw.demand) - flaw.feet) / nudge)
  }

  Row { value: flaw.feet, first: first * unknowns, slopes, may_be_negative: not flaw.is_exact() }
}

fn Fit.pose_before(self, arc: Size) -> Pose {
  if arc == 0 { @from } else { @sketch.arcs[arc - 1].last(@site.rig) }
}

// How each arc meets its demands, leaving out the places along it that have plenty of room.
fn Fit.flaws(edit self) -> List<Flaw> {
  var flaws = List<Flaw>()
  for index in 0..@sketch.arcs.size {
    (arc, from) = (@sketch.arcs[index], @pose_before(index))
    var demands: List<Demand> = [:keeps_hitch, :keeps_lock], weight = 2.0
    if index == 0 and @set_curvature is some(curvature) {
      // This arc is about to become a move, so nothing can make up for a flaw in where it begins.
      demands.push(:keeps_curvature(curvature))
      weight = firm
    }

    for number in 0..4 { demands.push(:joins(number, weight)) }
    if index == @sketch.arcs.size - 1 {
      demands.append(
        List.filled_by(8, n => Demand.ends_on_lot(n / 2, n % 2 == 0)) + [:ends_facing_out]
      )
    }

    demands.append(@worst_places(arc, 1.0, share => :keeps_to_lanes(share)))

    speed = @site.speed(arc.curvature)
    middle = arc.pose(@site.rig, arc.length / 2.0).axle
    for hazard in @site.hazards_near(middle, arc.length.abs() / 2.0 + roomy_margin) {
      if @sketch.may_touch.has(hazard) { continue }
      demands.append(@worst_places(arc, speed, share => :clears(hazard, share)))
    }

    for demand in demands {
      flaws.push(Flaw { arc: index, demand, feet: @shortfall(from, arc, demand) })
    }

    @effort += demands.size
  }

  flaws
}

// The demand at the worst place of each batch without plenty of room. Its shortfall grows by at
// most `speed` for each foot, so where there's room, most places can be skipped.
fn Fit.worst_places(edit self, arc: Arc, speed: F64, demand_at: fn(F64) -> Demand) -> List<Demand> {
  last = (arc.length.abs() / spacing).ceil().to_int_clamped(1, 1_000_000)
  var worst = List<(Int, F64, Demand)>(), sample = 0
  while sample <= last {
    demand = demand_at(min(F64(sample) * spacing / max(arc.length.abs(), 1e-9), 1.0))
    (batch, feet) = (sample / samples_in_batch, @shortfall(@from, arc, demand))
    if feet > -plenty {
      if worst.last()?.0 != batch {
        worst.push((batch, feet, demand))
      } else if feet > worst[worst.size - 1].1 {
        worst[worst.size - 1] = (batch, feet, demand)
      }
    }

    sample += (feet.abs() / speed / spacing).to_int_clamped(1, last)
    @effort += 1
  }

  worst.map(each => each.2)
}

// By how many feet an arc misses a demand, if it's meant to begin at `from`. What's nearer than its
// margin as the search begins only has to come no nearer.
fn Fit.shortfall(self, from: Pose, arc: Arc, demand: Demand) -> F64 {
  rig = @site.rig
  match demand {
    :joins(number, weight) => weight * difference(arc.first(rig), from, rig.towed_length())[number]
    :keeps_curvature(curvature) =>
      firm * (arc.curvature - curvature) * arc.length * (lever + arc.length)
    :clears(index, share) => {
      hazard = @site.hazards[index]
      margin = if @sketch.is_roomy and not hazard.is_removable {
        roomy_margin
      } else {
        narrow_margin
      }

      outline = Footprint(rig, arc.pose(rig, arc.length * share)).outline()
      min(margin, hazard.first_gap) - hazard.gap(outline, margin + plenty)
    }
    :keeps_to_lanes(share) => {
      (axle, start) = (arc.pose(rig, arc.length * share).axle, @site.start.axle)
      margin = min(lane_margin, @site.lane_slack(start) + (axle - start).length() / 50.0)
      margin - @site.lane_slack(axle)
    }
    :keeps_hitch => {
      margin = min(narrow_margin, @site.bend_limit * lever / 2.0)
      margin + (arc.last(rig).hitch_angle.abs() - @site.bend_limit) * lever
    }
    :keeps_lock => ((arc.curvature * arc.length).abs() - @site.sharpest * arc.length) * lever
    :ends_on_lot(corner, is_lengthwise) => {
      lot = @site.lot
      offset = Footprint(rig, arc.last(rig)).home().corners()[corner] - lot.center
      outside = if is_lengthwise {
        lot.axis.dot(offset).abs() - lot.half_length
      } else {
        lot.axis.cross(offset).abs() - lot.half_width
      }

      @site.lot_slack().clamp(0.0, 2.0 * narrow_margin) + outside
    }
    :ends_facing_out => {
      narrow_margin + front_depth(@site.park, Footprint(rig, arc.last(rig)).home()) - deepest_front
    }
  }
}

// How far apart two poses are, in feet: east, north, in the truck's heading and in the home's.
pub fn difference(a: Pose, b: Pose, towed: F64) -> [F64; 4] {
  turn = (a.heading - b.heading + pi).floor_mod(tau) - pi
  offset = a.axle - b.axle
  [offset.x, offset.y, turn * lever, (turn - a.hitch_angle + b.hitch_angle) * towed]
}
