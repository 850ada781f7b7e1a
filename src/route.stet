// Traces the home as it trails the truck. No wheel slides sideways, so the truck's rear axle
// follows each arc exactly, and the home's axles only ever roll toward or away from the hitch.
import ./geometry { Shape, Vector, direction, from_compass }
import ./path { Move, Start }
import ./rig { Rig }
import ./units { Tenths }

// The tongue's A-frame is taken as a rectangle of this width.
const tongue_width = 6.0

// The hitch angle is worked out ahead at this spacing, in feet.
const knot_spacing = 0.5

pub table Part | label: Str {
  truck        | "the truck"
  tongue       | "the tongue"
  body         | "the home"
  overhang     | "the rear overhang"
}

// Where the rig is at one instant.
pub data Pose {
  // The middle of the truck's rear axle.
  axle: Vector,
  heading: F64,
  // The truck's heading minus the home's. It doesn't wrap around, so it shows any jackknife.
  hitch_angle: F64,
}

// How far the hitch is bent, to either side.
pub fn Pose.hitch_degrees(self) -> F64 { @hitch_angle.abs().to_degrees() }

// The ground that the rig covers at one instant.
pub type Footprint { rig: Rig, hitch: Vector, truck_axis: Vector, home_axis: Vector }

pub fn Footprint.new(rig: Rig, pose: Pose) -> Footprint {
  truck_axis = direction(pose.heading)
  hitch = pose.axle - truck_axis * F64(rig.tail)
  Footprint { rig, hitch, truck_axis, home_axis: direction(pose.heading - pose.hitch_angle) }
}

pub fn Footprint.shape(self, part: Part) -> Shape {
  (front, axles) = (-F64(@rig.tongue), -@rig.towed_length())
  width = F64(@rig.home_width)
  match part {
    :truck => @span(@truck_axis, 0.0, @rig.truck_length(), F64(@rig.truck_width))
    :tongue => @span(@home_axis, front, 0.0, min(tongue_width, width))
    :body => @span(@home_axis, axles, front, width)
    :overhang => @span(@home_axis, axles - F64(@rig.overhang), axles, width)
  }
}

// The whole home, which is the body and the overhang.
pub fn Footprint.home(self) -> Shape {
  claim (result.half_length * 2.0 - F64(@rig.home_length)).abs() <= 1e-9
  claim result.half_width == F64(@rig.home_width) / 2.0

  front = -F64(@rig.tongue)
  @span(@home_axis, front - F64(@rig.home_length), front, F64(@rig.home_width))
}

// All of the rig, in as few shapes as it takes.
pub fn Footprint.outline(self) -> [Shape; 3] {
  claim every part: Part {
    any shape in result { identical(shape, @whole(part)) }
  }

  [@home(), @shape(:tongue), @shape(:truck)]
}

// The rigid piece of the rig that a part belongs to.
pub spec fn Footprint.whole(self, part: Part) -> Shape {
  if part is :body | :overhang { @home() } else { @shape(part) }
}

// The distance from the nearest part of the rig to the shape.
pub fn Footprint.gap(self, shape: Shape) -> F64 {
  claim every part: Part { not (@whole(part).gap(shape) < result) }
  claim result.is_nan() or any part: Part { @whole(part).gap(shape) == result }

  var nearest = F64.infinity()
  for piece in @outline() { nearest = min(nearest, piece.gap(shape)) }
  nearest
}

// A rectangle whose ends are these distances ahead of the hitch.
fn Footprint.span(self, axis: Vector, back: F64, front: F64, width: F64) -> Shape {
  Shape {
    center: @hitch + axis * ((back + front) / 2.0),
    axis,
    half_length: (front - back) / 2.0,
    half_width: width / 2.0,
  }
}

// The rig's motion during one move.
pub type Leg {
  pub readonly rig: Rig,
  // How far the truck's rear axle rolls.
  pub readonly distance: F64,
  origin: Vector,
  heading: F64,
  // 1 going forward and -1 in reverse.
  sign: F64,
  // The turn to the left for each foot forward.
  curvature: F64,
  // The hitch angle at each multiple of `knot_spacing`.
  knots: List<F64>,
} where knots.size > 0

// Returns a leg for each move, after one of no length for the start. So leg n is move n.
pub fn follow(rig: Rig, start: Start, moves: [Move]) -> List<Leg> {
  // The whole of each move is traced, with this rig, in its gear and at its steering angle.
  claim result.size == moves.size + 1
  claim every leg in result { leg.rig == rig }
  claim every index, move in moves { traces(result[index + 1], move) }

  var pose = Pose {
    axle: start.at.vector(),
    heading: from_compass(F64(start.heading)),
    hitch_angle: 0.0,
  }

  var legs: List<Leg> = [Leg(rig, pose, 0.0, 1.0, 0.0)]
  for move in moves {
    sign = match move.gear {
      :forward => 1.0
      :reverse => -1.0
    }

    leg = Leg(rig, pose, F64(move.distance), sign, rig.curvature(move.steering))
    pose = leg.end()
    legs.push(leg)
  }

  legs
}

spec fn traces(leg: Leg, move: Move) -> Bool {
  identical(leg.distance, F64(move.distance))
    and leg.sign == (if move.gear is :forward { 1.0 } else { -1.0 })
    and identical(leg.curvature, leg.rig.curvature(move.steering))
}

fn Leg.new(rig: Rig, from: Pose, distance: F64, sign: F64, curvature: F64) -> Leg {
  var angle = from.hitch_angle, knots: List<F64> = [angle]
  while F64(knots.size) * knot_spacing <= distance {
    angle = hitch_angle_after(rig, curvature, angle, sign * knot_spacing)
    knots.push(angle)
  }

  Leg { rig, distance, origin: from.axle, heading: from.heading, sign, curvature, knots }
}

// Where the rig is after this many feet of the move.
pub fn Leg.pose(self, rolled: F64) -> Pose {
  travel = @sign * rolled
  turn = @curvature * travel
  chord = if @curvature == 0.0 { travel } else { 2.0 * (turn / 2.0).sin() / @curvature }
  knot = (rolled / knot_spacing).to_int(0, @knots.size - 1) else panic("that's outside the move")
  rest = rolled - F64(knot) * knot_spacing
  Pose {
    axle: @origin + direction(@heading + turn / 2.0) * chord,
    heading: @heading + turn,
    hitch_angle: hitch_angle_after(@rig, @curvature, @knots[knot], @sign * rest),
  }
}

pub fn Leg.end(self) -> Pose { @pose(@distance) }

pub fn Leg.footprint(self, rolled: F64) -> Footprint { Footprint(@rig, @pose(rolled)) }

// On one arc the hitch angle only ever changes in one direction, so it's greatest at an end.
pub fn Leg.greatest_bend(self) -> F64 {
  spec first = @pose(0.0).hitch_angle.abs().to_degrees()
  spec last = @pose(@distance).hitch_angle.abs().to_degrees()
  claim not (result < first) and not (result < last)
  claim result.is_nan() or result == first or result == last

  max(@pose(0.0).hitch_degrees(), @end().hitch_degrees())
}

pub fn Leg.keeps_hitch_within(self, limit: Tenths) -> Bool {
  @pose(0.0).hitch_degrees() <= F64(limit) and @end().hitch_degrees() <= F64(limit)
}

// The most that any point of the rig moves for each foot that the truck's rear axle rolls.
pub fn Leg.top_speed(self) -> F64 {
  // The truck turns about one point, and an outer front corner is the farthest from that.
  bend = @curvature.abs()
  bumper = max(F64(@rig.wheelbase + @rig.nose), F64(@rig.tail))
  truck = (1.0 + bend * F64(@rig.truck_width) / 2.0).hypot(bend * bumper)

  // The hitch's speed is shared, as a cosine and a sine, between rolling the home's axles and
  // swinging the home about them. Nothing on it is farther from them than the hitch's end is.
  hitch = (bend * F64(@rig.tail)).hypot(1.0)
  towed = @rig.towed_length()
  reach = towed.hypot(F64(@rig.home_width) / 2.0)
  home = hitch * (reach / towed).hypot(1.0)

  // The extra percent covers the error in tracing.
  max(truck, home) * 1.01
}

// One Runge-Kutta step. `travel` is negative in reverse.
fn hitch_angle_after(rig: Rig, curvature: F64, angle: F64, travel: F64) -> F64 {
  a = hitch_rate(rig, curvature, angle)
  b = hitch_rate(rig, curvature, angle + a * travel / 2.0)
  c = hitch_rate(rig, curvature, angle + b * travel / 2.0)
  d = hitch_rate(rig, curvature, angle + c * travel)
  angle + (a + 2.0 * b + 2.0 * c + d) * travel / 6.0
}

// The change in the hitch angle for each foot forward: the truck's turn, less the home's. The home
// turns by however much the hitch moves across it.
fn hitch_rate(rig: Rig, curvature: F64, angle: F64) -> F64 {
  across = angle.sin() - F64(rig.tail) * curvature * angle.cos()
  curvature - across / rig.towed_length()
}
