// A move as a search sees it: in floats, and with a place of its own, so that it can be varied
// without tracing the moves before it. Nothing here decides a verdict.
import ./geometry { direction }
import ./path { Gear }
import ./rig { Rig }
import ./route { Pose }

// Backing magnifies every error, and pulling shrinks it. So an arc is always traced forward from
// its rearmost pose, and a reverse is such a pull played backward.
pub data Arc { gear: Gear, rearmost: Pose, curvature: F64, length: F64 }

// Where the rig is, this many feet ahead of the rearmost pose.
pub fn Arc.pose(self, rig: Rig, ahead: F64) -> Pose { roll(rig, @rearmost, @curvature, ahead) }

pub fn Arc.first(self, rig: Rig) -> Pose {
  if @gear is :forward { @rearmost } else { @pose(rig, @length) }
}

pub fn Arc.last(self, rig: Rig) -> Pose {
  if @gear is :forward { @pose(rig, @length) } else { @rearmost }
}

// The arc that's driven from `first` to `last`. `travel` is negative in reverse.
pub fn Arc.between(first: Pose, last: Pose, curvature: F64, travel: F64) -> Arc {
  if travel < 0.0 {
    return Arc { gear: :reverse, rearmost: last, curvature, length: -travel }
  }

  Arc { gear: :forward, rearmost: first, curvature, length: travel }
}

// The same ground, covered the other way.
pub fn Arc.backward(self) -> Arc { Arc { ..self, gear: @gear.opposite } }

pub fn Arc.travel(self) -> F64 {
  if @gear is :forward { @length } else { -@length }
}

// Where the rig gets to, in one step however far it goes. `travel` is negative in reverse.
pub fn roll(rig: Rig, from: Pose, curvature: F64, travel: F64) -> Pose {
  turn = curvature * travel
  chord = if turn.abs() < 1e-9 { travel } else { 2.0 * (turn / 2.0).sin() / curvature }
  Pose {
    axle: from.axle + direction(from.heading + turn / 2.0) * chord,
    heading: from.heading + turn,
    hitch_angle: hitch_angle_after(rig, curvature, from.hitch_angle, travel),
  }
}

// With t as the tangent of half the hitch angle, the equation in route.stet becomes
// t' = a + 2bt + ct², which has an exact solution.
fn hitch_angle_after(rig: Rig, curvature: F64, angle: F64, travel: F64) -> F64 {
  (towed, tail) = (rig.towed_length(), F64(rig.tail))
  a = curvature * (1.0 + tail / towed) / 2.0
  b = -0.5 / towed
  c = curvature * (1.0 - tail / towed) / 2.0

  // The hitch settles toward one angle, unless the turn is too tight for the home to follow.
  settling = b * b - a * c
  rate = max(settling.abs().sqrt(), 1e-12)
  (stay, change) = if settling > 0.0 {
    (1.0, (rate * travel).tanh() / rate)
  } else {
    ((rate * travel).cos(), (rate * travel).sin() / rate)
  }

  t = (angle / 2.0).tan()
  2.0 * (stay * t + change * (b * t + a)).atan2(stay - change * (c * t + b))
}
