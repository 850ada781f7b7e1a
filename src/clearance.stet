// Finds how near the rig comes to a shape, over the whole path.
//
// Each move is cut into ticks so short that no point of the rig goes a tenth of a foot in one. A
// rig that's a tenth clear at every tick is therefore clear in between. And a rig that's n tenths
// from a shape needs n ticks to reach it, so most ticks can be skipped.
import ./geometry { Shape }
import ./route { Footprint, Leg, Part }
import ./units { Tenths }

// A distance in whole tenths of a foot, rounded down. At 0, two things touch.
pub type Gap = Size

// The gap is no larger than the distance, to a billionth of a foot. For any distance on the map,
// it's at most a tenth smaller.
pub spec fn is_rounded_down(gap: Gap, feet: F64) -> Bool {
  F64(gap) <= feet * 10.0 + 1e-8 and (feet > 1e6 or feet * 10.0 - 1.0 <= F64(gap))
}

pub fn round_down(feet: F64) -> Gap {
  claim is_rounded_down(result, feet)
  claim if feet <= 0.099_999 { result == 0 }
  claim if result == 0 { feet < 0.1 }

  // A billionth of a foot keeps a rounding error from turning 5.0 into 4.9.
  (feet * 10.0 + 1e-8).floor().to_int(0, Gap.largest()) else panic("a distance is finite")
}

pub fn in_feet(gap: Gap) -> Tenths {
  claim result.units == gap

  Tenths.units(gap)
}

pub fn last_tick(leg: Leg) -> Size {
  (leg.distance * leg.top_speed() * 10.0).ceil().to_int(0, Size.largest())
    else panic("a move is finite")
}

// How far into its move the truck has rolled at a tick.
pub fn rolled_at(leg: Leg, tick: Int) -> F64 {
  min(F64(tick) / (leg.top_speed() * 10.0), leg.distance)
}

// The gap between the shape and the nearest part of the rig.
pub fn gap_at(leg: Leg, shape: Shape, tick: Int) -> Gap {
  spec footprint = leg.footprint(rolled_at(leg, tick))

  // If any part of the rig is under a tenth of a foot away, that's a touch.
  claim every part: Part {
    if footprint.whole(part).gap(shape) <= 0.099_999 { result == 0 }
  }

  // Nothing else is.
  claim if result == 0 {
    any part: Part { footprint.whole(part).gap(shape) < 0.1 }
  }

  round_down(leg.footprint(rolled_at(leg, tick)).gap(shape))
}

pub fn nearest_part(footprint: Footprint, shape: Shape) -> Part {
  Part.all.min_by(part => footprint.shape(part).gap(shape)) else panic("the rig has parts")
}

// The gap never shrinks by more than a tenth for each tick. That's a fact of geometry, which the
// proofs take as a premise and the tests check.
pub spec fn is_gradual(leg: Leg, shape: Shape) -> Bool {
  every from in 0..=last_tick(leg) {
    every to in from..=last_tick(leg) {
      gap_at(leg, shape, to) >= gap_at(leg, shape, from) - (to - from)
    }
  }
}

pub spec fn keeps_away(leg: Leg, shape: Shape, gap: Int) -> Bool {
  every tick in 0..=last_tick(leg) { gap_at(leg, shape, tick) >= gap }
}

// At no tick of the path is a part of the rig nearer to the shape than this. It rests on the
// premise that the gap is gradual.
pub spec fn is_clear_by(legs: [Leg], shape: Shape, gap: Int) -> Bool {
  every leg in legs {
    if is_gradual(leg, shape) { keeps_away(leg, shape, gap) }
  }
}

pub spec fn is_clear(legs: [Leg], shape: Shape) -> Bool { is_clear_by(legs, shape, 1) }

// At some tick of the path, a part of the rig is under a tenth of a foot from the shape.
pub spec fn is_touched(legs: [Leg], shape: Shape) -> Bool {
  any leg in legs { not keeps_away(leg, shape, 1) }
}

pub data Approach { move: Size, tick: Size, gap: Gap }

// Returns the first place where the rig is nearest to the shape, or none if it's never nearer than
// `limit`.
pub fn nearest_approach(legs: [Leg], shape: Shape, limit: Gap) -> Approach? {
  // What's found is real.
  claim if result is some(found) {
    found.move < legs.size
      and found.tick <= last_tick(legs[found.move])
      and found.gap == gap_at(legs[found.move], shape, found.tick)
      and found.gap < limit
  }

  // Nothing nearer was skipped.
  claim is_clear_by(legs, shape, result?.gap else limit)

  // No earlier move comes as near.
  claim if result is some(found) {
    every move in 0..found.move {
      if is_gradual(legs[move], shape) { keeps_away(legs[move], shape, found.gap + 1) }
    }
  }

  var nearest: Approach? = none
  for move, leg in legs {
    if nearest_in_leg(leg, shape, nearest?.gap else limit) is some((tick, gap)) {
      nearest = Approach { move, tick, gap }
    }
  }

  nearest
}

fn nearest_in_leg(leg: Leg, shape: Shape, limit: Gap) -> (Size, Gap)? {
  claim if result is some((tick, gap)) {
    tick <= last_tick(leg) and gap == gap_at(leg, shape, tick) and gap < limit
  }

  claim if is_gradual(leg, shape) { keeps_away(leg, shape, result?.1 else limit) }

  last = last_tick(leg)
  var nearest: (Size, Gap)? = none, least = limit, tick = 0
  while tick <= last and least > 0 {
    invariant tick >= 0 and least == (nearest?.1 else limit)
    invariant if is_gradual(leg, shape) {
      every passed in 0..=last {
        if passed < tick { gap_at(leg, shape, passed) >= least }
      }
    }

    gap = gap_at(leg, shape, tick)
    if gap < least { (nearest, least) = ((tick, gap), gap) }
    tick += gap - least + 1
  }

  nearest
}
