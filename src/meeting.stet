// Finds whether the truck meets its own home. That depends only on the rig, and on how far the
// hitch is bent, in degrees to either side.
import vectors { vec2 }
import ./clearance { round_down }
import ./rig { Rig }
import ./route { Footprint, Pose }
import ./units { Tenths }

// The distance from the truck to the home's walls. The tongue doesn't count.
pub fn gap_when_bent(rig: Rig, bend: F64) -> F64 {
  footprint =
    Footprint(rig, Pose { axle: vec2(0.0, 0.0), heading: 0.0, hitch_angle: bend.to_radians() })
  footprint.shape(:truck).gap(footprint.home())
}

// The bend that points a front corner of the truck, which reaches farthest, straight at the home.
// The gap closes all the way to here. Past here, a short truck can swing clear again.
fn deepest_bend(rig: Rig) -> F64 {
  180.0 - (F64(rig.truck_width) / 2.0).atan2(rig.truck_length()).to_degrees()
}

// Once the truck meets the home, it does at any greater bend up to the deepest. If it meets it past
// the deepest, it does there too. That's a fact of geometry, which the proofs take as a premise and
// the tests check. The two distances differ to allow for rounding.
pub spec fn closes_steadily(rig: Rig) -> Bool {
  every from: F64 {
    every to: F64 {
      if 0.0 <= from <= to and gap_when_bent(rig, from) <= 0.099_998 {
        gap_when_bent(rig, min(to, deepest_bend(rig))) <= 0.099_999
      }
    }
  }
}

// The truck is a tenth of a foot from the home at every bend from straight to this one.
pub spec fn stays_clear(rig: Rig, bend: F64) -> Bool {
  every less: F64 {
    if 0.0 <= less <= bend { not (gap_when_bent(rig, less) <= 0.099_998) }
  }
}

// Whether the truck meets the home at any point, as the hitch bends from straight to this far.
pub fn meets_by(rig: Rig, bend: F64) -> Bool {
  claim if not result and closes_steadily(rig) { stays_clear(rig, bend) }
  claim if result { gap_when_bent(rig, min(bend, deepest_bend(rig))) < 0.1 }

  round_down(gap_when_bent(rig, min(bend, deepest_bend(rig)))) == 0
}

// The least bend at which they meet, rounded down. Returns none if the truck can't reach the home.
pub fn meeting_angle(rig: Rig) -> Tenths? {
  claim (result is none) == not meets_by(rig, 180.0)
  claim if result is some(angle) {
    meets_by(rig, F64(angle + 0.1)) and (angle == 0 or not meets_by(rig, F64(angle)))
  }

  if not meets_by(rig, 180.0) { return none }
  var clear: Tenths = 0, met: Tenths = 180
  while met - clear > 0.1 {
    invariant meets_by(rig, F64(met)) and (clear == 0 or not meets_by(rig, F64(clear)))

    middle = Tenths.units((clear.units + met.units) / 2)
    if meets_by(rig, F64(middle)) { met = middle } else { clear = middle }
  }

  clear
}

// How far the hitch can bend, which is the lesser of its limit and the meeting angle.
pub fn bend_limit(rig: Rig) -> Tenths {
  min(rig.hitch_limit, meeting_angle(rig) else rig.hitch_limit)
}
