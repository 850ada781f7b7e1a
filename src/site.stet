// The park as a search sees it, from where the kept moves leave the rig. Its measurements only
// guide the search, and way.stet has the last word.
import ./geometry { Shape, Vector }
import ./meeting { bend_limit }
import ./park { Park }
import ./plan { Plan }
import ./review { Review }
import ./rig { Rig }
import ./route { Footprint, Pose }
import ./way { lane_reach, roads }

// An obstacle that's still standing, by its position in the park, and its gap from the rig as the
// search begins.
pub data Hazard { obstacle: Size, shape: Shape, is_removable: Bool, first_gap: F64 }

pub data Site {
  rig: Rig,
  park: Park,
  start: Pose,
  lot: Shape,
  roads: List<Shape>,
  hazards: List<Hazard>,
  // How far the hitch can bend, in radians, before it's past its limit or the truck meets the home.
  bend_limit: F64,
  // The curvature at the steering lock.
  sharpest: F64,
  // No part of the rig is farther than this from the middle of the truck's rear axle.
  reach: F64,
}

pub fn Site.new(kept: Plan, checked: Review) -> Site {
  rig = kept.rig
  start = checked.legs[kept.moves.size].end()
  var hazards = List<Hazard>()
  for index, obstacle in kept.park.obstacles {
    if checked.take_down.has(index) { continue }
    shape = obstacle.shape()
    first_gap = Footprint(rig, start).gap(shape)
    hazards.push(Hazard { obstacle: index, shape, is_removable: obstacle.is_removable, first_gap })
  }

  Site {
    rig,
    park: kept.park,
    start,
    lot: kept.park.lot.square_ended(),
    roads: roads(kept.park),
    hazards,
    bend_limit: F64(bend_limit(rig)).to_radians(),
    sharpest: rig.curvature(rig.steering_lock),
    reach: max(F64(rig.tail + rig.tongue + rig.home_length), rig.truck_length())
      + F64(max(rig.home_width, rig.truck_width)) / 2.0,
  }
}

// The hazards that the rig might touch while its rear axle is within `range` of this point.
pub fn Site.hazards_near(self, point: Vector, range: F64) -> List<Size> {
  var near = List<Size>()
  for index, hazard in @hazards {
    if hazard.shape.distance_to(point) <= @reach + range { near.push(index) }
  }

  near
}

// About the most that any part of the rig moves, for each foot of an arc.
pub fn Site.speed(self, curvature: F64) -> F64 { 1.5 + curvature.abs() * @rig.truck_length() }

// The gap from a rig's outline, as `Shape.signed_gap` gives it.
pub fn Hazard.gap(self, outline: [Shape; 3], enough: F64) -> F64 {
  var nearest = F64.infinity()
  for piece in outline { nearest = min(nearest, piece.signed_gap(@shape, enough)) }
  nearest
}

// How much farther from the lanes and the lot the rear axle could be. It's negative if it has
// strayed.
pub fn Site.lane_slack(self, axle: Vector) -> F64 {
  var nearest = F64.infinity()
  for road in @roads { nearest = min(nearest, road.signed_distance(axle)) }
  lane_reach - nearest
}

// The room on the tightest side of a home that's in the middle of the lot.
pub fn Site.lot_slack(self) -> F64 {
  (length, width) = (F64(@rig.home_length) / 2.0, F64(@rig.home_width) / 2.0)
  max(
    min(@lot.half_length - length, @lot.half_width - width),
    min(@lot.half_length - width, @lot.half_width - length),
  )
}
