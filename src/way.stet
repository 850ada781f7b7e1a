// The rules for a way onto the lot: when one can be looked for, which may be offered, and which of
// two is better. A search only proposes moves, and this decides.
import ./clearance { Gap, gap_at, nearest_approach }
import ./geometry { Shape, Vector, direction }
import ./park { Park }
import ./path { Move }
import ./plan { Plan }
import ./review { Review, parked_home, review }
import ./route { Leg }

pub const most_moves = 12

// How far the middle of the truck's rear axle may go from a lane or the lot, in feet.
pub const lane_reach = 10.0

// How much farther from a lane the home's front wall may end than its back wall, in feet.
pub const deepest_front = 10.0

const rounding_error = 1e-9
const foot_of_room: Gap = 10

pub table Refusal | message: Str {
  faulty          | "Fix the path up to here first."
  already_on_lot  | "The home is already on its lot."
  off_lanes       | "Draw a lane to the truck first."
  no_way          | "No way found. There may still be one."
}

// Why there's no use in looking for moves to add to this plan.
pub fn refusal(kept: Plan, checked: Review) -> Refusal? {
  proved require identical(checked, review(kept))

  // It's the first reason that applies.
  spec has_fault = checked.meeting is not none
    or not (checked.hits.is_empty()
      and checked.jackknifes.is_empty()
      and checked.oversteered.is_empty())
  spec has_lane = not kept.park.lanes.is_empty()
  claim (result == :faulty) == has_fault
  claim (result == :already_on_lot) == checked.passes()
  claim if result is none {
    has_lane and is_by_road(kept.park, checked.legs[kept.moves.size].end().axle)
  }

  truck = checked.legs[kept.moves.size].end().axle
  if checked.has_fault() { return :faulty }
  if checked.passes() { return :already_on_lot }
  if kept.park.lanes.is_empty() or not roads(kept.park).any(road => is_near(road, truck)) {
    return :off_lanes
  }

  none
}

// The point is within 10 ft of a lane, with its width and round ends, or of the lot.
spec fn is_by_road(park: Park, point: Vector) -> Bool {
  park.lot.square_ended().distance_to(point) <= 10.000_001
    or any lane in park.lanes { lane.round_ended().distance_to(point) <= 10.000_001 }
}

// So is the middle of the truck's rear axle, at every tenth of a foot of the move.
spec fn keeps_to_lanes(park: Park, leg: Leg, move: Move) -> Bool {
  every tenth in 0..=move.distance.units { is_by_road(park, leg.pose(F64(tenth) / 10.0).axle) }
}

// The lanes and the lot.
pub fn roads(park: Park) -> List<Shape> {
  park.lanes.map(lane => lane.round_ended()) + [park.lot.square_ended()]
}

fn is_near(road: Shape, point: Vector) -> Bool {
  road.distance_to(point) <= lane_reach + rounding_error
}

// Whether the middle of the truck's rear axle is near a road all through a move.
fn keeps_near(park: Park, leg: Leg, move: Move) -> Bool {
  claim if result { keeps_to_lanes(park, leg, move) }

  ground = roads(park)
  for tenth in 0..move.distance.units {
    if not keeps_near_between(ground, leg, F64(tenth) / 10.0, F64(tenth + 1) / 10.0) {
      return false
    }
  }

  true
}

// A short piece of an arc lies in a thin triangle: its two ends, and a point on its tangent. The
// ground near one road is convex, so if it has those three, it has all of the piece. A piece that
// goes from one road's ground to another's is cut in half until each part is in one.
fn keeps_near_between(roads: [Shape], leg: Leg, from: F64, to: F64) -> Bool {
  claim if result {
    roads.any(road => is_near(road, leg.pose(from).axle))
      and roads.any(road => is_near(road, leg.pose(to).axle))
  }

  (first, last) = (leg.pose(from).axle, leg.pose(to).axle)
  tangent = direction(leg.pose(from).heading)
  corner = first + tangent * tangent.dot(last - first)
  if roads.any(road => is_near(road, first) and is_near(road, last) and is_near(road, corner)) {
    return true
  }

  middle = (from + to) / 2.0
  to - from > rounding_error / 10.0
    and keeps_near_between(roads, leg, from, middle)
    and keeps_near_between(roads, leg, middle, to)
}

// How much farther the middle of the home's front wall is from the nearest lane than the middle of
// its back wall is.
pub fn front_depth(park: Park, home: Shape) -> F64 {
  to_front = home.axis * home.half_length
  lane_distance(park, home.center + to_front) - lane_distance(park, home.center - to_front)
}

fn lane_distance(park: Park, point: Vector) -> F64 {
  var nearest = F64.infinity()
  for lane in park.lanes {
    nearest = min(nearest, lane.round_ended().distance_to(point))
  }

  nearest
}

// What's preferred, in order. Less is better.
pub data Rank { take_down: Size, is_cramped: Bool, moves: Size }
pub Rank is Ordered

// A finished plan that keeps all of the rules. Only `judge` makes one.
pub type Way {
  pub readonly plan: Plan,
  pub readonly checked: Review,
  // How many of the plan's moves were found, at its end.
  pub readonly added: Size,
  pub readonly rank: Rank,
}
  claim identical(@checked, review(@plan)) and @checked.passes()
  claim 1 <= @added <= 12 and @added <= @plan.moves.size
  claim @checked.legs.size == @plan.moves.size + 1
  claim every index in @plan.moves.size - @added..@plan.moves.size {
    keeps_to_lanes(@plan.park, @checked.legs[index + 1], @plan.moves[index])
  }

  claim front_depth(@plan.park, parked_home(@checked.legs)) <= 10.000_001

// The way has the kept plan's park, rig, start and moves, and then just its own.
pub spec fn Way.extends(self, kept: Plan) -> Bool {
  (@plan.park, @plan.rig, @plan.start) == (kept.park, kept.rig, kept.start)
    and @plan.moves.size == kept.moves.size + @added
    and @plan.moves[..kept.moves.size] == kept.moves
}

// Returns the plan with these moves added, unless that breaks a rule.
pub fn judge(kept: Plan, moves: [Move]) -> Way? {
  claim if result is some(way) { way.extends(kept) }

  if moves.is_empty() or moves.size > most_moves { return none }
  plan = Plan { ..kept, moves: kept.moves + moves }
  checked = review(plan)
  if not checked.passes() { return none }
  if not (front_depth(plan.park, parked_home(checked.legs)) <= deepest_front + rounding_error) {
    return none
  }

  for index in kept.moves.size..plan.moves.size {
    if not keeps_near(plan.park, checked.legs[index + 1], plan.moves[index]) { return none }
  }

  rank = Rank {
    take_down: checked.take_down.size,
    is_cramped: is_cramped(plan.park, checked.legs[kept.moves.size + 1..]),
    moves: moves.size,
  }

  Way { plan, checked, added: moves.size, rank }
}

// Whether these legs come within a foot of something fixed. What's that near as they begin can't
// be helped, so it doesn't count.
fn is_cramped(park: Park, legs: [Leg]) -> Bool {
  park.obstacles.any(
    obstacle => not obstacle.is_removable
      and gap_at(legs[0], obstacle.shape(), 0) >= foot_of_room
      and nearest_approach(legs, obstacle.shape(), foot_of_room) is not none
  )
}

// Such as "Found 4 moves."
pub fn Way.message(self) -> Text { "Found {@added.with_noun("move", "moves")}." }
