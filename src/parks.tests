// Parks, obstacles and moves for any test to build its plans from.
import ./arc { Arc }
import ./park { Obstacle, Park, Strip }
import ./path { Move, Start }
import ./plan { Plan }
import ./rig { Rig }
import ./route { follow }
import ./sample
import ./units { Point, Tenths }

pub fn strip(x1: Tenths, y1: Tenths, x2: Tenths, y2: Tenths, width: Tenths) -> Strip {
  Strip { from: Point { x: x1, y: y1 }, to: Point { x: x2, y: y2 }, width }
}

// The rig starts at the origin facing north, in the middle of an empty lot that's 1,000 ft square.
pub fn open_park(rig: Rig, moves: List<Move>) -> Plan {
  Plan {
    rig,
    park: Park { lot: strip(0, -500, 0, 500, 1000), lanes: [], obstacles: [] },
    start: Start { at: Point { x: 0, y: 0 }, heading: 0 },
    moves,
  }
}

// The rig pulls 200 ft east onto its lot, with a removable fence named Gate between these points.
pub fn straight_run(x1: Tenths, y1: Tenths, x2: Tenths, y2: Tenths) -> Plan {
  line = strip(x1, y1, x2, y2, 0.5)
  gate = Obstacle { name: "Gate", kind: :fence, strip: line, is_removable: true }
  Plan {
    rig: Rig {},
    park: Park { lot: strip(10, 0, 100, 0, 30), lanes: [], obstacles: [gate] },
    start: Start { at: Point { x: -100, y: 0 }, heading: 90 },
    moves: [forward(200)],
  }
}

// The rig crosses x = -50 going east, turns left, and crosses it again near y = 120.
pub fn there_and_back(south: Tenths, north: Tenths) -> Plan {
  var plan = straight_run(-50, south, -50, north)
  plan.park.lot = strip(-210, 120, -100, 120, 40)
  plan.moves = [forward(100), forward(188.5, 12.2), forward(200)]
  plan
}

// One lane from west to east, and a lot at right angles to it on its north side.
pub fn plain_park(obstacles: List<Obstacle> = []) -> Plan {
  Plan {
    rig: Rig {},
    park: Park { lot: strip(0, 20, 0, 110, 30), lanes: [strip(-200, 0, 200, 0, 30)], obstacles },
    start: Start { at: Point { x: -100, y: 0 }, heading: 90 },
    moves: [],
  }
}

// The plain park with its lot straight ahead, so that the home is on it after 300 ft.
pub fn lot_in_the_lane(obstacles: List<Obstacle> = []) -> Plan {
  var plan = plain_park(obstacles)
  plan.park.lot = strip(110, 0, 200, 0, 30)
  plan
}

// A fence along the north side of the plain park's lane.
pub fn fence(west: Tenths, east: Tenths, is_removable: Bool = true) -> Obstacle {
  Obstacle { name: "Fence", kind: :fence, strip: strip(west, 17, east, 17, 0.5), is_removable }
}

// A fixed tree that's a foot across.
pub fn post(x: Tenths, y: Tenths) -> Obstacle {
  Obstacle { name: "Post", kind: :tree, strip: strip(x, y, x, y, 1), is_removable: false }
}

// The sample with a shorter home, whose overhang hits No. 13 in move 5.
pub fn shorter_home() -> Plan {
  Plan { ..sample.plan(), rig: Rig { home_length: 66, overhang: 20 } }
}

pub fn first_moves(plan: Plan, count: Size) -> Plan {
  Plan { ..plan, moves: copy plan.moves[..count] }
}

pub fn forward(distance: Tenths, left: Tenths = 0) -> Move {
  Move { gear: :forward, distance, steering: left }
}

pub fn back(distance: Tenths, left: Tenths = 0) -> Move {
  Move { gear: :reverse, distance, steering: left }
}

// One way onto the plain park's lot.
pub fn plain_way() -> List<Move> {
  [forward(224.5, 0.4), back(12.3, -7.7), back(35, -12), back(116.3, 14.7)]
}

// The arcs of these moves, when they're added to the plan.
pub fn arcs_of(kept: Plan, moves: [Move]) -> List<Arc> {
  legs = follow(kept.rig, kept.start, kept.moves + moves)
  List.filled_by(moves.size, index => {
    (move, leg) = (moves[index], legs[kept.moves.size + index + 1])
    travel = if move.gear is :forward { leg.distance } else { -leg.distance }
    Arc.between(leg.pose(0.0), leg.end(), kept.rig.curvature(move.steering), travel)
  })
}
