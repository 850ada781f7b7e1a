import ./model
import ./park { Kind, Park, Strip }
import ./parks { strip }
import ./path { Heading, Move, Start }
import ./plain
import ./rig { Rig }
import ./units { Coordinate, Tenths }

const everywhere = strip(-10_000, 0, 10_000, 0, 1000)

fn fence_across(x: Coordinate, is_removable: Bool) -> Obstacle {
  Obstacle { name: "Fence", kind: :fence, strip: strip(x, -50, x, 50, 0.1), is_removable }
}

// The rig starts at the origin facing east, on a lot so large that it can't miss.
fn plan_of(moves: List<Move>, obstacles: List<Obstacle>) -> Plan {
  Plan { ..Plan.blank(), park: Park { lot: everywhere, lanes: [], obstacles }, moves }
}

const ahead = Move { gear: :forward, distance: 300 }
const back = Move { gear: :reverse, distance: 300 }

test "a fixed fence fails the plan, though the rig is clear of it at both ends of the move" {
  checked = review(plan_of([ahead], [fence_across(400, false), fence_across(100, false)]))
  expect not checked.passes() and checked.hits == [1] and checked.take_down.is_empty()
}

test "a removable fence that's crossed three times is listed once, and so is its twin" {
  fences = [fence_across(100, true), fence_across(400, true), fence_across(100, true)]
  checked = review(plan_of([ahead, back, ahead], fences))
  expect checked.passes() and checked.take_down == [0, 2]
}

test "a tree that only the rear overhang reaches fails the plan" {
  plan = plan_of(
    [Move { gear: :forward, distance: 35, steering: 25 }],
    [tree(strip(-66, -9, -66, -9, 1))],
  )
  expect review(plan).hits == [0]

  // With the same axles and nothing behind them, it's clear.
  expect review(Plan { ..plan, rig: Rig { home_length: 52, overhang: 0 } }).passes()
}

fn tree(line: Strip) -> Obstacle {
  Obstacle { name: "Oak", kind: :tree, strip: line, is_removable: false }
}

test "a post that only the tongue reaches is hit, or has to come down" {
  // The tongue runs from 3 to 15 ft behind the truck's axle, and 3 ft to each side.
  post = Obstacle { ..tree(strip(-9, 3, -9, 3, 0.2)), is_removable: each(false, true) }
  checked = review(Plan { ..plan_of([], [post]), rig: Rig { tongue: 12 } })
  expect checked.passes() == post.is_removable and checked.hits + checked.take_down == [0]
}

test "a hedge reaches past its ends by half its width, and a home or a fence doesn't" {
  // The home's side passes 2 ft from the end of this line.
  kind = each(Kind.all)
  checked = review(plan_of([ahead], [Obstacle { ..tree(strip(100, 10, 100, 40, 6)), kind }]))
  expect checked.passes() == (kind is not :tree)
  expect checked.approaches[0]?.gap == if kind is :tree { 0 } else { 20 }
}

test "a jackknife fails the plan, even if the rig is straight again by the end" {
  bend = Move { gear: :reverse, distance: 30, steering: -25 }
  checked = review(plan_of([bend, Move { ..bend, gear: :forward }, ahead], []))
  expect not checked.passes() and checked.jackknifes == [1, 2]
  expect review(plan_of([Move { ..bend, distance: 25 }], [])).passes()
}

test "a truck that comes full circle past the home has jackknifed" {
  checked = review(plan_of([Move { gear: :forward, distance: 100, steering: 40 }], []))
  expect checked.legs[1].end().hitch_angle.cos() > 0.5 and checked.jackknifes == [1]
}

test "the wheels can go to the lock, and no further" {
  move = Move { gear: :forward, distance: 5, steering: -40 }
  expect review(plan_of([move], [])).passes()
  checked = review(plan_of([move, Move { ..move, steering: -40.1 }], []))
  expect not checked.passes() and checked.oversteered == [1]
}

test "the home has to end inside the lot, though the truck needn't" {
  var plan = plan_of([ahead], [])
  plan.park.lot = strip(217, 0, 293, 0, 16)
  expect review(plan).passes()
  plan.moves[0].distance = 300.1
  expect not review(plan).passes() and review(plan).off_lot.is_near(0.1, 1e-9)
  expect not review(Plan.blank()).passes()
}

test "any one corner outside the lot fails the plan" {
  // The lot is a narrow band at 45° to the home, which two of its corners nearly reach across.
  (slope, shift) = (each(1, -1), each(-1, 0, 1))
  var plan = plan_of([], [])
  plan.park.lot =
    strip(Tenths(-145 + shift), Tenths(-100 * slope), Tenths(55 + shift), Tenths(100 * slope), 65.2)
  expect review(plan).passes() == (shift == 0)
}

test "a close call is a miss by under 3 ft" {
  posts = [tree(strip(100, 11.4, 100, 11.4, 1)), tree(strip(100, 11.5, 100, 11.5, 1))]
  expect review(plan_of([ahead], posts)).approaches.map(near => near?.gap) == [some(29), none]
}

// How many tenths a limit is beyond what the plan needs.
type Slack = Int where -1 <= it <= 4

// The lot and the hitch limit are fitted to the model, so that the verdict is a near thing.
test "a plan passes just when the plain model keeps its hitch limit, misses its home and ends on its lot" (
  any_rig: Rig,
  heading: Heading,
  any_moves: List<Move>,
  slack: (Slack, Slack, Slack, Slack),
) {
  (front, back_end, side, hitch) = slack
  start = Start { ..Plan.blank().start, heading }
  moves = model.comparable_moves(any_rig, any_moves.first_items(3))
  snapshots = model.drive(any_rig, start, moves)
  bend = snapshots.map(each => each.hitch_degrees).max() else panic("there's a start")
  limit = Tenths.units((bend * 10.0).ceil().to_int_clamped(11, 1196) + hitch)
  rig = Rig { ..any_rig, hitch_limit: limit, steering_lock: 55 }

  home = snapshots[snapshots.size - 1].home
  [front_left, back_left, back_right, front_right] = home.corners
  tenth = (front_left - back_left).normalize_or_zero() / 10.0
  lot = Strip {
    from: model.nearest_point(back_left.mix(back_right, 0.5) - tenth * F64(back_end)),
    to: model.nearest_point(front_left.mix(front_right, 0.5) + tenth * F64(front)),
    width: rig.home_width + Tenths.units(side * 2),
  }

  checked = review(Plan { rig, park: Park { lot, lanes: [], obstacles: [] }, start, moves })
  expect checked.off_lot.is_near(plain.lot(lot).overreach(home), 0.005)
  outside = home.corners.map(corner => plain.lot(lot).signed_distance(corner))
  meets = snapshots.any(each => each.truck_to_home() < 0.095)
  safe_bend = min(limit, model.meeting_angle(rig) else limit)
  if bend > F64(limit) + 0.01 or meets or outside.any(feet => feet > 0.005) {
    expect not checked.passes()
  } else if bend < F64(safe_bend) - 0.01 and outside.all(feet => feet < -0.005) {
    expect checked.passes()
  }
}

type Nearby = Int where -100 <= it <= 100

data Thing { kind: Kind, x: Nearby, y: Nearby, run: Nearby, rise: Nearby, is_removable: Bool }

fn Thing.obstacle(self) -> Obstacle {
  line = strip(Tenths(@x), Tenths(@y), Tenths(@x + @run / 3), Tenths(@y + @rise / 3), 2)
  Obstacle { name: "Thing", kind: @kind, strip: line, is_removable: @is_removable }
}

test "the verdict agrees with the plain model" (
  rig: Rig,
  any_moves: List<Move>,
  things: List<Thing>,
) {
  moves = model.comparable_moves(rig, any_moves.first_items(3))
  plan = Plan { ..plan_of(moves, things.first_items(5).map(thing => thing.obstacle())), rig }
  checked = review(plan)
  snapshots = model.drive(rig, plan.start, moves)
  for index, obstacle in plan.park.obstacles {
    listed = if obstacle.is_removable { checked.take_down } else { checked.hits }
    gap = model.least_gap(snapshots, plain.obstacle(obstacle))
    if gap < 0.04 {
      expect listed.count(each => each == index) == 1
      expect obstacle.is_removable or not checked.passes()
    } else if gap > 0.3 {
      expect not listed.has(index)
    }
  }

  if snapshots.any(each => each.hitch_degrees > F64(rig.hitch_limit) + 0.01) {
    expect not checked.passes()
  } else if snapshots.all(each => each.hitch_degrees < F64(rig.hitch_limit) - 0.01) {
    expect checked.jackknifes.is_empty()
  }
}
