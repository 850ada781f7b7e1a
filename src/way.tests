import ./model
import ./park { Strip }
import ./parks {
  back, fence, first_moves, forward, lot_in_the_lane, plain_park, plain_way, post, shorter_home,
  strip,
}
import ./plain { Patch }
import ./rig { Rig }
import ./sample
import ./units { Point, Tenths }

fn refusal_of(plan: Plan) -> Refusal? { refusal(plan, review(plan)) }

test "each kind of fault in the kept part is refused first, even with no lane" {
  var plan = plain_park()
  plan.park.lanes = []
  match each(0..4) {
    0 => plan.park.obstacles = [post(-100, 0)]
    1 => plan.moves = [forward(35, 30)]
    2 => plan.moves = [forward(1, 41)]
    else => (plan.rig.tongue, plan.moves) = (3, [forward(30, 30)])
  }

  expect refusal_of(plan) == :faulty
}

test "a kept part that passes is refused, even with no lane, and one that stops short isn't" {
  var plan = sample.plan()
  expect refusal_of(first_moves(plan, each(0..6))) is none
  expect refusal_of(plan) == :already_on_lot
  plan.park.lanes = []
  expect refusal_of(plan) == :already_on_lot
}

fn starting_at(x: Tenths, y: Tenths) -> Plan {
  var plan = plain_park()
  plan.start.at = Point { x, y }
  plan
}

test "the kept part has to leave the truck within 10 ft of a lane, with round ends, or the lot" {
  expect refusal_of(starting_at(-100, -25)) is none
  expect refusal_of(starting_at(-100, -25.1)) == :off_lanes
  expect refusal_of(starting_at(215, 20)) is none
  expect refusal_of(starting_at(215, 20.1)) == :off_lanes
  expect refusal_of(starting_at(21, 118)) is none
  expect refusal_of(starting_at(21, 118.1)) == :off_lanes
  expect refusal_of(Plan { ..starting_at(-300, 0), moves: [forward(75)] }) is none
  expect refusal_of(Plan { ..plain_park(), moves: [forward(325.1)] }) == :off_lanes
}

test "there has to be a lane, even if the truck is on the lot" {
  var plan = starting_at(0, 50)
  plan.park.lanes = []
  expect refusal_of(plan) == :off_lanes
}

test "a way is the kept plan with the moves added, if that passes" {
  kept = first_moves(shorter_home(), 3)
  moves = [back(32.7, -8.8), back(44.5, 9.3), back(79.6, 6.3)]
  way = judge(kept, moves) else panic("it keeps the rules")
  expect way.plan == Plan { ..kept, moves: kept.moves + moves }
    and way.message() == "Found 3 moves."
  expect judge(kept, shorter_home().moves[3..]) is none
  expect judge(sample.plan(), []) is none
  expect judge(first_moves(sample.plan(), 5), [back(35, 4)])?.message() == "Found 1 move."
}

test "a way in which the truck meets the home is refused" {
  var plan = plain_park()
  expect judge(plan, plain_way()) is not none
  plan.rig.tongue = 3
  expect judge(plan, plain_way()) is none
}

test "a way adds 12 moves at most, however many are kept" {
  kept = Plan { ..lot_in_the_lane(), moves: List.filled(20, forward(1)) }
  expect judge(kept, List.filled(11, forward(20)) + [forward(60)]) is not none
  expect judge(kept, List.filled(12, forward(20)) + [forward(40)]) is none
}

test "the found moves keep to the lanes all the way, though the kept ones needn't" {
  plan = lot_in_the_lane()
  expect judge(plan, [forward(325), back(25)]) is not none
  expect judge(plan, [forward(325.1), back(25.1)]) is none
  expect judge(Plan { ..plan, moves: [forward(400), back(90)] }, [back(10)]) is not none
}

test "a way can't cross a gap between two lanes, even one that's under a tenth of a foot" {
  // Along y = 0, the ground that's near these two lanes ends at x = 0.01 and begins at 0.09.
  var plan = lot_in_the_lane()
  plan.park.lanes = [strip(-200, 1.4, -24.9, 1.4, 29.9), strip(25, 1.4, 200, 1.4, 29.9)]
  expect judge(plan, [forward(300)]) is none
  plan.park.lanes[1].from.x = 24.9
  expect judge(plan, [forward(300)]) is not none
}

test "a way can cross between two lanes that are exactly 20 ft apart" {
  var plan = lot_in_the_lane()
  plan.park.lanes = [strip(-200, 0, -25, 0, 29.9), strip(24.9, 0, 200, 0, 29.9)]
  expect judge(plan, [forward(300)]) is not none
  plan.park.lanes[1].from.x = 25
  expect judge(plan, [forward(300)]) is none
}

type Slack = Int where -3 <= it <= 3

// The lane's width is fitted to the model, so that the answer is a near thing.
test "a move keeps to a lane just when the plain model's rear axle does" (
  rig: Rig,
  any_move: Move,
  end: (i8, i8),
  slack: Slack,
) {
  var plan = Plan { ..starting_at(0, 0), rig, moves: model.comparable_moves(rig, [any_move]) }
  line = strip(0, 0, Tenths(end.0), Tenths(end.1), 1)
  (from, to) = (plain.spot(line.from), plain.spot(line.to))
  middle = Patch { corners: [to, from, from, to] }
  snapshots = model.drive(rig, plan.start, plan.moves)
  farthest =
    snapshots.map(each => middle.signed_distance(each.axle)).max() else panic("there's a start")
  width = Tenths.units((((farthest - 10.0) * 20.0).round().to_int_clamped(4, 9000)) + slack)
  (plan.park.lanes, plan.park.lot) = ([Strip { ..line, width }], strip(9000, 0, 9100, 0, 30))

  beyond = farthest - F64(width) / 2.0 - 10.0
  if beyond.abs() > 0.001 {
    expect keeps_near(plan.park, review(plan).legs[1], plan.moves[0]) == (beyond < 0.0)
  }
}

test "the front wall may end 10 ft farther from a lane than the back wall, and no more" {
  // The back wall ends in the lane, and the front wall 10 ft past its end.
  var plan = lot_in_the_lane()
  plan.park.lanes = [strip(-200, 0, 168, 0, 30)]
  expect judge(plan, [forward(300)]) is not none
  expect judge(plan, [forward(300.1)]) is none

  // Each wall goes by its own nearest lane.
  plan.park.lanes.push(strip(215, -50, 215, 50, 30))
  expect judge(plan, [forward(300.1)]) is not none
}

test "a rank counts what comes down, and is cramped within a foot of something fixed" {
  expect judge(plain_park([fence(30, 120)]), plain_way())?.rank
    == Rank { take_down: 1, is_cramped: false, moves: 4 }

  var plan = lot_in_the_lane()
  plan.park.obstacles = [post(0, 9.5)]
  expect judge(plan, [forward(300)])?.rank.is_cramped == false
  plan.park.obstacles = [post(0, 9.4)]
  expect judge(plan, [forward(300)])?.rank.is_cramped == true

  // It's passed in the kept move, or is beside the home as the found move begins.
  kept = each(Tenths(150), Tenths(250))
  expect judge(Plan { ..plan, moves: [forward(kept)] }, [forward(300 - kept)])?.rank.is_cramped
    == false
}

test "fewer things to take down come first, then room, and then fewer moves" {
  expect Rank { take_down: 0, is_cramped: true, moves: 12 }
    < Rank { take_down: 1, is_cramped: false, moves: 1 }
  expect Rank { take_down: 1, is_cramped: false, moves: 12 }
    < Rank { take_down: 1, is_cramped: true, moves: 1 }
  expect Rank { take_down: 1, is_cramped: true, moves: 1 }
    < Rank { take_down: 1, is_cramped: true, moves: 2 }
}
