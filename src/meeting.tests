import ./model
import ./park
import ./parks { back, forward, open_park }
import ./path { Move }
import ./plan { Plan }
import ./printout { report_of }
import ./report { problems }
import ./review { review }
import ./units { Point, brief }

test "a corner that passes exactly a tenth of a foot from the wall doesn't meet it" {
  // At 90° the truck's whole side is 0.1 ft from the wall, and any more bend closes that.
  expect meeting_angle(Rig { tongue: 4.1 }) == 90.0

  // The rear corner is 4 ft from the hitch, so at 30° it's 2 ft nearer to the wall.
  expect meeting_angle(Rig { tongue: 2.1 }) == 30.0
}

test "a truck that's shorter than the tongue has no meeting angle" {
  expect meeting_angle(Rig { tongue: 21 }) is none
}

test "the meeting angle is the plain model's" (rig: Rig) {
  expect meeting_angle(rig) == model.meeting_angle(rig)
}

test "the gap closes steadily, and is least at the deepest bend" (rig: Rig, offset: u8) {
  var least = F64.infinity()
  for degrees in 0..400 {
    bend = F64(degrees) + F64(offset) / 256.0
    least = min(least, gap_when_bent(rig, bend))
    expect gap_when_bent(rig, min(bend, deepest_bend(rig))) <= least + 1e-9
  }
}

// The problems of these moves in the open park, when a straight pull of 100 ft follows them.
fn problems_in_the_open(rig: Rig, moves: List<Move>) -> List<Text> {
  plan = open_park(rig, moves + [forward(100)])
  problems(plan, review(plan))
}

const short_tongue = Rig { tongue: 3 }

const meets_in_move_1 =
  "In move 1, the truck meets the home, as it does once the hitch is bent 46.4°"

test "a plan fails if the truck's rear corner meets the home's front wall" {
  steering: path.Steering = each(30.0, -30.0)
  expect report_of(open_park(short_tongue, [forward(30, steering), forward(100)]))
    .starts_with("THE PLAN FAILS")
  expect problems_in_the_open(short_tongue, [forward(30, steering)]) == [meets_in_move_1]
  expect problems_in_the_open(Rig {}, [forward(30, steering)]).is_empty()
}

test "the truck meets the home when the gap is under a tenth of a foot" {
  // The gaps are 0.118 ft and 0.073 ft.
  expect problems_in_the_open(short_tongue, [forward(20.5, 30)]).is_empty()
  expect problems_in_the_open(short_tongue, [forward(21, 30)]) == [meets_in_move_1]
}

test "the truck can meet the home in reverse" {
  expect problems_in_the_open(short_tongue, [forward(10), back(18, -30)])
    == ["In move 2, the truck meets the home, as it does once the hitch is bent 46.4°"]
  expect problems_in_the_open(short_tongue, [forward(10), back(15, -30)]).is_empty()
}

test "the truck's side can meet the home's front corner" {
  rig = Rig { tongue: 5, hitch_limit: 120 }
  expect problems_in_the_open(rig, [forward(35, 40)])
    == ["In move 1, the truck meets the home, as it does once the hitch is bent 96.2°"]
  expect problems_in_the_open(rig, [forward(30, 40)]).is_empty()
}

test "a meeting is given once, after its move's hitch line and before its hits" {
  first = "In move 1, the hitch is bent 79.1°, past its limit of 70°"
  second = "In move 2, the hitch is bent 79.1°, past its limit of 70°"
  expect problems_in_the_open(short_tongue, [forward(40, 30)]) == [first, meets_in_move_1, second]

  var plan = open_park(short_tongue, [forward(40, 30), forward(100)])
  trunk = Point { x: 0, y: 20 }
  _ = plan.park.add_obstacle(:tree, park.Strip { from: trunk, to: trunk, width: 2 })
  lines = problems(plan, review(plan))
  expect lines.size == 4 and lines[2].starts_with("Tree 1 is hit by the truck")
  expect (lines[0], lines[1], lines[3]) == (first, meets_in_move_1, second)
}

fn meeting_lines(plan: Plan) -> List<Text> {
  problems(plan, review(plan)).filter(line => line.contains("meets the home"))
}

fn meeting_line(move: Size, angle: Tenths) -> Text {
  "In move {move}, the truck meets the home, as it does once the hitch is bent {brief(angle)}°"
}

test "a plan fails where the plain model's truck first meets its home, and nowhere else" (
  any_rig: Rig,
  any_moves: List<Move>,
) {
  rig = Rig { ..any_rig, hitch_limit: 120, steering_lock: 55 }
  moves = model.comparable_moves(rig, any_moves.first_items(3))
  plan = open_park(rig, moves)
  snapshots = model.drive(rig, plan.start, moves)
  angle = model.meeting_angle(rig) else {
    expect meeting_lines(plan).is_empty()
    return
  }

  // The two tracings differ a little, so they may be a move apart on a near thing.
  lines = meeting_lines(plan)
  bent = snapshots.filter(each => each.hitch_degrees > F64(angle) - 0.01)
  if snapshots.first_where(each => each.truck_to_home() < 0.095) is some(met) {
    expect not review(plan).passes()
    expect bent.any(each => each.move <= met.move and lines == [meeting_line(each.move, angle)])
  } else if bent.is_empty() {
    expect lines.is_empty()
  }
}

// The turn is cut to the tenth of a foot, and then taken back, so the rig ends straight.
test "for any rig, the verdict turns at the step where the plain model's truck meets its home" (
  any_rig: Rig,
  gear: path.Gear,
  is_left: Bool,
) {
  rig = Rig { ..any_rig, hitch_limit: 120, steering_lock: 55 }
  angle = model.meeting_angle(rig) else return
  out = Move { gear, distance: 100, steering: if is_left { 55 } else { -55 } }
  snapshots = model.drive(rig, Plan.blank().start, [out])

  // A corner that barely reaches the wall can brush it between two steps, which only the bend
  // shows.
  brushed = F64(angle) + 0.11
  first = snapshots.find_where(each => each.truck_to_home() < 0.1 or each.hitch_degrees > brushed)
    else return
  for step in max(first - 1, 1)..=first {
    move = Move { ..out, distance: Tenths.units(step) }
    plan = open_park(rig, [move, Move { ..move, gear: gear.opposite }, forward(100)])
    reached = snapshots[step]
    if reached.truck_to_home() < 0.099 or reached.hitch_degrees > brushed {
      expect not review(plan).passes() and meeting_lines(plan) == [meeting_line(1, angle)]
    } else if reached.truck_to_home() > 0.101 {
      expect meeting_lines(plan).is_empty()
      expect review(plan).passes() or reached.hitch_degrees > 119.99
    }
  }
}

test "a truck that swings all the way round has met the home, unless it's too short to reach" {
  // The truck's front corners are 10 ft from the hitch, and the home's wall is the tongue's length.
  tongue: Tenths = each(10.0, 10.1)
  rig = Rig { tongue, tail: 0, wheelbase: 8, nose: 0, truck_width: 12 }
  plan = open_park(rig, [forward(60, 40)])
  expect model.drive(rig, plan.start, plan.moves).last()?.truck_to_home() is some(gap) and gap > 1.0
  expect meeting_lines(plan) == if tongue == 10 { [meeting_line(1, 135)] } else { [] }
}
