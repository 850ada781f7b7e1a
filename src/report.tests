import ./model { Stray, plan_among }
import ./model_checks { check_close_calls }
import ./parks { forward, open_park, straight_run }
import ./plain
import ./printout { close_call_line, close_call_lines, gate_line, lines_under, report_of }
import ./rig { Rig, Setting }
import ./sample
import ./units { Point }

test "the sample's report has the maneuver, the fences and the gaps" {
  expect report_of(sample.plan()) == """
    THE PLAN PASSES
    A 16 by 76 ft home, with a rear overhang of 24 ft.
    Tongue 4 ft, hitch limit 70°, steering lock 40°.
    Truck 8 ft wide, wheelbase 13 ft, nose 4 ft, tail 3 ft.

    Maneuver
      Positions are of the truck's rear axle, in feet east and north.
      Start at (0, -70), heading 0°, with the home straight behind
      1. Forward 35 ft, wheels straight
           to (0, -35), heading 0°, hitch 0°
      2. Forward 62.8 ft, wheels 18° right (radius 40.0 ft)
           to (40, 5), heading 89.9°, hitch 59.1°
      3. Forward 220 ft, wheels straight
           to (260, 5.3), heading 89.9°, hitch 1.3°
      4. Reverse 14 ft, wheels 25° right (radius 27.9 ft)
           to (246.5, 1.8), heading 61.2°, hitch 32.7°
      5. Reverse 100 ft, wheels 8° left (radius 92.5 ft)
           to (151.4, 5.4), heading 123.1°, hitch 8.8°
      6. Reverse 35 ft, wheels 4° left (radius 185.9 ft)
           to (124.1, 27.1), heading 133.9°, hitch 0.6°

    Take down
      Corner fence, 0 to 30 ft from (16, -18) toward (16, -70), before move 2
      No. 13's front fence, 0 to 27 ft from (140, 17) toward (190, 17), before move 5

    Close calls on the way
        0.5 ft  No. 13's front fence (left standing), missed by the rear overhang, 24.8 ft into move 5
        0.9 ft  Corner fence (left standing), missed by the home, 58.5 ft into move 2
        1.6 ft  Old oak, missed by the home, 40.1 ft into move 3

    Final gaps to neighbors
       12.8 ft  Back fence
       16.0 ft  No. 11
       23.1 ft  No. 13
       25.2 ft  No. 13's front fence (where it stands now)
    """
}

test "every problem is given, in the order of the moves" {
  var plan = sample.plan()
  plan.park.obstacles[11].is_removable = false
  plan.park.lot.width = 15
  plan.rig.hitch_limit = 59
  plan.rig.steering_lock = 24
  expect report_of(plan).starts_with("THE PLAN FAILS")
  expect problems(plan, review(plan)) == [
    "In move 2, the hitch is bent 59.1°, past its limit of 59°",
    "In move 3, the hitch is bent 59.1°, past its limit of 59°",
    "Move 4 steers past the truck's lock of 24°",
    "No. 13's front fence is hit by the rear overhang, 10.0 ft into move 5",
    "The home ends with a corner 1.3 ft outside its lot",
  ]
}

test "a plan that fails still lists every hit, and everything to take down, twins included" {
  var plan = sample.plan()
  plan.park.obstacles.push(plan.park.obstacles[10])
  strip = park.Strip { from: plan.start.at, to: plan.start.at, width: 1 }
  for name in ["Sign", "Pump"] {
    plan.park.obstacles.push(Obstacle { name, kind: :tree, strip, is_removable: false })
  }

  printed = report_of(plan)
  expect lines_under("Problems", printed)
    == ["Sign is hit by the truck, at the start", "Pump is hit by the truck, at the start"]
  expect lines_under("Take down", printed) == [
    "Corner fence, 0 to 30 ft from (16, -18) toward (16, -70), before move 2",
    "No. 13's front fence, 0 to 27 ft from (140, 17) toward (190, 17), before move 5",
    "Corner fence, 0 to 30 ft from (16, -18) toward (16, -70), before move 2",
  ]
}

test "a fence that's left standing an inch and a half from the home is a close call" {
  plan = straight_run(-50, 8, 50, 9)
  expect gate_line(plan) == "Gate, 0 to 37 ft from (-50, 8) toward (50, 9), before move 1"
  expect close_call_line(plan).starts_with("0.1 ft  Gate (left standing), missed by the home, ")
  expect close_call_line(plan).ends_with(" ft into move 1")
}

test "a fence has one close call for both of its ends, and none if it all comes down" {
  expect close_call_line(straight_run(-50, -30, -50, 50))
    .starts_with("2.0 ft  Gate (left standing), missed by the home, ")
  expect close_call_lines(straight_run(-50, -10, -50, 10)).is_empty()
}

test "a fence's close call is for its nearer end, whichever way it's drawn" {
  plan = each(straight_run(-50, -30.4, -50, 49.6), straight_run(-50, 49.6, -50, -30.4))
  expect close_call_line(plan).starts_with("1.4 ft  Gate (left standing), missed by the home, ")
}

test "what the plain model touches is printed once, and comes down in time" (
  rig: Rig,
  any_moves: List<Move>,
  strays: List<Stray>,
) {
  moves = model.comparable_moves(rig, any_moves.first_items(3))
  snapshots = model.drive(rig, Plan.blank().start, moves)
  plan = plan_among(rig, moves, snapshots, strays)
  printed = report_of(plan)
  for obstacle in plan.park.obstacles {
    patch = plain.obstacle(obstacle)
    lines = lines_under("Take down", printed).filter(line => line.starts_with(obstacle.name))
    hits = printed.count("{obstacle.name} is hit by")
    if snapshots.first_where(each => each.gap(patch) < 0.04) is some(touch) {
      expect (lines.size, hits) == if obstacle.is_removable { (1, 0) } else { (0, 1) }
      for line in lines {
        expect (line.cut_text("before move ").1?.to_int() else 0) <= touch.move
      }
    } else if model.least_gap(snapshots, patch) > 0.3 {
      expect (lines.size, hits) == (0, 0)
    }
  }
}

test "whatever the plain model misses by under 3 ft is a close call, with its gap" (
  rig: Rig,
  any_moves: List<Move>,
  strays: List<Stray>,
) {
  moves = model.comparable_moves(rig, any_moves.first_items(3))
  snapshots = model.drive(rig, Plan.blank().start, moves)
  check_close_calls(plan_among(rig, moves, snapshots, strays), snapshots)
}

// An obstacle north of the blank plan's rig.
fn beside(name: Str, kind: park.Kind, y: Tenths, width: Tenths) -> Obstacle {
  strip = park.Strip { from: Point { x: -50, y }, to: Point { x: -40, y }, width }
  Obstacle { name, kind, strip, is_removable: false }
}

test "a final gap is rounded down, and the nearest home is listed however far it is" {
  var plan = Plan.blank()
  plan.park.obstacles = [
    beside("Far home", :home, 300, 14),
    beside("Near home", :home, 200, 14),
    beside("Far tree", :tree, 38.6, 1),
    beside("Edge tree", :tree, 38.5, 1),
    beside("Near tree", :tree, 13, 0.1),
  ]
  expect final_gaps(plan, review(plan))
    == ["  4.9 ft  Near tree", " 30.0 ft  Edge tree", "185.0 ft  Near home"]
}

test "any plan has a report, which names a problem exactly when it fails" (plan: Plan) {
  checked = review(plan)
  expect text(plan, checked).contains("\n\nProblems\n  ") == not checked.passes()
  expect problems(plan, checked).is_empty() == checked.passes()
}

// The words that come just before a measurement, at the top of the report.
table words_before(setting: Setting) -> Str {
  :home_width    => "\nA "
  :home_length   => " by "
  :overhang      => "rear overhang of "
  :tongue        => "\nTongue "
  :hitch_limit   => "hitch limit "
  :steering_lock => "steering lock "
  :truck_width   => "\nTruck "
  :wheelbase     => "wheelbase "
  :nose          => "nose "
  :tail          => "tail "
}

test "every measurement of the rig can be read back from the report, pass or fail" (rig: Rig) {
  for plan in [open_park(rig, [forward(100)]), Plan { ..Plan.blank(), rig }] {
    top = Text(report_of(plan).cut_text("\n\n").0)
    for setting in Setting.all {
      number = top.cut_text(words_before(setting)).1?.cut(' ').0.cut_text("°").0.to_float()
      expect number == F64(rig.get(setting))
    }
  }
}

test "a gap that's just short of a tenth isn't rounded up to it" {
  // From corner to corner it's 72,000 ft east and 120 north, or 72,000.099_999_93 ft.
  var plan = Plan.blank()
  strip = park.Strip {
    from: Point { x: 71_993, y: 135 },
    to: Point { x: 72_053, y: 135 },
    width: 14,
  }

  plan.park.obstacles = [Obstacle { name: "Far home", kind: :home, strip, is_removable: false }]
  expect lines_under("Final gaps to neighbors", report_of(plan)) == ["72000.0 ft  Far home"]
}

test "a gap of exactly 10 ft is printed as that, anywhere on the map" {
  (heading, east, north) = each((0, 1, 0), (90, 0, 1), (180, -1, 0), (270, 0, -1))
  at = each(Point { x: 0.1, y: 0.2 }, Point { x: 99_000.3, y: -99_000.7 })
  var plan = Plan { ..Plan.blank(), start: path.Start { at, heading: Tenths(heading) } }
  plan.moves = List.filled(10, Move { gear: :forward, distance: 4.3 })
  trunk = at.moved(Tenths(east * 19), Tenths(north * 19)) else panic("it's on the map")
  _ = plan.park.add_obstacle(:tree, park.Strip { from: trunk, to: trunk, width: 2 })
  expect lines_under("Final gaps to neighbors", report_of(plan)) == ["10.0 ft  Tree 1"]
}

test "each printed final gap is the plain model's, rounded down" (
  rig: Rig,
  any_moves: List<Move>,
  strays: List<Stray>,
) {
  moves = model.comparable_moves(rig, any_moves.first_items(3))
  snapshots = model.drive(rig, Plan.blank().start, moves)
  plan = plan_among(rig, moves, snapshots, strays)
  lines = lines_under("Final gaps to neighbors", report_of(plan))
  gaps = plan.park.obstacles.map(
    obstacle => (obstacle, snapshots[snapshots.size - 1].home.gap(plain.obstacle(obstacle)))
  )

  // The two tracings differ a little, but they start from the same place.
  error = if moves.is_empty() { 1e-9 } else { 0.005 }
  for (obstacle, gap) in gaps {
    printed = lines
      .filter(line => line.contains(obstacle.name))
      .filter_map(line => line.cut(' ').0.to_float())
    is_nearest_home = obstacle.kind is :home
      and gaps.all(
        other => other.0.kind is not :home or other.0 == obstacle or other.1 > gap + 0.01
      )
    if gap < 30.0 or is_nearest_home { expect printed.size == 1 }
    for feet in printed { expect gap - 0.1 - error < feet <= gap + error }
  }
}
