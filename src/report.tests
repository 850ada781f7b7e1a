import ./model { Stray, plan_among }
import ./model_checks { check_close_calls, check_stretches }
import ./parks { back, forward, open_park }
import ./plain
import ./printout { lines_under, printed_stretches, report_of }
import ./rig { Rig, Setting }
import ./sample

test "the sample's report has the maneuver, the fences and the gaps" {
  expect report_of(sample.plan()) == """
    THE PLAN PASSES
    A 16 by 76 ft home, with a rear overhang of 24 ft.
    Tongue 4 ft, hitch limit 70°, steering lock 40°.
    Truck 8 ft wide, wheelbase 13 ft, nose 4 ft, tail 3 ft.

    Maneuver
      Positions are of the truck's rear axle, in feet east and north.
      Start at (0, -70), heading 0°, with the home straight behind
      1. Forward 35 ft, wheels straight
           to (0, -35), heading 0°, hitch 0°
      2. Forward 62.8 ft, wheels 18° right (radius 40.0 ft)
           to (40, 5), heading 89.9°, hitch 59.1°
      3. Forward 220 ft, wheels straight
           to (260, 5.3), heading 89.9°, hitch 1.3°
      4. Reverse 14 ft, wheels 25° right (radius 27.9 ft)
           to (246.5, 1.8), heading 61.2°, hitch 32.7°
      5. Reverse 100 ft, wheels 8° left (radius 92.5 ft)
           to (151.4, 5.4), heading 123.1°, hitch 8.8°
      6. Reverse 35 ft, wheels 4° left (radius 185.9 ft)
           to (124.1, 27.1), heading 133.9°, hitch 0.6°

    Take down
      Corner fence, 0 to 30 ft from (16, -18) toward (16, -70), before move 2
      No. 13's front fence, 0 to 27 ft from (140, 17) toward (190, 17), before move 5

    Close calls on the way
        0.5 ft  No. 13's front fence (left standing), missed by the rear overhang, 24.8 ft into move 5
        0.9 ft  Corner fence (left standing), missed by the home, 58.5 ft into move 2
        1.6 ft  Old oak, missed by the home, 40.1 ft into move 3

    Final gaps to neighbors
       12.8 ft  Back fence
       16.0 ft  No. 11
       23.1 ft  No. 13
       25.2 ft  No. 13's front fence (where it stands now)
    """
}

test "every problem is given, in the order of the moves" {
  var plan = sample.plan()
  plan.park.obstacles[11].is_removable = false
  plan.park.lot.width = 15
  plan.rig.hitch_limit = 59
  plan.rig.steering_lock = 24
  expect report_of(plan).starts_with("THE PLAN FAILS")
  expect problems(plan, review(plan)) == [
    "In move 2, the hitch is bent 59.1°, past its limit of 59°",
    "In move 3, the hitch is bent 59.1°, past its limit of 59°",
    "Move 4 steers past the truck's lock of 24°",
    "No. 13's front fence is hit by the rear overhang, 10.0 ft into move 5",
    "The home ends with a corner 1.3 ft outside its lot",
  ]
}

test "a plan that fails still lists every hit, and everything to take down, twins included" {
  var plan = sample.plan()
  plan.park.obstacles.push(plan.park.obstacles[10])
  strip = park.Strip { from: plan.start.at, to: plan.start.at, width: 1 }
  for name in ["Sign", "Pump"] {
    plan.park.obstacles.push(Obstacle { name, kind: :tree, strip, is_removable: false })
  }

  printed = report_of(plan)
  expect lines_under("Problems", printed)
    == ["Sign is hit by the truck, at the start", "Pump is hit by the truck, at the start"]
  expect lines_under("Take down", printed) == [
    "Corner fence, 0 to 30 ft from (16, -18) toward (16, -70), before move 2",
    "No. 13's front fence, 0 to 27 ft from (140, 17) toward (190, 17), before move 5",
    "Corner fence, 0 to 30 ft from (16, -18) toward (16, -70), before move 2",
  ]
}

// The rig pulls 200 ft east onto its lot, with a removable fence named Gate between these points.
fn straight_run(x1: Tenths, y1: Tenths, x2: Tenths, y2: Tenths) -> Plan {
  strip = parks.strip(x1, y1, x2, y2, 0.5)
  gate = Obstacle { name: "Gate", kind: :fence, strip, is_removable: true }
  Plan {
    rig: Rig {},
    park: park.Park { lot: parks.strip(10, 0, 100, 0, 30), lanes: [], obstacles: [gate] },
    start: path.Start { at: Point { x: -100, y: 0 }, heading: 90 },
    moves: [forward(200)],
  }
}

// The one line under "Take down".
fn gate_line(plan: Plan, passes: Bool = true) -> Text {
  printed = report_of(plan)
  expect printed.starts_with(if passes { "THE PLAN PASSES" } else { "THE PLAN FAILS" })
  [line] = lines_under("Take down", printed) else panic("there isn't just one line")
  line
}

test "a fence comes down where the home crosses it, with a foot to spare" {
  var plan = straight_run(-50, -30, -50, 50)
  expect gate_line(plan) == "Gate, 20 to 40 ft from (-50, -30) toward (-50, 50), before move 1"
  plan.rig.home_width = 15
  expect gate_line(plan) == "Gate, 21 to 39 ft from (-50, -30) toward (-50, 50), before move 1"
}

test "the feet are measured along the fence, from the end that it was drawn from" {
  expect gate_line(straight_run(-50, 50, -50, -30))
    == "Gate, 40 to 60 ft from (-50, 50) toward (-50, -30), before move 1"
  expect gate_line(straight_run(-70, -15, -30, 15))
    == "Gate, 10 to 40 ft from (-70, -15) toward (-30, 15), before move 1"
}

test "a fence comes down where only the truck reaches it, or only the tongue" {
  expect gate_line(straight_run(110, -30, 110, 50))
    == "Gate, 24 to 36 ft from (110, -30) toward (110, 50), before move 1"
  expect gate_line(straight_run(95, -30, 95, 50)).starts_with("Gate, 24 to 36 ft")
  expect gate_line(Plan { ..straight_run(-105, -30, -105, 50), moves: [] }, passes: false)
    .starts_with("Gate, 25 to 35 ft")
}

test "a stretch stops at the fence's ends, and isn't given if it's the whole fence" {
  expect gate_line(straight_run(-50, -30, -50, 2.5))
    == "Gate, 20 to 33 ft from (-50, -30) toward (-50, 2.5), before move 1"
  expect gate_line(straight_run(-50, -11, -50, 11))
    == "Gate, 1 to 21 ft from (-50, -11) toward (-50, 11), before move 1"
  expect gate_line(straight_run(-50, -10, -50, 10))
    == "Gate, from (-50, -10) to (-50, 10), before move 1"
  expect gate_line(straight_run(-50, -10, -50, 9.5))
    == "Gate, from (-50, -10) to (-50, 9.5), before move 1"
  expect gate_line(straight_run(-50, -10, -50, 10.1)).starts_with("Gate, 0 to 20 ft")
}

test "a fence that's very short, or has no length, comes down whole" {
  expect gate_line(straight_run(-50, 0, -50, 0)) == "Gate, at (-50, 0), before move 1"
  end: Tenths = each(8.1, 9.0, 9.1, 10.0)
  expect gate_line(straight_run(-50, 8, -50, end))
    == "Gate, from (-50, 8) to (-50, {brief(end)}), before move 1"
}

test "a plan that fails gives the stretch too, even one that's under the rig at the start" {
  expect gate_line(Plan { ..straight_run(-150, -30, -150, 50), moves: [] }, passes: false)
    == "Gate, 20 to 40 ft from (-150, -30) toward (-150, 50), before the start"
}

test "a removable hedge or home comes down whole, and a fixed fence not at all" {
  var plan = straight_run(-50, -30, -50, 50)
  plan.park.obstacles[0].kind = each(park.Kind.tree, park.Kind.home)
  expect gate_line(plan) == "Gate, from (-50, -30) to (-50, 50), before move 1"

  plan.park.obstacles[0].kind = :fence
  plan.park.obstacles[0].is_removable = false
  printed = report_of(plan)
  expect printed.starts_with("THE PLAN FAILS") and lines_under("Take down", printed).is_empty()
}

test "a place that's exactly a tenth of a foot from the rig isn't in the way" {
  var plan = straight_run(-50, -30, -50, 50)
  plan.rig.home_width = 15.8
  expect gate_line(plan).starts_with("Gate, 21 to 39 ft")
  plan.rig.home_width = 15.9
  expect gate_line(plan).starts_with("Gate, 20 to 40 ft")
}

test "a thick fence is in the way on either face, and where the rig is inside it" {
  // Its faces are 4 ft north and south of its line, so it's touched from 4.8 to 45.2 ft along.
  var slanted = straight_run(-70, -15, -30, 15)
  slanted.park.obstacles[0].strip.width = 10
  expect gate_line(slanted).starts_with("Gate, 3 to 47 ft")

  var wide = straight_run(-50, -30, -50, 50)
  wide.park.obstacles[0].strip.width = 1000
  expect gate_line(wide).starts_with("Gate, 20 to 40 ft")
}

test "a fence that's crossed twice has two stretches, which are due before the first crossing" {
  // The rig turns left through half a circle of 100 ft, and crosses again at y = 200.
  var plan = straight_run(-50, -30, -50, 300)
  plan.moves = [forward(300), forward(314.5, 7.4), forward(400), back(1)]
  expect gate_line(plan, passes: false)
    == "Gate, 20 to 40 and 220 to 240 ft from (-50, -30) toward (-50, 300), before move 1"
}

// The rig crosses x = -50 going east, turns left, and crosses it again near y = 120.
fn there_and_back(south: Tenths, north: Tenths) -> Plan {
  var plan = straight_run(-50, south, -50, north)
  plan.park.lot = parks.strip(-210, 120, -100, 120, 40)
  plan.moves = [forward(100), forward(188.5, 12.2), forward(200)]
  plan
}

test "the middle of a fence is left standing between two crossings" {
  plan = there_and_back(-30, 150)
  expect gate_line(plan)
    == "Gate, 19 to 40 and 131 to 158 ft from (-50, -30) toward (-50, 150), before move 1"
  expect close_call_line(plan).starts_with("1.4 ft  Gate (left standing), missed by ")
}

test "a fence that loses both of its ends doesn't come down whole, and its middle is a close call" {
  plan = there_and_back(-5, 125)
  expect gate_line(plan)
    == "Gate, 0 to 15 and 106 to 130 ft from (-50, -5) toward (-50, 125), before move 1"
  expect close_call_line(plan).starts_with("1.9 ft  Gate (left standing), missed by ")
}

test "a fence that's crossed three times has three stretches" {
  var plan = there_and_back(-30, 300)
  plan.moves += [forward(188.5, -12.2), forward(300)]
  expect gate_line(plan, passes: false).starts_with("Gate, 19 to 40 and 131 to 158 and ")
  expect printed_stretches(gate_line(plan, passes: false)).size == 3
  check_stretches(plan, model.drive(plan.rig, plan.start, plan.moves))
}

test "10 ft of a fence can stand between two stretches, but not 9" {
  // It runs under the home and the truck, and just clear of the tongue.
  var plan = Plan { ..straight_run(-220, 3.8, -60, 3.8), moves: [], rig: Rig { tongue: 14 } }
  expect gate_line(plan, passes: false)
    == "Gate, 25 to 105 and 115 to 139 ft from (-220, 3.8) toward (-60, 3.8), before the start"
  expect close_call_line(plan) == "0.5 ft  Gate (left standing), missed by the tongue, at the start"

  plan.rig.tongue = 13
  expect gate_line(plan, passes: false).starts_with("Gate, 26 to 139 ft from ")
  expect close_call_line(plan).starts_with("2.0 ft  Gate (left standing), missed by ")
}

test "a fence as long as the map has a stretch, whether it's crossed or driven along" {
  expect gate_line(straight_run(-50, -100_000, -50, 100_000))
    .starts_with("Gate, 99990 to 100010 ft")

  // The rig covers x = -183 to 117.
  expect gate_line(straight_run(-100_000, 0, 100_000, 0)).starts_with("Gate, 99815 to 100119 ft")
}

fn close_call_lines(plan: Plan) -> List<Text> {
  lines_under("Close calls on the way", report_of(plan))
}

// The one line under "Close calls on the way".
fn close_call_line(plan: Plan) -> Text {
  lines = close_call_lines(plan)
  expect lines.size == 1
  lines[0]
}

test "a fence that's left standing an inch and a half from the home is a close call" {
  plan = straight_run(-50, 8, 50, 9)
  expect gate_line(plan) == "Gate, 0 to 37 ft from (-50, 8) toward (50, 9), before move 1"
  expect close_call_line(plan).starts_with("0.1 ft  Gate (left standing), missed by the home, ")
  expect close_call_line(plan).ends_with(" ft into move 1")
}

test "a fence has one close call for both of its ends, and none if it all comes down" {
  expect close_call_line(straight_run(-50, -30, -50, 50))
    .starts_with("2.0 ft  Gate (left standing), missed by the home, ")
  expect close_call_lines(straight_run(-50, -10, -50, 10)).is_empty()
}

test "a fence's close call is for its nearer end, whichever way it's drawn" {
  plan = each(straight_run(-50, -30.4, -50, 49.6), straight_run(-50, 49.6, -50, -30.4))
  expect close_call_line(plan).starts_with("1.4 ft  Gate (left standing), missed by the home, ")
}

test "what the plain model touches is printed once, and comes down in time" (
  rig: Rig,
  any_moves: List<Move>,
  strays: List<Stray>,
) {
  moves = model.comparable_moves(rig, any_moves.first_items(3))
  snapshots = model.drive(rig, Plan.blank().start, moves)
  plan = plan_among(rig, moves, snapshots, strays)
  printed = report_of(plan)
  for obstacle in plan.park.obstacles {
    patch = plain.obstacle(obstacle)
    lines = lines_under("Take down", printed).filter(line => line.starts_with(obstacle.name))
    hits = printed.count("{obstacle.name} is hit by")
    if snapshots.first_where(each => each.gap(patch) < 0.04) is some(touch) {
      expect (lines.size, hits) == if obstacle.is_removable { (1, 0) } else { (0, 1) }
      for line in lines {
        expect (line.cut_text("before move ").1?.to_int() else 0) <= touch.move
      }
    } else if model.least_gap(snapshots, patch) > 0.3 {
      expect (lines.size, hits) == (0, 0)
    }
  }
}

test "whatever the plain model misses by under 3 ft is a close call, with its gap" (
  rig: Rig,
  any_moves: List<Move>,
  strays: List<Stray>,
) {
  moves = model.comparable_moves(rig, any_moves.first_items(3))
  snapshots = model.drive(rig, Plan.blank().start, moves)
  check_close_calls(plan_among(rig, moves, snapshots, strays), snapshots)
}

test "the plain model never touches what's left of a fence, and needs all that comes down" (
  rig: Rig,
  any_moves: List<Move>,
  stray: Stray,
) {
  moves = model.comparable_moves(rig, any_moves.first_items(3))
  snapshots = model.drive(rig, Plan.blank().start, moves)
  drawn = Stray { ..stray, kind: :fence, is_removable: true, has_length: true }
  var plan = plan_among(rig, moves, snapshots, [drawn, drawn, drawn])

  // It begins beside the rig, so one copy is drawn the other way, and one goes on past the rig.
  strip = plan.park.obstacles[0].strip
  plan.park.obstacles[1].strip = park.Strip { ..strip, from: strip.to, to: strip.from }
  plan.park.obstacles[2].strip.from =
    model.nearest_point(plain.spot(strip.from) * 3.0 - plain.spot(strip.to) * 2.0)
  check_stretches(plan, snapshots)
  check_close_calls(plan, snapshots)
}

test "the plain model agrees with the stretches of a fence that the rig weaves across" (
  rig: Rig,
  one: Stray,
  other: Stray,
) {
  moves = [forward(50, 15), forward(100, -15), forward(100, 15)]
  snapshots = model.drive(rig, Plan.blank().start, moves)
  var plan = plan_among(rig, moves, snapshots, [Stray { ..one, kind: :fence, is_removable: true }])

  // It runs from beside some corner of the rig on the path, to beside another at its end.
  plan.park.obstacles[0].strip.to = other.beside(snapshots[snapshots.size - 1]).strip.from
  check_stretches(plan, snapshots)
  check_close_calls(plan, snapshots)
}

test "the plain model agrees with the stretches of fences all across the sample's path" {
  var plan = sample.plan()
  for n in 0..12 {
    x = Tenths(n * 22 - 20)
    _ = plan.park.add_obstacle(:fence, parks.strip(x, -100, x + 70, 110, 0.5))
  }

  plan.moves.truncate(4)
  expect lines_under("Take down", report_of(plan)).count(line => line.contains(" toward ")) >= 10
  snapshots = model.drive(plan.rig, plan.start, plan.moves)
  check_stretches(plan, snapshots)
  check_close_calls(plan, snapshots)
}

// An obstacle north of the blank plan's rig.
fn beside(name: Str, kind: park.Kind, y: Tenths, width: Tenths) -> Obstacle {
  strip = park.Strip { from: Point { x: -50, y }, to: Point { x: -40, y }, width }
  Obstacle { name, kind, strip, is_removable: false }
}

test "a final gap is rounded down, and the nearest home is listed however far it is" {
  var plan = Plan.blank()
  plan.park.obstacles = [
    beside("Far home", :home, 300, 14),
    beside("Near home", :home, 200, 14),
    beside("Far tree", :tree, 38.6, 1),
    beside("Edge tree", :tree, 38.5, 1),
    beside("Near tree", :tree, 13, 0.1),
  ]
  expect final_gaps(plan, review(plan))
    == ["  4.9 ft  Near tree", " 30.0 ft  Edge tree", "185.0 ft  Near home"]
}

test "any plan has a report, which names a problem exactly when it fails" (plan: Plan) {
  checked = review(plan)
  expect text(plan, checked).contains("\n\nProblems\n  ") == not checked.passes()
  expect problems(plan, checked).is_empty() == checked.passes()
}

// The words that come just before a measurement, at the top of the report.
table words_before(setting: Setting) -> Str {
  :home_width    => "\nA "
  :home_length   => " by "
  :overhang      => "rear overhang of "
  :tongue        => "\nTongue "
  :hitch_limit   => "hitch limit "
  :steering_lock => "steering lock "
  :truck_width   => "\nTruck "
  :wheelbase     => "wheelbase "
  :nose          => "nose "
  :tail          => "tail "
}

test "every measurement of the rig can be read back from the report, pass or fail" (rig: Rig) {
  for plan in [open_park(rig, [forward(100)]), Plan { ..Plan.blank(), rig }] {
    top = Text(report_of(plan).cut_text("\n\n").0)
    for setting in Setting.all {
      number = top.cut_text(words_before(setting)).1?.cut(' ').0.cut_text("°").0.to_float()
      expect number == F64(rig.get(setting))
    }
  }
}

test "a gap that's just short of a tenth isn't rounded up to it" {
  // From corner to corner it's 72,000 ft east and 120 north, or 72,000.099_999_93 ft.
  var plan = Plan.blank()
  strip = park.Strip {
    from: Point { x: 71_993, y: 135 },
    to: Point { x: 72_053, y: 135 },
    width: 14,
  }

  plan.park.obstacles = [Obstacle { name: "Far home", kind: :home, strip, is_removable: false }]
  expect lines_under("Final gaps to neighbors", report_of(plan)) == ["72000.0 ft  Far home"]
}

test "a gap of exactly 10 ft is printed as that, anywhere on the map" {
  (heading, east, north) = each((0, 1, 0), (90, 0, 1), (180, -1, 0), (270, 0, -1))
  at = each(Point { x: 0.1, y: 0.2 }, Point { x: 99_000.3, y: -99_000.7 })
  var plan = Plan { ..Plan.blank(), start: path.Start { at, heading: Tenths(heading) } }
  plan.moves = List.filled(10, Move { gear: :forward, distance: 4.3 })
  trunk = at.moved(Tenths(east * 19), Tenths(north * 19)) else panic("it's on the map")
  _ = plan.park.add_obstacle(:tree, park.Strip { from: trunk, to: trunk, width: 2 })
  expect lines_under("Final gaps to neighbors", report_of(plan)) == ["10.0 ft  Tree 1"]
}

test "each printed final gap is the plain model's, rounded down" (
  rig: Rig,
  any_moves: List<Move>,
  strays: List<Stray>,
) {
  moves = model.comparable_moves(rig, any_moves.first_items(3))
  snapshots = model.drive(rig, Plan.blank().start, moves)
  plan = plan_among(rig, moves, snapshots, strays)
  lines = lines_under("Final gaps to neighbors", report_of(plan))
  gaps = plan.park.obstacles.map(
    obstacle => (obstacle, snapshots[snapshots.size - 1].home.gap(plain.obstacle(obstacle)))
  )

  // The two tracings differ a little, but they start from the same place.
  error = if moves.is_empty() { 1e-9 } else { 0.005 }
  for (obstacle, gap) in gaps {
    printed = lines
      .filter(line => line.contains(obstacle.name))
      .filter_map(line => line.cut(' ').0.to_float())
    is_nearest_home = obstacle.kind is :home
      and gaps.all(
        other => other.0.kind is not :home or other.0 == obstacle or other.1 > gap + 0.01
      )
    if gap < 30.0 or is_nearest_home { expect printed.size == 1 }
    for feet in printed { expect gap - 0.1 - error < feet <= gap + error }
  }
}

expect compass(geometry.from_compass(359.99)) == "0"
