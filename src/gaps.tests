import ./model { Stray, plan_among }
import ./model_checks { check_close_calls }
import ./parks { straight_run }
import ./path { Move }
import ./plain
import ./plan { Plan }
import ./printout { only_close_call, close_call_lines, gate_line, lines_under, report_of }
import ./rig { Rig }
import ./units { Point, Tenths }

test "a fence that's left standing an inch and a half from the home is a close call" {
  plan = straight_run(-50, 8, 50, 9)
  expect gate_line(plan) == "Gate, 0 to 37 ft from (-50, 8) toward (50, 9), before move 1"
  expect only_close_call(plan).starts_with("0.1 ft  Gate (left standing), missed by the home, ")
  expect only_close_call(plan).ends_with(" ft into move 1")
}

test "a fence has one close call for both of its ends, and none if it all comes down" {
  expect only_close_call(straight_run(-50, -30, -50, 50))
    .starts_with("2.0 ft  Gate (left standing), missed by the home, ")
  expect close_call_lines(straight_run(-50, -10, -50, 10)).is_empty()
}

test "a fence's close call is for its nearer end, whichever way it's drawn" {
  plan = each(straight_run(-50, -30.4, -50, 49.6), straight_run(-50, 49.6, -50, -30.4))
  expect only_close_call(plan).starts_with("1.4 ft  Gate (left standing), missed by the home, ")
}

test "whatever the plain model misses by under 3 ft is a close call, with its gap" (
  rig: Rig,
  any_moves: List<Move>,
  strays: List<Stray>,
) {
  moves = model.comparable_moves(rig, any_moves.first_items(3))
  snapshots = model.drive(rig, Plan.blank().start, moves)
  check_close_calls(plan_among(rig, moves, snapshots, strays), snapshots)
}

// An obstacle north of the blank plan's rig.
fn beside(name: Str, kind: park.Kind, y: Tenths, width: Tenths) -> Obstacle {
  strip = park.Strip { from: Point { x: -50, y }, to: Point { x: -40, y }, width }
  Obstacle { name, kind, strip, is_removable: false }
}

test "a final gap is rounded down, and the nearest home is listed however far it is" {
  var plan = Plan.blank()
  plan.park.obstacles = [
    beside("Far home", :home, 300, 14),
    beside("Near home", :home, 200, 14),
    beside("Far tree", :tree, 38.6, 1),
    beside("Edge tree", :tree, 38.5, 1),
    beside("Near tree", :tree, 13, 0.1),
  ]
  expect report_of(plan).cut_text("\nFinal gaps to neighbors\n").1
    == "    4.9 ft  Near tree\n   30.0 ft  Edge tree\n  185.0 ft  Near home"
}

test "a gap that's just short of a tenth isn't rounded up to it" {
  // From corner to corner it's 72,000 ft east and 120 north, or 72,000.099_999_93 ft.
  var plan = Plan.blank()
  strip = park.Strip {
    from: Point { x: 71_993, y: 135 },
    to: Point { x: 72_053, y: 135 },
    width: 14,
  }

  plan.park.obstacles = [Obstacle { name: "Far home", kind: :home, strip, is_removable: false }]
  expect lines_under("Final gaps to neighbors", report_of(plan)) == ["72000.0 ft  Far home"]
}

test "a gap of exactly 10 ft is printed as that, anywhere on the map" {
  (heading, east, north) = each((0, 1, 0), (90, 0, 1), (180, -1, 0), (270, 0, -1))
  at = each(Point { x: 0.1, y: 0.2 }, Point { x: 99_000.3, y: -99_000.7 })
  var plan = Plan { ..Plan.blank(), start: path.Start { at, heading: Tenths(heading) } }
  plan.moves = List.filled(10, Move { gear: :forward, distance: 4.3 })
  trunk = at.moved(Tenths(east * 19), Tenths(north * 19)) else panic("it's on the map")
  _ = plan.park.add_obstacle(:tree, park.Strip { from: trunk, to: trunk, width: 2 })
  expect lines_under("Final gaps to neighbors", report_of(plan)) == ["10.0 ft  Tree 1"]
}

test "each printed final gap is the plain model's, rounded down" (
  rig: Rig,
  any_moves: List<Move>,
  strays: List<Stray>,
) {
  moves = model.comparable_moves(rig, any_moves.first_items(3))
  snapshots = model.drive(rig, Plan.blank().start, moves)
  plan = plan_among(rig, moves, snapshots, strays)
  lines = lines_under("Final gaps to neighbors", report_of(plan))
  gaps = plan.park.obstacles.map(
    obstacle => (obstacle, snapshots[snapshots.size - 1].home.gap(plain.obstacle(obstacle)))
  )

  // The two tracings differ a little, but they start from the same place.
  error = if moves.is_empty() { 1e-9 } else { 0.005 }
  for (obstacle, gap) in gaps {
    printed = lines
      .filter(line => line.contains(obstacle.name))
      .filter_map(line => line.cut(' ').0.to_float())
    is_nearest_home = obstacle.kind is :home
      and gaps.all(
        other => other.0.kind is not :home or other.0 == obstacle or other.1 > gap + 0.01
      )
    if gap < 30.0 or is_nearest_home { expect printed.size == 1 }
    for feet in printed { expect gap - 0.1 - error < feet <= gap + error }
  }
}
