import ./model { Stray, plan_among }
import ./parks { forward, open_park }
import ./plain
import ./printout { lines_under, report_of }
import ./rig { Rig, Setting }
import ./sample

test "the sample's report has the maneuver, the fences and the gaps" {
  expect report_of(sample.plan()) == """
    THE PLAN PASSES
    A 16 by 76 ft home, with a rear overhang of 24 ft.
    Tongue 4 ft, hitch limit 70°, steering lock 40°.
    Truck 8 ft wide, wheelbase 13 ft, nose 4 ft, tail 3 ft.

    Maneuver
      Positions are of the truck's rear axle, in feet east and north.
      Start at (0, -70), heading 0°, with the home straight behind
      1. Forward 35 ft, wheels straight
           to (0, -35), heading 0°, hitch 0°
      2. Forward 62.8 ft, wheels 18° right (radius 40.0 ft)
           to (40, 5), heading 89.9°, hitch 59.1°
      3. Forward 220 ft, wheels straight
           to (260, 5.3), heading 89.9°, hitch 1.3°
      4. Reverse 14 ft, wheels 25° right (radius 27.9 ft)
           to (246.5, 1.8), heading 61.2°, hitch 32.7°
      5. Reverse 100 ft, wheels 8° left (radius 92.5 ft)
           to (151.4, 5.4), heading 123.1°, hitch 8.8°
      6. Reverse 35 ft, wheels 4° left (radius 185.9 ft)
           to (124.1, 27.1), heading 133.9°, hitch 0.6°

    Take down
      Corner fence, 0 to 30 ft from (16, -18) toward (16, -70), before move 2
      No. 13's front fence, 0 to 27 ft from (140, 17) toward (190, 17), before move 5

    Close calls on the way
        0.5 ft  No. 13's front fence (left standing), missed by the rear overhang, 24.8 ft into move 5
        0.9 ft  Corner fence (left standing), missed by the home, 58.5 ft into move 2
        1.6 ft  Old oak, missed by the home, 40.1 ft into move 3

    Final gaps to neighbors
       12.8 ft  Back fence
       16.0 ft  No. 11
       23.1 ft  No. 13
       25.2 ft  No. 13's front fence (where it stands now)
    """
}

test "every problem is given, in the order of the moves" {
  var plan = sample.plan()
  plan.park.obstacles[11].is_removable = false
  plan.park.lot.width = 15
  plan.rig.hitch_limit = 59
  plan.rig.steering_lock = 24
  expect report_of(plan).starts_with("THE PLAN FAILS")
  expect problems(plan, review(plan)) == [
    "In move 2, the hitch is bent 59.1°, past its limit of 59°",
    "In move 3, the hitch is bent 59.1°, past its limit of 59°",
    "Move 4 steers past the truck's lock of 24°",
    "No. 13's front fence is hit by the rear overhang, 10.0 ft into move 5",
    "The home ends with a corner 1.3 ft outside its lot",
  ]
}

test "a plan that fails still lists every hit, and everything to take down, twins included" {
  var plan = sample.plan()
  plan.park.obstacles.push(plan.park.obstacles[10])
  strip = park.Strip { from: plan.start.at, to: plan.start.at, width: 1 }
  for name in ["Sign", "Pump"] {
    plan.park.obstacles.push(Obstacle { name, kind: :tree, strip, is_removable: false })
  }

  printed = report_of(plan)
  expect lines_under("Problems", printed)
    == ["Sign is hit by the truck, at the start", "Pump is hit by the truck, at the start"]
  expect lines_under("Take down", printed) == [
    "Corner fence, 0 to 30 ft from (16, -18) toward (16, -70), before move 2",
    "No. 13's front fence, 0 to 27 ft from (140, 17) toward (190, 17), before move 5",
    "Corner fence, 0 to 30 ft from (16, -18) toward (16, -70), before move 2",
  ]
}

test "what the plain model touches is printed once, and comes down in time" (
  rig: Rig,
  any_moves: List<Move>,
  strays: List<Stray>,
) {
  moves = model.comparable_moves(rig, any_moves.first_items(3))
  snapshots = model.drive(rig, Plan.blank().start, moves)
  plan = plan_among(rig, moves, snapshots, strays)
  printed = report_of(plan)
  for obstacle in plan.park.obstacles {
    patch = plain.obstacle(obstacle)
    lines = lines_under("Take down", printed).filter(line => line.starts_with(obstacle.name))
    hits = printed.count("{obstacle.name} is hit by")
    if snapshots.first_where(each => each.gap(patch) < 0.04) is some(touch) {
      expect (lines.size, hits) == if obstacle.is_removable { (1, 0) } else { (0, 1) }
      for line in lines {
        expect (line.cut_text("before move ").1?.to_int() else 0) <= touch.move
      }
    } else if model.least_gap(snapshots, patch) > 0.3 {
      expect (lines.size, hits) == (0, 0)
    }
  }
}

test "any plan has a report, which names a problem exactly when it fails" (plan: Plan) {
  checked = review(plan)
  expect text(plan, checked).contains("\n\nProblems\n  ") == not checked.passes()
  expect problems(plan, checked).is_empty() == checked.passes()
}

// The words that come just before a measurement, at the top of the report.
table words_before(setting: Setting) -> Str {
  :home_width    => "\nA "
  :home_length   => " by "
  :overhang      => "rear overhang of "
  :tongue        => "\nTongue "
  :hitch_limit   => "hitch limit "
  :steering_lock => "steering lock "
  :truck_width   => "\nTruck "
  :wheelbase     => "wheelbase "
  :nose          => "nose "
  :tail          => "tail "
}

test "every measurement of the rig can be read back from the report, pass or fail" (rig: Rig) {
  for plan in [open_park(rig, [forward(100)]), Plan { ..Plan.blank(), rig }] {
    top = Text(report_of(plan).cut_text("\n\n").0)
    for setting in Setting.all {
      number = top.cut_text(words_before(setting)).1?.cut(' ').0.cut_text("°").0.to_float()
      expect number == F64(rig.get(setting))
    }
  }
}
