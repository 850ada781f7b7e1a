import ./model { Stray, plan_among }
import ./model_checks { check_close_calls, check_stretches }
import ./parks { back, forward, straight_run, strip, there_and_back }
import ./path { Move }
import ./plain
import ./plan { Plan }
import ./printout { only_close_call, gate_line, lines_under, printed_stretches, report_of }
import ./rig { Rig }
import ./sample
import ./units { Tenths, brief }

test "a length that's a whole number of feet isn't rounded up to the next" {
  expect length_rounded_up(strip(14.4, 24.4, 44.4, 64.4, 0.5)) == 50
  expect length_rounded_up(strip(0, 0, 50, 0.1, 0.5)) == 51
  expect length_rounded_up(strip(0, 0, 0, 0.1, 0.5)) == 1
  expect length_rounded_up(strip(7, 7, 7, 7, 0.5)) == 0
}

test "a fence comes down where the home crosses it, with a foot to spare" {
  var plan = straight_run(-50, -30, -50, 50)
  expect gate_line(plan) == "Gate, 20 to 40 ft from (-50, -30) toward (-50, 50), before move 1"
  plan.rig.home_width = 15
  expect gate_line(plan) == "Gate, 21 to 39 ft from (-50, -30) toward (-50, 50), before move 1"
}

test "the feet are measured along the fence, from the end that it was drawn from" {
  expect gate_line(straight_run(-50, 50, -50, -30))
    == "Gate, 40 to 60 ft from (-50, 50) toward (-50, -30), before move 1"
  expect gate_line(straight_run(-70, -15, -30, 15))
    == "Gate, 10 to 40 ft from (-70, -15) toward (-30, 15), before move 1"
}

test "a fence comes down where only the truck reaches it, or only the tongue" {
  expect gate_line(straight_run(110, -30, 110, 50))
    == "Gate, 24 to 36 ft from (110, -30) toward (110, 50), before move 1"
  expect gate_line(straight_run(95, -30, 95, 50)).starts_with("Gate, 24 to 36 ft")
  expect gate_line(Plan { ..straight_run(-105, -30, -105, 50), moves: [] }, passes: false)
    .starts_with("Gate, 25 to 35 ft")
}

test "a stretch stops at the fence's ends, and isn't given if it's the whole fence" {
  expect gate_line(straight_run(-50, -30, -50, 2.5))
    == "Gate, 20 to 33 ft from (-50, -30) toward (-50, 2.5), before move 1"
  expect gate_line(straight_run(-50, -11, -50, 11))
    == "Gate, 1 to 21 ft from (-50, -11) toward (-50, 11), before move 1"
  expect gate_line(straight_run(-50, -10, -50, 10))
    == "Gate, from (-50, -10) to (-50, 10), before move 1"
  expect gate_line(straight_run(-50, -10, -50, 9.5))
    == "Gate, from (-50, -10) to (-50, 9.5), before move 1"
  expect gate_line(straight_run(-50, -10, -50, 10.1)).starts_with("Gate, 0 to 20 ft")
}

test "a fence that's very short, or has no length, comes down whole" {
  expect gate_line(straight_run(-50, 0, -50, 0)) == "Gate, at (-50, 0), before move 1"
  end: Tenths = each(8.1, 9.0, 9.1, 10.0)
  expect gate_line(straight_run(-50, 8, -50, end))
    == "Gate, from (-50, 8) to (-50, {brief(end)}), before move 1"
}

test "a plan that fails gives the stretch too, even one that's under the rig at the start" {
  expect gate_line(Plan { ..straight_run(-150, -30, -150, 50), moves: [] }, passes: false)
    == "Gate, 20 to 40 ft from (-150, -30) toward (-150, 50), before the start"
}

test "a removable hedge or home comes down whole, and a fixed fence not at all" {
  var plan = straight_run(-50, -30, -50, 50)
  plan.park.obstacles[0].kind = each(park.Kind.tree, park.Kind.home)
  expect gate_line(plan) == "Gate, from (-50, -30) to (-50, 50), before move 1"

  plan.park.obstacles[0].kind = :fence
  plan.park.obstacles[0].is_removable = false
  printed = report_of(plan)
  expect printed.starts_with("THE PLAN FAILS") and lines_under("Take down", printed).is_empty()
}

test "a place that's exactly a tenth of a foot from the rig isn't in the way" {
  var plan = straight_run(-50, -30, -50, 50)
  plan.rig.home_width = 15.8
  expect gate_line(plan).starts_with("Gate, 21 to 39 ft")
  plan.rig.home_width = 15.9
  expect gate_line(plan).starts_with("Gate, 20 to 40 ft")
}

test "a thick fence is in the way on either face, and where the rig is inside it" {
  // Its faces are 4 ft north and south of its line, so it's touched from 4.8 to 45.2 ft along.
  var slanted = straight_run(-70, -15, -30, 15)
  slanted.park.obstacles[0].strip.width = 10
  expect gate_line(slanted).starts_with("Gate, 3 to 47 ft")

  var wide = straight_run(-50, -30, -50, 50)
  wide.park.obstacles[0].strip.width = 1000
  expect gate_line(wide).starts_with("Gate, 20 to 40 ft")
}

test "a fence that's crossed twice has two stretches, which are due before the first crossing" {
  // The rig turns left through half a circle of 100 ft, and crosses again at y = 200.
  var plan = straight_run(-50, -30, -50, 300)
  plan.moves = [forward(300), forward(314.5, 7.4), forward(400), back(1)]
  expect gate_line(plan, passes: false)
    == "Gate, 20 to 40 and 220 to 240 ft from (-50, -30) toward (-50, 300), before move 1"
}

test "the middle of a fence is left standing between two crossings" {
  plan = there_and_back(-30, 150)
  expect gate_line(plan)
    == "Gate, 19 to 40 and 131 to 158 ft from (-50, -30) toward (-50, 150), before move 1"
  expect only_close_call(plan).starts_with("1.4 ft  Gate (left standing), missed by ")
}

test "a fence that loses both of its ends doesn't come down whole, and its middle is a close call" {
  plan = there_and_back(-5, 125)
  expect gate_line(plan)
    == "Gate, 0 to 15 and 106 to 130 ft from (-50, -5) toward (-50, 125), before move 1"
  expect only_close_call(plan).starts_with("1.9 ft  Gate (left standing), missed by ")
}

test "a fence that's crossed three times has three stretches" {
  var plan = there_and_back(-30, 300)
  plan.moves += [forward(188.5, -12.2), forward(300)]
  expect gate_line(plan, passes: false).starts_with("Gate, 19 to 40 and 131 to 158 and ")
  expect printed_stretches(gate_line(plan, passes: false)).size == 3
  check_stretches(plan, model.drive(plan.rig, plan.start, plan.moves))
}

test "10 ft of a fence can stand between two stretches, but not 9" {
  // It runs under the home and the truck, and just clear of the tongue.
  var plan = Plan { ..straight_run(-220, 3.8, -60, 3.8), moves: [], rig: Rig { tongue: 14 } }
  expect gate_line(plan, passes: false)
    == "Gate, 25 to 105 and 115 to 139 ft from (-220, 3.8) toward (-60, 3.8), before the start"
  expect only_close_call(plan) == "0.5 ft  Gate (left standing), missed by the tongue, at the start"

  plan.rig.tongue = 13
  expect gate_line(plan, passes: false).starts_with("Gate, 26 to 139 ft from ")
  expect only_close_call(plan).starts_with("2.0 ft  Gate (left standing), missed by ")
}

test "a fence as long as the map has a stretch, whether it's crossed or driven along" {
  expect gate_line(straight_run(-50, -100_000, -50, 100_000))
    .starts_with("Gate, 99990 to 100010 ft")

  // The rig covers x = -183 to 117.
  expect gate_line(straight_run(-100_000, 0, 100_000, 0)).starts_with("Gate, 99815 to 100119 ft")
}

test "the plain model never touches what's left of a fence, and needs all that comes down" (
  rig: Rig,
  any_moves: List<Move>,
  stray: Stray,
) {
  moves = model.comparable_moves(rig, any_moves.first_items(3))
  snapshots = model.drive(rig, Plan.blank().start, moves)
  drawn = Stray { ..stray, kind: :fence, is_removable: true, has_length: true }
  var plan = plan_among(rig, moves, snapshots, [drawn, drawn, drawn])

  // It begins beside the rig, so one copy is drawn the other way, and one goes on past the rig.
  line = plan.park.obstacles[0].strip
  plan.park.obstacles[1].strip = Strip { ..line, from: line.to, to: line.from }
  plan.park.obstacles[2].strip.from =
    model.nearest_point(plain.spot(line.from) * 3.0 - plain.spot(line.to) * 2.0)
  check_stretches(plan, snapshots)
  check_close_calls(plan, snapshots)
}

test "the plain model agrees with the stretches of a fence that the rig weaves across" (
  rig: Rig,
  one: Stray,
  other: Stray,
) {
  moves = [forward(50, 15), forward(100, -15), forward(100, 15)]
  snapshots = model.drive(rig, Plan.blank().start, moves)
  var plan = plan_among(rig, moves, snapshots, [Stray { ..one, kind: :fence, is_removable: true }])

  // It runs from beside some corner of the rig on the path, to beside another at its end.
  plan.park.obstacles[0].strip.to = other.beside(snapshots[snapshots.size - 1]).strip.from
  check_stretches(plan, snapshots)
  check_close_calls(plan, snapshots)
}

test "the plain model agrees with the stretches of fences all across the sample's path" {
  var plan = sample.plan()
  for n in 0..12 {
    x = Tenths(n * 22 - 20)
    _ = plan.park.add_obstacle(:fence, strip(x, -100, x + 70, 110, 0.5))
  }

  plan.moves.truncate(4)
  expect lines_under("Take down", report_of(plan)).count(line => line.contains(" toward ")) >= 10
  snapshots = model.drive(plan.rig, plan.start, plan.moves)
  check_stretches(plan, snapshots)
  check_close_calls(plan, snapshots)
}
