import ./parks {
  back, fence, first_moves, forward, plain_park, plain_way, post, shorter_home, strip,
}
import ./plan { Plan }
import ./review { review }
import ./way { Way, judge }

// Fits a sketch of these moves, and judges what comes of it.
fn fitted(kept: Plan, moves: [Move], may_touch: List<Size> = [], is_roomy: Bool = false) -> Way? {
  var effort = 0
  sketch = Sketch { arcs: parks.arcs_of(kept, moves), may_touch, is_roomy }
  (_, found) = try fit(Site(kept, review(kept)), sketch, edit effort)
  judge(kept, found)
}

test "moves that miss the lot are bent onto it" {
  rough = [forward(220), back(12, -8), back(35, -12), back(110, 14)]
  expect judge(plain_park(), rough) is none
  expect fitted(plain_park(), rough)?.added == 4
}

test "moves that hit something are bent around it" {
  plan = shorter_home()
  expect fitted(first_moves(plan, 3), plan.moves[3..], may_touch: [10]) is not none
}

test "moves in which the truck meets the home are eased" {
  var plan = plain_park()
  plan.rig.tongue = 3
  expect fitted(plan, plain_way()) is not none
}

test "a fence is only touched if it may come down" {
  expect fitted(plain_park([fence(30, 120)]), plain_way())?.rank.take_down == 0
  expect fitted(plain_park([fence(-400, 400)]), plain_way()) is none
  expect fitted(plain_park([fence(-400, 400)]), plain_way(), may_touch: [0])?.rank.take_down == 1
}

test "a roomy fit keeps a foot from what's fixed" {
  plan = plain_park([post(-50, -8.6)])
  is_roomy = each(false, true)
  expect fitted(plan, plain_way(), is_roomy: is_roomy)?.rank.is_cramped == not is_roomy
}

test "a lot that's just the size of the home can be hit exactly" {
  var plan = plain_park()
  plan.park.lot = strip(117, 0, 193, 0, 16)
  expect fitted(plan, [forward(290, 0.2)])?.plan.moves == [forward(300)]
}
