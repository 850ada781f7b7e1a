import ./parks { arcs_of, back, fence, forward, lot_in_the_lane, plain_park, plain_way, post }
import ./path { Move }
import ./review { review }

// Polishes a sketch of these moves, which may touch anything removable.
fn polished(kept: Plan, moves: [Move]) -> Way {
  var may_touch = List<Size>(), effort = 0
  for index, obstacle in kept.park.obstacles {
    if obstacle.is_removable { may_touch.push(index) }
  }

  sketch = Sketch { arcs: arcs_of(kept, moves), may_touch, is_roomy: false }
  polish(kept, Site(kept, review(kept)), sketch, none, edit effort) else panic("it can be fitted")
}

test "a way is moved off a fence, and a foot from a post" {
  plan = plain_park([fence(30, 120), post(-50, -8.6)])
  expect judge(plan, plain_way())?.rank == Rank { take_down: 1, is_cramped: true, moves: 4 }
  rank = polished(plan, plain_way()).rank
  expect rank.take_down == 0 and not rank.is_cramped
}

// Two things stand across the lane from each other, and the lot is straight ahead.
fn gateway(north_is_removable: Bool) -> Plan {
  var plan = lot_in_the_lane([post(0, -9), post(0, 9)])
  plan.park.obstacles[1].is_removable = north_is_removable
  plan
}

test "moves that can be one are merged, even in opposite gears" {
  plan = gateway(north_is_removable: false)
  way = polished(plan, [forward(100), forward(220), back(20)])
  expect way.rank == Rank { take_down: 0, is_cramped: true, moves: 1 }
}

test "nothing comes down just to make room" {
  way = polished(gateway(north_is_removable: true), [forward(100), forward(200)])
  expect way.rank.take_down == 0 and way.rank.is_cramped
}
