import ./model
import ./park { Strip }
import ./parks { fence, first_moves, forward, lot_in_the_lane, plain_park, shorter_home, strip }
import ./path { Heading }
import ./plain { Patch, Spot }
import ./rig { Rig }
import ./sample

fn lane_patch(lane: Strip) -> Patch {
  (from, to) = (plain.spot(lane.from), plain.spot(lane.to))
  Patch { corners: [to, from, from, to], rim: F64(lane.width) / 2.0 }
}

fn distance_to_any(patches: [Patch], spot: Spot) -> F64 {
  max(patches.map(patch => patch.signed_distance(spot)).min() else panic("there's a lane"), 0.0)
}

// Drives the plain model along the way, and holds it to each rule.
fn expect_rules_kept(kept: Plan, way: Way) {
  plan = way.plan
  expect first_moves(plan, kept.moves.size) == kept and review(plan).passes()
  expect 1 <= way.added <= 12 and plan.moves.size == kept.moves.size + way.added

  (lanes, lot) = (plan.park.lanes.map(lane => lane_patch(lane)), plain.lot(plan.park.lot))
  fixed =
    plan.park.obstacles.filter(each => not each.is_removable).map(each => plain.obstacle(each))
  snapshots = model.drive(plan.rig, plan.start, plan.moves)
  for rig in snapshots {
    if rig.move <= kept.moves.size { continue }
    expect min(distance_to_any(lanes, rig.axle), lot.signed_distance(rig.axle)) <= 10.0 + 1e-6
    expect rig.hitch_degrees <= F64(plan.rig.hitch_limit) and rig.truck_to_home() > 0.0
  }

  expect fixed.all(patch => model.least_gap(snapshots, patch) > 0.0)
  home = snapshots[snapshots.size - 1].home
  [front_left, back_left, back_right, front_right] = home.corners
  expect lot.overreach(home) < 0.01
  expect distance_to_any(lanes, front_left.mix(front_right, 0.5))
    <= distance_to_any(lanes, back_left.mix(back_right, 0.5)) + 10.01
}

fn found(kept: Plan) -> Way {
  way = find(kept)
  expect_rules_kept(kept, way)
  way
}

test "a shorter home is backed onto the sample's lot from move 3" {
  set_time_limit(120s)
  expect not review(shorter_home()).passes()
  expect found(first_moves(shorter_home(), 3)).checked.take_down.size <= 2
}

test "the sample's whole path is found" {
  set_time_limit(120s)
  way = found(first_moves(sample.plan(), 0))
  expect way.checked.take_down.size <= 2 and not way.rank.is_cramped and way.added <= 6
}

test "a shorter home gets from the sample's start to its lot with nothing taken down" {
  set_time_limit(120s)
  expect found(first_moves(shorter_home(), 0)).checked.take_down.is_empty()
}

test "the home ends with its front wall toward the lane, whatever its tongue" {
  set_time_limit(120s)
  var plan = plain_park()
  plan.rig.tongue = each(4, 3)
  end = found(plan).checked.legs.last()?.end() else panic("there's a start")
  expect (end.heading - end.hitch_angle).sin() < -0.9
}

test "a fence that can be missed is left standing" {
  set_time_limit(120s)
  expect found(plain_park([fence(30, 120)])).checked.take_down.is_empty()
}

test "a fence that can't be missed comes down" {
  set_time_limit(120s)
  expect found(plain_park([fence(-400, 400)])).checked.take_down == [0]
}

test "there's no way through a fixed fence" {
  set_time_limit(120s)
  expect find(plain_park([fence(-400, 400, is_removable: false)])) fails :no_way
}

fn distant_lot() -> Plan {
  var plan = plain_park()
  plan.park.lot = strip(0, 100, 0, 190, 30)
  plan
}

test "there's no way to a lot that's far from the lanes" {
  set_time_limit(120s)
  expect find(distant_lot()) fails :no_way
}

test "a way is found to a lot that's exactly 20 ft from its lane" {
  set_time_limit(120s)
  var plan = plain_park()
  plan.park.lot = strip(0, 35, 0, 125, 30)
  _ = found(plan)
}

test "a second lane leads to a lot that's far from the first" {
  set_time_limit(120s)
  var plan = distant_lot()
  plan.park.lanes.push(strip(0, 0, 0, 90, 30))
  _ = found(plan)
}

test "a way is found from exactly 10 ft off the lane" {
  set_time_limit(120s)
  var plan = plain_park()
  plan.start.at.y = -25
  _ = found(plan)
}

test "a home that's just past its place is backed into it" {
  set_time_limit(120s)
  plan = Plan { ..lot_in_the_lane(), moves: [forward(307.2)] }
  expect found(plan).added == 1
}

test "a short search keeps the rules for any rig, from any heading" (rig: Rig, heading: Heading) {
  set_time_limit(120s)
  var plan = Plan { ..plain_park([fence(-400, 400)]), rig }
  (plan.start.heading, plan.park.lot) = (heading, strip(0, 20, 0, 230, 60))
  plan.park.lanes[0].width = 60
  var search = Search(plan) catch _ { return }
  search.effort_allowed = 100_000
  way = search.finished().answer() catch _ { return }
  expect_rules_kept(plan, way)
}
