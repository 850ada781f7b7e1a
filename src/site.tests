import vectors { vec2 }
import ./parks { fence, first_moves, plain_park, post }
import ./review { review }
import ./sample

fn site_of(plan: Plan) -> Site { Site(plan, review(plan)) }

test "a site begins where the kept moves end, without what they take down" {
  kept = first_moves(sample.plan(), 2)
  site = site_of(kept)
  expect site.start == review(kept).legs[2].end()
  expect review(kept).take_down == [10] and site.hazards.size == kept.park.obstacles.size - 1
  expect not site.hazards.any(hazard => hazard.shape == kept.park.obstacles[10].shape())
}

test "the hitch may bend to its limit or the meeting angle, whichever is less" {
  var plan = plain_park()
  expect site_of(plan).bend_limit == 70.0.to_radians()
  plan.rig.tongue = 3
  expect site_of(plan).bend_limit == 46.4.to_radians()
}

test "a site measures the room in the lanes and on the lot, and finds what's near" {
  site = site_of(plain_park([post(-140, 10), fence(30, 120)]))
  expect site.lane_slack(vec2(-100.0, -22.0)) == 3.0 and site.lane_slack(vec2(0.0, 121.0)) == -1.0
  expect site.lot_slack() == 7.0 and site.hazards[0].first_gap.is_near(1.5, 1e-9)
  expect site.hazards_near(site.start.axle, 0.0) == [0]
  expect site.hazards_near(site.start.axle, 50.0) == [0, 1]
}
