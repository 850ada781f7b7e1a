import ./fit { fit }
import ./parks { fence, plain_park, post, strip }
import ./plan { Plan }
import ./review { review }
import ./way { judge }

fn sketches_for(plan: Plan, most_touched: Size = 1, is_roomy: Bool = false) -> List<Sketch> {
  scout(Site(plan, review(plan)), Options {
    seed: 1,
    grain: 8.0,
    effort: 30_000,
    most_touched,
    is_roomy,
  })
}

test "a sketch runs from the start to the lot with one small break, and some can be fitted" {
  plan = plain_park()
  site = Site(plan, review(plan))
  var effort = 0, ways = 0
  for sketch in sketches_for(plan) {
    var pose = site.start, breaks = 0
    for arc in sketch.arcs {
      apart = difference(pose, arc.first(plan.rig), 1.0)
      expect apart.all(feet => feet.abs() < 20.0)
      if apart.any(feet => feet.abs() > 1e-6) { breaks += 1 }
      pose = arc.last(plan.rig)
    }

    if site.lot.overreach(Footprint(plan.rig, pose).home()) > 1e-6 { breaks += 1 }
    expect breaks <= 1
    if fit(site, sketch, edit effort) is some((_, moves)) and judge(plan, moves) is not none {
      ways += 1
    }
  }

  expect ways > 0
}

test "a sketch lists what it has to touch, and there's none if it may not" {
  sketches = sketches_for(plain_park([fence(-400, 400)]))
  expect not sketches.is_empty() and sketches.all(sketch => sketch.may_touch == [0])
  expect sketches_for(plain_park([fence(-400, 400)]), most_touched: 0).is_empty()
  expect sketches_for(plain_park([fence(-400, 400, is_removable: false)])).is_empty()
}

test "a roomy round makes no sketch that ends within a foot of a post" {
  var plan = plain_park([post(9, 80)])
  plan.park.lot.width = 16.4
  expect not sketches_for(plan).is_empty() and sketches_for(plan, is_roomy: true).is_empty()
}

test "there's no sketch if the home is too large for its lot" {
  var plan = plain_park()
  plan.park.lot = strip(0, 20, 0, 95, 17)
  expect sketches_for(plan).is_empty()
}
