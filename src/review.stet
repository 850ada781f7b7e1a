// Decides whether a plan passes, and what has to come down.
import ./clearance {
  Approach, Gap, gap_at, is_gradual, is_touched, keeps_away, last_tick, nearest_approach,
  round_down,
}
import ./geometry { Shape }
import ./meeting { closes_steadily, meets_by, stays_clear }
import ./park { Obstacle }
import ./plan { Plan }
import ./route { Leg, follow }
import ./units { Tenths }

// Passing nearer than 3 ft is worth a warning.
pub const close_call: Gap = 30

// An obstacle, a leg or a move is given by its position in its own list.
pub type Review {
  pub readonly legs: List<Leg>,
  // For each obstacle, the nearest that the rig comes, if that's a touch or a close call.
  pub readonly approaches: List<Approach?>,
  // The fixed obstacles that are touched.
  pub readonly hits: List<Size>,
  // The removable obstacles that are touched.
  pub readonly take_down: List<Size>,
  // The legs in which the hitch is past its limit.
  pub readonly jackknifes: List<Size>,
  // The first leg in which the truck meets the home.
  pub readonly meeting: Size?,
  // The moves that steer past the truck's lock.
  pub readonly oversteered: List<Size>,
  // How far the parked home sticks out of the lot, in feet.
  pub readonly off_lot: F64,
}

pub fn Review.is_on_lot(self) -> Bool { @off_lot <= 1e-6 }

pub fn Review.passes(self) -> Bool {
  claim result
    == (@off_lot <= 1e-6
      and @meeting is none
      and @hits.size + @jackknifes.size + @oversteered.size == 0)

  not @has_fault() and @is_on_lot()
}

// Whether anything goes wrong on the way, wherever the home ends.
pub fn Review.has_fault(self) -> Bool {
  not (@hits.is_empty() and @jackknifes.is_empty() and @meeting is none and @oversteered.is_empty())
}

// Whether this leg has a fault, or is where the truck first meets the home or something fixed is
// first hit.
pub fn Review.has_fault_in(self, move: Size) -> Bool {
  @jackknifes.has(move)
    or @meeting == move
    or @oversteered.any(index => index + 1 == move)
    or @hits.any(index => @approaches[index]?.move == move)
}

spec fn moves_gradually(legs: [Leg], obstacles: [Obstacle]) -> Bool {
  every obstacle in obstacles {
    every leg in legs { is_gradual(leg, obstacle.shape()) }
  }
}

spec fn is_first_touch(approach: Approach?, legs: [Leg], obstacle: Obstacle) -> Bool {
  approach is some(touch)
    and touch.move < legs.size
    and not keeps_away(legs[touch.move], obstacle.shape(), 1)
    and every move in 0..touch.move { keeps_away(legs[move], obstacle.shape(), 1) }
}

// The hitch is within the limit as the leg begins, and as it ends.
spec fn ends_are_within(leg: Leg, limit: Tenths) -> Bool {
  leg.pose(0.0).hitch_angle.abs().to_degrees() <= F64(limit)
    and leg.pose(leg.distance).hitch_angle.abs().to_degrees() <= F64(limit)
}

spec fn can_be_driven(plan: Plan, legs: [Leg]) -> Bool {
  legs.all(leg => ends_are_within(leg, plan.rig.hitch_limit))
    and legs.all(leg => not meets_by(plan.rig, leg.greatest_bend()))
    and plan.moves.all(move => -plan.rig.steering_lock <= move.steering <= plan.rig.steering_lock)
}

spec fn touches_nothing_fixed(legs: [Leg], obstacles: [Obstacle]) -> Bool {
  every obstacle in obstacles {
    obstacle.is_removable or not is_touched(legs, obstacle.shape())
  }
}

spec fn has_no_repeats(list: [Size]) -> Bool {
  every i in 0..list.size {
    every j in 0..i { list[j] != list[i] }
  }
}

pub fn review(plan: Plan) -> Review {
  spec obstacles = plan.park.obstacles
  claim identical(result.legs, follow(plan.rig, plan.start, plan.moves))

  // A plan that passes touches nothing but what it lists to take down, and none of that is fixed.
  claim if result.passes() and moves_gradually(result.legs, obstacles) {
    every index, obstacle in obstacles {
      if is_touched(result.legs, obstacle.shape()) {
        obstacle.is_removable and result.take_down.has(index)
      }
    }
  }

  // Each removable obstacle that's touched is listed exactly once, and nothing else is listed.
  claim every index in result.take_down {
    index < obstacles.size
      and obstacles[index].is_removable
      and is_touched(result.legs, obstacles[index].shape())
  }

  claim has_no_repeats(result.take_down)
  claim if moves_gradually(result.legs, obstacles) {
    every index, obstacle in obstacles {
      if obstacle.is_removable and is_touched(result.legs, obstacle.shape()) {
        result.take_down.has(index)
      }
    }
  }

  // Nothing is touched before the move that it has to come down for.
  claim result.approaches.size == obstacles.size
  claim if moves_gradually(result.legs, obstacles) {
    every index in result.take_down {
      is_first_touch(result.approaches[index], result.legs, obstacles[index])
    }
  }

  // A plan that passes keeps within the hitch's limit and the steering lock.
  claim if result.passes() {
    every leg in result.legs { ends_are_within(leg, plan.rig.hitch_limit) }
  }

  claim if result.passes() {
    every move in plan.moves {
      -plan.rig.steering_lock <= move.steering <= plan.rig.steering_lock
    }
  }

  // In a plan that passes, the truck is a tenth of a foot from the home at every bend of the hitch.
  claim if result.passes() and closes_steadily(plan.rig) {
    every leg in result.legs { stays_clear(plan.rig, leg.greatest_bend()) }
  }

  // A plan that passes leaves no corner of the home outside its lot.
  spec lot = plan.park.lot.square_ended()
  spec last = result.legs[plan.moves.size]
  spec home = last.footprint(last.distance).home()
  claim if result.passes() {
    every corner in home.corners() { not (lot.distance_to(corner) > 1e-6) }
  }

  // A plan that can be driven, touches nothing fixed and ends on the lot does pass.
  claim if can_be_driven(plan, result.legs)
      and touches_nothing_fixed(result.legs, obstacles)
      and lot.overreach(home) <= 1e-6 {
    result.passes()
  } by {
    prove if result.hits.size > 0 { is_touched(result.legs, obstacles[result.hits[0]].shape()) }
    prove if result.jackknifes.size > 0 {
      not ends_are_within(result.legs[result.jackknifes[0]], plan.rig.hitch_limit)
    }

    prove if result.oversteered.size > 0 {
      plan.moves[result.oversteered[0]].steering.abs() > plan.rig.steering_lock
    }
  }

  // Each reason that `passes` has to refuse a plan is real.
  claim identical(result.off_lot, plan.park.lot.square_ended().overreach(parked_home(result.legs)))
  claim every index in result.hits {
    index < obstacles.size
      and not obstacles[index].is_removable
      and is_touched(result.legs, obstacles[index].shape())
  }

  claim every index in result.jackknifes {
    index < result.legs.size and not result.legs[index].keeps_hitch_within(plan.rig.hitch_limit)
  }

  claim if result.meeting is some(first) {
    first < result.legs.size
      and meets_by(plan.rig, result.legs[first].greatest_bend())
      and every move in 0..first { not meets_by(plan.rig, result.legs[move].greatest_bend()) }
  }

  claim every index in result.oversteered {
    index < plan.moves.size and plan.moves[index].steering.abs() > plan.rig.steering_lock
  }

  legs = follow(plan.rig, plan.start, plan.moves)
  approaches = approaches_to(legs, plan.park.obstacles)
  Review {
    approaches,
    hits: touched(plan.park.obstacles, approaches, are_removable: false),
    take_down: touched(plan.park.obstacles, approaches, are_removable: true),
    jackknifes: legs_past(legs, plan.rig.hitch_limit),
    meeting: legs.find_where(leg => meets_by(plan.rig, leg.greatest_bend())),
    oversteered: positions(plan.moves.map(move => move.steering.abs() > plan.rig.steering_lock)),
    off_lot: plan.park.lot.square_ended().overreach(parked_home(legs)),
    legs,
  }
}

// Where the home stands at the end of the path.
pub fn parked_home(legs: [Leg]) -> Shape {
  last = legs.last() else panic("there's always a leg for the start")
  last.footprint(last.distance).home()
}

// Returns the legs in which the hitch is past the limit.
fn legs_past(legs: [Leg], limit: Tenths) -> List<Size> {
  claim every index in result {
    index < legs.size and not ends_are_within(legs[index], limit)
  }

  claim if result.is_empty() {
    every leg in legs { ends_are_within(leg, limit) }
  }

  positions(legs.map(leg => not leg.keeps_hitch_within(limit)))
}

fn approaches_to(legs: [Leg], obstacles: [Obstacle]) -> List<Approach?> {
  claim result.size == obstacles.size
  claim every index, obstacle in obstacles {
    if is_touch(result[index]) { is_touched(legs, obstacle.shape()) }
  }

  claim if moves_gradually(legs, obstacles) {
    every index, obstacle in obstacles {
      if is_touched(legs, obstacle.shape()) { is_touch(result[index]) }
    }
  }

  claim if moves_gradually(legs, obstacles) {
    every index, obstacle in obstacles {
      if is_touch(result[index]) { is_first_touch(result[index], legs, obstacle) }
    }
  }

  obstacles.map(obstacle => nearest_approach(legs, obstacle.shape(), close_call))
}

fn is_touch(approach: Approach?) -> Bool { approach is some(found) and found.gap == 0 }

fn touched(obstacles: [Obstacle], approaches: [Approach?], are_removable: Bool) -> List<Size> {
  require approaches.size == obstacles.size

  claim every i in result {
    i < obstacles.size and obstacles[i].is_removable == are_removable and is_touch(approaches[i])
  }

  claim every i, obstacle in obstacles {
    if obstacle.is_removable == are_removable and is_touch(approaches[i]) { result.has(i) }
  }

  claim has_no_repeats(result)

  positions(
    List.filled_by(
      obstacles.size,
      i => obstacles[i].is_removable == are_removable and is_touch(approaches[i]),
    )
  )
}

// Returns the positions of the flags that are set.
fn positions(flags: [Bool]) -> List<Size> {
  claim every index in result { index < flags.size and flags[index] }
  claim every index, flag in flags {
    if flag { result.has(index) }
  }

  claim has_no_repeats(result)

  var found = List<Size>()
  for index, flag in flags {
    if flag { found.push(index) }
  }

  found
}
