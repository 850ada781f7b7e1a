// Measures the gaps that a report lists: the close calls on the way, and the final gaps between the
// parked home and its neighbors.
import ./clearance {
  Approach, Gap, gap_at, is_clear_by, is_rounded_down, last_tick, nearest_approach, round_down,
}
import ./geometry { Shape }
import ./park { Name, Obstacle }
import ./review { close_call, parked_home }
import ./route { Leg }
import ./stretch { Removal, left_standing }

// Whatever is within 30 ft of the parked home is a neighbor.
const neighborhood: Gap = 300

// The shape that's missed is all of the obstacle, or else a piece of it that's left standing.
pub data CloseCall { name: Name, shape: Shape, is_left_standing: Bool, near: Approach }

// An obstacle's one close call, if it has one. `approach` is the rig's nearest to all of it.
pub fn close_call_with(
  obstacle: Obstacle,
  legs: [Leg],
  approach: Approach?,
  removal: Removal?,
) -> CloseCall? {
  claim if removal is some(:only(stretches))
      and nearest_miss(legs, left_standing(obstacle, stretches)) is some((_, near)) {
    result is some(call)
      and call.name == obstacle.name
      and call.is_left_standing
      and call.near == near
  }

  if removal is some(:only(stretches)) {
    (shape, near) = try nearest_miss(legs, left_standing(obstacle, stretches))
    return CloseCall { name: obstacle.name, shape, is_left_standing: true, near }
  }

  near = try approach
  if near.gap == 0 { return none }
  CloseCall { name: obstacle.name, shape: obstacle.shape(), is_left_standing: false, near }
}

// The piece that the rig comes nearest to, and where, if that's a close call.
fn nearest_miss(legs: [Leg], pieces: [Shape]) -> (Shape, Approach)? {
  // The miss is real and under 3 ft. No piece is missed by less, or by under 3 ft if there's none.
  claim if result is some((piece, near)) {
    (any each in pieces { identical(each, piece) })
      and near.move < legs.size
      and near.tick <= last_tick(legs[near.move])
      and near.gap == gap_at(legs[near.move], piece, near.tick)
      and near.gap < 30
  }

  claim every piece in pieces { is_clear_by(legs, piece, result?.1.gap else 30) }

  var nearest: (Shape, Approach)? = none
  for piece in pieces {
    if nearest_approach(legs, piece, nearest?.1.gap else close_call) is some(near) {
      nearest = (piece, near)
    }
  }

  nearest
}

// An obstacle, by its position, and its gap from the parked home.
pub data Neighbor { index: Size, gap: Gap }

// The nearest comes first. The nearest home is a neighbor however far away it is.
pub fn neighbors(obstacles: [Obstacle], legs: [Leg]) -> List<Neighbor> {
  spec last = legs[legs.size - 1]
  spec home = last.footprint(last.distance).home()

  // No gap is larger than it is.
  claim every neighbor in result {
    neighbor.index < obstacles.size
      and is_rounded_down(neighbor.gap, home.gap(obstacles[neighbor.index].shape()))
  }

  // Nothing within 30 ft is left out.
  claim every index, obstacle in obstacles {
    if home.gap(obstacle.shape()) <= 30.0 { result.any(neighbor => neighbor.index == index) }
  }

  parked = parked_home(legs)
  all = List.filled_by(obstacles.size, index => Neighbor {
    index,
    gap: round_down(parked.gap(obstacles[index].shape())),
  })

  prove every index, obstacle in obstacles {
    all[index].index == index and if home.gap(obstacle.shape()) <= 30.0 { all[index].gap <= 300 }
  }

  homes = all.filter(each => obstacles[each.index].kind is :home)
  nearest_home = homes.map(each => each.gap).min()
  all
    .filter(
      each => each.gap <= neighborhood
        or (obstacles[each.index].kind is :home and nearest_home == each.gap)
    )
    .sorted_by(each => each.gap)
}
