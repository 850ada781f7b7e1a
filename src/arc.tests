import ./model
import ./path { Move, Start }
import ./route { follow }

fn is_near(a: Pose, b: Pose) -> Bool {
  (a.axle - b.axle).length() < 1e-6
    and a.heading.is_near(b.heading, 1e-9)
    and a.hitch_angle.is_near(b.hitch_angle, 1e-3)
}

test "an arc begins and ends where the traced move does, unless that jackknifes" (
  rig: Rig,
  start: Start,
  any_moves: List<Move>,
) {
  moves = model.comparable_moves(rig, any_moves)
  legs = follow(rig, start, moves)
  for index, move in moves {
    if legs[index + 1].greatest_bend() > 120.0 { return }
    (first, last) = (legs[index].end(), legs[index + 1].end())
    travel = F64(move.distance) * (if move.gear is :forward { 1.0 } else { -1.0 })
    curvature = rig.curvature(move.steering)
    expect is_near(roll(rig, first, curvature, travel), last)
    arc = Arc.between(first, last, curvature, travel)
    expect arc.gear == move.gear and arc.travel() == travel
    expect is_near(arc.first(rig), first) and is_near(arc.last(rig), last)
  }
}
