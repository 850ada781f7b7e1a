// Finds how much of a removable fence has to come down.
//
// The piece of a fence on one side of a mark is a shape like any other, so it's checked just as the
// whole fence is. Halving finds the longest piece at each end that the rig never touches.
import ./clearance { nearest_approach }
import ./geometry { Shape }
import ./park { Obstacle, Strip }
import ./route { Leg }

// In whole feet along a fence, from the end that it was drawn from.
pub data Stretch { first: Int, last: Int }

// Which side of a mark a piece of a fence is on.
type Side = before | after

// The part of a touched obstacle that has to come down, or none if it all does.
pub fn stretch_of(obstacle: Obstacle, legs: [Leg]) -> Stretch? {
  (fence, length) = (obstacle.shape(), length_rounded_up(obstacle.strip))
  if obstacle.kind is not :fence or length < 2 { return none }

  // With a foot to spare, the foot at each end can't be left standing unless more is clear.
  first = last_clear_mark(legs, fence, :before, from: 1, toward: length) - 1
  last = last_clear_mark(legs, fence, :after, from: length - 1, toward: first) + 1
  if first == 0 and last == length { none } else { Stretch { first, last } }
}

// Goes from one mark toward another, and returns the last whose piece the rig never touches.
// Neither of those two is checked: `from` is taken to be clear, and `toward` to be touched.
fn last_clear_mark(legs: [Leg], fence: Shape, side: Side, from: Int, toward: Int) -> Int {
  var clear = from, touched = toward
  while (touched - clear).abs() > 1 {
    middle = (clear + touched) / 2
    if nearest_approach(legs, piece(fence, side, middle), 1) is none {
      clear = middle
    } else {
      touched = middle
    }
  }

  clear
}

// All of the fence that's on this side of the mark, at its full thickness.
fn piece(fence: Shape, side: Side, mark: Int) -> Shape {
  (from, to) = match side {
    :before => (0.0, F64(mark))
    :after => (F64(mark), fence.half_length * 2.0)
  }

  Shape {
    ..fence,
    center: fence.center + fence.axis * ((from + to) / 2.0 - fence.half_length),
    half_length: (to - from) / 2.0,
  }
}

// It's worked out in whole numbers, since a float could make exactly 50 ft into 51.
fn length_rounded_up(strip: Strip) -> Int {
  (east, north) = ((strip.to.x - strip.from.x).units, (strip.to.y - strip.from.y).units)
  squared = east * east + north * north
  if squared == 0 { 0 } else { (squared - 1).isqrt() / 10 + 1 }
}
