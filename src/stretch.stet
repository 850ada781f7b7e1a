// Finds how much of a removable fence has to come down.
//
// The piece of a fence on one side of a mark is a shape like any other, so it's checked just as the
// whole fence is. Halving finds the longest piece at each end that the rig never touches.
import ./clearance { is_gradual, keeps_away, nearest_approach }
import ./geometry { Shape }
import ./park { Obstacle, Strip }
import ./route { Leg }

// In whole feet along a fence, from the end that it was drawn from.
pub data Stretch { first: Int, last: Int }

// Which side of a mark a piece of a fence is on.
type Side = before | after

// At no tick of the path is a part of the rig under a tenth of a foot from the shape. Like the
// verdict, it rests on the premise that the gap is gradual.
spec fn is_clear(legs: [Leg], shape: Shape) -> Bool {
  every leg in legs {
    if is_gradual(leg, shape) { keeps_away(leg, shape, 1) }
  }
}

spec fn is_touched(legs: [Leg], shape: Shape) -> Bool {
  any leg in legs { not keeps_away(leg, shape, 1) }
}

// The part of a touched obstacle that has to come down, or none if it all does.
pub fn stretch_of(obstacle: Obstacle, legs: [Leg]) -> Stretch? {
  spec shape = obstacle.shape()
  spec all = length_rounded_up(obstacle.strip)

  // Only a fence has a stretch, which is a part of it and never the whole.
  claim if result is some(part) {
    obstacle.kind is :fence and 0 <= part.first < part.last <= all and part.last - part.first < all
  }

  // The rig never touches what's left standing, or the foot that's next to it.
  claim if result is some(part) {
    (part.first == 0 or is_clear(legs, piece(shape, :before, part.first + 1)))
      and (part.last == all or is_clear(legs, piece(shape, :after, part.last - 1)))
  }

  // No more comes down than that takes. With a foot less at either end, the foot to spare would be
  // touched. That goes for a fence that comes down whole, too.
  spec first_down = result?.first else 0
  spec last_down = result?.last else all
  claim if obstacle.kind is :fence and last_down - first_down > 2 {
    is_touched(legs, piece(shape, :before, first_down + 2))
      and is_touched(legs, piece(shape, :after, last_down - 2))
  }

  (fence, length) = (obstacle.shape(), length_rounded_up(obstacle.strip))
  if obstacle.kind is not :fence or length < 2 { return none }

  // With a foot to spare, the foot at each end can't be left standing unless more is clear.
  first = last_clear_mark(legs, fence, :before, from: 1, toward: length) - 1
  last = last_clear_mark(legs, fence, :after, from: length - 1, toward: first) + 1
  if first == 0 and last == length { none } else { Stretch { first, last } }
}

// The pieces of a fence that stand once this stretch is down.
pub fn left_standing(fence: Obstacle, down: Stretch) -> List<Shape> {
  var pieces = List<Shape>()
  if down.first > 0 { pieces.push(piece(fence.shape(), :before, down.first)) }
  if down.last < length_rounded_up(fence.strip) {
    pieces.push(piece(fence.shape(), :after, down.last))
  }

  pieces
}

// Goes from one mark toward another, and returns the last whose piece the rig never touches.
// Neither of those two is checked: `from` is taken to be clear, and `toward` to be touched.
fn last_clear_mark(legs: [Leg], fence: Shape, side: Side, from: Int, toward: Int) -> Int {
  require from != toward

  spec next = if from < toward { result + 1 } else { result - 1 }
  claim from <= result < toward or toward < result <= from
  claim result == from or is_clear(legs, piece(fence, side, result))
  claim next == toward or is_touched(legs, piece(fence, side, next))

  var clear = from, touched = toward
  while (touched - clear).abs() > 1 {
    // The two marks close in on each other, and each has been checked once it has moved.
    invariant from <= clear < touched <= toward or toward <= touched < clear <= from
    invariant clear == from or is_clear(legs, piece(fence, side, clear))
    invariant touched == toward or is_touched(legs, piece(fence, side, touched))

    middle = (clear + touched) / 2
    if nearest_approach(legs, piece(fence, side, middle), 1) is none {
      clear = middle
    } else {
      touched = middle
    }
  }

  clear
}

// All of the fence that's on this side of the mark, at its full thickness.
fn piece(fence: Shape, side: Side, mark: Int) -> Shape {
  (from, to) = match side {
    :before => (0.0, F64(mark))
    :after => (F64(mark), fence.half_length * 2.0)
  }

  Shape {
    ..fence,
    center: fence.center + fence.axis * ((from + to) / 2.0 - fence.half_length),
    half_length: (to - from) / 2.0,
  }
}

// It's worked out in whole numbers, since a float could make exactly 50 ft into 51.
fn length_rounded_up(strip: Strip) -> Int {
  spec run = strip.to.x.units - strip.from.x.units
  spec rise = strip.to.y.units - strip.from.y.units
  claim result >= 0 and 100 * result * result >= run * run + rise * rise
  claim result == 0 or 100 * (result - 1) * (result - 1) < run * run + rise * rise

  (east, north) = ((strip.to.x - strip.from.x).units, (strip.to.y - strip.from.y).units)
  squared = east * east + north * north
  if squared == 0 { 0 } else { (squared - 1).isqrt() / 10 + 1 }
}
