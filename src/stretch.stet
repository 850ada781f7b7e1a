// Finds how much of a removable fence has to come down.
//
// A piece of a fence is a shape like any other, so it's checked just as the whole fence is. Halving
// finds the longest piece at each end that the rig never touches, and a walk between those finds
// the others that are long enough to stand.
import ./clearance { is_clear, is_touched, nearest_approach }
import ./geometry { Shape }
import ./park { Obstacle, Strip }
import ./plan { Plan }
import ./review { Review }
import ./route { Leg }

// A stretch goes this many feet past what's in the way, at each end.
const spare = 1

// A part between two stretches only stands if it's this many feet long. So the rig has to keep off
// a *clearing*, which is that part and the feet to spare beside it.
const shortest_standing = 10
const shortest_clearing = shortest_standing + 2 * spare

// In whole feet along a fence, from the end that it was drawn from.
pub data Stretch { first: Int, last: Int }

pub type Stretches = List<Stretch> where not it.is_empty()

// How much of a touched obstacle comes down. A fence's stretches are in order along it.
pub type Removal = whole | only(Stretches)

// What comes down of a fence that's `all` feet long.
spec fn Removal.stretches(self, all: Int) -> [Stretch] {
  match self {
    :whole => [Stretch { first: 0, last: all }]
    :only(stretches) => stretches
  }
}

// At least 10 ft stand between these marks. The rig never touches them, or the foot on each side.
// One more foot couldn't stand, unless just 2 ft come down between there and the `last` mark.
spec fn stands_between(legs: [Leg], fence: Shape, from: Int, to: Int, last: Int) -> Bool {
  to - from >= 10
    and is_clear(legs, piece(fence, from - 1, to + 1))
    and (to + 2 == last or is_touched(legs, piece(fence, from - 1, to + 2)))
}

// The rig touches the 12 ft of a fence that begin at this mark, or one foot of them. So 10 ft can't
// stand there with a foot to spare at each end.
spec fn is_in_the_way(legs: [Leg], fence: Shape, mark: Int) -> Bool {
  is_touched(legs, piece(fence, mark, mark + 12))
    or any foot in mark..mark + 12 { is_touched(legs, piece(fence, foot, foot + 1)) }
}

// That goes for each 12 ft that begin inside a stretch's spare feet, and end before the `last`
// mark.
spec fn is_needed(legs: [Leg], fence: Shape, part: Stretch, last: Int) -> Bool {
  every mark in part.first + 1..part.last - 1 {
    if mark + 12 < last { is_in_the_way(legs, fence, mark) }
  }
}

// How much of each obstacle comes down, or none for one that stays as it is.
pub fn removals_in(plan: Plan, checked: Review) -> List<Removal?> {
  spec obstacles = plan.park.obstacles
  claim result.size == obstacles.size
  claim every index, obstacle in obstacles {
    if checked.take_down.has(index) {
      result[index] == removal_of(obstacle, checked.legs)
    } else {
      result[index] is none
    }
  }

  List.filled_by(plan.park.obstacles.size, index => {
    if not checked.take_down.has(index) { return none }
    some(removal_of(plan.park.obstacles[index], checked.legs))
  })
}

pub fn removal_of(obstacle: Obstacle, legs: [Leg]) -> Removal {
  spec shape = obstacle.shape()
  spec all = length_rounded_up(obstacle.strip)

  // Only a fence has stretches. Each is a part of it and never the whole.
  spec stretches = result.stretches(all)
  claim result is :whole or every part in stretches {
    obstacle.kind is :fence and 0 <= part.first < part.last <= all and part.last - part.first < all
  }

  // The rig never touches what's left standing at either end, or the foot that's next to it.
  spec first_down = stretches[0].first
  spec last_down = stretches[stretches.size - 1].last
  claim first_down == 0 or is_clear(legs, piece(shape, 0, first_down + 1))
  claim last_down == all or is_clear(legs, piece(shape, all, last_down - 1))

  // No more comes down than that takes. With a foot less at either end, the foot to spare would be
  // touched. That goes for a fence that comes down whole, too.
  claim if obstacle.kind is :fence and last_down - first_down > 2 {
    is_touched(legs, piece(shape, 0, first_down + 2))
      and is_touched(legs, piece(shape, all, last_down - 2))
  }

  // The middle parts are as clear as the ends, and none that could stand comes down.
  claim every at in 1..stretches.size {
    stands_between(legs, shape, stretches[at - 1].last, stretches[at].first, last_down)
  }

  claim if obstacle.kind is :fence {
    every part in stretches { is_needed(legs, shape, part, last_down) }
  }

  (fence, length) = (obstacle.shape(), length_rounded_up(obstacle.strip))
  if obstacle.kind is not :fence or length < 2 * spare { return :whole }

  // An end can only be left standing if more than the foot to spare is clear there.
  first = last_clear_mark(legs, fence, base: 0, from: spare, toward: length) - spare
  last = last_clear_mark(legs, fence, base: length, from: length - spare, toward: first) + spare
  found = split_at_clearings(legs, fence, Stretch { first, last })
  if found == [Stretch { first: 0, last: length }] { :whole } else { :only(found) }
}

// What's left of a stretch once every part of it that can stand is taken out.
fn split_at_clearings(legs: [Leg], fence: Shape, outer: Stretch) -> Stretches {
  require outer.first < outer.last

  claim result.first()?.first == outer.first and result.last()?.last == outer.last
  claim every part in result { outer.first <= part.first < part.last <= outer.last }
  claim result.size == 1
    or every part in result { part.last - part.first < outer.last - outer.first }
  claim every at in 1..result.size {
    stands_between(legs, fence, result[at - 1].last, result[at].first, outer.last)
  }

  claim every part in result { is_needed(legs, fence, part, outer.last) }

  var stretches = List<Stretch>(), first = outer.first
  while next_clearing(legs, fence, first + spare, outer.last - spare) is some(base) {
    // The claims hold of the stretches so far, and the next one begins at `first`.
    invariant outer.first <= first < outer.last
    invariant every part in stretches { outer.first <= part.first < part.last < first }
    invariant every at in 1..stretches.size {
      stands_between(legs, fence, stretches[at - 1].last, stretches[at].first, outer.last)
    }

    invariant if stretches.last() is some(part) {
      stands_between(legs, fence, part.last, first, outer.last)
    }

    invariant every part in stretches { is_needed(legs, fence, part, outer.last) }

    stretches.push(Stretch { first, last: base + spare })
    first =
      last_clear_mark(legs, fence, base, from: base + shortest_clearing, toward: outer.last) - spare
  }

  stretches.push(Stretch { first, last: outer.last })
  stretches
}

// Where the first 12 ft that the rig never touches begin, if there are any between these marks.
fn next_clearing(legs: [Leg], fence: Shape, from: Int, to: Int) -> Int? {
  claim if result is some(found) {
    from <= found and found + 12 <= to and is_clear(legs, piece(fence, found, found + 12))
  }

  claim every passed in from..(result else to - 11) { is_in_the_way(legs, fence, passed) }

  var mark = from
  while mark + shortest_clearing <= to {
    end = mark + shortest_clearing
    if finds_touch(legs, piece(fence, end - 1, end)) {
      // That foot is in each of the next pieces too, which makes a long stretch quick to pass.
      mark = end
    } else if finds_touch(legs, piece(fence, mark, end)) {
      mark += 1
    } else {
      return mark
    }
  }

  none
}

// Goes from one mark toward another, and returns the last at which the piece that reaches there
// from `base` is never touched. Neither of those two is checked: `from` is taken to be clear, and
// `toward` to be touched.
fn last_clear_mark(legs: [Leg], fence: Shape, base: Int, from: Int, toward: Int) -> Int {
  require from != toward

  spec next = if from < toward { result + 1 } else { result - 1 }
  claim from <= result < toward or toward < result <= from
  claim result == from or is_clear(legs, piece(fence, base, result))
  claim next == toward or is_touched(legs, piece(fence, base, next))

  var clear = from, touched = toward
  while (touched - clear).abs() > 1 {
    // The two marks close in on each other, and each has been checked once it has moved.
    invariant from <= clear < touched <= toward or toward <= touched < clear <= from
    invariant clear == from or is_clear(legs, piece(fence, base, clear))
    invariant touched == toward or is_touched(legs, piece(fence, base, touched))

    middle = (clear + touched) / 2
    if finds_touch(legs, piece(fence, base, middle)) { touched = middle } else { clear = middle }
  }

  clear
}

fn finds_touch(legs: [Leg], shape: Shape) -> Bool {
  claim if result { is_touched(legs, shape) } else { is_clear(legs, shape) }

  nearest_approach(legs, shape, 1) is not none
}

// The piece between these marks is one of those, if it has any length.
spec fn has_piece(pieces: [Shape], fence: Shape, from: Int, to: Int) -> Bool {
  from >= to or any each in pieces { identical(each, piece(fence, from, to)) }
}

// The pieces of a fence that stand once these stretches are down.
pub fn left_standing(obstacle: Obstacle, stretches: Stretches) -> List<Shape> {
  // None is left out, at an end or in the middle.
  spec shape = obstacle.shape()
  spec all = length_rounded_up(obstacle.strip)
  claim every at, stretch in stretches {
    has_piece(result, shape, if at == 0 { 0 } else { stretches[at - 1].last }, stretch.first)
  }

  claim if stretches.last() is some(stretch) { has_piece(result, shape, stretch.last, all) }

  (fence, length) = (obstacle.shape(), length_rounded_up(obstacle.strip))
  var pieces = List<Shape>(), from = 0
  for done, stretch in stretches {
    invariant from == if done == 0 { 0 } else { stretches[done - 1].last }

    if from < stretch.first { pieces.push(piece(fence, from, stretch.first)) }
    from = stretch.last
  }

  if from < length { pieces.push(piece(fence, from, length)) }
  pieces
}

// All of the fence that's between two marks, in either order, at its full thickness. The last mark
// of a fence may be a little past its end.
fn piece(fence: Shape, one: Int, other: Int) -> Shape {
  (from, to) = (F64(min(one, other)), min(F64(max(one, other)), fence.half_length * 2.0))
  Shape {
    ..fence,
    center: fence.center + fence.axis * ((from + to) / 2.0 - fence.half_length),
    half_length: (to - from) / 2.0,
  }
}

// It's worked out in whole numbers, since a float could make exactly 50 ft into 51.
fn length_rounded_up(strip: Strip) -> Int {
  spec run = strip.to.x.units - strip.from.x.units
  spec rise = strip.to.y.units - strip.from.y.units
  claim result >= 0 and 100 * result * result >= run * run + rise * rise
  claim result == 0 or 100 * (result - 1) * (result - 1) < run * run + rise * rise

  (east, north) = ((strip.to.x - strip.from.x).units, (strip.to.y - strip.from.y).units)
  squared = east * east + north * north
  if squared == 0 { 0 } else { (squared - 1).isqrt() / 10 + 1 }
}
