// What stands on the ground: lanes, the vacant lot, and things to hit.
import ./geometry { Shape, Vector, capsule, rectangle }
import ./units { Point, Tenths }

pub type StripWidth = Tenths where 0.1 <= it <= 1000

// Everything is drawn as a center line and a width. A single tree's line has no length.
pub data Strip { from: Point, to: Point, width: StripWidth }

pub fn Strip.square_ended(self) -> Shape { rectangle(@from.vector(), @to.vector(), F64(@width)) }

pub fn Strip.round_ended(self) -> Shape { capsule(@from.vector(), @to.vector(), F64(@width)) }

// Returns none if that's off the map.
pub fn Strip.moved(self, east: Tenths, north: Tenths) -> Strip? {
  Strip { from: try @from.moved(east, north), to: try @to.moved(east, north), width: @width }
}

// Returns none if that's out of range.
pub fn Strip.widened(self, by: Tenths) -> Strip? {
  Strip { ..self, width: try StripWidth.of(@width + by) }
}

pub table Kind | title: Str | usual_width: Tenths {
  home         | "Home"     | 14
  tree         | "Tree"     | 6
  fence        | "Fence"    | 0.5
}

// A name goes into the printed report, so it can't hold a line break or an escape sequence.
pub type Name = Text where is_name(it), "must be printable, and not blank"

fn is_name(text: Str) -> Bool {
  not text.is_blank() and not text.char_list().any(c => c.is_unsafe_to_print())
}

pub data Obstacle { name: Name, kind: Kind, strip: Strip, is_removable: Bool }

pub fn Kind.shape(self, strip: Strip) -> Shape {
  // It has all of its width. A tree or a hedge is round at both ends, and the rest are square.
  spec half = F64(strip.width) / 2.0
  claim (result.radius, result.half_width) == if self is :tree { (half, 0.0) } else { (0.0, half) }

  // It runs the whole way from one end of its line to the other.
  spec from = strip.from.vector()
  spec to = strip.to.vector()
  claim identical(result.center, from.mix(to, 0.5))
  claim identical(result.half_length, (to - from).length() / 2.0)

  match self {
    :home | :fence => strip.square_ended()
    :tree => strip.round_ended()
  }
}

pub fn Obstacle.shape(self) -> Shape {
  // The collision claims see an obstacle through this, so it has to keep the claims above.
  claim identical(result, @kind.shape(@strip))

  @kind.shape(@strip)
}

pub data Park { lot: Strip, lanes: List<Strip>, obstacles: List<Obstacle> }

// One of the things in a park, by its position.
pub type Thing = obstacle(Size) | lot | lane(Size)

// Everything in the park, with what's on top first.
pub fn Park.things(self) -> List<Thing> {
  var things = List.filled_by(@obstacles.size, index => Thing.obstacle(index))
  things.push(:lot)
  for index in 0..@lanes.size { things.push(:lane(index)) }
  things
}

pub fn Park.strip(self, thing: Thing) -> edit Strip {
  match thing {
    :obstacle(index) => @obstacles[index].strip
    :lot => @lot
    :lane(index) => @lanes[index]
  }
}

// The shape that the thing has when it's drawn along this strip.
pub fn Park.shape(self, thing: Thing, strip: Strip) -> Shape {
  match thing {
    :obstacle(index) => @obstacles[index].kind.shape(strip)
    :lot => strip.square_ended()
    :lane(_) => strip.round_ended()
  }
}

// The nearest obstacle that's within reach of the point, or else the lot or a lane that is.
pub fn Park.thing_at(self, point: Vector, reach: F64) -> Thing? {
  near = @things()
    .map(thing => (thing, @shape(thing, @strip(thing)).distance_to(point)))
    .filter(each => each.1 <= reach)
  near.min_by(((thing, distance)) => (thing is not :obstacle(_), distance))?.0
}

// Adds an obstacle with a name that nothing else has. Only a fence starts out removable.
pub fn Park.add_obstacle(edit self, kind: Kind, strip: Strip) -> Thing {
  taken = Set.of(@obstacles.map(obstacle => Text(obstacle.name)))
  var number = 1
  while taken.has("{kind.title} {number}") { number += 1 }
  @obstacles.push(Obstacle {
    name: "{kind.title} {number}",
    kind,
    strip,
    is_removable: kind is :fence,
  })

  :obstacle(@obstacles.size - 1)
}
