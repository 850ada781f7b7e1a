// The truck's path, as the user lays it: a start, and then one arc after another.
import ./units { Point, Tenths }

// A compass heading, in degrees clockwise from north.
pub type Heading = Tenths where 0 <= it < 360
pub type Distance = Tenths where 0.1 <= it <= 5280

// The angle of the truck's front wheels in degrees, which is positive to the left.
pub type Steering = Tenths where -55 <= it <= 55

// Where the middle of the truck's rear axle starts. The home is straight behind.
pub data Start { at: Point, heading: Heading }

pub fn Start.turned(self, clockwise: Tenths) -> Start {
  Start { ..self, heading: Tenths.units((@heading + clockwise).units.floor_mod(3600)) }
}

pub table Gear | label: Str | abbreviation: Str | opposite: Gear {
  forward      | "Forward"  | "Fwd"             | :reverse
  reverse      | "Reverse"  | "Rev"             | :forward
}

// The rear axle rolls this far, with the front wheels held at one angle.
pub data Move { gear: Gear, distance: Distance, steering: Steering = 0 }

// Returns none if the move would be out of range.
pub fn Move.adjusted(self, farther: Tenths, to_the_left: Tenths) -> Move? {
  Move {
    gear: @gear,
    distance: try Distance.of(@distance + farther),
    steering: try Steering.of(@steering + to_the_left),
  }
}
