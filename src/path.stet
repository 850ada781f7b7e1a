// The truck's path, as the user lays it: a start, and then one arc after another.
import ./units { Point, Tenths }

// A compass heading, in degrees clockwise from north.
pub type Heading = Tenths where 0 <= it < 360
pub type Distance = Tenths where 0.1 <= it <= 5280

// The angle of the truck's front wheels in degrees, which is positive to the left.
pub type Steering = Tenths where -55 <= it <= 55

// Where the middle of the truck's rear axle starts. The home is straight behind.
pub data Start { at: Point, heading: Heading }

pub table Gear | label: Str {
  forward      | "Forward"
  reverse      | "Reverse"
}

// The rear axle rolls this far, with the front wheels held at one angle.
pub data Move { gear: Gear, distance: Distance, steering: Steering = 0 }
