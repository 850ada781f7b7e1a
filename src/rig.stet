// The measurements of the home and of the truck that tows it, in feet and degrees.
//
//     |<--------------- home_length --------------->|
//     |<- overhang ->|                              |<- tongue ->|<- tail ->|<- wheelbase ->|<- nose ->|
//     back wall      axles                 front wall          hitch    rear axle      front axle
import ./units { Tenths }

// These ranges are far wider than any real rig needs. They keep out one that makes no sense.
type HomeLength = Tenths where 10 <= it <= 200
type Width = Tenths where 4 <= it <= 50
type Overhang = Tenths where 0 <= it <= 100
type Tongue = Tenths where 1 <= it <= 30
type HitchLimit = Tenths where 1 <= it <= 120
type Wheelbase = Tenths where 6 <= it <= 40
type TruckEnd = Tenths where 0 <= it <= 10
type SteeringLock = Tenths where 1 <= it <= 55

// The defaults are a 16 by 76 foot single-wide behind a toter.
pub data Rig {
  home_length: HomeLength = 76,
  home_width: Width = 16,
  overhang: Overhang = 24,
  tongue: Tongue = 4,
  hitch_limit: HitchLimit = 70,
  wheelbase: Wheelbase = 13,
  nose: TruckEnd = 4,
  tail: TruckEnd = 3,
  truck_width: Width = 8,
  steering_lock: SteeringLock = 40,
} where overhang.units * 2 <= home_length.units, "the overhang is more than half of the home"

// How far the home's axles are behind the hitch.
pub fn Rig.towed_length(self) -> F64 { F64(@tongue + @home_length - @overhang) }

// From the hitch to the front bumper.
pub fn Rig.truck_length(self) -> F64 { F64(@tail + @wheelbase + @nose) }

// How many radians the truck turns to the left for each foot forward, with its wheels at this
// angle.
pub fn Rig.curvature(self, steering: Tenths) -> F64 {
  F64(steering).to_radians().tan() / F64(@wheelbase)
}

pub table Setting | label: Str      | unit: Str | meaning: Str {
  home_length     | "Home length"   | " ft"     | "From wall to wall, without the tongue."
  home_width      | "Home width"    | " ft"     | "At its widest, with the eaves."
  overhang        | "Rear overhang" | " ft"     | "From the middle of the axles to the back wall. At most half of the home."
  tongue          | "Tongue"        | " ft"     | "From the front wall to the hitch."
  hitch_limit     | "Hitch limit"   | "°"       | "How far the truck may point from the line of the home."
  wheelbase       | "Wheelbase"     | " ft"     | "From the truck's front axle to its rear axle."
  nose            | "Truck nose"    | " ft"     | "From the front axle to the bumper."
  tail            | "Truck tail"    | " ft"     | "From the rear axle back to the hitch."
  truck_width     | "Truck width"   | " ft"     | "At its widest, with the mirrors."
  steering_lock   | "Steering lock" | "°"       | "How far the truck's front wheels can turn."
}

pub fn Rig.get(self, setting: Setting) -> Tenths {
  match setting {
    :home_length => @home_length
    :home_width => @home_width
    :overhang => @overhang
    :tongue => @tongue
    :hitch_limit => @hitch_limit
    :wheelbase => @wheelbase
    :nose => @nose
    :tail => @tail
    :truck_width => @truck_width
    :steering_lock => @steering_lock
  }
}

// Returns none if the value is out of range.
pub fn Rig.changed(self, setting: Setting, value: Tenths) -> Rig? {
  claim if result is some(rig) {
    every each: Setting {
      rig.get(each) == if each == setting { value } else { @get(each) }
    }
  }

  match setting {
    :home_length => {
      home_length = try HomeLength.of(value)
      if home_length < @overhang * 2 { return none }
      Rig { ..self, home_length }
    }
    :overhang => {
      overhang = try Overhang.of(value)
      if @home_length < overhang * 2 { return none }
      Rig { ..self, overhang }
    }
    :home_width => Rig { ..self, home_width: try Width.of(value) }
    :tongue => Rig { ..self, tongue: try Tongue.of(value) }
    :hitch_limit => Rig { ..self, hitch_limit: try HitchLimit.of(value) }
    :wheelbase => Rig { ..self, wheelbase: try Wheelbase.of(value) }
    :nose => Rig { ..self, nose: try TruckEnd.of(value) }
    :tail => Rig { ..self, tail: try TruckEnd.of(value) }
    :truck_width => Rig { ..self, truck_width: try Width.of(value) }
    :steering_lock => Rig { ..self, steering_lock: try SteeringLock.of(value) }
  }
}

test "the axles stay in the back half of the home" {
  expect Rig {}.changed(:overhang, 38)?.overhang == 38.0
  expect Rig {}.changed(:overhang, 38.1) is none
  expect Rig {}.changed(:home_length, 47.9) is none
}
