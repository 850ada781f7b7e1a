// What stands on the ground: lanes, the vacant lot, and things to hit.
import ./geometry { Shape, capsule, rectangle }
import ./units { Point, Tenths }

pub type StripWidth = Tenths where 0.1 <= it <= 1000

// Everything is drawn as a center line and a width. A single tree's line has no length.
pub data Strip { from: Point, to: Point, width: StripWidth }

pub fn Strip.square_ended(self) -> Shape { rectangle(@from.vector(), @to.vector(), F64(@width)) }

pub fn Strip.round_ended(self) -> Shape { capsule(@from.vector(), @to.vector(), F64(@width)) }

pub type Kind = home | tree | fence

// A name goes into the printed report, so it can't hold a line break or an escape sequence.
pub type Name = Text where is_name(it), "must be printable, and not blank"

fn is_name(text: Str) -> Bool {
  not text.is_blank() and not text.char_list().any(c => c.is_unsafe_to_print())
}

pub data Obstacle { name: Name, kind: Kind, strip: Strip, is_removable: Bool }

pub fn Obstacle.shape(self) -> Shape {
  match @kind {
    :home | :fence => @strip.square_ended()
    :tree => @strip.round_ended()
  }
}

pub data Park { lot: Strip, lanes: List<Strip>, obstacles: List<Obstacle> }
