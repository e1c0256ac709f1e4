// Places and times in the picture. x is 0 at its middle, and y is 0 at its top and grows downward.
import vectors { Vec2 }

pub type Point = Vec2<F64>

pub fn point(x: F64, y: F64) -> Point { Point { x, y } }

// Everything moves in steps of this many seconds, whatever the screen's rate.
pub const tick = 1.0 / 240.0
