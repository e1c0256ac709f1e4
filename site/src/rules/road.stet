// The road, as it is from side to side. Its ruts run along it, so a truck that's dragged across
// them drops one wheel and then the other.
import math { pi }

pub table Road | label: Str   | depth: F64 {
  highway      | "Highway"    | 7.0
  bazaar       | "Bazaar"     | 18.0
  track        | "Dirt track" | 34.0
}

pub const rut_spacing = 232.0
pub const rut_width = 112.0

// How far the ground at x is below the level of the road. One rut is centered on 0.
pub fn Road.drop_at(self, x: F64) -> F64 {
  from_rut = x - rut_spacing * (x / rut_spacing).round()
  if from_rut.abs() >= rut_width / 2.0 { return 0.0 }
  @depth * (pi * from_rut / rut_width).cos().powi(2)
}

expect Road.bazaar.drop_at(0.0) == 18.0 and Road.track.drop_at(-464.0) == 34.0
expect Road.bazaar.drop_at(260.0).is_near(9.0, 1e-9)
expect Road.track.drop_at(56.0) == 0.0 and Road.track.drop_at(-116.0) == 0.0
