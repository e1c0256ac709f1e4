// The road's ruts, which run to one point on the horizon.
import ../rules/road { Road, rut_spacing, rut_width }
import ../rules/truck { ground_y, screen_share }
import ./scene { Sheet }
import ./scenery { horizon }

const depth = ground_y - horizon

// Following the truck across the ruts is a skew about the horizon, so nothing is painted again.
pub view Ground(road: Road, truck_x: F64, is_driving: Bool) {
  skew = ((screen_share - 1.0) * truck_x / depth).atan()

  <div class="ground" style.transform="skewX({skew}rad)">
    <Sheet><Ruts road={road}/></Sheet>
    <div class="grit" class.driving={is_driving}><Sheet><Grit/></Sheet></div>
  </div>
}

view Ruts(road: Road) {
  <g
    transform="translate(0 {horizon}) scale(1.2)"
    fill="#0b0516"
    fill-opacity={0.1 + road.depth / 130.0}
  >
    for rut in -16..=16 {
      x = rut_spacing * F64(rut)
      <path d="M0 0L{x - rut_width / 2.0} {depth}h{rut_width}Z"/>
      <path d="M0 0L{x - rut_width / 4.0} {depth}h{rut_width / 2.0}Z"/>
    }
  </g>
}

// Each row of stones is a smaller copy of the one in front. So shrinking them all by one row, over
// and over, looks like a road that goes by.
view Grit() {
  for row in 0..8 {
    <g
      transform="translate(0 {horizon}) scale({1.5 * F64(0.75).powi(row)})"
      fill="#ffb98a"
      opacity="0.25"
    >
      for stone in -14..=14 {
        <ellipse
          cx={stone * 97 + stone * stone * 31 % 60}
          cy={240 + (stone + 14) * 47 % 80}
          rx="4"
          ry="1.5"
        />
      }
    </g>
  }
}
