// Karachi at dusk. It reaches far past the scene's edges, to fill any window.
import ./motifs { BothSides }
import ./paint { green, pink, yellow }

pub const horizon = 540.0

pub view Backdrop() {
  <defs>
    <linearGradient id="dusk" x1="0" y1="-100" x2="0" y2={horizon} gradientUnits="userSpaceOnUse">
      <stop offset="0" stop-color="#1b1140"/>
      <stop offset="0.45" stop-color="#54206b"/>
      <stop offset="0.78" stop-color="#c8436b"/>
      <stop offset="1" stop-color="#ffa45c"/>
    </linearGradient>
    <linearGradient id="earth" x1="0" y1={horizon} x2="0" y2="760" gradientUnits="userSpaceOnUse">
      <stop offset="0" stop-color="#6b2f5c"/>
      <stop offset="1" stop-color="#35204a"/>
    </linearGradient>
  </defs>
  <rect x="-3000" y="-1500" width="6000" height={1500.0 + horizon} fill="url(#dusk)"/>
  <rect x="-3000" y={horizon} width="6000" height="500" fill="url(#earth)"/>
  for star in 0..70 {
    <circle
      cx={star * 397 % 2000 - 1000}
      cy={star * star * 53 % 420 - 200}
      r={1.0 + 0.4 * F64(star % 3)}
      fill="#fff"
      opacity="0.55"
    />
  }
  <path d="M-452 36A30 30 0 1 0-418 76A26 26 0 0 1-452 36Z" fill="#fff1c4"/>
  <Kite transform="translate(462 196) rotate(18)" color={green}/>
  <Kite transform="translate(-500 250) rotate(-14) scale(0.7)" color={pink}/>
  <g transform="translate(0 {horizon + 1.0})" fill="#3d1a52">
    <Rooftops/>
    <Mausoleum transform="translate(-490 0)"/>
    <ClockTower transform="translate(478 0)"/>
    <BothSides>
      <Palm transform="translate(610 0)"/>
      <Palm transform="translate(800 0) scale(-0.8 0.8)"/>
    </BothSides>
  </g>
}

view Kite(transform: Str, color: Literal) {
  <g transform={transform}>
    <path d="M0 18Q-30 160-90 400" fill="none" stroke="#fff" stroke-width="0.7" opacity="0.4"/>
    <path d="M0-20L18 0L0 20L-18 0Z" fill={color}/>
    <path d="M0-20L18 0H-18ZM0 17L7 27H-7Z" fill={yellow}/>
  </g>
}

view Rooftops() {
  for block in -30..30 {
    tall = 22 + block * block * 29 % 47
    <rect x={60 * block} y={-tall} width="56" height={tall}/>
    <path
      d="M{60 * block + 12} {12 - tall}h{14 + block.abs() % 3 * 10}"
      stroke="#ffcf7a"
      stroke-width="4"
      stroke-dasharray="4 7"
      opacity="0.7"
    />
  }
}

// This is Mazar-e-Quaid.
view Mausoleum(transform: Str) {
  <g transform={transform} fill="#2c1342">
    <path d="M-80 0V-14H-58L-52-96H-36V-104A36 38 0 0 1 36-104V-96H52L58-14H80V0Z"/>
    <path d="M-11-14V-58Q0-80 11-58V-14Z" fill="#ffcf7a" opacity="0.75"/>
  </g>
}

// This is the tower of Empress Market.
view ClockTower(transform: Str) {
  <g transform={transform} fill="#2c1342">
    <path d="M-70 0V-40L-52-56H-19V-128H-24V-136H-17V-168L0-214L17-168V-136H24V-128H19V-56H52L70-40V0Z"/>
    <circle cy="-152" r="8" fill="#ffcf7a"/>
    <path d="M-6-76V-102Q0-114 6-102V-76Z" fill="#ffcf7a" opacity="0.6"/>
  </g>
}

view Palm(transform: Str) {
  <g transform={transform} fill="#24103a">
    <path d="M-5 0Q-2-90 14-170H19Q6-90 6 0Z"/>
    for frond in 0..7 {
      <path
        d="M0 0Q26-26 62 6Q28-10 0 0Z"
        transform="translate(16 -170) scale({if frond % 2 == 0 { 1 } else { -1 }} 1) rotate({28 - 16 * frond})"
      />
    }
  </g>
}
