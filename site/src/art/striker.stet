// The striker, and the piece in hand that it taps.
import ../rules/piece { Pendant }
import ../rules/world { striker_seconds }
import ./paint { red, yellow }
import ./pendants { PendantArt }

// At rest the striker leans this many degrees away. Upright, it touches the pendant.
const resting_lean = 30.0

// It's drawn touching for this many seconds, so that the eye catches it.
const touch_seconds = 0.07

// `since` is how many seconds ago it struck, or none if it's at rest.
pub view StrikerArt(pendant: Pendant?, since: F64?) {
  seconds = since else striker_seconds
  ringing = (1.0 - seconds / striker_seconds).powi(2)
  rebound = max(seconds - touch_seconds, 0.0)
  lean = resting_lean * (1.0 - min(1.3 * ringing, 1.0) * (9.0 * rebound).cos())
  scale = (pendant?.width() else 48.0) / 46.0

  <svg viewBox="-32 -26 64 50" aria-hidden="true">
    <g transform="translate(-7 0) rotate({(16.0 * ringing * (15.0 * rebound).sin()).to_fixed(1)} 0 -26)">
      if pendant is some(it) {
        <path
          d="M0-26V{-12.0 * scale}"
          stroke="#aeb8d0"
          stroke-width="1.6"
          stroke-dasharray="3 1.2"
        />
        <g transform="scale({scale})">
          <PendantArt pendant={it}/>
          <path
            d="M-13-7Q-16-1-13 5M-16-10Q-20.5-1-16 8"
            fill="none"
            stroke={yellow}
            stroke-linecap="round"
            opacity={ringing.to_fixed(2)}
          />
        </g>
      }
    </g>
    <g class="striker" transform="translate({9.5 * scale - 4.0} 22) rotate({lean.to_fixed(1)})">
      <Rod/>
    </g>
  </svg>
}

pub view StrikerIcon() {
  <svg viewBox="-12 -18 24 36" width="26" aria-hidden="true">
    <g transform="rotate(25) translate(0 13)"><Rod/></g>
  </svg>
}

// It stands upright on its handle.
view Rod() {
  <rect x="-1.4" y="-22" width="2.8" height="22" fill="url(#steel)"/>
  <rect x="-2" y="-8" width="4" height="9" rx="1.5" fill={red}/>
  <circle cy="-23" r="3.6" fill="url(#steel)"/>
}
