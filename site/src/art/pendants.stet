// Leaves, disks and bells. Each is drawn 20 wide, about its middle.
import ../rules/piece { Pendant }
import ./paint { enamel_of, ink, white }

// The gradients that the pendants are filled with. The page draws this once.
pub view Metals() {
  <defs>
    <linearGradient id="steel" x1="0" y1="0" x2="1" y2="0.5">
      <stop offset="0" stop-color="#8d9bb5"/>
      <stop offset="0.4" stop-color="#ffffff"/>
      <stop offset="1" stop-color="#7f8ca8"/>
    </linearGradient>
    <linearGradient id="brass" x1="0" y1="0" x2="1" y2="1">
      <stop offset="0" stop-color="#fff3b0"/>
      <stop offset="0.5" stop-color="#f2bb33"/>
      <stop offset="1" stop-color="#a86a10"/>
    </linearGradient>
    <linearGradient id="bronze" x1="0" y1="0" x2="1" y2="0">
      <stop offset="0" stop-color="#a5541d"/>
      <stop offset="0.35" stop-color="#ffdca3"/>
      <stop offset="1" stop-color="#a04c16"/>
    </linearGradient>
  </defs>
}

pub view PendantArt(pendant: Pendant) {
  enamel = enamel_of(pendant)

  match pendant.shape {
    :leaf => <Leaf enamel={enamel}/>
    :disk => <Disk enamel={enamel}/>
    :bell => <Bell enamel={enamel}/>
  }
}

pub view PendantIcon(pendant: Pendant) {
  <svg viewBox="-12 -18 24 36" width="26" aria-hidden="true"><PendantArt pendant={pendant}/></svg>
}

// This is the leaf of the peepal tree, with its long tip.
view Leaf(enamel: Literal) {
  <circle cy="-14.5" r="2" fill="none" stroke="#dfe6f3"/>
  <path
    d="M0-12C5-16 10-11 10-5C10 4 2 7 0 17C-2 7-10 4-10-5C-10-11-5-16 0-12Z"
    fill="url(#steel)"
  />
  <path d="M0-9C3.5-12 7-9 7-5C7 1 2 4 0 10C-2 4-7 1-7-5C-7-9-3.5-12 0-9Z" fill={enamel}/>
  <path
    d="M0-9V8M-4.5-7L0-3L4.5-7M-4.5-2.5L0 1.5L4.5-2.5"
    fill="none"
    stroke={white}
    stroke-width="0.7"
  />
}

view Disk(enamel: Literal) {
  <circle cy="-11" r="2" fill="none" stroke="#f2cf6b"/>
  <circle r="10" fill="url(#brass)"/>
  <circle
    r="8.2"
    fill="none"
    stroke="#7a4608"
    stroke-width="1.1"
    stroke-dasharray="0 2.575"
    stroke-linecap="round"
  />
  <circle r="6.3" fill={enamel} stroke={ink} stroke-width="0.4"/>
  <path
    d="M0-5L1-2.4L3.5-3.5L2.4-1L5 0L2.4 1L3.5 3.5L1 2.4L0 5L-1 2.4L-3.5 3.5L-2.4 1L-5 0L-2.4-1L-3.5-3.5L-1-2.4Z"
    fill={white}
  />
  <circle r="1.3" fill={enamel}/>
}

view Bell(enamel: Literal) {
  <circle cy="-11" r="2" fill="none" stroke="#f0bd7e"/>
  <circle cy="9.5" r="2.5" fill="#d98a3d"/>
  <path
    d="M0-10C5-10 6.5-6 6.8-1C7 3 8 5 10 7Q0 10.5-10 7C-8 5-7 3-6.8-1C-6.5-6-5-10 0-10Z"
    fill="url(#bronze)"
  />
  <path d="M-6.8-1.5Q0 0.5 6.8-1.5L7.6 3Q0 5.5-7.6 3Z" fill={enamel}/>
  <path
    d="M-4.8 1.4Q0 2.7 5 1.4"
    fill="none"
    stroke={white}
    stroke-width="1.3"
    stroke-dasharray="0 2.4"
    stroke-linecap="round"
  />
}
