// The taj, which is the tall painted crown over the cab.
import ./motifs { Beading, BothSides, Peacock, Reflector, Rosette }
import ./paint { blue, green, ink, navy, orange, pink, red, sky, white, yellow }

const outline =
  "M-304 262L-362 108Q-250 104-170 74Q-60 64 0 26Q60 64 170 74Q250 104 362 108L304 262Z"

const panel = "M72 208V96Q120 102 164 102Q240 130 322 134L296 208Z"

pub view Crown() {
  <BothSides>
    <Finial transform="translate(356 108) rotate(14)" color={pink}/>
    <Finial transform="translate(264 100) rotate(8) scale(0.8)" color={sky}/>
    <Finial transform="translate(170 74) rotate(5) scale(0.9)" color={orange}/>
  </BothSides>
  <path d={outline} fill="url(#scales)" stroke={ink} stroke-width="25" stroke-linejoin="round"/>
  <path
    d={outline}
    fill="url(#scales)"
    stroke="url(#diamonds)"
    stroke-width="22"
    stroke-linejoin="round"
  />
  <Beading d={outline} band={yellow} dots={red} width={8.0}/>
  <BothSides>
    <path d={panel} fill={white}/>
    <Peacock transform="translate(178 184) scale(0.82)"/>
    <Rosette transform="translate(280 160) scale(0.95)" outer={red} inner={yellow}/>
    <Rosette transform="translate(274 192) scale(0.5)" outer={blue}/>
    <Rosette transform="translate(110 120) scale(0.65)" outer={pink}/>
    <Beading d={panel} band={green} width={8.0}/>
  </BothSides>
  <Medallion/>
  <Frieze/>
}

view Finial(transform: Str, color: Literal) {
  <g transform={transform}>
    <path d="M0 0V-44" stroke="#cfd6e6" stroke-width="3"/>
    <circle cy="-20" r="5" fill={yellow}/>
    <Rosette transform="translate(0 -46) scale(0.8)" outer={color} petals={6}/>
  </g>
}

// It says "Karachi", in Urdu and in English.
view Medallion() {
  <g transform="translate(0 134)">
    <Rosette transform="scale(4.6)" outer={orange} inner={yellow} petals={18}/>
    <circle r="66" fill={navy}/>
    <Beading d="M0-66A66 66 0 0 1 0 66A66 66 0 0 1 0-66" band={pink} width={9.0}/>
    <text class="urdu" y="4" font-size="36" fill={white} lang="ur">"کراچی"</text>
    <text class="lettering" y="36" font-size="14" fill={yellow}>"KARACHI"</text>
  </g>
}

// A row of arches along the foot of the crown.
view Frieze() {
  <path d="M-322 218H322L306 262H-306Z" fill={navy}/>
  for arch in -6..=6 {
    color = [red, green, orange, blue][arch.abs() % 4]
    <g transform="translate({46 * arch} 242)">
      <path
        d="M-20 18V-4Q-18-14 0-21Q18-14 20-4V18Z"
        fill={color}
        stroke={yellow}
        stroke-width="2"
      />
      if arch % 2 == 0 {
        <Rosette transform="scale(0.68)" outer={white} inner={pink}/>
      } else {
        <Reflector transform="scale(1.1)" color={if arch.abs() == 3 { yellow } else { pink }}/>
      }
    </g>
  }
  <Beading d="M-320 217H320" band={sky} width={7.0}/>
}
