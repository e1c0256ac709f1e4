// The painter's stock of small designs. Each is drawn about the origin, for a `transform` to place.
import ./paint { blue, forest, green, ink, lime, navy, orange, pink, red, sky, white, yellow }

// Truck art is symmetrical, so most of it is drawn for the right side, and again in a mirror.
pub view BothSides(children: view()) {
  <g>children()</g>
  <g transform="scale(-1 1)">children()</g>
}

// Patterns of cut reflective tape, which is called chamak patti. The page draws this once.
pub view Tapes() {
  <defs>
    <pattern id="chevrons" width="40" height="16" patternUnits="userSpaceOnUse">
      <rect width="40" height="16" fill={yellow}/>
      <path d="M0 0H10L18 8L10 16H0L8 8Z" fill={red}/>
      <path d="M20 0H30L38 8L30 16H20L28 8Z" fill={green}/>
    </pattern>
    <pattern id="diamonds" width="16" height="16" patternUnits="userSpaceOnUse">
      <rect width="16" height="16" fill={navy}/>
      <path d="M8 0L16 8L8 16L0 8Z" fill={sky}/>
      <path d="M8 3L13 8L8 13L3 8Z" fill={white}/>
      <circle cx="8" cy="8" r="2.2" fill={red}/>
    </pattern>
    <pattern id="scales" width="20" height="20" patternUnits="userSpaceOnUse">
      <rect width="20" height="20" fill={red}/>
      <path
        d="M0 0A10 10 0 0 0 20 0M-10 10A10 10 0 0 0 10 10A10 10 0 0 0 30 10"
        fill="none"
        stroke={yellow}
        stroke-width="1.6"
      />
      <path d="M10 3v0M0 13v0M20 13v0" stroke={white} stroke-width="4" stroke-linecap="round"/>
    </pattern>
    <pattern id="sprigs" width="24" height="24" patternUnits="userSpaceOnUse">
      <rect width="24" height="24" fill={forest}/>
      <path d="M6 2v0M6 10v0M2 6v0M10 6v0" stroke={pink} stroke-width="4" stroke-linecap="round"/>
      <circle cx="6" cy="6" r="1.8" fill={yellow}/>
      <path d="M14 22Q14 14 22 14Q22 22 14 22Z" fill={lime}/>
    </pattern>
  </defs>
}

// A band of color along a line, with a row of dots down its middle.
pub view Beading(d: Str, band: Literal, dots: Literal = white, width: F64 = 10.0) {
  <g fill="none" stroke-linejoin="round" stroke-linecap="round">
    <path d={d} stroke={ink} stroke-width={width + 2.5}/>
    <path d={d} stroke={band} stroke-width={width}/>
    <path d={d} stroke={dots} stroke-width={0.5 * width} stroke-dasharray="0 {width}"/>
  </g>
}

// A flower with two rings of petals, and a radius of 20.
pub view Rosette(transform: Str, outer: Literal = pink, inner: Literal = white, petals: Int = 8) {
  <g transform={transform} stroke={ink} stroke-width="0.7">
    for petal in 0..petals {
      <path
        d="M0 0C-11-10-6-18 0-20C6-18 11-10 0 0Z"
        fill={outer}
        transform="rotate({360 * petal / petals})"
      />
    }
    for petal in 0..petals {
      <ellipse
        cy="-8"
        rx="2.8"
        ry="5"
        fill={inner}
        transform="rotate({(360 * petal + 180) / petals})"
      />
    }
    <circle r="4.5" fill={yellow}/>
  </g>
}

// A flower between two sprays of leaves, about 110 wide.
pub view Spray(transform: Str, color: Literal = pink) {
  <g transform={transform}>
    <BothSides>
      <path
        d="M10 0Q30-20 54-4Q34 8 10 0ZM12 4Q30 6 38 20Q18 20 12 4ZM10-6Q14-22 30-22Q26-8 10-6Z"
        fill={lime}
        stroke={forest}
      />
      <path d="M16-1Q32-8 46-5" fill="none" stroke={forest}/>
    </BothSides>
    <Rosette transform="scale(0.95)" outer={color}/>
  </g>
}

pub view Reflector(transform: Str, color: Literal = red) {
  <g transform={transform}>
    <circle r="10" fill="url(#steel)" stroke={ink} stroke-width="0.8"/>
    <circle r="7.2" fill={color}/>
    <circle cx="-2.2" cy="-2.4" r="2.2" fill={white} opacity="0.8"/>
  </g>
}

// A peacock that faces left, with its tail fanned behind it. It's about 170 wide.
pub view Peacock(transform: Str) {
  <g transform={transform} stroke={ink} stroke-width="0.8">
    for feather in 0..8 {
      <Feather transform="rotate({16 * feather - 8}) scale(1.32)" color={green}/>
    }
    for feather in 0..7 {
      <Feather transform="rotate({16 * feather}) scale(0.92)" color={lime}/>
    }
    <path d="M-14 14L-18 32H-26M-4 14L-4 32H-12" fill="none" stroke={orange} stroke-width="2.5"/>
    <path
      d="M-46-50C-44-62-26-62-26-48C-26-38-32-30-26-20C-14-18 12-12 24 8C6 20-30 24-42 2C-50-14-36-32-38-44Z"
      fill={blue}
    />
    <path d="M-28-8C-14-16 8-8 18 8C0 14-22 10-28-8Z" fill={orange}/>
    <path d="M-20-5Q-6-6 8 5M-18 1Q-10 5-2 7" fill="none" stroke={yellow} stroke-width="2"/>
    <path d="M-45-52L-56-46L-43-45Z" fill={yellow}/>
    <path
      d="M-36-58L-42-70M-35-58L-34-72M-34-58L-26-69"
      fill="none"
      stroke={navy}
      stroke-width="1.4"
    />
    <path d="M-42-70v0M-34-72v0M-26-69v0" stroke={red} stroke-width="5" stroke-linecap="round"/>
    <circle cx="-37" cy="-51" r="2" fill={ink} stroke={white} stroke-width="1.5"/>
  </g>
}

view Feather(transform: Str, color: Literal) {
  <g transform={transform}>
    <path d="M0 0L-9-50C-11-68 11-68 9-50Z" fill={color}/>
    <ellipse cy="-53" rx="5.5" ry="7" fill={orange} stroke="none"/>
    <ellipse cy="-52" rx="3.2" ry="4.2" fill={navy} stroke={sky} stroke-width="1.2"/>
  </g>
}

// One of the kohl-lined eyes that watch the road. It's about 110 wide.
pub view Eye(transform: Str) {
  <g transform={transform}>
    <path d="M-46 6C-24-26 24-26 50-4C26 20-20 22-46 6Z" fill={white}/>
    <circle cy="-2" r="15.5" fill={green} stroke={ink} stroke-width="2"/>
    <circle cy="-2" r="7.5" fill={ink}/>
    <circle cx="-4" cy="-7" r="3" fill={white}/>
    <path d="M-50 8C-26-34 26-30 50-9L66-18L52-2C24-22-22-22-50 8Z" fill={ink}/>
    <path d="M-46 6C-20 22 26 20 52-4" fill="none" stroke={ink} stroke-width="2.5"/>
  </g>
}
