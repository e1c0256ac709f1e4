// A Bedford truck, from the front.
import ../rules/design { hook_count }
import ../rules/strand { hook_place }
import ../rules/truck { ground_y, half_track }
import ./crown { Crown }
import ./motifs { Beading, BothSides, Eye, Reflector, Rosette, Spray, Tapes }
import ./paint { blue, green, ink, navy, orange, pink, red, sky, white, yellow }

pub view Body() {
  <Tapes/>
  <path d="M-225 620H225L205 684H-205Z" fill="#120a1e"/>
  <Cab/>
  <Crown/>
  <BothSides><Fender/></BothSides>
  <Bonnet/>
  <Bumper/>
}

view Cab() {
  <path d="M-288 262H288L304 470H-304Z" fill="url(#sprigs)" stroke={ink} stroke-width="3"/>
  <BothSides>
    <path d="M10 280H244Q256 280 257 292L262 376H10Z" fill="#1b2547"/>
    <path d="M150 282H196L140 374H94ZM208 282H222L166 374H152Z" fill={sky} opacity="0.14"/>
    <Mirror/>
  </BothSides>
  <Driver/>
  <BothSides>
    for tassel in 0..10 {
      <g
        transform="translate({26 + 24 * tassel} 282)"
        fill={[pink, yellow, sky, orange][tassel % 4]}
      >
        <path d="M-12 0H12L0 13Z"/>
        <circle cy="17" r="3.5"/>
      </g>
    }
    <Beading d="M8 280H244Q256 280 257 292L262 376H8Z" band={orange} width={8.0}/>
  </BothSides>
  <rect
    x="-312"
    y="258"
    width="624"
    height="16"
    rx="4"
    fill="url(#chevrons)"
    stroke={ink}
    stroke-width="2"
  />
}

// Pakistan drives on the left, so from the front the driver is on our left.
view Driver() {
  <g transform="translate(-140 376)" fill="#0c1129">
    <path d="M-50 0Q-48-26-14-30H14Q48-26 50 0Z"/>
    <ellipse cy="-44" rx="17" ry="20"/>
    <path d="M-17-52V-64Q0-70 17-64V-52Q0-57-17-52Z" fill={white} opacity="0.55"/>
    <path d="M-40 0A44 26 0 0 1 40 0" fill="none" stroke="#46507d" stroke-width="5"/>
  </g>
}

// The black cloth that's tied to it keeps off the evil eye.
view Mirror() {
  <path d="M290 296H338M296 366L338 350" fill="none" stroke="#cfd6e6" stroke-width="4"/>
  <path d="M340 360Q330 392 346 424L352 404L362 420Q346 388 350 360Z" fill={ink}/>
  <rect x="326" y="288" width="40" height="76" rx="14" fill={red} stroke={yellow} stroke-width="4"/>
  <Rosette transform="translate(346 326) scale(0.72)" outer={white} inner={sky}/>
}

view Fender() {
  shape = "M170 560V430Q250 404 320 422Q384 444 392 560Z"

  <path d={shape} fill={blue}/>
  <Beading d={shape} band={yellow} dots={red}/>
  <Rosette transform="translate(286 492) scale(2.9)" outer={pink} inner={yellow} petals={15}/>
  <circle cx="286" cy="492" r="37" fill="url(#steel)" stroke={ink} stroke-width="1.5"/>
  <circle cx="286" cy="492" r="30" fill="url(#lamp)"/>
  <Reflector transform="translate(362 534) scale(1.2)" color={orange}/>
  <Reflector transform="translate(226 444) scale(0.9)" color={green}/>
}

view Bonnet() {
  shape = "M-212 560V452Q-208 388-140 380Q0 366 140 380Q208 388 212 452V560Z"

  <defs>
    <radialGradient id="lamp">
      <stop offset="0.35" stop-color="#ffffff"/>
      <stop offset="1" stop-color="#ffd86b"/>
    </radialGradient>
  </defs>
  <path d={shape} fill={yellow}/>
  <Beading d={shape} band={red}/>
  <BothSides>
    <Eye transform="translate(104 424)"/>
    <Rosette transform="translate(182 486) scale(0.85)" outer={red}/>
    <Rosette transform="translate(182 528) scale(0.85)" outer={green}/>
  </BothSides>
  <Rosette transform="translate(0 414) scale(1.35)" outer={red} petals={10}/>
  <Grille/>
}

view Grille() {
  shape = "M-150 556V492Q-150 464-120 462H120Q150 464 150 492V556Z"

  <path d={shape} fill={ink}/>
  for bar in -7..=7 {
    <path
      d="M{18 * bar} 470V556"
      stroke={[sky, white, pink, white][bar.abs() % 4]}
      stroke-width="7"
    />
  }
  <Beading d={shape} band={green}/>
  <circle cy="511" r="34" fill={green} stroke={white} stroke-width="4"/>
  <path d="M6 490A22 22 0 1 0 21 518A18 18 0 0 1 6 490Z" fill={white}/>
  <path d="M15 496L16 502L22 504L16 507L16 513L12 508L6 510L9 505L6 500L12 501Z" fill={white}/>
}

view Bumper() {
  <rect x="-430" y="548" width="860" height="84" rx="9" fill={navy} stroke={ink} stroke-width="3"/>
  <BothSides>
    <g transform="translate(0 550)"><rect width="426" height="16" fill="url(#chevrons)"/></g>
    <g transform="translate(0 612)"><rect width="426" height="16" fill="url(#diamonds)"/></g>
    <rect
      x="190"
      y="568"
      width="124"
      height="42"
      rx="20"
      fill={red}
      stroke={yellow}
      stroke-width="2"
    />
    <Spray transform="translate(252 590) scale(0.9)" color={yellow}/>
    <Reflector transform="translate(334 589) scale(1.2)" color={orange}/>
    <Rosette transform="translate(371 589)" outer={pink}/>
    <Reflector transform="translate(408 589) scale(1.2)" color={green}/>
  </BothSides>
  <path
    d="M-182 589L-164 568H164L182 589L164 610H-164Z"
    fill={white}
    stroke={pink}
    stroke-width="3"
  />
  <text
    class="lettering"
    y="597"
    font-size="22"
    fill={red}
    textLength="304"
    lengthAdjust="spacingAndGlyphs"
  >
    "LOOK, BUT WITH LOVE"
  </text>
  for hook in 0..hook_count {
    at = hook_place(hook)
    <circle cx={at.x} cy={at.y - 1.0} r="5" fill="url(#brass)" stroke={ink}/>
  }
}

// These are kept dark, so that the fringe shines in front of them.
pub view Wheels() {
  <ellipse cy={ground_y - 6.0} rx="440" ry="30" fill="#07030e" opacity="0.5"/>
  <rect x="-240" y="716" width="480" height="24" rx="10" fill="#120a1e"/>
  <BothSides>
    <path d="M190 640V720" stroke="#2b2040" stroke-width="36" stroke-dasharray="7 5"/>
    <g transform="translate({half_track} {ground_y})">
      <rect x="-58" y="-270" width="116" height="270" rx="34" fill="#0d0716"/>
      <path
        d="M-30-240V-8M0-246V-4M30-240V-8"
        stroke="#221832"
        stroke-width="20"
        stroke-dasharray="14 8"
      />
    </g>
  </BothSides>
}
