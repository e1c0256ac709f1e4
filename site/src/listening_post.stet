// Shows what's being heard, and has the controls for the sound.
import icons { Icon }
import ./art/paint { enamel_of }
import ./art/pendants { PendantIcon }
import ./art/striker { StrikerIcon }
import ./rules/notes
import ./rules/tones { pitch }
import ./rules/trace { Clink, seconds_kept }
import ./speaker
import ./yard

const ribbon_width = 315.0
const gutter = 35.0
const units_a_second = (ribbon_width - gutter) / seconds_kept

pub view ListeningPost() {
  live recorded = yard.world.record.size()

  <section class="listening" aria-label="Sound">
    <Ribbon/>
    <Latest/>
    <p class="tally">
      "{@recorded.with_noun("collision", "collisions")}, {speaker.sounded.with_commas()} sounded"
    </p>
    if not speaker.state.is_unsupported() { <Volume/> }
  </section>
}

// Time runs to the left. Each clink is a dot at its pitch, and the chains run along the
// top.
view Ribbon() {
  live end = yard.heard.end
  live is_blank = yard.heard.clinks.is_empty() and yard.heard.swishes.is_empty()

  <svg
    class="ribbon"
    viewBox="0 0 {ribbon_width} 104"
    role="img"
    aria-label="The last {seconds_kept} seconds of ringing, by pitch"
  >
    <g transform="translate({ribbon_width - @end * units_a_second} 0)">
      for swish in yard.heard.swishes {
        reach = min(1.5 * F64(swish.count).sqrt(), 9.0)
        <path class="swish" d="M{swish.time * units_a_second} {11.0 - reach}v{2.0 * reach}"/>
      }
      for clink in yard.heard.clinks { <Dot clink={clink}/> }
    </g>
    <rect class="gutter" width={gutter} height="104"/>
    for (label, y) in [("chains", 11.0), ("C7", height_of(2093.0)), ("C6", height_of(1046.5))]
        key label {
      <text x="5" y={y + 3.0}>{label}</text>
    }
    if @is_blank {
      <text class="blank" x="175" y="56">"Each clink will leave a dot here, at its pitch."</text>
    }
  </svg>
}

view Dot(clink: Clink) {
  <circle
    cx={clink.time * units_a_second}
    cy={height_of(pitch(clink.pendant))}
    r={0.9 + min(clink.speed / 190.0, 1.8)}
    fill={enamel_of(clink.pendant)}
  />
}

// Each octave is 32 high.
fn height_of(hertz: F64) -> F64 { (80.0 - 32.0 * (hertz / 1046.5).log2()).round() }

view Latest() {
  live latest = yard.heard.latest

  <div class="latest">
    if @latest is some((left, right)) {
      <Struck clink={left}/>
      <span class="against">"against"</span>
      if right is some(clink) { <Struck clink={clink}/> } else { <Striker/> }
    } else {
      <p>"The last two pendants to strike each other will show here."</p>
    }
  </div>
}

view Struck(clink: Clink) {
  <div class="struck">
    <PendantIcon pendant={clink.pendant}/>
    <span>
      <strong>{notes.name(pitch(clink.pendant))}</strong>" "<small>{clink.pendant.name()}</small>
    </span>
  </div>
}

view Striker() {
  <div class="struck">
    <StrikerIcon/>
    <span><strong>"Striker"</strong>" "<small>"steel"</small></span>
  </div>
}

view Volume() {
  <div class="volume">
    <button
      class="icon ghost"
      aria-label="Mute"
      data-tip="Mute"
      data-tip-keys="M"
      aria-pressed={speaker.is_muted}
      on.click={speaker.toggle_mute()}
    >
      <Icon name={if speaker.is_muted { icons.volume_x } else { icons.volume_2 }}/>
    </button>
    <input
      type="range"
      aria-label="Volume"
      min="0"
      max="100"
      value={speaker.volume}
      on.input={speaker.set_volume(value)}
    />
  </div>
}
