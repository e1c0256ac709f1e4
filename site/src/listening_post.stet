// Shows what's being heard, and has the controls for the sound.
import icons { Icon }
import ./speaker
import ./yard

pub view ListeningPost() {
  live recorded = yard.world.record.size()

  <section class="listening" aria-label="Sound">
    <p class="tally">
      "{@recorded.with_noun("collision", "collisions")}, {speaker.sounded} sounded"
    </p>
    <Volume/>
  </section>
}

view Volume() {
  if speaker.is_unavailable {
    <p role="alert" class="alert warning">
      "This browser won't let the page make sound. It may need an https address."
    </p>
  } else {
    <div class="volume">
      <button
        class="icon ghost"
        aria-label="Mute"
        aria-pressed={speaker.is_muted}
        on.click={speaker.toggle_mute()}
      >
        <Icon name={if speaker.is_muted { icons.volume_x } else { icons.volume_2 }}/>
      </button>
      <input
        type="range"
        aria-label="Volume"
        min="0"
        max="100"
        value={speaker.volume}
        on.input={speaker.set_volume(value)}
      />
    </div>
  }
}
