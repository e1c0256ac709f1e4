// The signs on the picture that say why the truck is waiting or silent, and offer a way on.
import icons { Icon }
import ./pointers
import ./rules/waiting { Visit, notices_for }
import ./speaker
import ./yard

var has_touch_screen = Window.matches_media("(pointer: coarse)")

pub live notices = notices_for(speaker.state, Visit {
  has_touch_screen: @has_touch_screen,
  is_finger_waiting: pointers.is_finger_waiting,
  is_truck_moving: not yard.world.is_truck_at_rest(),
})

pub view Signs() {
  <div class="signs" aria-live="polite">
    if @notices.asks_for_tap {
      <button class="start" on.click={speaker.ask()}>
        <Icon name={icons.bell_ring}/>"Tap to start"
      </button>
    }
    if @notices.says_starting { <p>"Waiting for the browser to start the sound"</p> }
    if @notices.says_failed and not @notices.says_silent {
      <p class="failed">"The sound couldn't be loaded"</p>
      <button class="start" on.click={speaker.try_again()}>
        <Icon name={icons.rotate_cw}/>"Try again"
      </button>
    }
    if @notices.offers_silence {
      <button class="do-without" on.click={speaker.give_up()}>
        <Icon name={icons.volume_x}/>"Play without sound"
      </button>
    }
    if @notices.says_silent { <Silence/> }
  </div>
}

view Silence() {
  if @notices.blames_browser {
    <p class="silent" role="alert">
      "This browser won't let the page make sound. It may need an https address."
    </p>
  } else if @notices.says_failed {
    <p class="silent">"The truck is silent, as its sound couldn't be loaded"</p>
    <button class="retry" on.click={speaker.try_again()}>
      <Icon name={icons.rotate_cw}/>"Try again"
    </button>
  } else {
    <p class="silent">"The truck is silent until the sound comes"</p>
  }
}
