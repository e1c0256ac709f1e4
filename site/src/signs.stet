// The words on the picture. Its signs say why the truck is waiting or silent, and offer a way on.
import icons { Icon }
import ./pointers
import ./rules/waiting { Visit, signs_for }
import ./speaker
import ./workshop
import ./yard

var has_touch_screen = Window.matches_media("(pointer: coarse)")

live signs = signs_for(speaker.state, Visit {
  has_touch_screen: @has_touch_screen,
  is_finger_waiting: pointers.is_finger_waiting,
  is_truck_moving: not yard.world.is_truck_at_rest(),
})

pub view Signs() {
  <div class="signs" aria-live="polite">
    for sign in @signs {
      match sign {
        :tap_to_start => <button class="start" on.click={speaker.ask()}>
          <Icon name={icons.bell_ring}/>"Tap to start"
        </button>
        :starting => <p>"Waiting for the browser to start the sound"</p>
        // This one is in the caption.
        :loading => {}
        :failed => {
          <p class="failed">"The sound couldn't be loaded"</p>
          <TryAgain class="start"/>
        }
        :play_without_sound => <button class="do-without" on.click={speaker.give_up()}>
          <Icon name={icons.volume_x}/>"Play without sound"
        </button>
        :silent_for_now => <p class="silent">"The truck is silent until the sound comes"</p>
        :silent_after_failure => {
          <p class="silent">"The truck is silent, as its sound couldn't be loaded"</p>
          <TryAgain class="retry"/>
        }
        :silent_browser => <p class="silent" role="alert">
          "This browser won't let the page make sound. It may need an https address."
        </p>
      }
    }
  </div>
}

view TryAgain(...button) {
  <button ... on.click={speaker.try_again()}><Icon name={icons.rotate_cw}/>"Try again"</button>
}

// The line under the truck, which hints at what to do unless the sound is still loading.
pub view Caption() {
  live is_untouched = not yard.world.has_stirred

  if @signs.has(:loading) {
    <p class="hint" role="status">"The sound is still loading"</p>
  } else if workshop.is_open and workshop.is_picking_up {
    <p class="hint">"Tap under a hook to pick up its piece"</p>
  } else if workshop.is_open {
    <p class="hint">"Tap under a hook, or drag along the fringe"</p>
  } else if @is_untouched {
    <p class="hint">"Press the truck, drag it sideways, or brush the chains"</p>
  }
}
