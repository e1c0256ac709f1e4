// When the truck waits for its sound, and what the page says meanwhile.

// Sound that's missing is asked for by a tap, a click or a key, and is overdue if it doesn't come.
// The visitor may then give up on it.
pub type Wait = unasked | asked | overdue | given_up

// It has `failed` if its download did, and is `unsupported` in a browser that could never run it.
pub type Synthesizer = loading | loaded | failed | unsupported

pub data Sound { is_held_back: Bool, synthesizer: Synthesizer, wait: Wait }

// A browser that has sound holds it back until a click or a key press.
pub fn Sound.new(is_supported: Bool, wait: Wait = :unasked) -> Sound {
  Sound {
    is_held_back: is_supported,
    synthesizer: if is_supported { :loading } else { :unsupported },
    wait,
  }
}

pub fn Sound.is_loading(self) -> Bool { @synthesizer == :loading }
pub fn Sound.is_unsupported(self) -> Bool { @synthesizer == :unsupported }
pub fn Sound.is_ready(self) -> Bool { not @is_held_back and @synthesizer == :loaded }

// Whether the truck goes on without it.
pub fn Sound.is_forgone(self) -> Bool { @is_unsupported() or @wait == :given_up }

// Whether the truck has to wait for it.
pub fn Sound.is_awaited(self) -> Bool { not @is_ready() and not @is_forgone() }

pub data Visit { has_touch_screen: Bool, is_finger_waiting: Bool, is_truck_moving: Bool }

pub data Notices {
  asks_for_tap: Bool = false,
  says_starting: Bool = false,
  says_loading: Bool = false,
  // This comes with an offer to try again.
  says_failed: Bool = false,
  blames_browser: Bool = false,
  offers_silence: Bool = false,
  says_silent: Bool = false,
}

pub fn notices_for(sound: Sound, visit: Visit) -> Notices {
  spec gives_reason = result.asks_for_tap
    or result.says_starting
    or result.says_loading
    or (result.says_failed and not result.says_silent)
  spec can_be_heard = sound.synthesizer == :loaded and not sound.is_held_back

  // Whoever is kept waiting is told why, and nobody else is.
  claim if sound.wait != :unasked or visit.is_finger_waiting or visit.is_truck_moving {
    gives_reason == sound.is_awaited()
  }

  // The reason is a true one.
  claim if result.asks_for_tap or result.says_starting { sound.is_held_back }
  claim if result.says_loading { sound.synthesizer == :loading }
  claim result.says_failed == (sound.synthesizer == :failed)
  claim result.blames_browser == (sound.synthesizer == :unsupported)

  // Nobody is left stuck, and the truck never goes without its sound unless the page says so.
  claim result.offers_silence
    == (sound.is_awaited() and (sound.wait == :overdue or sound.synthesizer == :failed))
  claim result.says_silent == (not can_be_heard and not sound.is_awaited())

  // It goes without only by the visitor's choice, or in a browser that has none.
  claim result.says_silent
    == (sound.synthesizer == :unsupported or (sound.wait == :given_up and not can_be_heard))

  says_failed = sound.synthesizer == :failed
  if not sound.is_awaited() {
    blames_browser = sound.synthesizer == :unsupported
    return Notices { says_silent: not sound.is_ready(), says_failed, blames_browser }
  }

  // No tap or wait would bring it, so the ways on are offered at once.
  if says_failed { return Notices { says_failed, offers_silence: true } }

  // A mouse needs no tap to begin with, so it isn't asked for one.
  needs_tap = visit.has_touch_screen
    or visit.is_finger_waiting
    or visit.is_truck_moving
    or sound.wait == :overdue
  asks_for_tap = sound.is_held_back and needs_tap

  // The synthesizer usually loads before anyone has missed it.
  says_loading = sound.is_loading()
    and (sound.wait != :unasked
      or visit.is_finger_waiting
      or (visit.is_truck_moving and not sound.is_held_back))

  says_starting =
    sound.is_held_back and sound.wait == :asked and not asks_for_tap and not says_loading
  Notices { asks_for_tap, says_starting, says_loading, offers_silence: sound.wait == :overdue }
}
