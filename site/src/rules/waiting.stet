// When the truck waits for its sound, and what the page says meanwhile.

// Sound that's missing is asked for by a tap, a click or a key, and is overdue if it doesn't come.
// The visitor may then give up on it.
pub type Wait = unasked | asked | overdue | given_up

// A browser that has no sound at all is neither holding it back nor loading it.
pub data Sound { is_held_back: Bool, is_loading: Bool, wait: Wait }

// Whether the truck has to wait for it.
pub fn Sound.is_awaited(self) -> Bool { (@is_held_back or @is_loading) and @wait != :given_up }

pub data Visit { has_touch_screen: Bool, is_finger_waiting: Bool, is_truck_moving: Bool }

pub data Notices {
  asks_for_tap: Bool = false,
  says_starting: Bool = false,
  says_loading: Bool = false,
  offers_silence: Bool = false,
  says_silent: Bool = false,
}

pub fn notices_for(sound: Sound, visit: Visit) -> Notices {
  spec gives_reason = result.asks_for_tap or result.says_starting or result.says_loading

  // Whoever is kept waiting is told why, and nobody else is.
  claim if sound.wait != :unasked or visit.is_finger_waiting or visit.is_truck_moving {
    gives_reason == sound.is_awaited()
  }

  // The reason is a true one.
  claim if result.asks_for_tap or result.says_starting { sound.is_held_back }
  claim if result.says_loading { sound.is_loading }

  // Nobody is left stuck, and the truck never goes without its sound unless the page says so.
  claim result.offers_silence == (sound.is_awaited() and sound.wait == :overdue)
  claim result.says_silent == ((sound.is_held_back or sound.is_loading) and not sound.is_awaited())

  if not sound.is_awaited() {
    return Notices { says_silent: sound.is_held_back or sound.is_loading }
  }

  // A mouse needs no tap to begin with, so it isn't asked for one.
  needs_tap = visit.has_touch_screen
    or visit.is_finger_waiting
    or visit.is_truck_moving
    or sound.wait == :overdue
  asks_for_tap = sound.is_held_back and needs_tap

  // The synthesizer usually loads before anyone has missed it.
  says_loading = sound.is_loading
    and (sound.wait != :unasked
      or visit.is_finger_waiting
      or (visit.is_truck_moving and not sound.is_held_back))

  says_starting =
    sound.is_held_back and sound.wait == :asked and not asks_for_tap and not says_loading
  Notices { asks_for_tap, says_starting, says_loading, offers_silence: sound.wait == :overdue }
}
