// When the truck waits for its sound, and what the page says meanwhile.

// Sound that's missing is asked for by a tap, a click or a key, and is overdue if it doesn't come.
// The visitor may then give up on it.
pub type Wait = unasked | asked | overdue | given_up

// It has `failed` if its download did, and is `unsupported` in a browser that could never run it.
pub type Synthesizer = loading | loaded | failed | unsupported

pub data Sound { is_held_back: Bool, synthesizer: Synthesizer, wait: Wait }

// A browser that has sound holds it back until a click or a key press.
pub fn Sound.new(is_supported: Bool, wait: Wait = :unasked) -> Sound {
  Sound {
    is_held_back: is_supported,
    synthesizer: if is_supported { :loading } else { :unsupported },
    wait,
  }
}

pub fn Sound.is_loading(self) -> Bool { @synthesizer == :loading }
pub fn Sound.is_unsupported(self) -> Bool { @synthesizer == :unsupported }
pub fn Sound.is_ready(self) -> Bool { not @is_held_back and @synthesizer == :loaded }

// Whether the truck goes on without it.
pub fn Sound.is_forgone(self) -> Bool { @is_unsupported() or @wait == :given_up }

// Whether the truck has to wait for it.
pub fn Sound.is_awaited(self) -> Bool { not @is_ready() and not @is_forgone() }

pub data Visit { has_touch_screen: Bool, is_finger_waiting: Bool, is_truck_moving: Bool }

// Each has its own words on the picture, in signs.stet.
pub type Sign =
  | tap_to_start
  | starting
  | loading
  | failed
  | play_without_sound
  | silent_for_now
  | silent_after_failure
  | silent_browser

// The signs to show, from the top down.
pub fn signs_for(sound: Sound, visit: Visit) -> List<Sign> {
  spec blames_holding_back = result.has(:tap_to_start) or result.has(:starting)
  spec gives_reason = blames_holding_back or result.has(:loading) or result.has(:failed)
  spec says_silent =
    result.has(:silent_for_now) or result.has(:silent_after_failure) or result.has(:silent_browser)
  spec can_be_heard = sound.synthesizer == :loaded and not sound.is_held_back

  // Whoever is kept waiting is told why, and nobody else is.
  claim if sound.wait != :unasked or visit.is_finger_waiting or visit.is_truck_moving {
    gives_reason == sound.is_awaited()
  }

  // The reason is a true one.
  claim if blames_holding_back { sound.is_held_back }
  claim if result.has(:loading) { sound.synthesizer == :loading }
  claim (result.has(:failed) or result.has(:silent_after_failure)) == (sound.synthesizer == :failed)
  claim result.has(:silent_browser) == (sound.synthesizer == :unsupported)

  // Nobody is left stuck, and the truck never goes without its sound unless the page says so.
  claim result.has(:play_without_sound)
    == (sound.is_awaited() and (sound.wait == :overdue or sound.synthesizer == :failed))
  claim says_silent == (not can_be_heard and not sound.is_awaited())

  // It goes without only by the visitor's choice, or in a browser that has none.
  claim says_silent
    == (sound.synthesizer == :unsupported or (sound.wait == :given_up and not can_be_heard))

  // A sign that says that it's silent is the only one.
  claim if says_silent { result.size == 1 }

  if sound.is_ready() { return [] }
  if sound.is_forgone() { return [reason_for_silence(sound.synthesizer)] }

  // No tap or wait would bring it, so the ways on are offered at once.
  if sound.synthesizer == :failed { return [:failed, :play_without_sound] }

  var signs = List<Sign>()
  if sound.is_held_back and needs_tap(sound, visit) { signs.push(:tap_to_start) }
  if sound.is_loading() and is_missed(sound, visit) { signs.push(:loading) }
  if signs.is_empty() and sound.wait == :asked { signs.push(:starting) }
  if sound.wait == :overdue { signs.push(:play_without_sound) }
  signs
}

table reason_for_silence(synthesizer: Synthesizer) -> Sign {
  :unsupported        => :silent_browser
  :failed             => :silent_after_failure
  :loading or :loaded => :silent_for_now
}

// A mouse needs no tap to begin with, so it isn't asked for one.
fn needs_tap(sound: Sound, visit: Visit) -> Bool {
  visit.has_touch_screen
    or visit.is_finger_waiting
    or visit.is_truck_moving
    or sound.wait == :overdue
}

// The synthesizer usually loads before anyone has missed it.
fn is_missed(sound: Sound, visit: Visit) -> Bool {
  sound.wait != :unasked
    or visit.is_finger_waiting
    or (visit.is_truck_moving and not sound.is_held_back)
}
