// Passes each recorded collision to the synthesizer, which runs on the browser's audio thread.
import browser
import sound
import ./rules/synth { Synth }
import ./rules/waiting { Sound, Synthesizer, Wait }
import ./yard

// The sound is given this long to start.
const patience = 3s

// A press that's made this much later doesn't seem to have been saved up.
const moment = 250ms

// This is made as the page opens, so that the synthesizer has loaded by the first collision. The
// browser keeps it from running until a click or a key press.
var audio = open_audio()
var master: GainNode? = none
var is_running = false
var wait = Wait.unasked

// How many times the browser has stopped the sound, as a phone does for a call.
var interruptions = 0

// Whether the synthesizer's latest download failed, and how many times it's been tried again.
var has_failed = false
var retries = 0

pub live is_unavailable = @audio is none
pub var is_muted = false
pub var volume = 85

// How many collisions the synthesizer has said that it sounded.
pub var sounded = 0

// How many have been sent to it that it hasn't answered for.
var on_their_way = 0

// A record that had been replaced would have forgotten some of those.
tested claim @sounded <= yard.world.record.handed_over

live is_ready = @is_running and @master is not none

live synthesizer: Synthesizer = if @is_unavailable {
  :unsupported
} else if @has_failed {
  :failed
} else if @master is none {
  :loading
} else {
  :loaded
}

pub live state = Sound {
  is_held_back: not @is_unavailable and not @is_running,
  synthesizer: @synthesizer,
  wait: @wait,
}

pub live is_awaited = @state.is_awaited()

fn open_audio() -> AudioContext? {
  if not window.supports("AudioContext") { return none }
  context = AudioContext(latency_hint: :interactive) catch _ { return none }

  // A page that isn't served by https has no audio thread.
  if context.supports("audioWorklet") { context } else { none }
}

// A mouse allows sound as it goes down. A finger doesn't, so this isn't yet counted as asking.
task wake_on_press {
  loop {
    await Window.wait_for(["pointerdown"])
    wake()
  }
}

// A finger allows sound as it comes up, and a screen reader by a click.
task ask_on_gestures {
  loop {
    await Window.wait_for(["pointerup", "click", "keydown"])
    ask()
  }
}

pub fn ask() {
  if @is_awaited and @wait == :unasked { @wait = :asked }
  wake()
}

// The press on this offer may itself have started the sound.
pub fn give_up() {
  if @is_awaited { @wait = :given_up }
}

// A context remembers that a download failed and never asks again, so this takes a new one.
pub action try_again() {
  overlap if running

  spent = replace(edit @audio, open_audio())
  @is_running = false
  @retries += 1
  @wait = :asked
  wake()
  if spent is some(context) {
    await context.close() catch _ {}
  }
}

task time_the_wait {
  run while @wait == :asked
  restart on @retries

  await sleep(patience)
  @wait = :overdue
}

task end_the_wait {
  run while @is_ready

  @wait = :unasked
}

action wake() {
  restart if running

  await resume()
}

fn resume() {
  context = @audio else return

  // If this is refused, the page goes on asking for a tap.
  if context.state != :running {
    await context.resume() catch _ {}
  }

  follow_state()
}

// Sound takes a moment to start after the click that allows it. This waits out that moment, and
// says whether the truck may then move. It doesn't wait for sound that's refused or slow to load.
pub fn start() -> Bool {
  if not @is_awaited { return true }
  ask()
  if not await ends_within(patience, () => await resume()) { return false }
  await ends_within(moment, () => { await until not @state.is_loading() }) and not @is_awaited
}

fn ends_within(time: Duration, work: concurrent fn()) -> Bool {
  await race(
    () => {
      await work()
      true
    },
    () => {
      await sleep(time)
      false
    },
  )
}

pub fn toggle_mute() { @is_muted = not @is_muted }

pub fn set_volume(percent: Int) {
  @volume = percent
  @is_muted = false
}

fn follow_state() {
  context = @audio else return
  is_now_running = context.state == :running
  if @is_running and not is_now_running { @interruptions += 1 }
  @is_running = is_now_running
}

// After an interruption it starts over with a new synthesizer. The old one's voices would ring on
// whenever the sound came back, long after the collisions that started them.
task speak {
  restart on @interruptions, @retries

  @has_failed = false
  if @master.take() is some(stale) { stale.disconnect() }

  // What was sent to the old one has been cut off with the rest of its ringing.
  @sounded += replace(edit @on_their_way, 0)
  context = @audio else return
  context.on_statechange(_ => follow_state())
  follow_state()
  rate = context.sample_rate
  var (node, synth) = await sound.keep(context, () => Synth(rate), Synth.fill, channels: 2) else {
    @has_failed = true
    return
  }

  gain = GainNode(context, gain: @level)
  node.connect(gain)
  gain.connect(context.destination)
  @master = gain

  loop {
    await until @is_ready and @has_waiting
    entries = yard.hand_over()
    @on_their_way = entries.size
    count = await synth.run((edit it) => it.hear(entries))
    @on_their_way = 0
    @sounded += count
  }
}

live has_waiting = not yard.world.record.waiting.is_empty()

// While the truck plays without sound, no collision is kept for sound that may come later.
task forget_unheard {
  run while @has_waiting and (@is_unavailable or @wait == :given_up)

  _ = yard.hand_over()
}

live level = level_of(@volume, @is_muted)

// The ear hears a squared slider as an even one.
fn level_of(percent: Int, is_silenced: Bool) -> F64 {
  if is_silenced { 0.0 } else { (F64(percent) / 100.0).powi(2) }
}

expect level_of(100, false) == 1.0 and level_of(50, false) == 0.25 and level_of(100, true) == 0.0

task follow_volume {
  restart on @level

  gain = @master else return
  gain.gain.set_target_at_time(@level, gain.context.current_time, 0.02)
}
