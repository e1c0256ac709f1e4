// Passes each recorded collision to the synthesizer, which runs on the browser's audio thread.
import browser
import sound
import ./rules/synth { Synth }
import ./yard

// This is made as the page opens, so that the synthesizer has loaded by the first collision. The
// browser keeps it from running until a click or a key press.
var audio = open_audio()
var master: GainNode? = none
var is_running = false

// How many times the browser has stopped the sound, as a phone does for a call.
var interruptions = 0

pub var is_unavailable = @audio is none
pub var is_muted = false
pub var volume = 85

// How many collisions the synthesizer has said that it sounded.
pub var sounded = 0

// A record that had been replaced would have forgotten some of those.
tested claim @sounded <= yard.world.record.handed_over

live is_ready = @is_running and @master is not none

// The browser is holding the sound back until the next tap, as it does during a first touch.
pub live is_held_back = not @is_unavailable and not @is_running
pub live is_loading = not @is_unavailable and @master is none

fn open_audio() -> AudioContext? {
  if not window.supports("AudioContext") { return none }
  AudioContext(latency_hint: :interactive) catch _ { return none }
}

// A mouse allows sound as it goes down, a finger only as it comes up, and a screen reader by a
// click.
task wake_on_gestures {
  loop {
    await Window.wait_for(["pointerdown", "pointerup", "click", "keydown"])
    if @audio is some(context) and context.state != :running { resume(context) }
  }
}

action resume(context: AudioContext) {
  restart if running

  // If this is refused, the page goes on asking for a tap.
  await context.resume() catch _ {}
}

pub fn toggle_mute() { @is_muted = not @is_muted }

pub fn set_volume(percent: Int) {
  @volume = percent
  @is_muted = false
}

fn follow_state(context: AudioContext) {
  is_now_running = context.state == :running
  if @is_running and not is_now_running { @interruptions += 1 }
  @is_running = is_now_running
}

// After an interruption it starts over with a new synthesizer. The old one's voices would ring on
// whenever the sound came back, though the fringe might be still by then.
task speak {
  restart on @interruptions

  if @master.take() is some(stale) { stale.disconnect() }
  context = @audio else return
  context.on_statechange(_ => follow_state(context))
  follow_state(context)
  rate = context.sample_rate
  var (node, synth) = await sound.keep(context, () => Synth(rate), Synth.fill, channels: 2) else {
    @is_unavailable = true
    return
  }

  gain = GainNode(context, gain: @level)
  node.connect(gain)
  gain.connect(context.destination)
  @master = gain

  loop {
    await until @is_ready and @has_waiting
    entries = yard.hand_over()
    count = await synth.run((edit it) => it.hear(entries))
    @sounded += count
  }
}

live has_waiting = not yard.world.record.waiting.is_empty()

// Collisions wait a moment for the sound to start. Any later, they'd come as one unexplained crash.
task forget_unheard {
  run while @has_waiting and not @is_ready

  loop {
    await sleep(400ms)
    _ = yard.hand_over()
  }
}

live level = level_of(@volume, @is_muted)

// The ear hears a squared slider as an even one.
fn level_of(percent: Int, is_silenced: Bool) -> F64 {
  if is_silenced { 0.0 } else { (F64(percent) / 100.0).powi(2) }
}

expect level_of(100, false) == 1.0 and level_of(50, false) == 0.25 and level_of(100, true) == 0.0

task follow_volume {
  restart on @level

  gain = @master else return
  gain.gain.set_target_at_time(@level, gain.context.current_time, 0.02)
}
