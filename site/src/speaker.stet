// Passes each recorded collision to the synthesizer, which runs on the browser's audio thread.
import browser
import sound
import worker { Kept }
import ./rules/synth { Synth }
import ./rules/waiting { Sound }
import ./yard

// The sound is given this long to start.
const patience = 3s

// A press that's made this much later doesn't seem to have been saved up.
const moment = 250ms

// This is made as the page opens, so that the synthesizer has loaded by the first collision.
var audio = open_audio()

// The synthesizer plays through this, which sets the volume.
var master: GainNode? = none

// Every question about the sound is put to this.
pub var state = Sound(@audio is not none)
pub live is_awaited = @state.is_awaited()

// How many times the browser has stopped the sound, as a phone does for a call.
var interruptions = 0

// How many times the synthesizer's download has been tried again.
var retries = 0

pub var is_muted = false
pub var volume = 85

// How many collisions the synthesizer has said that it sounded.
pub var sounded = 0

// How many have been sent to it that it hasn't answered for.
var on_their_way = 0

// A record that had been replaced would have forgotten some of those.
tested claim @sounded <= yard.world.record.handed_over

fn open_audio() -> AudioContext? {
  if not window.supports("AudioContext") { return none }
  context = AudioContext(latency_hint: :interactive) catch _ { return none }

  // A page that isn't served by https has no audio thread.
  if context.supports("audioWorklet") { context } else { none }
}

// A mouse allows sound as it goes down. A finger doesn't, so this isn't yet counted as asking.
task wake_on_press {
  loop {
    await Window.wait_for(["pointerdown"])
    wake()
  }
}

// A finger allows sound as it comes up, and a screen reader by a click.
task ask_on_gestures {
  loop {
    await Window.wait_for(["pointerup", "click", "keydown"])
    ask()
  }
}

pub fn ask() {
  if @is_awaited and @state.wait == :unasked { @state.wait = :asked }
  wake()
}

// The press on this offer may itself have started the sound.
pub fn give_up() {
  if @is_awaited { @state.wait = :given_up }
}

// A context remembers that a download failed and never asks again, so this takes a new one.
pub action try_again() {
  overlap if running

  spent = replace(edit @audio, open_audio())
  @state = Sound(@audio is not none, wait: :asked)
  @retries += 1
  wake()
  if spent is some(context) {
    await context.close() catch _ {}
  }
}

task time_the_wait {
  run while @state.wait == :asked
  restart on @retries

  await sleep(patience)
  @state.wait = :overdue
}

task end_the_wait {
  run while @state.is_ready()

  @state.wait = :unasked
}

action wake() {
  restart if running

  await resume()
}

fn resume() {
  context = @audio else return

  // If this is refused, the page goes on asking for a tap.
  if context.state != :running {
    await context.resume() catch _ {}
  }

  follow_state()
}

// Sound takes a moment to start after the click that allows it. This waits out that moment, and
// says whether the truck may then move. It doesn't wait for sound that's refused or slow to load.
pub fn start() -> Bool {
  if not @is_awaited { return true }
  ask()
  if not await ends_within(patience, () => await resume()) { return false }
  await ends_within(moment, () => { await until not @state.is_loading() }) and not @is_awaited
}

fn ends_within(time: Duration, work: concurrent fn()) -> Bool {
  await race(
    () => {
      await work()
      true
    },
    () => {
      await sleep(time)
      false
    },
  )
}

pub fn toggle_mute() { @is_muted = not @is_muted }

pub fn set_volume(percent: Int) {
  @volume = percent
  @is_muted = false
}

fn follow_state() {
  context = @audio else return
  is_held_back = context.state != :running
  if is_held_back and not @state.is_held_back { @interruptions += 1 }
  @state.is_held_back = is_held_back
}

// After an interruption it starts over with a new synthesizer. The old one's voices would ring on
// whenever the sound came back, long after the collisions that started them.
task speak {
  restart on @interruptions, @retries

  unplug()
  context = @audio else return
  listen_to(context)
  var (node, synth) = await load(context) else return
  plug_in(node, context)
  await feed(edit synth)
}

// What was sent to the old synthesizer is cut off with the rest of its ringing.
fn unplug() {
  if @master.take() is some(stale) { stale.disconnect() }
  @sounded += replace(edit @on_their_way, 0)
}

fn listen_to(context: AudioContext) {
  context.on_statechange(_ => follow_state())
  follow_state()
}

fn load(context: AudioContext) -> (AudioNode, Kept<Synth>)? {
  @state.synthesizer = :loading
  rate = context.sample_rate
  loaded = await sound.keep(context, () => Synth(rate), Synth.fill, channels: 2)
  if loaded is none { @state.synthesizer = :failed }
  loaded
}

fn plug_in(node: AudioNode, context: AudioContext) {
  gain = GainNode(context, gain: @level)
  node.connect(gain)
  gain.connect(context.destination)
  @master = gain
  @state.synthesizer = :loaded
}

fn feed(edit synth: Kept<Synth>) {
  loop {
    await until @state.is_ready() and @has_waiting
    entries = yard.hand_over()
    @on_their_way = entries.size
    count = await synth.run((edit it) => it.hear(entries))
    @on_their_way = 0
    @sounded += count
  }
}

live has_waiting = not yard.world.record.waiting.is_empty()

// While the truck plays without sound, no collision is kept for sound that may come later.
task forget_unheard {
  run while @has_waiting and @state.is_forgone()

  _ = yard.hand_over()
}

live level = level_of(@volume, @is_muted)

// The ear hears a squared slider as an even one.
fn level_of(percent: Int, is_silenced: Bool) -> F64 {
  if is_silenced { 0.0 } else { (F64(percent) / 100.0).powi(2) }
}

expect level_of(100, false) == 1.0 and level_of(50, false) == 0.25 and level_of(100, true) == 0.0

task follow_volume {
  restart on @level

  gain = @master else return
  gain.gain.set_target_at_time(@level, gain.context.current_time, 0.02)
}
