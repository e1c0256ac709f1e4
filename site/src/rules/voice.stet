// The sound of one collision, which is a sum of dying sine waves.
import math { tau }
import ./collision { Collision, Party }
import ./tones { Tone, tones_of }

// A voice that's told to fade takes this many seconds, which is too gentle to click.
pub const fade_seconds = 0.04

// A voice ends once no sample of it can reach this, which is -80 dB.
const faintest = 1e-4

// The ear takes in about this many seconds at once.
const ear_seconds = 0.02

// A sine wave that's made by turning the point (x, y) round the origin, and drawing it in a little,
// once for each sample. The sample is y, so a wave starts from silence.
type Wave { x: F64, y: F64 = 0.0, turn_x: F64, turn_y: F64 }

fn Wave.new(tone: Tone, amplitude: F64, sample_rate: F64) -> Wave {
  angle = tau * tone.hertz / sample_rate
  shrink = (-1.0 / (tone.decay * sample_rate)).exp()
  Wave { x: amplitude, turn_x: shrink * angle.cos(), turn_y: shrink * angle.sin() }
}

// How a wave turns is its pitch and its decay. Where it has got to is only its phase and its level.
spec fn Wave.turn(self) -> (F64, F64) { (@turn_x, @turn_y) }

fn Wave.add_to(edit self, edit samples: [F64]) {
  var x = @x, y = @y
  (turn_x, turn_y) = (@turn_x, @turn_y)
  for i in 0..samples.size {
    turned = x * turn_x - y * turn_y
    y = x * turn_y + y * turn_x
    x = turned
    samples[i] += y
  }

  @x = x
  @y = y
}

pub type Voice {
  // This is the number of the collision that it's the sound of.
  pub readonly number: Int,
  // This is how loud it's about to be, in millionths of the loudest sample.
  pub readonly loudness: Int,
  waves: List<Wave>,
  sample_rate: F64,
  pub readonly delay: Int,  // The voice starts after this many samples.
  right_share: F64,
  pub readonly volume: F64 = 1.0,
}
  // What the mixer compares is never out of date.
  claim @loudness == loudness_of(@waves, @sample_rate)

// The voice has a wave for each tone of these two pieces that the sound card can play, and no
// other.
pub spec fn Voice.has_tones_of(self, collision: Collision, sample_rate: F64) -> Bool {
  own = tones_of(collision.first.piece) + tones_of(collision.second.piece)
  identical(@tuning(), tuning_for(own, sample_rate))
}

spec fn tuning_for(tones: [Tone], sample_rate: F64) -> [(F64, F64)] {
  tones
    .filter(tone => tone.hertz < sample_rate / 2.0)
    .map(tone => Wave(tone, 0.0, sample_rate).turn())
}

pub spec fn Voice.tuning(self) -> [(F64, F64)] { @waves.map(wave => wave.turn()) }

// `across` is where it's heard, from 0 at the left to 1 at the right.
pub fn Voice.new(
  number: Int,
  collision: Collision,
  delay: Int,
  across: F64,
  sample_rate: F64,
) -> Voice {
  claim result.number == number and result.has_tones_of(collision, sample_rate)
  claim result.volume == 1.0

  spec own = tones_of(collision.first.piece) + tones_of(collision.second.piece)
  var waves = List<Wave>()
  for done, tone in tones_rung_by(collision) {
    invariant identical(waves.map(wave => wave.turn()), tuning_for(own[..done], sample_rate))

    // A tone over half the sample rate would be heard as some other tone.
    if tone.hertz < sample_rate / 2.0 { waves.push(Wave(tone, tone.strength, sample_rate)) }
  }

  loudness = loudness_of(waves, sample_rate)
  Voice { number, loudness, waves, sample_rate, delay, right_share: 0.15 + 0.7 * across }
}

// The tones of both pieces, each with the amplitude that this collision gives it as its strength.
pub fn tones_rung_by(collision: Collision) -> List<Tone> {
  spec own = tones_of(collision.first.piece) + tones_of(collision.second.piece)
  claim result.size == own.size
  claim every i, tone in result {
    identical(Tone { ..tone, strength: own[i].strength }, own[i])
  }

  Collision { first, second, speed, .. } = collision
  tones_rung_in(first, second, speed) + tones_rung_in(second, first, speed)
}

fn tones_rung_in(party: Party, other: Party, speed: F64) -> List<Tone> {
  force = (speed / 700.0).clamp(0.0, 1.0).pow(0.75)

  // A harder knock is over sooner, which brings out the higher tones.
  brightest = 3500.0 + 9000.0 * force
  tones_of(party.piece).map(tone => {
    muffling = 1.0 + (tone.hertz / brightest).powi(2)
    Tone { ..tone, strength: tone.strength * force * response(party, other) / muffling }
  })
}

// A link is too light to ring a pendant as another pendant does. The striker is held, which damps
// it, so it's the pendant that's heard.
fn response(party: Party, other: Party) -> F64 {
  match (party.piece, other.piece) {
    (:pendant(_), :pendant(_)) => 0.18
    (:pendant(_), :link(_)) => 0.04
    (:pendant(_), :striker) => 0.27
    (:link(_), _) => 0.075
    (:striker, _) => 0.06
  }
}

// The power of the waves' sum, averaged over the samples to come, of which each counts for `kept`
// times as much as the last. Waves that are near in pitch swell or cancel each other, so this takes
// every pair, and not each wave alone.
fn loudness_of(waves: [Wave], sample_rate: F64) -> Int {
  kept = 1.0 - 1.0 / (ear_seconds * sample_rate)
  var power = 0.0
  for a in waves {
    for b in waves {
      // As complex numbers, a pair's share at each sample is `turn` times its share at the last. So
      // its total is a geometric series, whose sum is share ÷ (1 - kept × turn).
      (share_x, share_y) = times_conjugate(a.x, a.y, b.x, b.y)
      (turn_x, turn_y) = times_conjugate(a.turn_x, a.turn_y, b.turn_x, b.turn_y)
      (x, y) = (1.0 - kept * turn_x, -kept * turn_y)
      power += (share_x * x + share_y * y) / (x * x + y * y)
    }
  }

  (1e6 * ((1.0 - kept) * power).sqrt()).to_int_clamped(0, 1_000_000)
}

fn times_conjugate(x: F64, y: F64, other_x: F64, other_y: F64) -> (F64, F64) {
  (x * other_x + y * other_y, y * other_x - x * other_y)
}

// No later sample can be larger than this. Loudness can't tell, since it rises again after a beat.
pub fn Voice.ceiling(self) -> F64 {
  var total = 0.0
  for wave in @waves { total += (wave.x * wave.x + wave.y * wave.y).sqrt() }
  total
}

// A voice that hasn't started yet isn't over, however quiet it's going to be.
pub fn Voice.is_over(self) -> Bool { @delay == 0 and (@ceiling() < faintest or @volume <= 0.0) }

// Adds the voice's next samples to `stereo`, which has a left and a right for each in `scratch`. At
// each sample, the volume falls by `fade`.
pub fn Voice.play(edit self, edit stereo: [F32], edit scratch: [F64], fade: F64) {
  claim @number == old @number and identical(@tuning(), old @tuning())
  claim if fade == 0.0 and old @volume == 1.0 { @volume == 1.0 }

  start = min(@delay, scratch.size)
  @delay -= start
  edit heard = scratch[start..]
  heard.fill(0.0)
  for edit wave in @waves { wave.add_to(edit heard) }

  (left, right) = ((1.0 - @right_share).sqrt(), @right_share.sqrt())
  for i in start..scratch.size {
    @volume = max(@volume - fade, 0.0)
    stereo[2 * i] += F32(scratch[i] * @volume * left)
    stereo[2 * i + 1] += F32(scratch[i] * @volume * right)
  }

  @loudness = loudness_of(@waves, @sample_rate)
}
