// Compares the mixer's samples with a plain version, which works each one out from a formula.
import math { tau }
import random
import ./listening { every_party, knock, sample_rate }
import ./tones { Tone }
import ./voice { tones_rung_by }

// `start` and `fade_start` are counted in samples.
data Ring { number: Int, tones: List<Tone>, across: F64, start: Int, fade_start: Int? = none }

fn Ring.level_of(self, tone: Tone, now: Int) -> F64 {
  tone.strength * (-F64(max(now - @start, 0)) / sample_rate / tone.decay).exp()
}

fn Ring.ceiling(self, now: Int) -> F64 { @tones.sum(tone => @level_of(tone, now)) }

// Each pair of tones adds a dying cosine to the power, which is averaged over about 960 samples.
fn Ring.loudness(self, now: Int) -> F64 {
  age = F64(max(now - @start, 0))
  var power = 0.0
  for a in @tones {
    for b in @tones {
      beat = tau * (a.hertz - b.hertz) / sample_rate
      fall = 959.0 / 960.0 * (-(1.0 / a.decay + 1.0 / b.decay) / sample_rate).exp()
      series = ((beat * age).cos() - fall * (beat * (age - 1.0)).cos())
        / (1.0 - 2.0 * fall * beat.cos() + fall * fall)
      power += @level_of(a, now) * @level_of(b, now) * series / 960.0
    }
  }

  power.sqrt()
}

// A fade is a straight line that takes 40 ms, from when the voice is first heard if that's later.
fn Ring.volume(self, now: Int) -> F64 {
  from = @fade_start else return 1.0
  (1.0 - F64(now - max(from, @start)) / 1920.0).clamp(0.0, 1.0)
}

fn Ring.sample(self, now: Int) -> F64 {
  if now <= @start { return 0.0 }
  seconds = F64(now - @start) / sample_rate
  @volume(now) * @tones.sum(tone => @level_of(tone, now) * (tau * tone.hertz * seconds).sin())
}

// The mixer and the plain version, side by side.
type Duet { mixer: Mixer = Mixer(), rings: List<Ring> = [], now: Int = 0, started: Int = 0 }

data Knock { first: u8, second: u8, speed: u8, delay: u8, across: u8 }

fn Duet.start(edit self, it: Knock) {
  parties = every_party()
  (first, second) = (parties[Int(it.first) % parties.size], parties[Int(it.second) % parties.size])
  collision = knock(first, second, speed: 14.0 + F64(it.speed))
  (number, delay, across) = (@started, 8 * Int(it.delay), F64(it.across) / 255.0)
  @started += 1
  expect @mixer.start(Voice(number, collision, delay, across, sample_rate))
  @rings.push(Ring { number, tones: tones_rung_by(collision), across, start: @now + delay })

  ringing = @rings.filter(ring => ring.fade_start is none)
  if ringing.size <= 40 { return }

  // The mixer may choose between voices that are equally quiet.
  fading = @mixer.channels.filter(channel => channel.is_fading).map(channel => channel.voice.number)
  [faded] = ringing.filter(ring => fading.has(ring.number)) else panic("just one should fade")
  quietest = faded.loudness(@now)
  expect ringing.all(ring => quietest <= ring.loudness(@now) + 2e-6)
  for edit ring in @rings {
    if ring.number == faded.number { ring.fade_start = @now }
  }
}

fn Duet.play(edit self, samples: Int) {
  // A browser's block may have something in it already.
  var stereo = List.filled(2 * samples, F32(0.5))
  @mixer.play(edit stereo, sample_rate)
  for i in 0..samples {
    @now += 1
    var left = 0.0, right = 0.0
    for ring in @rings {
      (sample, right_share) = (ring.sample(@now), 0.15 + 0.7 * ring.across)
      left += sample * (1.0 - right_share).sqrt()
      right += sample * right_share.sqrt()
    }

    expect is_output_for(left, F64(stereo[2 * i])) and is_output_for(right, F64(stereo[2 * i + 1]))
  }

  now = @now
  @rings.retain(ring => now < ring.start or (ring.ceiling(now) >= 1e-4 and ring.volume(now) > 0.0))
}

// Only a sum that's near clipping is bent, and that stays on its own side and short of full scale.
fn is_output_for(sum: F64, output: F64) -> Bool {
  if sum.abs() <= 0.7 { output.is_near(sum, 1e-5) } else { 0.69999 < output * sum.sign() < 1.0 }
}

fn crowd(size: Int, seed: Int) -> List<Knock> {
  var rng = random.new(seed)
  List.filled_by(size, _ => Knock {
    first: u8(rng.below(256)),
    second: u8(rng.below(256)),
    speed: u8(rng.below(256)),
    delay: u8(rng.below(256)),
    across: u8(rng.below(256)),
  })
}

test "however many ring or fade together, both ears get the sum of them all" {
  set_time_limit(120s)
  size = each(1, 40, 41, 45, 300)
  var duet = Duet {}
  for round in 0..2 {
    for it in crowd(size, round) { duet.start(it) }
    for _ in 0..32 { duet.play(128) }
  }

  expect duet.mixer.channels.map(it => it.voice.number) == duet.rings.map(ring => ring.number)
}

type Move = start(Knock) | flood(seed: u8) | play(samples: u8)
type Moves = List<Move> where it.size <= 12

test "the mixer agrees with the plain version, in blocks of any size" (moves: Moves) {
  set_time_limit(120s)
  var duet = Duet {}
  for move in moves + [Move.play(128)] {
    match move {
      :start(it) => duet.start(it)
      :flood(seed) => for it in crowd(25, seed) { duet.start(it) }
      :play(samples) => duet.play(samples)
    }
  }
}
