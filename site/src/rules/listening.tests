// Helpers for tests that listen to samples.
import math { tau }
import ./collision { Collision, Party }
import ./piece { Cut, Pendant, Shape, largest_cut }
import ./voice { Voice }

pub const sample_rate = 48000.0

pub fn party(shape: Shape, cut: Cut, hook: Int = 11) -> Party {
  Party { hook, piece: :pendant(Pendant { shape, cut }) }
}

pub fn link(width: u8, hook: Int = 11) -> Party { Party { hook, piece: :link(width) } }

// Every stock pendant, every width of link that a chain is made of, and the striker.
pub fn every_party() -> List<Party> {
  pendants = Shape.all.flat_map(shape => List.filled_by(largest_cut + 1, cut => party(shape, cut)))
  pendants + List.filled_by(7, i => link(u8(16 + i))) + [Party { hook: 11, piece: :striker }]
}

pub fn knock(first: Party, second: Party, speed: F64 = 300.0, time: F64 = 0.0) -> Collision {
  Collision { first, second, speed, time }
}

pub fn left_of(stereo: [F32]) -> List<F64> {
  List.filled_by(stereo.size / 2, i => F64(stereo[2 * i]))
}

pub fn peak(samples: [F64]) -> F64 { samples.map(sample => sample.abs()).max() else 0.0 }

// How loud a voice is about to be, as the amplitude of a sine wave that's as loud. It's measured
// from the samples in both ears, and each 20 ms counts for 1/e as much as the 20 ms before.
pub fn level_heard(take voice: Voice) -> F64 {
  var stereo = List.filled(2 * 5760, F32(0.0)), scratch = List.filled(5760, 0.0)
  voice.play(edit stereo, edit scratch, 0.0)
  var power = 0.0, weight = 1.0 / 960.0
  for i in 0..scratch.size {
    (left, right) = (F64(stereo[2 * i]), F64(stereo[2 * i + 1]))
    power += weight * (left * left + right * right)
    weight *= 1.0 - 1.0 / 960.0
  }

  // A sine's power is half its amplitude squared.
  (2.0 * power).sqrt()
}

// How much of one frequency there is in the samples, by a Fourier sum under a Hann window.
pub fn amplitude_at(samples: [F64], hertz: F64, rate: F64 = sample_rate) -> F64 {
  var real = 0.0, imaginary = 0.0
  for i, sample in samples {
    weight = 1.0 - (tau * F64(i) / F64(samples.size)).cos()
    angle = tau * (hertz * F64(i) / rate).floor_mod(1.0)
    real += sample * weight * angle.cos()
    imaginary += sample * weight * angle.sin()
  }

  2.0 * real.hypot(imaginary) / F64(samples.size)
}
