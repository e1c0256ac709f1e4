// Helpers for tests that listen to samples.
import math { tau }
import ./collision { Collision, Party }
import ./piece { Cut, Pendant, Shape, largest_cut }

pub const sample_rate = 48000.0

pub fn party(shape: Shape, cut: Cut, hook: Int = 11) -> Party {
  Party { hook, piece: :pendant(Pendant { shape, cut }) }
}

pub fn link(width: u8, hook: Int = 11) -> Party { Party { hook, piece: :link(width) } }

// Every stock pendant, and every width of link that a chain is made of.
pub fn every_party() -> List<Party> {
  pendants = Shape.all.flat_map(shape => List.filled_by(largest_cut + 1, cut => party(shape, cut)))
  pendants + List.filled_by(7, i => link(u8(16 + i)))
}

pub fn knock(first: Party, second: Party, speed: F64 = 300.0, time: F64 = 0.0) -> Collision {
  Collision { first, second, speed, time }
}

pub fn left_of(stereo: [F32]) -> List<F64> {
  List.filled_by(stereo.size / 2, i => F64(stereo[2 * i]))
}

pub fn peak(samples: [F64]) -> F64 { samples.map(sample => sample.abs()).max() else 0.0 }

// How much of one frequency there is in the samples, by a Fourier sum under a Hann window.
pub fn amplitude_at(samples: [F64], hertz: F64, rate: F64 = sample_rate) -> F64 {
  var real = 0.0, imaginary = 0.0
  for i, sample in samples {
    weight = 1.0 - (tau * F64(i) / F64(samples.size)).cos()
    angle = tau * (hertz * F64(i) / rate).floor_mod(1.0)
    real += sample * weight * angle.cos()
    imaginary += sample * weight * angle.sin()
  }

  2.0 * real.hypot(imaginary) / F64(samples.size)
}
