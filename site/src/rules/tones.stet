// Works out how a piece rings from its size and shape.
//
// A thin piece of metal bends at a frequency of k × thickness × speed of sound ÷ length², where k
// depends only on its outline. Each of its other ways of bending is a fixed ratio above that.
import math { pi }
import ./piece { Pendant, Piece }

// One of the pure tones in a piece's sound. Each `decay` seconds, it falls by a factor of e.
pub data Tone { hertz: F64, strength: F64, decay: F64 }

// A way of bending, and how strongly a knock on the edge excites it.
data Mode { ratio: F64, strength: F64 }

const highest_audible = 16000.0

// These are speeds of sound, in meters a second.
const steel = 5050.0
const brass = 3475.0
const bronze = 3400.0

// These are k for a bar with free ends, a round plate with a free edge, and a hoop.
const bar = 1.028
const plate = 1.022
const hoop = 0.4931

// A thickness is in millimeters, and is chosen so that the stock sizes land on concert pitch. The
// higher the `quality`, the more cycles a tone lasts.
table Build | k: F64 | thickness: F64 | sound_speed: F64 | quality: F64 {
  leaf      | bar    | 1.569          | steel            | 1200.0
  disk      | plate  | 0.7638         | brass            | 1300.0
  bell      | hoop   | 2.883          | bronze           | 3000.0
  link      | hoop   | 0.8            | steel            | 260.0
  striker   | bar    | 3.258          | steel            | 700.0
}

// A leaf's second mode twists it, and the rest are those of a bar.
const leaf_modes = [mode(1.0, 1.0), mode(1.94, 0.35), mode(2.756, 0.7), mode(5.404, 0.45)]

const disk_modes = [
  mode(1.0, 1.0),
  mode(1.73, 0.55),
  mode(2.328, 0.7),
  mode(4.11, 0.5),
  mode(6.3, 0.35),
]

// No bell is quite round, so its lowest tone has a near twin, and the two beat.
const bell_modes = [mode(1.0, 0.8), mode(1.003, 0.4), mode(2.42, 0.5), mode(4.27, 0.3)]
const link_modes = [mode(1.0, 1.0), mode(1.37, 0.8), mode(2.83, 0.6)]
const striker_modes = [mode(1.0, 1.0), mode(2.756, 0.7)]

// This puts the striker at D8, which is in every raag and above every pendant's note.
const striker_length = 60.0

fn mode(ratio: F64, strength: F64) -> Mode { Mode { ratio, strength } }

fn Build.modes(self) -> List<Mode> {
  match self {
    :leaf => leaf_modes.list()
    :disk => disk_modes.list()
    :bell => bell_modes.list()
    :link => link_modes.list()
    :striker => striker_modes.list()
  }
}

// How a piece is built, and its length in millimeters along the way that it bends.
fn measure(piece: Piece) -> (Build, F64) {
  match piece {
    :link(width) => (:link, F64(width))
    :striker => (:striker, striker_length)
    :pendant(pendant) => match pendant.shape {
      :leaf => (:leaf, 1.5 * pendant.width())
      :disk => (:disk, pendant.width())
      :bell => (:bell, pendant.width())
    }
  }
}

fn lowest_hertz(piece: Piece) -> F64 {
  (build, length) = measure(piece)
  1000.0 * build.k * build.thickness * build.sound_speed / (length * length)
}

// The frequency that's heard as a pendant's note.
pub fn pitch(pendant: Pendant) -> F64 { lowest_hertz(:pendant(pendant)) }

// The tones that can be heard, lowest first.
pub fn tones_of(piece: Piece) -> List<Tone> {
  (build, _) = measure(piece)
  var tones = List<Tone>()
  for Mode { ratio, strength } in build.modes() {
    hertz = lowest_hertz(piece) * ratio
    if hertz > highest_audible { break }
    tones.push(Tone { hertz, strength, decay: build.quality / (pi * hertz) })
  }

  tones
}
