// The sets of notes that a fringe can be tuned to. Sa is always D.
import ./piece { Cut, Pendant, Shape, largest_cut }

// A scale is a raag's notes, in semitones above Sa.
pub table Raag | label: Str | scale: [Int] {
  bhupali      | "Bhupali"  | [0, 2, 4, 7, 9]
  durga        | "Durga"    | [0, 2, 5, 7, 9]
  tilang       | "Tilang"   | [0, 4, 5, 7, 10]
  malkauns     | "Malkauns" | [0, 3, 5, 8, 10]
  free         | "Free"     | [0, 1, 2, 3, 4, 5, 6, 7, 8, 9, 10, 11]
}

// How many semitones each shape's smallest size is above D5. They ring at F7, C7 and A♯7.
table highest_note(shape: Shape) -> Int {
  :leaf => 27
  :disk => 22
  :bell => 32
}

// How many semitones a pendant's note is above the Sa below it. It's counted in whole numbers, and
// not from the pitch, so that proofs can follow it.
fn degree_of(pendant: Pendant) -> Int { (highest_note(pendant.shape) - pendant.cut) % 12 }

pub fn Raag.has(self, pendant: Pendant) -> Bool { @scale.has(degree_of(pendant)) }

// The sizes of this shape that are in the raag, smallest first.
pub fn Raag.cuts(self, shape: Shape) -> List<Cut> {
  claim every cut: Cut { result.has(cut) == @has(Pendant { shape, cut }) }

  var cuts = List<Cut>()
  for cut in 0..=largest_cut {
    if @has(Pendant { shape, cut }) { cuts.push(cut) }
  }

  cuts
}

// The pendant of the same shape, in the nearest size that's in the raag. A tie goes to the larger.
pub fn Raag.tuned(self, pendant: Pendant) -> Pendant {
  spec moved = (result.cut - pendant.cut).abs()
  claim result.shape == pendant.shape and @has(result)
  claim every cut: Cut {
    if @has(Pendant { ..pendant, cut }) {
      moved < (cut - pendant.cut).abs()
        or (moved == (cut - pendant.cut).abs() and cut <= result.cut)
    }
  }

  // Nothing that's in tune is changed, and nothing is moved by more than a minor third.
  claim if @has(pendant) or self == :free { result == pendant } else { moved <= 3 }

  nearest = @cuts(pendant.shape).min_by(cut => ((cut - pendant.cut).abs(), -cut))
  Pendant { ..pendant, cut: nearest else panic("the sizes span an octave") }
}

// A smaller pendant rings higher.
pub type Direction = higher | lower

pub spec fn is_beyond(cut: Cut, from: Cut, direction: Direction) -> Bool {
  if direction == :higher { cut < from } else { cut > from }
}

// The pendant of the same shape at the raag's next note, or none if the sizes have run out.
pub fn Raag.next(self, pendant: Pendant, direction: Direction) -> Pendant? {
  claim if result is some(it) {
    it.shape == pendant.shape and @has(it) and is_beyond(it.cut, pendant.cut, direction)
  }

  // No size that's in the raag is passed over, or missed at the end.
  claim every cut: Cut {
    if @has(Pendant { ..pendant, cut }) and is_beyond(cut, pendant.cut, direction) {
      result is some(it) and not is_beyond(it.cut, cut, direction)
    }
  }

  cuts = @cuts(pendant.shape)
  cut = try match direction {
    :higher => cuts.filter(it => it < pendant.cut).max()
    :lower => cuts.filter(it => it > pendant.cut).min()
  }

  Pendant { ..pendant, cut }
}

const sargam_names = [
  "Sa",
  "komal Re",
  "Re",
  "komal Ga",
  "Ga",
  "Ma",
  "tivra Ma",
  "Pa",
  "komal Dha",
  "Dha",
  "komal Ni",
  "Ni",
]

// What a singer calls the pendant's note.
pub fn sargam(pendant: Pendant) -> Str { sargam_names[degree_of(pendant)] }
