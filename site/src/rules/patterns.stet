// Ready-made fringes, each tuned to the notes of a raag.
import ./design { Design, Hanging, Hook, Links, hook_count, middle_hook }
import ./notes
import ./piece { Cut, Pendant, Shape, largest_cut }
import ./tones { pitch }

// A scale is a raag's notes, in semitones above D.
pub table Pattern | label: Str      | raag: Str  | scale: [Int] {
  garland         | "Garland"       | "Bhupali"  | [0, 2, 4, 7, 9]
  peepal          | "Peepal leaves" | "Durga"    | [0, 2, 5, 7, 9]
  anklet          | "Anklet bells"  | "Tilang"   | [0, 4, 5, 7, 10]
  moons           | "Rising moons"  | "Malkauns" | [0, 3, 5, 8, 10]
}

pub fn Pattern.design(self) -> Design {
  Design { hooks: List.filled_by(hook_count, hook => some(@hanging_at(hook))) }
}

fn Pattern.hanging_at(self, hook: Hook) -> Hanging {
  from_middle = (hook - middle_hook).abs()
  match self {
    :garland => {
      shape = [Shape.bell, Shape.leaf, Shape.disk, Shape.leaf][from_middle % 4]
      cut = [18, 13, 16, 8, 11, 15, 18, 10, 13, 17, 14, 6][from_middle]
      @tuned(shape, cut, links: [8, 8, 7, 6, 5, 5, 6, 7, 7, 7, 6, 5][from_middle])
    }
    :peepal => @tuned(:leaf, 18 - from_middle, links: 9 - from_middle / 2)
    :anklet => @tuned(:bell, 8 + hook * 7 % 11, links: 4 + from_middle / 2 % 2)
    :moons => @tuned(:disk, largest_cut - hook * 2 / 3, links: 9 - hook / 4)
  }
}

// Uses the stock size nearest to `cut` whose note is in the scale.
fn Pattern.tuned(self, shape: Shape, cut: Cut, links: Links) -> Hanging {
  in_scale = List
    .filled_by(largest_cut + 1, it => Pendant { shape, cut: it })
    .filter(pendant => @scale.has((notes.number(pitch(pendant)) - 2) % 12))
  pendant = in_scale.min_by(it => (it.cut - cut).abs()) else panic("the sizes span an octave")
  Hanging { pendant, links }
}

fn notes_in(pattern: Pattern) -> List<Text> {
  names =
    pattern.design().hooks.filter_map(it => it.map(hanging => notes.name(pitch(hanging.pendant))))
  Set.of(names.map(name => Text(name[..name.size - 1]))).keys().sorted()
}

expect notes_in(:garland) == ["A", "B", "D", "E", "F♯"]
expect notes_in(:peepal) == ["A", "B", "D", "E", "G"]
expect notes_in(:anklet) == ["A", "C", "D", "F♯", "G"]
expect notes_in(:moons) == ["A♯", "C", "D", "F", "G"]
