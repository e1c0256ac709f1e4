// Ready-made fringes, each tuned to the notes of a raag.
import ./design { Design, Hanging, Hook, Links, hook_count, middle_hook }
import ./notes
import ./piece { Cut, Pendant, Shape, largest_cut }
import ./raag { Raag }
import ./tones { pitch }

pub table Pattern | label: Str      | raag: Raag {
  garland         | "Garland"       | :bhupali
  peepal          | "Peepal leaves" | :durga
  anklet          | "Anklet bells"  | :tilang
  moons           | "Rising moons"  | :malkauns
}

pub fn Pattern.design(self) -> Design {
  hooks = List.filled_by(hook_count, hook => some(@hanging_at(hook)))
  Design.of(@raag, hooks) else panic("each was tuned to the raag")
}

fn Pattern.hanging_at(self, hook: Hook) -> Hanging {
  from_middle = (hook - middle_hook).abs()
  match self {
    :garland => {
      shape = [Shape.bell, Shape.leaf, Shape.disk, Shape.leaf][from_middle % 4]
      cut = [18, 13, 16, 8, 11, 15, 18, 10, 13, 17, 14, 6][from_middle]
      @tuned(shape, cut, links: [8, 8, 7, 6, 5, 5, 6, 7, 7, 7, 6, 5][from_middle])
    }
    :peepal => @tuned(:leaf, 18 - from_middle, links: 9 - from_middle / 2)
    :anklet => @tuned(:bell, 8 + hook * 7 % 11, links: 4 + from_middle / 2 % 2)
    :moons => @tuned(:disk, largest_cut - hook * 2 / 3, links: 9 - hook / 4)
  }
}

// Uses the stock size nearest to `cut` whose note is in the raag. These were laid out with a tie
// going to the smaller, so `Raag.tuned` would give other pieces.
fn Pattern.tuned(self, shape: Shape, cut: Cut, links: Links) -> Hanging {
  nearest = @raag.cuts(shape).min_by(it => (it - cut).abs()) else panic("the sizes span an octave")
  Hanging { pendant: Pendant { shape, cut: nearest }, links }
}

fn notes_in(pattern: Pattern) -> List<Text> {
  names =
    pattern.design().hooks.filter_map(it => it.map(hanging => notes.name(pitch(hanging.pendant))))
  Set.of(names.map(name => Text(name[..name.size - 1]))).keys().sorted()
}

expect notes_in(:garland) == ["A", "B", "D", "E", "F♯"]
expect notes_in(:peepal) == ["A", "B", "D", "E", "G"]
expect notes_in(:anklet) == ["A", "C", "D", "F♯", "G"]
expect notes_in(:moons) == ["A♯", "C", "D", "F", "G"]
