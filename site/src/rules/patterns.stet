// Ready-made fringes, each tuned to the notes of a raag.
import ./design { Design, Hanging, Hook, Links, hook_count, middle_hook }
import ./notes
import ./piece { Cut, Pendant, Shape }
import ./raag { Raag }
import ./tones { pitch }

pub table Pattern | label: Str      | raag: Raag {
  garland         | "Garland"       | :bhupali
  peepal          | "Peepal leaves" | :durga
  anklet          | "Anklet bells"  | :tilang
  moons           | "Rising moons"  | :malkauns
}

pub fn Pattern.design(self) -> Design {
  hooks = List.filled_by(hook_count, hook => some(@hanging_at(hook)))
  Design.of(@raag, hooks) else panic("each size is one of the raag's")
}

// A list of 12 goes from the middle hook out to either end, and one of 23 from left to right. The
// higher a cut, the larger the pendant and the lower its note.
fn Pattern.hanging_at(self, hook: Hook) -> Hanging {
  from_middle = (hook - middle_hook).abs()
  match self {
    // The shapes take turns, on chains that hang in three swags.
    :garland => hanging(
      [Shape.bell, Shape.leaf, Shape.disk, Shape.leaf][from_middle % 4],
      cut: [18, 13, 15, 8, 11, 15, 18, 11, 13, 18, 13, 6][from_middle],
      links: [8, 8, 7, 6, 5, 5, 6, 7, 7, 7, 6, 5][from_middle],
    )
    // The leaves get smaller and their chains shorter toward the ends.
    :peepal => hanging(
      :leaf,
      cut: [18, 18, 15, 15, 13, 13, 13, 10, 10, 8, 8, 6][from_middle],
      links: 9 - from_middle / 2,
    )
    // Five notes are shuffled so that no neighbors ring alike. The chains are short, and go up and
    // down in twos.
    :anklet => hanging(
      :bell,
      cut: [
        8, 15, 10, 16, 13, 10, 16, 13, 8, 16, 13, 8, 15, 10, 16, 13, 10, 16, 13, 8, 16, 13, 8,
      ][hook],
      links: 4 + from_middle / 2 % 2,
    )
    // The disks rise from left to right, in pitch and on their chains.
    :moons => hanging(
      :disk,
      cut: [
        17, 17, 17, 17, 17, 14, 14, 14, 12, 12, 12, 10, 10, 10, 10, 7, 7, 7, 5, 5, 5, 5, 5,
      ][hook],
      links: 9 - hook / 4,
    )
  }
}

fn hanging(shape: Shape, cut: Cut, links: Links) -> Hanging {
  Hanging { pendant: Pendant { shape, cut }, links }
}

fn notes_in(pattern: Pattern) -> List<Text> {
  names = pattern.design().hooks.filter_map(it => it.map(hung => notes.name(pitch(hung.pendant))))
  Set.of(names.map(name => Text(name[..name.size - 1]))).keys().sorted()
}

expect notes_in(:garland) == ["A", "B", "D", "E", "F♯"]
expect notes_in(:peepal) == ["A", "B", "D", "E", "G"]
expect notes_in(:anklet) == ["A", "C", "D", "F♯", "G"]
expect notes_in(:moons) == ["A♯", "C", "D", "F", "G"]
