import ./notes
import ./tones { pitch }

table notes_of(raag: Raag) -> Str {
  :bhupali  => "D E F♯ A B"
  :durga    => "D E G A B"
  :tilang   => "D F♯ G A C"
  :malkauns => "D F G A♯ C"
  :free     => "C C♯ D D♯ E F F♯ G G♯ A A♯ B"
}

// This goes by the pitch that the pendant really rings at.
pub fn is_heard_in(raag: Raag, pendant: Pendant) -> Bool {
  name = notes.name(pitch(pendant))
  notes_of(raag).words().list().has(name[..name.size - 1])
}

test "a raag has just the sizes that ring at its notes" {
  (raag, shape) = (each(Raag.all), each(Shape.all))
  heard = List.filled_by(19, cut => cut).filter(cut => is_heard_in(raag, Pendant { shape, cut }))
  expect raag.cuts(shape).map(cut => Int(cut)) == heard
}

expect Raag.bhupali.cuts(:leaf).size == 8 and Raag.free.cuts(:leaf).size == 19

test "a pendant is tuned to the nearest size that's in the raag, or to the larger of two" {
  (raag, shape) = (each(Raag.all), each(Shape.all))
  for cut in 0..=18 {
    nearby = [0, 1, -1, 2, -2, 3, -3].filter_map(step => Cut.of(cut + step))
    expected = nearby.map(it => Pendant { shape, cut: it }).first_where(it => is_heard_in(raag, it))
    expect raag.tuned(Pendant { shape, cut }) == expected
  }
}

table sung_in(raag: Raag) -> Str {
  :bhupali  => "Sa, Re, Ga, Pa, Dha"
  :durga    => "Sa, Re, Ma, Pa, Dha"
  :tilang   => "Sa, Ga, Ma, Pa, komal Ni"
  :malkauns => "Sa, komal Ga, Ma, komal Dha, komal Ni"
  :free     => ""
}

test "each raag's notes are named upward from D as Sa" {
  raag = each(Raag.all.filter(it => it != :free))

  // The 56 mm leaf is D6.
  octave = raag.cuts(:leaf).filter(cut => 3 < cut <= 15).reversed()
  expect octave.map(cut => sargam(Pendant { shape: :leaf, cut })).join(", ") == sung_in(raag)
}

test "the next size rings at the nearest of the raag's notes that's higher, or that's lower" {
  (raag, shape) = (each(Raag.all), each(Shape.all))
  sizes = List.filled_by(19, cut => Pendant { shape, cut })
  rising = sizes.filter(it => is_heard_in(raag, it)).sorted_by(it => notes.number(pitch(it)))
  for pendant in sizes {
    expect raag.next(pendant, :higher) == rising.first_where(it => pitch(it) > pitch(pendant))
    expect raag.next(pendant, :lower) == rising.last_where(it => pitch(it) < pitch(pendant))
  }
}
