import ./notes
import ./piece { Cut, Shape, largest_cut }

test "the smallest and largest pendants ring at the notes worked out by hand" {
  ends = [0, largest_cut]
  names = Shape.all.flat_map(shape => ends.map(cut => notes.name(pitch(Pendant { shape, cut }))))
  expect names == ["F7", "B5", "C7", "F♯5", "A♯7", "E6"]
}

test "every pendant is in tune, and a semitone below the next smaller" {
  shape = each(Shape.all)
  cut = each(0..=largest_cut)
  smallest = notes.number(pitch(Pendant { shape, cut: 0 }))
  in_tune = 440.0 * (F64(smallest - cut - 69) / 12.0).exp2()
  expect (pitch(Pendant { shape, cut }) / in_tune).is_near(1.0, 0.001)
}

test "a disk has the overtones of a free plate" {
  hertz = tones_of(:pendant(Pendant { shape: :disk, cut: 15 })).map(tone => tone.hertz.round())
  expect hertz == [880.0, 1522.0, 2049.0, 3617.0, 5544.0]
}

test "a leaf has the overtones of a bar and a twist, and a bell has a twin to its lowest tone" {
  hertz = [Shape.leaf, Shape.bell].map(
    shape => tones_of(:pendant(Pendant { shape, cut: 18 })).map(tone => tone.hertz.round())
  )
  expect hertz[0] == [988.0, 1916.0, 2722.0, 5337.0]
    and hertz[1] == [1319.0, 1323.0, 3191.0, 5630.0]
}

test "a pendant's tones start at its pitch, and each is higher and shorter than the last" (
  shape: Shape,
  cut: Cut,
) {
  tones = tones_of(:pendant(Pendant { shape, cut }))
  expect tones.size >= 3 and tones[0].hertz == pitch(Pendant { shape, cut })
  for i in 1..tones.size {
    expect tones[i - 1].hertz < tones[i].hertz <= 16000.0
    expect tones[i].decay < tones[i - 1].decay
  }
}

test "a link only ticks" {
  tones = tones_of(:link(20))
  expect tones.size == 3 and tones.all(tone => tone.hertz > 4000.0 and tone.decay < 0.02)
}

test "the striker rings briefly at D8, with a bar's overtone" {
  tones = tones_of(:striker)
  expect tones.map(tone => tone.hertz.round()) == [4698.0, 12948.0]
  expect notes.name(tones[0].hertz) == "D8" and tones.all(tone => tone.decay < 0.05)
}
