import ./contact { softest_impact }
import ./listening {
  amplitude_at, every_party, knock, left_of, level_heard, link, party, peak, sample_rate,
}

fn listen(edit voice: Voice, samples: Int, fade: F64 = 0.0) -> List<F64> {
  var stereo = List.filled(2 * samples, F32(0.0)), scratch = List.filled(samples, 0.0)
  voice.play(edit stereo, edit scratch, fade)
  left_of(stereo)
}

fn voice_of(collision: Collision, delay: Int = 0, across: F64 = 0.5) -> Voice {
  Voice(0, collision, delay, across, sample_rate)
}

// The disk rings at A5 and the leaf at E7.
fn disk_and_leaf(speed: F64 = 300.0) -> Collision {
  knock(party(:disk, 15), party(:leaf, 1), speed)
}

test "a collision has the tones of both its pieces, and not those of a piece of the next size" {
  var voice = voice_of(disk_and_leaf())
  samples = listen(edit voice, 4800)
  for hertz in [880.0, 1522.0, 2049.0, 3617.0, 2637.0, 5116.0, 7268.0] {
    expect amplitude_at(samples, hertz) > 0.002
  }

  for hertz in [831.0, 932.0, 2489.0, 2794.0] { expect amplitude_at(samples, hertz) < 0.0001 }
}

test "two links swish with their own tones, and not those of a link of the next width" {
  var voice = voice_of(knock(link(20), link(17)))
  samples = listen(edit voice, 1440)
  for hertz in [4980.0, 6823.0, 14094.0, 6893.0, 9444.0] {
    expect amplitude_at(samples, hertz) > 0.0002
  }

  expect peak(samples) > 0.02
  for hertz in [4517.0, 5518.0, 6149.0, 7782.0] { expect amplitude_at(samples, hertz) < 0.0001 }
}

test "when a link hits a pendant, from either side, both are heard" {
  (first, second) = each((link(20), party(:disk, 15)), (party(:disk, 15), link(20)))
  var voice = voice_of(knock(first, second))
  samples = listen(edit voice, 1440)
  expect amplitude_at(samples, 880.0) > 0.005 and amplitude_at(samples, 4980.0) > 0.005
}

test "in the softest collision of any two pieces, the lowest tone of each is above -80 dB" {
  for first in every_party() {
    for second in every_party() {
      var voice = voice_of(knock(first, second, speed: softest_impact))
      samples = listen(edit voice, 960)
      for it in [first, second] {
        expect amplitude_at(samples, tones_of(it.piece)[0].hertz) > 0.0001
      }
    }
  }
}

test "a hard knock brings out every tone of every piece" {
  it = each(every_party())
  collision = knock(it, it, speed: 600.0)
  var voice = voice_of(collision)
  samples = listen(edit voice, 960)
  expect tones_rung_by(collision).all(tone => tone.strength > 0.005)
  expect tones_of(it.piece).all(tone => amplitude_at(samples, tone.hertz) > 0.001)
}

test "a harder collision is louder and brighter" {
  var soft = voice_of(disk_and_leaf(speed: 40.0)), hard = voice_of(disk_and_leaf(speed: 600.0))
  (softly, loudly) = (listen(edit soft, 4800), listen(edit hard, 4800))
  gain = amplitude_at(loudly, 880.0) / amplitude_at(softly, 880.0)
  expect gain > 5.0
  expect amplitude_at(loudly, 7268.0) / amplitude_at(softly, 7268.0) > 2.0 * gain
}

test "a voice waits out its delay, rings, and dies away" {
  var voice = voice_of(disk_and_leaf(), delay: 200)
  expect peak(listen(edit voice, 128)) == 0.0
  samples = listen(edit voice, 128)
  expect peak(samples[..72]) == 0.0 and peak(samples[72..]) > 0.05
  _ = listen(edit voice, 48000)
  expect not voice.is_over()
  _ = listen(edit voice, 3 * 48000)
  expect voice.is_over()
}

test "loudness follows what's heard" {
  var voice = voice_of(disk_and_leaf())
  for _ in 0..4 {
    _ = listen(edit voice, 12000)
    loudness = F64(voice.loudness)
    samples = listen(edit voice, 1920)

    // A sine's power is half its amplitude squared, and the left has half of that.
    heard = (4.0 * samples.sum(sample => sample * sample) / 1920.0).sqrt()
    expect (1e6 * heard / loudness).is_near(1.0, 0.05)
  }
}

test "the loudness of every pair of pieces is what's heard, when fresh and part way through a beat" {
  set_time_limit(120s)
  parties = every_party()
  for i, first in parties {
    for second in parties[i..] {
      var voice = voice_of(knock(first, second))
      for _ in 0..2 {
        expect F64(voice.loudness)
          .is_near(1e6 * level_heard(voice), 0.01 * F64(voice.loudness) + 1.0)
        _ = listen(edit voice, 3600)
      }
    }
  }
}

test "no voice is over while it has a sample of -80 dB still to come" {
  set_time_limit(120s)
  first = each(every_party())

  // The second piece is the same as the first, or else is of another shape with the same note.
  for second in every_party() {
    if not tones_of(second.piece)[0].hertz.is_near(tones_of(first.piece)[0].hertz, 2.0) { continue }
    var voice = voice_of(knock(first, second, speed: softest_impact), across: 0.0)
    while not voice.is_over() { _ = listen(edit voice, 128) }
    expect peak(listen(edit voice, 24000)) < 1e-4
  }
}

test "a collision at the left is louder in the left ear" {
  var left = voice_of(disk_and_leaf(), across: 0.0), right = voice_of(disk_and_leaf(), across: 1.0)
  expect peak(listen(edit left, 480)) > 2.0 * peak(listen(edit right, 480))
}

test "a slow sound card is sent no tone that it can't play" {
  expect Voice(0, disk_and_leaf(), 0, 0.5, 8000.0).waves.size == 5
}
