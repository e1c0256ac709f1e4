import random
import ./listening {
  amplitude_at, every_party, knock, left_of, level_heard, party, peak, sample_rate,
}
import ./mixer { most_ringing }

// Asks for blocks of the size that a browser does.
fn listen(edit synth: Synth, milliseconds: Int) -> List<F64> {
  var samples = List<F64>()
  while samples.size < milliseconds * 48 {
    var stereo = List.filled(256, F32(0.0))
    synth.fill(edit stereo)
    samples.append(left_of(stereo))
  }

  samples
}

fn numbered(collisions: [Collision], from: Int = 0) -> List<Entry> {
  List.filled_by(collisions.size, i => Entry { number: from + i, collision: collisions[i] })
}

// These ring at 880 Hz, 1319 Hz and 2794 Hz.
fn disks(speed: F64, time: F64 = 0.0) -> Collision {
  knock(party(:disk, 15), party(:disk, 15), speed, time)
}

fn bells(speed: F64) -> Collision { knock(party(:bell, 18), party(:bell, 18), speed) }
fn leaves(speed: F64) -> Collision { knock(party(:leaf, 0), party(:leaf, 0), speed) }

test "with no collisions there's silence, and it returns after the last one" {
  var synth = Synth(sample_rate)
  expect peak(listen(edit synth, 100)) == 0.0
  expect synth.hear(numbered([bells(700.0)])) == 1
  expect peak(listen(edit synth, 7000)) > 0.1
  expect peak(listen(edit synth, 100)) == 0.0 and synth.mixer.channels.is_empty()
}

test "the tones are in tune at whatever rate the sound card runs" {
  rate = each(22050.0, 44100.0, 96000.0)
  var synth = Synth(rate)
  _ = synth.hear(numbered([disks(300.0)]))
  samples = listen(edit synth, 200)
  expect amplitude_at(samples, 880.0, rate: rate) > 0.02
  for hertz in [831.0, 932.0] { expect amplitude_at(samples, hertz, rate: rate) < 0.001 }
}

test "a collision that's sent twice sounds as it would have once" {
  var once = Synth(sample_rate), twice = Synth(sample_rate)
  entries = numbered([disks(300.0)])
  expect once.hear(entries) == 1 and twice.hear(entries + entries) == 1
  expect listen(edit once, 20) == listen(edit twice, 20)
  expect twice.hear(entries) == 0
  expect listen(edit once, 20) == listen(edit twice, 20)
}

test "collisions in one frame keep their spacing" {
  var one = Synth(sample_rate), both = Synth(sample_rate)
  _ = one.hear(numbered([disks(300.0, time: 7.0)]))
  _ = both.hear(numbered([disks(300.0, time: 7.0), disks(300.0, time: 7.01)]))
  (alone, together) = (listen(edit one, 20), listen(edit both, 20))
  expect alone[..480] == together[..480] and alone[480] != together[480]
}

test "a collision keeps its place in the longest frame, and is never held for more than that" {
  var synth = Synth(sample_rate)
  _ = synth.hear(numbered([7.0, 7.045, 7.4, 1e9, 6.0].map(time => disks(300.0, time: time))))
  expect synth.mixer.channels.map(it => it.voice.delay) == [0, 2160, 2400, 2400, 0]
}

test "when too many ring, the quiet disks go and the louder leaves and bells stay" {
  crowd = [leaves(60.0), disks(20.0)] + List.filled(most_ringing - 2, bells(40.0))
  var synth = Synth(sample_rate), crowded = Synth(sample_rate)
  _ = synth.hear(numbered(crowd))
  _ = crowded.hear(numbered(crowd + [bells(40.0)]))

  // The disks aren't cut off, but are gone once the fade is over.
  expect amplitude_at(listen(edit crowded, 40), 880.0) > 0.002
  _ = listen(edit synth, 40)
  (roomy, faded) = (listen(edit synth, 100), listen(edit crowded, 100))
  expect amplitude_at(roomy, 880.0) > 0.004 and amplitude_at(faded, 880.0) < 0.0001
  expect amplitude_at(faded, 2794.0) > 0.004
  expect crowded.mixer.channels.size == most_ringing
}

test "a loud collision that has died down is faded before a soft one that's fresh" {
  var synth = Synth(sample_rate)
  _ = synth.hear(numbered([disks(700.0)]))
  _ = listen(edit synth, 2000)
  _ = synth.hear(numbered(List.filled(most_ringing, leaves(30.0)), from: 1))
  expect synth.mixer.channels.filter(it => it.is_fading).map(it => it.voice.number) == [0]
}

test "two disks that ring as one aren't faded before a quieter pair" {
  (twins, odd_pair) = (disks(30.0), knock(party(:disk, 15), party(:disk, 9), speed: 38.0))
  powers = [twins, odd_pair].map(collision => {
    var alone = Synth(sample_rate)
    _ = alone.hear(numbered([collision]))
    listen(edit alone, 40).sum(sample => sample * sample)
  })

  expect powers[0] > 1.3 * powers[1]
  var synth = Synth(sample_rate)
  _ = synth.hear(numbered([twins, odd_pair] + List.filled(most_ringing - 1, leaves(300.0))))
  expect synth.mixer.channels.filter(it => it.is_fading).map(it => it.voice.number) == [1]
}

test "in any crowd, the voice that's faded is the quietest by its samples" {
  set_time_limit(120s)
  var rng = random.new(each(0..8)), synth = Synth(sample_rate), fades = 0
  parties = every_party()
  for number in 0..60 {
    // Neighbors are often alike, since a drag hangs a row of one piece.
    first = parties[rng.below(parties.size)]
    second = if rng.below(2) == 0 { first } else { parties[rng.below(parties.size)] }
    fading = synth.mixer.channels.filter(it => it.is_fading).map(it => it.voice.number)
    _ = synth.hear(
      numbered([knock(first, second, speed: 100.0 + 50.0 * rng.float())], from: number)
    )
    rivals = synth.mixer.channels.filter(it => not fading.has(it.voice.number))
    if rivals.first_where(it => it.is_fading) is some(faded) {
      level = level_heard(faded.voice)
      expect rivals.all(it => level < 1.02 * level_heard(it.voice))
      fades += 1
    }

    _ = listen(edit synth, 2)
  }

  expect fades > 10
}

test "a collision that's faded before its turn comes is still heard" {
  crowd = List.filled(most_ringing, leaves(45.0))
  var without = Synth(sample_rate), including = Synth(sample_rate)
  _ = without.hear(numbered(crowd))
  _ = including.hear(numbered(crowd + [disks(20.0, time: 0.05)]))
  expect including.mixer.channels[most_ringing].is_fading
  expect amplitude_at(listen(edit without, 120), 880.0) < 0.0001
  expect amplitude_at(listen(edit including, 120), 880.0) > 0.001
}

test "the loudest pile-up doesn't clip" {
  var synth = Synth(sample_rate)
  expect synth.hear(numbered(List.filled(200, disks(5000.0)))) == 200
  expect 0.9 < peak(listen(edit synth, 50)) <= 1.0
}

test "the left ear hears more of the first hooks than of the last" {
  peaks = [0, 21].map(hook => {
    var synth = Synth(sample_rate)
    _ = synth.hear(numbered([knock(party(:disk, 9, hook: hook), party(:leaf, 9, hook: hook + 1))]))
    peak(listen(edit synth, 20))
  })

  expect peaks[0] > 2.0 * peaks[1]
}
