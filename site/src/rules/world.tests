import ./collision { Party }
import ./design { Hanging }
import ./listening { amplitude_at, left_of, sample_rate }
import ./patterns { Pattern }
import ./piece { Pendant, Piece, Shape }
import ./playing { Deed, garland, hook_x, perform, play, settle }
import ./space { point }
import ./synth { Synth }
import ./tones { tones_of }

fn bounce(edit world: World, seconds: F64, frame_rate: Int = 60) -> List<Collision> {
  world.put_hand(1, point(0.0, 400.0))
  pressed = play(edit world, 0.5, frame_rate: frame_rate)
  world.lift_hand(1)
  pressed + play(edit world, seconds, frame_rate: frame_rate)
}

test "a bounce swells, thins to a last few clinks, and ends in silence" {
  var world = World(each(Pattern.all).design())
  collisions = bounce(edit world, 25.0)
  counts = List.filled_by(5, i => collisions.count(it => F64(2 * i) <= it.time < F64(2 * i + 2)))
  expect counts[0] > 60 and counts[0] > counts[1] > counts[2] > 0 and counts[4] <= 5
  expect world.is_at_rest() and world.record.size() == collisions.size
}

test "the screen's rate doesn't change what's heard" {
  var slow = garland(), fast = garland()
  expect bounce(edit slow, 2.0, frame_rate: 30)[..100]
    == bounce(edit fast, 2.0, frame_rate: 120)[..100]
}

test "a dragged truck stays where it's left, and a rougher road rings more" {
  counts = Road.all.map(road => {
    var world = garland()
    world.set_road(road)
    world.put_hand(1, point(0.0, 400.0))
    _ = play(edit world, 20.0)
    world.move_hand(1, point(200.0, 400.0))
    count = play(edit world, 3.0).size
    world.lift_hand(1)
    _ = play(edit world, 2.0)
    expect world.truck.x() == 250.0
    count
  })

  expect 0 < counts[0] < counts[1] < counts[2]
}

test "a change of road moves a truck that's parked in a rut" {
  var world = garland()
  world.put_hand(1, point(0.0, 400.0))
  world.move_hand(1, point(139.2, 400.0))
  world.lift_hand(1)
  _ = play(edit world, 30.0)
  expect world.is_at_rest()
  world.set_road(:track)

  // One wheel is in the rut, so the axle's middle is down by half its depth.
  expect world.axle.shift.y.is_near(9.0, 1e-6)
  expect not play(edit world, 2.0).is_empty()
  expect world.axle.shift.y.is_near(17.0, 1e-6)
}

test "whatever is done to it, the fringe holds together and then falls silent" (
  pattern: Pattern,
  deeds: List<Deed>,
) {
  set_time_limit(120s)
  var design = pattern.design().tuned_to(:free), world = World(pattern.design())
  for deed in deeds[..min(deeds.size, 12)] {
    _ = perform(edit world, edit design, deed)
    _ = play(edit world, 0.2)
    for strand in world.fringe.strands {
      expect strand.beads.all(bead => bead.position.is_finite() and bead.velocity.length() < 8000.0)
    }
  }

  settle(edit world)
}

fn is_hung(party: Party, design: Design) -> Bool {
  hanging = design.hooks[party.hook] else return false
  party.piece is :link(_) or party.piece == Piece.pendant(hanging.pendant)
}

type Session = List<(Deed, Bool)> where it.size <= 12

// The speaker may be busy, so with a deed's Bool false its collisions are left waiting.
test "whatever is done to it, each collision is of what's hung there, and reaches the synth once" (
  pattern: Pattern,
  session: Session,
) {
  set_time_limit(120s)
  var design = pattern.design().tuned_to(:free)
  var world = World(pattern.design())
  var synth = Synth(sample_rate)
  var happened = bounce(edit world, 0.3), handed = List<Entry>()
  for (deed, is_heard) in session + [(Deed.comb, true)] {
    happened.append(perform(edit world, edit design, deed))
    collisions = play(edit world, 0.1)
    expect collisions.all(it => is_hung(it.first, design) and is_hung(it.second, design))
    happened.append(collisions)
    if is_heard {
      entries = world.hand_over()
      expect synth.hear(entries) == entries.size
      handed.append(entries)
    }
  }

  expect happened.size > 0 and handed.map(entry => entry.collision) == happened
}

test "from hand to ear, what's heard is the pair that touched and not the pendant that didn't" {
  // These ring at 880 Hz, 1568 Hz and 1319 Hz.
  var design = Design.bare()
  design.hang(3, Hanging { pendant: Pendant { shape: :disk, cut: 15 }, links: 6 }, false)
  design.hang(4, Hanging { pendant: Pendant { shape: :bell, cut: 15 }, links: 6 }, false)
  design.hang(12, Hanging { pendant: Pendant { shape: :leaf, cut: 13 }, links: 6 }, false)
  var world = World(design), synth = Synth(sample_rate), samples = List<F64>(), sounded = 0
  world.put_hand(1, point(hook_x(3), 745.0))
  world.lift_hand(1)
  for _ in 0..30 {
    _ = world.advance(1.0 / 60.0)
    sounded += synth.hear(world.hand_over())
    var stereo = List.filled(1600, F32(0.0))
    synth.fill(edit stereo)
    samples.append(left_of(stereo))
  }

  expect sounded > 0 and sounded == world.record.size()
  expect amplitude_at(samples, 880.0) > 0.005 and amplitude_at(samples, 1568.0) > 0.005
  expect amplitude_at(samples, 1319.0) < 0.0001
}

test "in a strike both pieces ring, and the pendant's note is plainly the loudest" {
  set_time_limit(120s)
  shape = each(Shape.all)
  for cut in 0..=18 {
    var world = garland(), synth = Synth(sample_rate), stereo = List.filled(19200, F32(0.0))
    _ = world.strike(Pendant { shape, cut })
    expect synth.hear(world.hand_over()) == 1
    synth.fill(edit stereo)
    samples = left_of(stereo)

    // A bell's twin is part of its note.
    own = tones_of(:pendant(Pendant { shape, cut })).map(tone => tone.hertz)
    note = amplitude_at(samples, own[0])
    for hertz in own.filter(it => it > 1.01 * own[0]) {
      expect amplitude_at(samples, hertz) < note / 1.5
    }

    expect 0.002 < amplitude_at(samples, 4698.0) < note / 4.0

    // The highest tones are gone within 40 ms.
    for hertz in own + [12948.0] { expect amplitude_at(samples[..1920], hertz) > 0.001 }
  }
}

test "a strike is one collision, and the striker swings back while the truck and fringe stay put" {
  var world = garland()
  _ = world.strike(Pendant { shape: :bell, cut: 18 })
  expect world.since_strike() == 0.0 and not world.is_at_rest()
  expect play(edit world, 2.0).is_empty() and world.record.size() == 1
  expect world.is_at_rest() and not world.has_stirred and world.time.is_near(0.8, 0.02)
  expect world.fringe == garland().fringe and world.truck == garland().truck
}

test "a strike changes nothing that a moving fringe goes on to do" {
  var struck = garland(), unstruck = garland()
  expect bounce(edit struck, 0.5) == bounce(edit unstruck, 0.5)
  _ = struck.strike(Pendant { shape: :bell, cut: 18 })
  expect play(edit struck, 1.0) == play(edit unstruck, 1.0)
  expect struck.record.size() == unstruck.record.size() + 1
}

test "strikes share the 40 voices" {
  var world = garland(), synth = Synth(sample_rate)
  count = bounce(edit world, 1.0).size
  for _ in 0..50 { _ = world.strike(Pendant { shape: :leaf, cut: 13 }) }
  expect synth.hear(world.hand_over()) == count + 50 and synth.mixer.ringing_count() == 40
}

test "each hook's new pendant is let go with the swing that it has always had" {
  var world = World(Design.bare())
  world.rehang(each(Pattern.all).design())
  speeds = [
    110, 170, -146, 122, 182, -158, 134, 110, -170, 146, 122, 182, -158, -134, 110, -170, -146, 122,
    -182, -158, 134, -110, -170,
  ]
  for hook, strand in world.fringe.strands {
    expect strand.pendant_bead().velocity.x.is_near(F64(speeds[hook]), 1e-9)
  }
}

test "a flick sends its own pendant toward the middle, no faster for being repeated" {
  hook = each(0..23)
  var world = garland()
  for _ in 0..3 { world.flick(hook) }
  speeds = world.fringe.strands.map(strand => strand.pendant_bead().velocity.x)
  expect speeds[hook] == if hook <= 11 { 380.0 } else { -380.0 }
  expect speeds.count(speed => speed != 0.0) == 1
}

test "Garland's middle bell is flicked into the leaf on its right" {
  var world = garland()
  world.flick(11)
  first = play(edit world, 1.0)[0]
  expect first.first == Party { hook: 11, piece: :pendant(Pendant { shape: :bell, cut: 18 }) }
  expect first.second == Party { hook: 12, piece: :pendant(Pendant { shape: :leaf, cut: 13 }) }
}

test "a flick turns back a pendant that's swinging outward" {
  var world = garland()
  world.fringe.swing(3, -900.0)
  world.flick(3)
  expect world.fringe.strands[3].pendant_bead().velocity.x.is_near(380.0, 1e-9)
}

test "a flick on a bare hook wakes nothing" {
  var world = World(Design.bare())
  world.flick(4)
  expect world.is_at_rest()
}

test "a flicked pendant hits its neighbor within half a second, whatever the two are" {
  set_time_limit(120s)
  (hook, next) = each((4, 5), (11, 12), (18, 17))
  extremes = Shape.all.flat_map(shape => [0, 18].flat_map(cut => {
    [3, 6, 9].map(links => Hanging { pendant: Pendant { shape, cut }, links })
  }))

  for flicked in extremes {
    for neighbor in extremes {
      var design = Design.bare()
      design.hang(hook, flicked, false)
      design.hang(next, neighbor, false)
      var world = World(design)
      world.flick(hook)
      expect not play(edit world, 0.5).is_empty()
    }
  }
}
