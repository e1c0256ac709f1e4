import ./collision { Party }
import ./design { Hanging, Hook }
import ./listening { amplitude_at, left_of, sample_rate }
import ./patterns { Pattern }
import ./piece { Cut, Pendant, Piece, Shape }
import ./playing { hook_x }
import ./space { point }
import ./synth { Synth }
import ./tones { tones_of }

fn play(edit world: World, seconds: F64, frame_rate: Int = 60) -> List<Collision> {
  var collisions = List<Collision>()
  for _ in 0..(seconds * F64(frame_rate)).round().to_int_clamped(0) {
    collisions.append(world.advance(1.0 / F64(frame_rate)))
  }

  collisions
}

fn garland() -> World { World(Pattern.garland.design()) }

fn bounce(edit world: World, seconds: F64, frame_rate: Int = 60) -> List<Collision> {
  world.put_hand(1, point(0.0, 400.0))
  pressed = play(edit world, 0.5, frame_rate: frame_rate)
  world.lift_hand(1)
  pressed + play(edit world, seconds, frame_rate: frame_rate)
}

test "a bounce swells, thins to a last few clinks, and ends in silence" {
  var world = World(each(Pattern.all).design())
  collisions = bounce(edit world, 25.0)
  counts = List.filled_by(5, i => collisions.count(it => F64(2 * i) <= it.time < F64(2 * i + 2)))
  expect counts[0] > 60 and counts[0] > counts[1] > counts[2] > 0 and counts[4] <= 5
  expect world.is_at_rest() and world.record.size() == collisions.size
}

test "the screen's rate doesn't change what's heard" {
  var slow = garland(), fast = garland()
  expect bounce(edit slow, 2.0, frame_rate: 30)[..100]
    == bounce(edit fast, 2.0, frame_rate: 120)[..100]
}

test "a tap that's over within a frame still rings, on the truck or on the fringe" {
  var world = garland()
  world.put_hand(1, point(0.0, each(400.0, 750.0)))
  world.lift_hand(1)
  expect play(edit world, 1.0).size > 2 and world.hands.is_empty()
}

test "a dragged truck stays where it's left, and a rougher road rings more" {
  counts = Road.all.map(road => {
    var world = garland()
    world.set_road(road)
    world.put_hand(1, point(0.0, 400.0))
    _ = play(edit world, 20.0)
    world.move_hand(1, point(200.0, 400.0))
    count = play(edit world, 3.0).size
    world.lift_hand(1)
    _ = play(edit world, 2.0)
    expect world.truck.x() == 250.0
    count
  })

  expect 0 < counts[0] < counts[1] < counts[2]
}

test "one hand holds the truck while another brushes, and a third can't take the truck away" {
  var world = garland()
  world.put_hand(1, point(0.0, 400.0))
  world.put_hand(2, point(-300.0, 740.0))
  world.put_hand(3, point(100.0, 400.0))
  world.move_hand(3, point(300.0, 400.0))
  _ = play(edit world, 1.0)
  expect world.hands.map(hand => hand.id) == [1, 2, 3] and world.truck.x() == 0.0
  world.lift_hand(2)
  _ = play(edit world, 0.1)
  expect world.hands.map(hand => hand.id) == [1, 3]

  // What the third dragged while it waited isn't made up when its turn comes.
  world.lift_hand(1)
  _ = play(edit world, 1.0)
  expect world.is_held() and world.truck.x() == 0.0
}

test "a press gives way to a hand on the truck, but not to one in the fringe" {
  var world = garland()
  world.put_hand(1, point(40.0, 400.0), gives_way: true)
  world.put_hand(2, point(0.0, 740.0))
  expect world.hands.map(hand => hand.id) == [1, 2]
  world.put_hand(3, point(0.0, 400.0))
  expect world.hands.map(hand => hand.id) == [2, 3]
}

test "a hand that slips drags nothing, and its next move counts from where it slipped to" {
  var world = garland()
  world.put_hand(1, point(0.0, 400.0))
  world.put_hand(2, point(-470.0, 720.0))
  world.slip_hand(1, point(200.0, 400.0))
  world.slip_hand(2, point(470.0, 720.0))
  var unslipped = garland()
  unslipped.put_hand(1, point(0.0, 400.0))
  expect play(edit world, 1.0) == play(edit unslipped, 1.0) and world.truck.x() == 0.0
  world.move_hand(1, point(240.0, 400.0))
  _ = play(edit world, 3.0)
  expect world.truck.x() == 50.0
}

test "a change of road moves a truck that's parked in a rut" {
  var world = garland()
  world.put_hand(1, point(0.0, 400.0))
  world.move_hand(1, point(139.2, 400.0))
  world.lift_hand(1)
  _ = play(edit world, 30.0)
  expect world.is_at_rest()
  world.set_road(:track)

  // One wheel is in the rut, so the axle's middle is down by half its depth.
  expect world.axle.shift.y.is_near(9.0, 1e-6)
  expect not play(edit world, 2.0).is_empty()
  expect world.axle.shift.y.is_near(17.0, 1e-6)
}

test "on a leaning truck, a pointer just under either end of the bumper brushes" {
  var world = garland()
  world.set_road(:track)
  world.put_hand(1, point(0.0, 400.0))
  world.move_hand(1, point(139.2, 400.0))
  world.lift_hand(1)
  _ = play(edit world, 10.0)
  end = each(-400.0, 400.0)
  world.put_hand(1, world.truck.body().place(point(end, hook_y + 3.0)))
  expect not world.is_held()
  world.put_hand(1, world.truck.body().place(point(end, hook_y - 3.0)))
  expect world.is_held()
}

type Deed =
  | put(id: Bool, x: i8, y: u8)
  | move(id: Bool, x: i8, y: u8)
  | lift(id: Bool)
  | hang(hook: Hook, hanging: Hanging?)
  | hang_elsewhere(hook: Hook, hanging: Hanging?)
  | drive(Bool)
  | pave(Road)
  | comb
  | strike(Pendant)

// Returns the collisions that the deed itself makes.
fn perform(edit world: World, edit design: Design, deed: Deed) -> List<Collision> {
  match deed {
    :put(id, x, y) => world.put_hand(Int(id), point(5.0 * F64(x), 800.0 - 3.0 * F64(y)))
    :move(id, x, y) => world.move_hand(Int(id), point(20.0 * F64(x), 800.0 - 6.0 * F64(y)))
    :lift(id) => world.lift_hand(Int(id))
    :hang(hook, hanging) => {
      design.hang(hook, hanging, false)
      world.rehang(design)
    }
    :hang_elsewhere(hook, hanging) => {
      design.hang(hook, hanging, false)
      world.rehang_quietly(design)
    }
    :drive(is_driving) => world.set_driving(is_driving)
    :pave(road) => world.set_road(road)
    :comb => world.comb_out()
    :strike(pendant) => return [world.strike(pendant)]
  }

  []
}

test "whatever is done to it, the fringe holds together and then falls silent" (
  pattern: Pattern,
  deeds: List<Deed>,
) {
  set_time_limit(120s)
  var design = pattern.design().tuned_to(:free), world = World(pattern.design())
  for deed in deeds[..min(deeds.size, 12)] {
    _ = perform(edit world, edit design, deed)
    _ = play(edit world, 0.2)
    for strand in world.fringe.strands {
      expect strand.beads.all(bead => bead.position.is_finite() and bead.velocity.length() < 8000.0)
    }
  }

  world.lift_all_hands()
  world.set_driving(false)
  _ = play(edit world, 25.0)
  expect world.is_at_rest()
}

// The hooks whose pendants are over 3 units from straight below them.
fn held_aside(world: World) -> List<Int> {
  world.fringe.strands
    .filter(
      strand => strand.beads.last() is some(pendant) and {
        below = world.truck.body().place(point(hook_x(strand.hook), 632.0))
        (pendant.position.x - below.x).abs() > 3.0
      }
    )
    .map(strand => strand.hook)
}

fn settle(edit world: World) {
  world.lift_all_hands()
  world.set_driving(false)
  _ = play(edit world, 25.0)
  expect world.is_at_rest()
}

// Draws a finger through the whole fringe, at a height and in a time that the numbers choose.
fn rake(edit world: World, height: u8, haste: u8) {
  (end, y) = (if haste % 2 == 0 { 450.0 } else { -450.0 }, 690.0 + F64(height % 70))
  frames = 60 - Int(haste % 32)
  world.put_hand(7, point(-end, y))
  for frame in 1..=frames {
    world.move_hand(7, point(end * (2.0 * F64(frame) / F64(frames) - 1.0), y))
    _ = world.advance(1.0 / 60.0)
  }

  world.lift_hand(7)
}

type Deeds = List<Deed> where it.size <= 6

test "however a fringe was handled, it hangs straight or has a tangle, and one combing is enough" (
  pattern: Pattern,
  deeds: Deeds,
  height: u8,
  haste: u8,
  taken_down: List<Hook>,
) {
  set_time_limit(120s)
  var design = pattern.design().tuned_to(:free), world = World(pattern.design())
  for deed in deeds {
    _ = perform(edit world, edit design, deed)
    _ = play(edit world, 0.2)
  }

  rake(edit world, height, haste)
  settle(edit world)
  expect held_aside(world).is_empty() == (world.fringe.tangles.count() == 0)

  var elsewhere = copy world
  for hook in taken_down {
    _ = perform(edit elsewhere, edit design, :hang_elsewhere(hook, none))
    expect held_aside(elsewhere).is_empty() or elsewhere.fringe.tangles.count() > 0
  }

  world.comb_out()
  settle(edit world)
  expect held_aside(world) == [] and world.fringe.tangles.count() == 0
}

type Roughness = rake | drag | drive

test "chains that are still settling from a combing are tangled again by rough handling" {
  set_time_limit(120s)
  var world = World(Pattern.peepal.design())
  world.set_road(:track)
  rake(edit world, 35, 30)
  settle(edit world)
  expect world.fringe.tangles.count() > 0
  world.comb_out()
  _ = play(edit world, 0.6)
  match each(Roughness.all) {
    :rake => rake(edit world, 35, 30)
    :drag => {
      world.put_hand(1, point(0.0, 400.0))
      for x in [250.0, -250.0, 250.0, -250.0, 0.0] {
        world.move_hand(1, point(x, 400.0))
        _ = play(edit world, 0.6)
      }
    }
    :drive => {
      world.set_driving(true)
      _ = play(edit world, 8.0)
    }
  }

  settle(edit world)
  expect world.fringe.tangles.count() > 0
}

test "one combing is enough while the truck still bounces, or a hand rests on it" {
  set_time_limit(120s)
  var world = World(each(Pattern.all).design())
  rake(edit world, 35, 30)
  world.put_hand(1, point(0.0, 400.0))
  _ = play(edit world, 15.0)
  if each(false, true) {
    world.lift_hand(1)
    _ = play(edit world, 0.1)
  }

  expect world.fringe.tangles.count() > 0
  world.comb_out()
  _ = play(edit world, 20.0)
  expect world.fringe.is_still and held_aside(world) == [] and world.fringe.tangles.count() == 0
}

fn is_hung(party: Party, design: Design) -> Bool {
  hanging = design.hooks[party.hook] else return false
  party.piece is :link(_) or party.piece == Piece.pendant(hanging.pendant)
}

type Session = List<(Deed, Bool)> where it.size <= 12

// The speaker may be busy, so with a deed's Bool false its collisions are left waiting.
test "whatever is done to it, each collision is of what's hung there, and reaches the synth once" (
  pattern: Pattern,
  session: Session,
) {
  set_time_limit(120s)
  var design = pattern.design().tuned_to(:free)
  var world = World(pattern.design())
  var synth = Synth(sample_rate)
  var happened = bounce(edit world, 0.3), handed = List<Entry>()
  for (deed, is_heard) in session + [(Deed.comb, true)] {
    happened.append(perform(edit world, edit design, deed))
    collisions = play(edit world, 0.1)
    expect collisions.all(it => is_hung(it.first, design) and is_hung(it.second, design))
    happened.append(collisions)
    if is_heard {
      entries = world.hand_over()
      expect synth.hear(entries) == entries.size
      handed.append(entries)
    }
  }

  expect happened.size > 0 and handed.map(entry => entry.collision) == happened
}

test "from hand to ear, what's heard is the pair that touched and not the pendant that didn't" {
  // These ring at 880 Hz, 1568 Hz and 1319 Hz.
  var design = Design.bare()
  design.hang(3, Hanging { pendant: Pendant { shape: :disk, cut: 15 }, links: 6 }, false)
  design.hang(4, Hanging { pendant: Pendant { shape: :bell, cut: 15 }, links: 6 }, false)
  design.hang(12, Hanging { pendant: Pendant { shape: :leaf, cut: 13 }, links: 6 }, false)
  var world = World(design), synth = Synth(sample_rate), samples = List<F64>(), sounded = 0
  world.put_hand(1, point(hook_x(3), 745.0))
  world.lift_hand(1)
  for _ in 0..30 {
    _ = world.advance(1.0 / 60.0)
    sounded += synth.hear(world.hand_over())
    var stereo = List.filled(1600, F32(0.0))
    synth.fill(edit stereo)
    samples.append(left_of(stereo))
  }

  expect sounded > 0 and sounded == world.record.size()
  expect amplitude_at(samples, 880.0) > 0.005 and amplitude_at(samples, 1568.0) > 0.005
  expect amplitude_at(samples, 1319.0) < 0.0001
}

test "in a strike both pieces ring, and the pendant's note is plainly the loudest" {
  set_time_limit(120s)
  shape = each(Shape.all)
  for cut in 0..=18 {
    var world = garland(), synth = Synth(sample_rate), stereo = List.filled(19200, F32(0.0))
    _ = world.strike(Pendant { shape, cut })
    expect synth.hear(world.hand_over()) == 1
    synth.fill(edit stereo)
    samples = left_of(stereo)

    // A bell's twin is part of its note.
    own = tones_of(:pendant(Pendant { shape, cut })).map(tone => tone.hertz)
    note = amplitude_at(samples, own[0])
    for hertz in own.filter(it => it > 1.01 * own[0]) {
      expect amplitude_at(samples, hertz) < note / 1.5
    }

    expect 0.002 < amplitude_at(samples, 4698.0) < note / 4.0

    // The highest tones are gone within 40 ms.
    for hertz in own + [12948.0] { expect amplitude_at(samples[..1920], hertz) > 0.001 }
  }
}

test "a strike is one collision, and the striker swings back while the truck and fringe stay put" {
  var world = garland()
  _ = world.strike(Pendant { shape: :bell, cut: 18 })
  expect world.since_strike() == 0.0 and not world.is_at_rest()
  expect play(edit world, 2.0).is_empty() and world.record.size() == 1
  expect world.is_at_rest() and not world.has_stirred and world.time.is_near(0.8, 0.02)
  expect world.fringe == garland().fringe and world.truck == garland().truck
}

test "a strike changes nothing that a moving fringe goes on to do" {
  var struck = garland(), unstruck = garland()
  expect bounce(edit struck, 0.5) == bounce(edit unstruck, 0.5)
  _ = struck.strike(Pendant { shape: :bell, cut: 18 })
  expect play(edit struck, 1.0) == play(edit unstruck, 1.0)
  expect struck.record.size() == unstruck.record.size() + 1
}

test "strikes share the 40 voices" {
  var world = garland(), synth = Synth(sample_rate)
  count = bounce(edit world, 1.0).size
  for _ in 0..50 { _ = world.strike(Pendant { shape: :leaf, cut: 13 }) }
  expect synth.hear(world.hand_over()) == count + 50 and synth.mixer.ringing_count() == 40
}

test "a flick sends its own pendant toward the middle, no faster for being repeated" {
  hook = each(0..23)
  var world = garland()
  for _ in 0..3 { world.flick(hook) }
  speeds = world.fringe.strands.map(strand => strand.pendant_bead().velocity.x)
  expect speeds[hook] == if hook <= 11 { 380.0 } else { -380.0 }
  expect speeds.count(speed => speed != 0.0) == 1
}

test "Garland's middle bell is flicked into the leaf on its right" {
  var world = garland()
  world.flick(11)
  first = play(edit world, 1.0)[0]
  expect first.first == Party { hook: 11, piece: :pendant(Pendant { shape: :bell, cut: 18 }) }
  expect first.second == Party { hook: 12, piece: :pendant(Pendant { shape: :leaf, cut: 13 }) }
}

test "a flick turns back a pendant that's swinging outward" {
  var world = garland()
  world.fringe.swing(3, -900.0)
  world.flick(3)
  expect world.fringe.strands[3].pendant_bead().velocity.x.is_near(380.0, 1e-9)
}

test "a flick on a bare hook wakes nothing" {
  var world = World(Design.bare())
  world.flick(4)
  expect world.is_at_rest()
}

test "a flicked pendant strikes its neighbor within half a second, whatever the two are" {
  set_time_limit(120s)
  (hook, next) = each((4, 5), (11, 12), (18, 17))
  extremes = Shape.all.flat_map(shape => [0, 18].flat_map(cut => {
    [3, 6, 9].map(links => Hanging { pendant: Pendant { shape, cut }, links })
  }))

  for flicked in extremes {
    for neighbor in extremes {
      var design = Design.bare()
      design.hang(hook, flicked, false)
      design.hang(next, neighbor, false)
      var world = World(design)
      world.flick(hook)
      expect not play(edit world, 0.5).is_empty()
    }
  }
}
