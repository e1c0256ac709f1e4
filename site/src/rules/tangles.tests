import ./design { Design, Hanging, Hook }
import ./fringe { Fringe, bell, disk, fringe_of, hold_out, run, sweep }
import ./patterns { Pattern }
import ./playing { Deed, hook_x, perform, play, settle }
import ./space { point }
import ./world { World }

// The widest gap between two links that have caught.
fn widest_knot(fringe: Fringe) -> F64 {
  gaps = fringe.tangles.knots.map(
    knot => (
      bead_at(fringe.strands, knot.first).position - bead_at(fringe.strands, knot.second).position
    ).length()
  )
  gaps.max() else 0.0
}

test "a gentle brush tangles nothing, and a rough one leaves tangles until they're combed out" {
  var fringe = Fringe(Pattern.peepal.design())
  _ = sweep(edit fringe, 200.0)
  expect fringe.tangles.knots.is_empty()
  _ = sweep(edit fringe, 1500.0)
  _ = run(edit fringe, 15)
  expect fringe.is_still and fringe.tangles.knots.size > 0 and widest_knot(fringe) < 6.0
  expect run(edit fringe, 2).is_empty()

  fringe.comb_out()
  _ = run(edit fringe, 15)
  expect fringe.is_still and fringe.tangles.knots.is_empty()
}

test "each crossed pair is one tangle once it's still, and stays one while another chain swings" {
  var fringe = fringe_of([4, 5, 14, 15, 20].map(hook => (hook, disk, 6)))
  hold_out(edit fringe, [(4, 36.0), (5, -36.0), (14, 36.0), (15, -36.0)])
  expect fringe.tangles.count() == 0
  _ = run(edit fringe, 15)
  expect fringe.tangles.count() == 2 and fringe.tangles.knots.is_empty()
  fringe.swing(20, 100.0)
  _ = run(edit fringe, 1)
  expect fringe.tangles.count() == 2 and not fringe.is_still
}

test "a chain that's quietly freed from a crossing hangs straight, and so does one that it pushed" {
  var fringe = fringe_of([4, 5, 6, 14, 15].map(hook => (hook, disk, 9)))
  hold_out(edit fringe, [(4, 36.0), (5, 34.0), (6, -70.0), (14, 36.0), (15, -36.0)])
  _ = run(edit fringe, 15)
  before = fringe.strands
  expect before[4..=6].all(it => it.is_aside(Pose {})) and fringe.tangles.count() == 2

  var design = Design.bare()
  for strand in before { design.hang(strand.hook, strand.hanging, false) }
  design.hang(6, each(none, some(Hanging { pendant: bell, links: 9 })), false)
  fringe.rehang_quietly(design)
  expect fringe.is_still and fringe.tangles.count() == 1
  for hook, strand in fringe.strands {
    expect strand == if hook < 14 { Fringe(design).strands[hook] } else { before[hook] }
  }
}

test "taking down a tangled strand frees the other" {
  var design = Pattern.peepal.design(), fringe = Fringe(Pattern.peepal.design())
  _ = sweep(edit fringe, 1500.0)
  before = fringe.tangles.knots
  design.hang(before[0].second.hook, none, false)
  _ = fringe.rehang(design)
  expect fringe.tangles.knots == before[1..].list()
  _ = run(edit fringe, 1)
}

test "a still chain that's quietly freed from its tangle hangs straight, and the rest stay put" {
  var design = Pattern.peepal.design(), fringe = Fringe(Pattern.peepal.design())
  _ = sweep(edit fringe, 1500.0)
  _ = run(edit fringe, 15)
  (before, knot) = (fringe.strands, fringe.tangles.knots[0])
  design.hang(knot.second.hook, none, false)
  fringe.rehang_quietly(design)
  expect fringe.is_still and fringe.strands[knot.first.hook] != before[knot.first.hook]
  for hook, strand in fringe.strands {
    expect strand == if knot.involves(hook) { Fringe(design).strands[hook] } else { before[hook] }
  }
}

// The hooks whose pendants are over 3 units from straight below them.
fn held_aside(world: World) -> List<Int> {
  world.fringe.strands
    .filter(
      strand => strand.beads.last() is some(pendant) and {
        below = world.truck.body().place(point(hook_x(strand.hook), 632.0))
        (pendant.position.x - below.x).abs() > 3.0
      }
    )
    .map(strand => strand.hook)
}

// Draws a finger through the whole fringe, at a height and in a time that the numbers choose.
fn rake(edit world: World, height: u8, haste: u8) {
  (end, y) = (if haste % 2 == 0 { 450.0 } else { -450.0 }, 690.0 + F64(height % 70))
  frames = 60 - Int(haste % 32)
  world.put_hand(7, point(-end, y))
  for frame in 1..=frames {
    world.move_hand(7, point(end * (2.0 * F64(frame) / F64(frames) - 1.0), y))
    _ = world.advance(1.0 / 60.0)
  }

  world.lift_hand(7)
}

type Deeds = List<Deed> where it.size <= 6

test "however a fringe was handled, it hangs straight or has a tangle, and one combing is enough" (
  pattern: Pattern,
  deeds: Deeds,
  height: u8,
  haste: u8,
  taken_down: List<Hook>,
) {
  set_time_limit(120s)
  var design = pattern.design().tuned_to(:free), world = World(pattern.design())
  for deed in deeds {
    _ = perform(edit world, edit design, deed)
    _ = play(edit world, 0.2)
  }

  rake(edit world, height, haste)
  settle(edit world)
  expect held_aside(world).is_empty() == (world.fringe.tangles.count() == 0)

  var elsewhere = copy world
  for hook in taken_down {
    _ = perform(edit elsewhere, edit design, :hang_elsewhere(hook, none))
    expect held_aside(elsewhere).is_empty() or elsewhere.fringe.tangles.count() > 0
  }

  world.comb_out()
  settle(edit world)
  expect held_aside(world) == [] and world.fringe.tangles.count() == 0
}

type Roughness = rake | drag | drive

test "chains that are still settling from a combing are tangled again by rough handling" {
  set_time_limit(120s)
  var world = World(Pattern.peepal.design())
  world.set_road(:track)
  rake(edit world, 35, 30)
  settle(edit world)
  expect world.fringe.tangles.count() > 0
  world.comb_out()
  _ = play(edit world, 0.6)
  match each(Roughness.all) {
    :rake => rake(edit world, 35, 30)
    :drag => {
      world.put_hand(1, point(0.0, 400.0))
      for x in [250.0, -250.0, 250.0, -250.0, 0.0] {
        world.move_hand(1, point(x, 400.0))
        _ = play(edit world, 0.6)
      }
    }
    :drive => {
      world.set_driving(true)
      _ = play(edit world, 8.0)
    }
  }

  settle(edit world)
  expect world.fringe.tangles.count() > 0
}

test "one combing is enough while the truck still bounces, or a hand rests on it" {
  set_time_limit(120s)
  var world = World(each(Pattern.all).design())
  rake(edit world, 35, 30)
  world.put_hand(1, point(0.0, 400.0))
  _ = play(edit world, 15.0)
  if each(false, true) {
    world.lift_hand(1)
    _ = play(edit world, 0.1)
  }

  expect world.fringe.tangles.count() > 0
  world.comb_out()
  _ = play(edit world, 20.0)
  expect world.fringe.is_still and held_aside(world) == [] and world.fringe.tangles.count() == 0
}
