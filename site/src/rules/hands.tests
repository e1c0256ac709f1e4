import ./design { Design, Hanging, Hook }
import ./piece { Pendant }
import ./playing { garland, hook_x, play }
import ./space { point, tick }
import ./world { World }

fn lone_chain(hook: Hook) -> World {
  var design = Design.bare()
  design.hang(hook, Hanging { pendant: Pendant { shape: :bell, cut: 18 }, links: 9 }, false)
  World(design)
}

// Lets some frames pass, and gives the farthest that any bead was from straight below its hook.
fn farthest_swing(edit world: World, frames: Int) -> F64 {
  var farthest = 0.0
  for _ in 0..frames {
    _ = world.advance(1.0 / 60.0)
    for strand in world.fringe.strands {
      for bead in strand.beads {
        farthest = max(farthest, (bead.position.x - hook_x(strand.hook)).abs())
      }
    }
  }

  farthest
}

// A pointer gets to its next place by a drag, by letting go and coming down there, or during a
// call.
type Way = dragged | put_down | slipped
type Column = Int where 0 <= it <= 24
type Row = Int where 0 <= it <= 10
type Frames = Int where 0 <= it <= 3
data Leg { way: Way, column: Column, row: Row, frames: Frames }

test "however a pointer goes, it moves a chain that it went through, and is done in a second" (
  hook: Hook,
  legs: List<Leg>,
) {
  var world = lone_chain(hook), at = point(-470.0, 700.0), farthest = 0.0
  var went_through = false, came_near = false
  chain = hook_x(hook)
  world.put_hand(1, at)
  for Leg { way, column, row, frames } in legs {
    to = point(39.0 * F64(column - 12), 650.0 + 11.0 * F64(row))
    from = if way == :dragged { at } else { to }
    (left, right) = (min(from.x, to.x), max(from.x, to.x))
    went_through = went_through or (left <= chain <= right and left < right)

    // That's the finger's radius and the bell's, and the 26 that a tap comes in from.
    came_near = came_near or left - 66.0 <= chain <= right + 66.0
    match way {
      :dragged => world.move_hand(1, to)
      :slipped => world.slip_hand(1, to)
      :put_down => {
        world.lift_hand(1)
        world.put_hand(1, to)
      }
    }

    at = to
    farthest = max(farthest, farthest_swing(edit world, frames))
  }

  world.lift_hand(1)
  farthest = max(farthest, farthest_swing(edit world, 60))
  expect world.hands.is_empty()
  if went_through { expect farthest > 3.0 }
  if not came_near { expect farthest == 0.0 }
}

test "a quick swipe rings each of eight bells at the far end" {
  var design = Design.bare()
  for hook in 15..23 {
    design.hang(hook, Hanging { pendant: Pendant { shape: :bell, cut: 18 }, links: 7 }, false)
  }

  var world = World(design)
  (frames, y) = (each(1, 9, 15), each(660.0, 700.0, 745.0))
  world.put_hand(1, point(-425.0, y))
  for frame in 1..=frames {
    _ = farthest_swing(edit world, 1)
    world.move_hand(1, point(-425.0 + 850.0 * F64(frame) / F64(frames), y))
  }

  world.lift_hand(1)
  _ = farthest_swing(edit world, 120)
  parties = world.hand_over().flat_map(it => [it.collision.first, it.collision.second])
  expect Set.of(parties.filter(it => it.piece is :pendant(_)).map(it => it.hook)).size == 8
}

test "after ten seconds of wild scrubbing, the last swipe is still made, and within a second" {
  var world = lone_chain(22)
  world.put_hand(1, point(0.0, 720.0))
  for frame in 0..600 {
    world.move_hand(1, point(if frame % 2 == 0 { -5000.0 } else { 300.0 }, 720.0))
    expect farthest_swing(edit world, 1) == 0.0
  }

  world.move_hand(1, point(430.0, 720.0))
  world.lift_hand(1)
  expect farthest_swing(edit world, 60) > 10.0 and world.hands.is_empty()
}

test "in a tap or a slow drag, the finger makes up 22 times its distance from the pointer a second" {
  speed = each(0.0, 60.0, 150.0)
  var world = World(Design.bare()), finger = point(74.0, 700.0), pointer = point(100.0, 700.0)
  world.put_hand(1, pointer)
  for step in 0..480 {
    // After a moment it goes round in a circle.
    if step >= 24 and step % 4 == 0 {
      angle = speed * F64(step - 24) * tick / 100.0
      pointer = point(100.0 * angle.cos(), 700.0 + 100.0 * angle.sin())
      world.move_hand(1, pointer)
    }

    if (pointer - finger).length() >= 0.5 { finger += (pointer - finger) * 22.0 * tick }
    _ = world.advance(tick)
    expect world.hands.all[0].grip is :brushing(brush) and (brush.finger - finger).length() < 1e-6
  }

  world.lift_hand(1)
  _ = world.advance(tick)
  expect world.hands.is_empty()
}

type Pointer = Int where 0 <= it <= 2
type Touch = down(Pointer) | shift(Pointer, by: i8) | up(Pointer)
type Touches = List<(Touch, Frames)> where it.size <= 12

test "whatever other hands did, the last that's left on the truck drags it from where it stands" (
  before: Touches,
  after: Touches,
) {
  var world = World(Design.bare())
  for round, touches in [before, after] {
    for (touch, frames) in touches {
      match touch {
        :down(id) => world.put_hand(id, point(0.0, 400.0))
        :shift(id, by) => world.move_hand(id, point(F64(by) / 8.0, 400.0))
        :up(id) => world.lift_hand(id)
      }

      _ = farthest_swing(edit world, 4 * frames)
    }

    if round == 0 { world.put_hand(9, point(0.0, 400.0)) }
  }

  for id in 0..=2 { world.lift_hand(id) }
  _ = farthest_swing(edit world, 120)
  stood = world.truck.x()
  world.move_hand(9, point(40.0, 400.0))
  _ = farthest_swing(edit world, 120)
  expect world.truck.x().is_near(stood + 50.0, 1e-6)
}

test "a tap that's over within a frame still rings, on the truck or on the fringe" {
  var world = garland()
  world.put_hand(1, point(0.0, each(400.0, 750.0)))
  world.lift_hand(1)
  expect play(edit world, 1.0).size > 2 and world.hands.is_empty()
}

// The pointer of each hand, in the order that they came, whether or not it has let go.
fn pointers_of(world: World) -> List<Int> {
  world.hands.all.map(hand => match hand.owner {
    :pointer(id) | :left_by(id) => id
  })
}

test "one hand holds the truck while another brushes, and a third can't take the truck away" {
  var world = garland()
  world.put_hand(1, point(0.0, 400.0))
  world.put_hand(2, point(-300.0, 740.0))
  world.put_hand(3, point(100.0, 400.0))
  world.move_hand(3, point(300.0, 400.0))
  _ = play(edit world, 1.0)
  expect pointers_of(world) == [1, 2, 3] and world.truck.x() == 0.0
  world.lift_hand(2)
  _ = play(edit world, 0.1)
  expect pointers_of(world) == [1, 3]

  // What the third dragged while it waited isn't made up when its turn comes.
  world.lift_hand(1)
  _ = play(edit world, 1.0)
  expect world.hands.are_on_truck() and world.truck.x() == 0.0
}

test "a press gives way to a hand on the truck, but not to one in the fringe" {
  var world = garland()
  world.put_hand(1, point(40.0, 400.0), gives_way: true)
  world.put_hand(2, point(0.0, 740.0))
  expect pointers_of(world) == [1, 2]
  world.put_hand(3, point(0.0, 400.0))
  expect pointers_of(world) == [2, 3]
}

test "a hand that slips drags nothing, and its next move counts from where it slipped to" {
  var world = garland()
  world.put_hand(1, point(0.0, 400.0))
  world.put_hand(2, point(-470.0, 720.0))
  world.slip_hand(1, point(200.0, 400.0))
  world.slip_hand(2, point(470.0, 720.0))
  var unslipped = garland()
  unslipped.put_hand(1, point(0.0, 400.0))
  expect play(edit world, 1.0) == play(edit unslipped, 1.0) and world.truck.x() == 0.0
  world.move_hand(1, point(240.0, 400.0))
  _ = play(edit world, 3.0)
  expect world.truck.x() == 50.0
}

test "on a leaning truck, a pointer just under either end of the bumper brushes" {
  var world = garland()
  world.set_road(:track)
  world.put_hand(1, point(0.0, 400.0))
  world.move_hand(1, point(139.2, 400.0))
  world.lift_hand(1)
  _ = play(edit world, 10.0)
  end = each(-400.0, 400.0)
  world.put_hand(1, world.truck.body().place(point(end, hook_y + 3.0)))
  expect not world.hands.are_on_truck()
  world.put_hand(1, world.truck.body().place(point(end, hook_y - 3.0)))
  expect world.hands.are_on_truck()
}
