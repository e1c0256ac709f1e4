// Helpers for tests that play with the truck and its fringe.
import ./collision { Collision }
import ./design { Design, Hanging, Hook }
import ./patterns { Pattern }
import ./piece { Pendant }
import ./road { Road }
import ./space { point }
import ./world { World }

// Where a hook is across a truck in the middle of the road. This is worked out apart from the code.
// Hooks count from 0 in every test, as in the code, though the page numbers them from 1.
pub fn hook_x(hook: Hook) -> F64 { 36.0 * F64(hook - 11) }

pub fn play(edit world: World, seconds: F64, frame_rate: Int = 60) -> List<Collision> {
  var collisions = List<Collision>()
  for _ in 0..(seconds * F64(frame_rate)).round().to_int_clamped(0) {
    collisions.append(world.advance(1.0 / F64(frame_rate)))
  }

  collisions
}

pub fn garland() -> World { World(Pattern.garland.design()) }

pub type Deed =
  | put(id: Bool, x: i8, y: u8)
  | move(id: Bool, x: i8, y: u8)
  | lift(id: Bool)
  | hang(hook: Hook, hanging: Hanging?)
  | hang_elsewhere(hook: Hook, hanging: Hanging?)
  | drive(Bool)
  | pave(Road)
  | comb
  | strike(Pendant)

// Returns the collisions that the deed itself makes.
pub fn perform(edit world: World, edit design: Design, deed: Deed) -> List<Collision> {
  match deed {
    :put(id, x, y) => world.put_hand(Int(id), point(5.0 * F64(x), 800.0 - 3.0 * F64(y)))
    :move(id, x, y) => world.move_hand(Int(id), point(20.0 * F64(x), 800.0 - 6.0 * F64(y)))
    :lift(id) => world.lift_hand(Int(id))
    :hang(hook, hanging) => {
      design.hang(hook, hanging, false)
      world.rehang(design)
    }
    :hang_elsewhere(hook, hanging) => {
      design.hang(hook, hanging, false)
      world.rehang_quietly(design)
    }
    :drive(is_driving) => world.set_driving(is_driving)
    :pave(road) => world.set_road(road)
    :comb => world.comb_out()
    :strike(pendant) => return [world.strike(pendant)]
  }

  []
}

// Lets go of everything, and waits for the truck and its fringe to come to rest.
pub fn settle(edit world: World) {
  world.lift_all_hands()
  world.set_driving(false)
  _ = play(edit world, 25.0)
  expect world.is_at_rest()
}
