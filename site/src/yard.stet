// The world that the page shows, and the loop that keeps it moving.
import ./rules/collision { Entry }
import ./rules/patterns { Pattern }
import ./rules/space { Point }
import ./rules/world { World }

pub var world = World(Pattern.garland.design())

live is_moving = not @world.is_at_rest()

// A world that's at rest asks for no frames.
task move {
  run while @is_moving

  var last_frame = await Window.next_frame()
  loop {
    now = await Window.next_frame()
    _ = @world.advance((now - last_frame) / 1000.0)
    last_frame = now
  }
}

// A button that's let go in another window is never reported.
task let_go_on_blur {
  loop {
    await Window.wait_for(["blur"])
    @world.lift_all_hands()
  }
}

pub fn put_hand(id: Int, at: Point) { @world.put_hand(id, at) }
pub fn move_hand(id: Int, to: Point) { @world.move_hand(id, to) }
pub fn lift_hand(id: Int) { @world.lift_hand(id) }

pub fn hand_over() -> List<Entry> { @world.hand_over() }
