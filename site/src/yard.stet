// The world that the page shows, and the loop that keeps it moving.
import ./rules/collision { Entry }
import ./rules/road { Road }
import ./rules/space { Point, point }
import ./rules/strand { hook_place }
import ./rules/trace { Trace }
import ./rules/world { World }
import ./workshop

// The buttons play through hands of their own, whose ids no pointer has.
const pressing_hand = -10
const brushing_hand = -11

pub var world = first_world()
pub var heard = Trace()
var presses = 0
var sweeps = 0

live is_moving = not @world.is_at_rest()

// The page has this one world, and so one record, for the whole visit.
fn first_world() -> World { World(workshop.plan) }

// A world that's at rest asks for no frames.
task move {
  run while @is_moving

  var last_frame = await Window.next_frame()
  loop {
    now = await Window.next_frame()
    collisions = @world.advance((now - last_frame) / 1000.0)
    @heard.add(collisions, @world.time)
    last_frame = now
  }
}

task follow_plan {
  restart on workshop.plan

  if workshop.was_changed_here {
    @world.rehang(workshop.plan)
  } else {
    @world.rehang_quietly(workshop.plan)
  }
}

// A button that's let go in another window is never reported.
task let_go_on_blur {
  loop {
    await Window.wait_for(["blur"])
    @world.lift_all_hands()
  }
}

pub fn put_hand(id: Int, at: Point) { @world.put_hand(id, at) }
pub fn move_hand(id: Int, to: Point) { @world.move_hand(id, to) }
pub fn lift_hand(id: Int) { @world.lift_hand(id) }

pub fn hand_over() -> List<Entry> { @world.hand_over() }
pub fn set_road(road: Road) { @world.set_road(road) }
pub fn toggle_driving() { @world.set_driving(not @world.is_driving) }
pub fn comb_out() { @world.comb_out() }

// Leans on the truck and lets go, at one side and next time at the other.
pub action press_springs() {
  restart if running

  @presses += 1
  at = @world.truck.body().shift + point(if @presses % 2 == 0 { -40.0 } else { 40.0 }, 400.0)
  @world.put_hand(pressing_hand, at)
  await sleep(380ms)
  @world.lift_hand(pressing_hand)
}

// Draws a finger through each pendant in turn, one way and next time the other.
pub action brush_fringe() {
  restart if running

  @sweeps += 1
  places = @world.fringe.strands.map(strand => {
    hook = @world.fringe.pose.place(hook_place(strand.hook))
    hook + point(0.0, max(strand.beads.sum(bead => bead.length) - 12.0, 45.0))
  })

  path = if @sweeps % 2 == 0 { places.reversed() } else { places }
  @world.put_hand(brushing_hand, path[0])
  for place in path {
    @world.move_hand(brushing_hand, place)
    await sleep(60ms)
  }

  await sleep(100ms)
  @world.lift_hand(brushing_hand)
}
