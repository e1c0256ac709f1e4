// The world that the page shows, and the loop that keeps it moving.
import ./edits
import ./rules/collision { Entry }
import ./rules/design { Hook }
import ./rules/road { Road }
import ./rules/space { Point, point }
import ./rules/strand { hook_place }
import ./rules/trace { Trace }
import ./rules/world { World }
import ./speaker
import ./workshop

// The buttons play through hands of their own, whose ids no pointer has.
const pressing_hand = -10
const brushing_hand = -11
const dragging_hand = -12

pub var world = first_world()
pub var heard = Trace()

// The hook whose pendant has just been flicked.
pub var flicked: Hook? = none

var presses = 0
var sweeps = 0

live is_moving = not @world.is_at_rest()

// The page has this one world, and so one record, for the whole visit.
fn first_world() -> World { World(workshop.plan) }

// A world that's at rest asks for no frames, and nor does one that's waiting for its sound.
task move {
  run while @is_moving and not speaker.is_awaited

  var last_frame = await Window.next_frame()
  loop {
    now = await Window.next_frame()
    collisions = @world.advance((now - last_frame) / 1000.0)
    @heard.add(collisions, @world.time)
    last_frame = now
  }
}

task follow_plan {
  restart on workshop.plan

  if edits.was_changed_here {
    @world.rehang(workshop.plan)
  } else {
    @world.rehang_quietly(workshop.plan)
  }
}

pub fn put_hand(id: Int, at: Point) { @world.put_hand(id, at) }
pub fn lift_hand(id: Int) { @world.lift_hand(id) }
pub fn lift_all_hands() { @world.lift_all_hands() }

pub fn move_hand(id: Int, to: Point) {
  if speaker.is_awaited { @world.slip_hand(id, to) } else { @world.move_hand(id, to) }
}

pub fn hand_over() -> List<Entry> { @world.hand_over() }
pub fn set_road(road: Road) { @world.set_road(road) }
fn toggle_driving() { @world.set_driving(not @world.is_driving) }
fn comb_out() { @world.comb_out() }

action flick(hook: Hook) {
  restart if running

  @world.flick(hook)
  @flicked = hook
  await sleep(2s)
  @flicked = none
}

// What a button or a key can do to the truck.
pub type Move = press | brush | drive | comb | flick(Hook)

// A move is made if there's sound, or if its own click starts it. Stopping needs none.
pub action play(chosen: Move) {
  restart if running for chosen

  is_stop = chosen == :drive and @world.is_driving
  if not is_stop and not await speaker.start() { return }
  match chosen {
    :press => press_springs()
    :brush => brush_fringe()
    :drive => toggle_driving()
    :comb => comb_out()
    :flick(hook) => flick(hook)
  }
}

// Taps the piece in hand. This waits for the sound as a move does.
pub action strike() {
  restart if running

  claim before World.strike(_, _) { speaker.start() returned true }
  claim World.strike.calls.size <= 1

  if not await speaker.start() { return }

  // The hand may have been emptied meanwhile, or put out of sight.
  if workshop.is_open and workshop.in_hand is some(held) {
    collision = @world.strike(held.pendant)
    @heard.add([collision], @world.time)
  }
}

// The buttons' hands go by the world's time, so that they stop wherever it does.
fn play_until(time: F64) { await until @world.time >= time }

// Leans on the truck and lets go, at one side and next time at the other.
action press_springs() {
  restart if running

  @presses += 1
  at = @world.truck.body().shift + point(if @presses % 2 == 0 { -40.0 } else { 40.0 }, 400.0)
  @world.put_hand(pressing_hand, at, gives_way: true)
  await play_until(@world.time + 0.38)
  @world.lift_hand(pressing_hand)
}

// Draws a finger through each pendant in turn, one way and next time the other.
action brush_fringe() {
  restart if running

  @sweeps += 1
  places = @world.fringe.strands.map(strand => {
    hook = @world.fringe.pose.place(hook_place(strand.hook))
    hook + point(0.0, max(strand.beads.sum(bead => bead.length) - 12.0, 45.0))
  })

  path = if @sweeps % 2 == 0 { places.reversed() } else { places }
  @world.put_hand(brushing_hand, path[0])
  began = @world.time
  for i, place in path {
    @world.move_hand(brushing_hand, place)
    await play_until(began + 0.06 * F64(i + 1))
  }

  await play_until(@world.time + 0.1)
  @world.lift_hand(brushing_hand)
}

// Makes a whole drag, through these places. It takes a second to cross the picture.
pub action drag(path: List<Point>) {
  restart if running

  (from, to) = (path[0], path[path.size - 1])
  @world.put_hand(dragging_hand, from)
  for place in path { @world.move_hand(dragging_hand, place) }
  await play_until(@world.time + (to - from).length() / 1000.0)
  @world.lift_hand(dragging_hand)
}
