// Sends each pointer on the picture to the truck, or to the workshop if it's hanging pieces.
import ./art/scene { height, width }
import ./rules/design { Hook }
import ./rules/space { Point, point }
import ./rules/strand { hook_y, nearest_hook }
import ./rules/truck { half_width }
import ./speaker
import ./workshop
import ./yard

// A pointer this far above the hooks still means them.
const hook_margin = 20.0

type Kind = mouse | finger

// The pointers that came down while the truck was waiting, and so have no hand in the world.
var idle = Map<Int, Kind>()
var idle_mouse_path = List<Point>()

// The pointers that came down at the hooks, whether or not they're hanging anything.
var choosing = Set<Int>()

pub live is_finger_waiting = @idle.any((_, kind) => kind == :finger)

pub fn down(event: PointerEvent) {
  if event.button != 0 { return }
  if is_at_hooks(event) {
    @choosing.add(event.id)
    workshop.begin_stroke(event.id, hook_near(event))
  } else if not speaker.is_awaited {
    take_hold(event.id, place_of(event))
  } else if event.touch or event.pen {
    @idle[event.id] = :finger
  } else {
    @idle[event.id] = :mouse
    drag_once_started(event.id, place_of(event))
  }
}

fn take_hold(id: Int, at: Point) {
  _ = @idle.swap_remove(id)
  yard.put_hand(id, at)
}

// A mouse starts the sound as it goes down, so its drag counts from there, even if it's over first.
action drag_once_started(id: Int, from: Point) {
  restart if running

  @idle_mouse_path = [from]
  if not await speaker.start() { return }
  if @idle.has(id) {
    take_hold(id, from)
    for place in @idle_mouse_path { yard.move_hand(id, place) }
  } else {
    yard.drag(@idle_mouse_path)
  }
}

pub fn move(event: PointerEvent) {
  if @idle.get(event.id) is some(kind) {
    if kind == :mouse and drag_once_started.running {
      @idle_mouse_path.push(place_of(event))
    } else if not speaker.is_awaited {
      take_hold(event.id, place_of(event))
    }
  } else if yard.world.hands.all.any(hand => hand.owner == :pointer(event.id)) {
    yard.move_hand(event.id, place_of(event))
  } else if workshop.is_stroking(event.id) or (@choosing.has(event.id) and is_at_hooks(event)) {
    workshop.drag_to(event.id, hook_near(event))
  } else if not event.touch {
    workshop.hover(if is_at_hooks(event) { hook_near(event) } else { none })
  }
}

pub fn leave(event: PointerEvent) {
  if not event.touch { workshop.hover(none) }
}

// A quick pointer may have gone further since its last move.
pub fn release(event: PointerEvent) {
  if @idle.get(event.id) == Kind.mouse { @idle_mouse_path.push(place_of(event)) }
  yard.move_hand(event.id, place_of(event))
  up(event)
}

pub fn up(event: PointerEvent) {
  _ = @idle.swap_remove(event.id)
  _ = @choosing.swap_remove(event.id)
  yard.lift_hand(event.id)
  workshop.end_stroke(event.id)
}

// A button that's let go in another window is never reported.
task forget_on_blur {
  loop {
    await Window.wait_for(["blur"])
    @idle.clear()
    @choosing.clear()
  }
}

// The event gives pixels on the screen, and the picture may be drawn at any size.
fn place_of(event: PointerEvent) -> Point {
  point(event.x * width / event.width - width / 2.0, event.y * height / event.height)
}

fn on_truck(event: PointerEvent) -> Point { yard.world.truck.body().point_under(place_of(event)) }

fn is_at_hooks(event: PointerEvent) -> Bool {
  at = on_truck(event)
  workshop.is_open and at.y >= hook_y - hook_margin and at.x.abs() <= half_width
}

fn hook_near(event: PointerEvent) -> Hook { nearest_hook(on_truck(event).x) }
