// Keeps track of what each pointer on the picture is doing, and passes it on to the yard or the
// workshop.
import ./art/scene { height, width }
import ./edits
import ./rules/design { Hook }
import ./rules/space { Point, point }
import ./rules/strand { hook_y, nearest_hook }
import ./rules/truck { half_width }
import ./speaker
import ./workshop
import ./yard

// A pointer this far above the hooks still means them.
const hook_margin = 20.0

type Kind = mouse | finger

type Role =
  // It has a hand in the world, which holds the truck or brushes the fringe.
  | playing
  // It came down while the truck was waiting for its sound, and plays once it moves after that.
  | waiting(Kind)
  // A mouse starts the sound as it goes down, so its whole path counts if the sound comes in time.
  | starting_sound(path: List<Point>)
  // It hangs the piece in hand on each hook that it passes. Only one pointer does that at a time.
  | hanging(has_changed: Bool)
  // It came down at the hooks, and only chooses among them.
  | choosing

// This has each pointer that's down, by its id.
var roles = Map<Int, Role>()

// The path of a mouse that was let go before the sound had started.
var unmade_drag = List<Point>()

pub live is_finger_waiting = @roles.any((_, role) => role is :waiting(:finger))
live is_any_hanging = @roles.any((_, role) => role is :hanging(_))

pub fn down(event: PointerEvent) {
  if event.button != 0 { return }

  // It has one role at a time, even if its last release was never reported.
  forget(event.id)
  if hook_under(event) is some(hook) {
    begin_at_hook(event.id, hook)
  } else if not speaker.is_awaited {
    begin_playing(event.id, place_of(event))
  } else if event.touch or event.pen {
    @roles[event.id] = :waiting(:finger)
  } else {
    @roles[event.id] = :starting_sound([place_of(event)])
    drag_once_started(event.id)
  }
}

pub fn move(event: PointerEvent) {
  role = @roles.get(event.id) else return hover(event, hook_under(event))
  match role {
    :playing | :starting_sound(_) => follow(event)
    :waiting(_) => if not speaker.is_awaited { begin_playing(event.id, place_of(event)) }
    :hanging(has_changed) => hang_to(event.id, hook_near(event), had_changed: has_changed)
    :choosing => match hook_under(event) {
      some(hook) => if not @is_any_hanging { workshop.set_hook(hook) }
      none => hover(event, none)
    }
  }
}

// A quick pointer may have gone further since its last move.
pub fn up(event: PointerEvent) {
  follow(event)
  forget(event.id)
}

pub fn cancel(event: PointerEvent) { forget(event.id) }
pub fn leave(event: PointerEvent) { hover(event, none) }

// A button that's let go in another window is never reported.
task let_go_on_blur {
  loop {
    await Window.wait_for(["blur"])
    for id in @roles.keys() { forget(id) }
    yard.lift_all_hands()
  }
}

fn forget(id: Int) {
  if @roles.swap_remove(id) is some(:starting_sound(path)) { @unmade_drag = path }
  yard.lift_hand(id)
}

fn begin_playing(id: Int, at: Point) {
  @roles[id] = :playing
  yard.put_hand(id, at)
}

// Takes a hand to where its pointer now is, or keeps that place until it has a hand.
fn follow(event: PointerEvent) {
  if edit @roles.get(event.id) is some(:starting_sound(path)) {
    path.push(place_of(event))
  } else {
    yard.move_hand(event.id, place_of(event))
  }
}

// Makes a mouse's drag from its beginning once the sound has started, even if it's over by then.
action drag_once_started(id: Int) {
  restart if running

  has_started = await speaker.start()
  match copy @roles.get(id) {
    some(:starting_sound(path)) if has_started => {
      begin_playing(id, path[0])
      for place in path { yard.move_hand(id, place) }
    }
    some(:starting_sound(_)) => @roles[id] = :waiting(:mouse)
    else => if has_started { yard.drag(@unmade_drag) }
  }
}

fn begin_at_hook(id: Int, at: Hook) {
  stop_hanging()
  workshop.set_hook(at)
  if workshop.is_picking_up {
    @roles[id] = :choosing
    workshop.use_tool()
  } else {
    hang_to(id, at)
  }
}

// A quick drag skips hooks between one event and the next, so those are hung too.
fn hang_to(id: Int, at: Hook, had_changed: Bool = false) {
  has_changed = edits.drag_to(workshop.hung_up_to(at), is_first: not had_changed)
  workshop.set_hook(at)
  @roles[id] = :hanging(had_changed or has_changed)
}

// A drag hangs no more once something else has been done with the design, a piece is picked up, the
// panel is changed, or another pointer comes down at the hooks.
pub fn stop_hanging() {
  for _, edit role in @roles {
    if role is :hanging(_) { role = :choosing }
  }
}

// A mouse or a pen chooses the hook that it's under, unless that would lead a drag astray.
fn hover(event: PointerEvent, at: Hook?) {
  if not event.touch and not @is_any_hanging { workshop.hover(at) }
}

// The event gives pixels on the screen, and the picture may be drawn at any size.
fn place_of(event: PointerEvent) -> Point {
  point(event.x * width / event.width - width / 2.0, event.y * height / event.height)
}

fn on_truck(event: PointerEvent) -> Point { yard.world.truck.body().point_under(place_of(event)) }

fn hook_near(event: PointerEvent) -> Hook { nearest_hook(on_truck(event).x) }

// Gives none unless Decorate is open, and the pointer is along the fringe.
fn hook_under(event: PointerEvent) -> Hook? {
  at = on_truck(event)
  is_at_hooks = workshop.is_open and at.y >= hook_y - hook_margin and at.x.abs() <= half_width
  if is_at_hooks { nearest_hook(at.x) } else { none }
}
