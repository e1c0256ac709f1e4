// Sends each pointer on the picture to the truck, or to the workshop if it's hanging pieces.
import ./art/scene { height, width }
import ./rules/design { Hook }
import ./rules/space { Point, point }
import ./rules/strand { hook_y, nearest_hook }
import ./rules/world { half_width }
import ./workshop
import ./yard

// A pointer this far above the hooks still means them.
const hook_margin = 20.0

pub fn down(event: PointerEvent) {
  if event.button != 0 { return }
  if is_at_hooks(event) {
    workshop.begin_stroke(event.id, hook_near(event))
  } else {
    yard.put_hand(event.id, place_of(event))
  }
}

pub fn move(event: PointerEvent) {
  if yard.world.hands.any(hand => hand.id == event.id and not hand.is_lifted) {
    yard.move_hand(event.id, place_of(event))
  } else if workshop.is_stroking(event.id) or is_at_hooks(event) {
    workshop.point_at(event.id, hook_near(event))
  }
}

pub fn up(event: PointerEvent) {
  yard.lift_hand(event.id)
  workshop.end_stroke(event.id)
}

// The event gives pixels on the screen, and the picture may be drawn at any size.
fn place_of(event: PointerEvent) -> Point {
  point(event.x * width / event.width - width / 2.0, event.y * height / event.height)
}

fn on_truck(event: PointerEvent) -> Point { yard.world.truck.body().point_under(place_of(event)) }

fn is_at_hooks(event: PointerEvent) -> Bool {
  at = on_truck(event)
  workshop.is_open and at.y >= hook_y - hook_margin and at.x.abs() <= half_width
}

fn hook_near(event: PointerEvent) -> Hook { nearest_hook(on_truck(event).x) }
