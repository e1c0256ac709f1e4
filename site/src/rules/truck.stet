// The truck, seen from the front: a body on soft springs, over an axle that follows the road.
import math { tau }
import ./road { Road }
import ./space { Point, point, tick }

// Each wheel is this far from the truck's middle, and the truck can go this far each way.
pub const half_track = 290.0
pub const farthest = 340.0
pub const deepest_press = 46.0

// The bumper reaches this far to each side.
pub const half_width = 430.0

// The view follows the truck across the road, so it only moves this share of the way on screen.
pub const screen_share = 0.2

// The wheels stand at this height, and the truck leans about it.
pub const ground_y = 836.0

// Where a part of the truck is. It's turned clockwise by `lean` radians, and then shifted.
pub data Pose { shift: Point = Point.zero(), lean: F64 = 0.0 }

// Where a point of the level truck is in this pose.
pub fn Pose.place(self, at: Point) -> Point {
  pivot = point(0.0, ground_y)
  (at - pivot).rotate(point(@lean.cos(), @lean.sin())) + pivot + @shift
}

// The point of the level truck that's at this place in this pose.
pub fn Pose.point_under(self, at: Point) -> Point { Pose { lean: -@lean }.place(at - @shift) }

// What's being done to the truck. It's pressed down by `press` at `press_x` from its middle, and is
// pulled across the road toward `toward`.
pub data Handling { press: F64 = 0.0, press_x: F64 = 0.0, toward: F64 = 0.0 }

type Spring { at: F64 = 0.0, speed: F64 = 0.0 }

// With a `damping` of 0 it would swing for ever, and with 1 it doesn't overshoot.
fn Spring.pull(edit self, target: F64, hertz: F64, damping: F64) {
  // Coming to an exact stop is what lets the fringe come to one.
  if (target - @at).abs() < 0.1 and @speed.abs() < 1.0 {
    if (target - @at).abs() > 1e-9 { @at = target }
    @speed = 0.0
    return
  }

  rate = tau * hertz
  @speed += (rate * rate * (target - @at) - 2.0 * damping * rate * @speed) * tick
  @at += @speed * tick
}

// `left` and `right` are how far the body has sunk above each wheel.
pub type Truck { across: Spring = Spring {}, left: Spring = Spring {}, right: Spring = Spring {} }

pub fn Truck.new() -> Truck { Truck {} }

// How far the truck is from the middle of the road.
pub fn Truck.x(self) -> F64 { @across.at }

pub fn Truck.step(edit self, handling: Handling, road: Road) {
  @across.pull(handling.toward.clamp(-farthest, farthest), hertz: 1.3, damping: 0.9)

  // A hand that's on the truck steadies it.
  damping = if handling.press == 0.0 { 0.085 } else { 0.25 }
  press = handling.press.clamp(-deepest_press / 2.0, deepest_press)
  tilt = 0.4 * (handling.press_x / half_track).clamp(-1.0, 1.0)

  // One spring is more tired than the other, so that even a level bounce turns into rocking.
  @left.pull(road.drop_at(@x() - half_track) + press * (1.0 - tilt), hertz: 1.62, damping: damping)
  @right.pull(road.drop_at(@x() + half_track) + press * (1.0 + tilt), hertz: 1.7, damping: damping)
}

// Whether it would stay just as it is.
pub fn Truck.is_settled(self, handling: Handling, road: Road) -> Bool {
  var next = copy self
  next.step(handling, road)
  next == self
}

pub fn Truck.body(self) -> Pose { @pose_over(@left.at, @right.at) }

pub fn Truck.axle(self, road: Road) -> Pose {
  @pose_over(road.drop_at(@x() - half_track), road.drop_at(@x() + half_track))
}

fn Truck.pose_over(self, left: F64, right: F64) -> Pose {
  Pose {
    shift: point(screen_share * @x(), (left + right) / 2.0),
    lean: (right - left) / (2.0 * half_track),
  }
}
