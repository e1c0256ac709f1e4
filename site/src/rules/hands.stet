// The pointers that are on the picture. One may hold the truck, and any others brush the fringe.
import ./space { Point, point, tick }
import ./truck { Handling }

// A hand that only rests on the truck presses it this far.
const resting_press = 30.0

// Even the quickest tap lasts this many steps, so that it does something.
const shortest_touch = 60

const fastest_finger = 1800.0

// A holding hand took hold at `from`, which was `press_x` from the middle of the truck, when the
// truck was `truck_x` across the road. A brushing `finger` trails the pointer.
pub type Grip = holding(from: Point, press_x: F64, truck_x: F64) | brushing(finger: Point)

pub data Hand { id: Int, grip: Grip, pointer: Point, age: Int = 0, is_lifted: Bool = false }

pub fn Hand.is_gone(self) -> Bool { @is_lifted and @age >= shortest_touch }

// What the hand does to the truck, or none if it's brushing.
pub fn Hand.handling(self) -> Handling? {
  :holding(from, press_x, truck_x) = @grip else return none
  moved = @pointer - from
  Handling { press: resting_press + 0.5 * moved.y, press_x, toward: truck_x + 1.25 * moved.x }
}

// Moves a brushing finger on by one step. If it's moving, this gives its place and its velocity.
// Pointers report in jumps, and trailing behind turns those into a smooth stroke.
pub fn Hand.stroke(edit self) -> (Point, Point)? {
  :brushing(finger) = @grip else return none
  way = @pointer - finger
  if way.length() < 0.5 { return none }
  velocity = way.normalize_or_zero() * min(22.0 * way.length(), fastest_finger)
  moved = finger + velocity * tick
  @grip = :brushing(moved)
  (moved, velocity)
}

// Follows the pointer, and takes the grip along, so that the hand does just what it did before.
pub fn Hand.slip(edit self, to: Point) {
  moved = to - @pointer
  @pointer = to
  @grip = match @grip {
    :holding(from, press_x, truck_x) => :holding(from + moved, press_x, truck_x)
    :brushing(finger) => :brushing(finger + moved)
  }
}

// The finger comes in from one side, so that a tap flicks whatever is under it.
pub fn Grip.flicking(at: Point) -> Grip { :brushing(at - point(26.0, 0.0)) }
