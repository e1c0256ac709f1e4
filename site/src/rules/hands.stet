// The pointers that are on the picture. Of those on the truck, the first to come holds it and the
// others wait their turn. The rest brush the fringe.
import ./space { Point, point, tick }
import ./truck { Handling }

// A hand that only rests on the truck presses it this far.
const resting_press = 30.0

// Even the quickest tap lasts this many steps, so that it does something.
const shortest_touch = 60

const fastest_finger = 1800.0

// A finger that's this near to a place brushes whatever is there, and needn't go any nearer.
const near_enough = 13.0

// However far behind a finger is, it makes up the way in about this many seconds.
const longest_lag = 0.6

// A holding hand took hold at `from`, which was `press_x` from the middle of the truck, when the
// truck was `truck_x` across the road. A brushing `finger` trails the pointer.
pub type Grip = holding(from: Point, press_x: F64, truck_x: F64) | brushing(finger: Point)

pub data Hand {
  id: Int,
  grip: Grip,
  pointer: Point,
  // The pointer's earlier places that a brushing finger has yet to go through, oldest first.
  trail: List<Point> = [],
  // One that's far behind makes several strokes in a step, since longer ones would skip chains.
  strokes_a_step: Int = 1,
  age: Int = 0,
  is_lifted: Bool = false,
  // Whether it lets go of the truck as soon as another hand lands there.
  gives_way: Bool = false,
}

pub fn Hand.is_gone(self) -> Bool { @is_lifted and @age >= shortest_touch and not @is_behind() }

// Whether it has yet to brush some of what the pointer went through.
pub fn Hand.is_behind(self) -> Bool { @way_left() > near_enough }

// How far a brushing finger is from the pointer, along the trail.
fn Hand.way_left(self) -> F64 {
  :brushing(finger) = @grip else return 0.0
  var length = 0.0, from = finger
  for place in @trail {
    length += (place - from).length()
    from = place
  }

  length + (@pointer - from).length()
}

pub fn Hand.move(edit self, to: Point) {
  if @grip is :brushing(_) { @trail.push(@pointer) }
  @pointer = to
  @strokes_a_step = (@way_left() / (fastest_finger * longest_lag)).ceil().to_int_clamped(1)
}

// What the hand does to the truck, or none if it's brushing.
pub fn Hand.handling(self) -> Handling? {
  :holding(from, press_x, truck_x) = @grip else return none
  moved = @pointer - from
  Handling { press: resting_press + 0.5 * moved.y, press_x, toward: truck_x + 1.25 * moved.x }
}

// While another hand pulls the truck `toward` there, this one's drag doesn't count. So the truck
// doesn't lurch when its turn comes.
pub fn Hand.wait_turn(edit self, toward: F64) {
  if @grip is :holding(_, press_x, _) { @grip = :holding(@pointer, press_x, toward) }
}

// Moves a brushing finger on by one stroke. If it's moving, this gives its place and its velocity.
// Pointers report in jumps, and trailing behind turns those into a smooth stroke.
pub fn Hand.stroke(edit self) -> (Point, Point)? {
  :brushing(finger) = @grip else return none
  while @trail.first() is some(place) and (place - finger).length() <= near_enough {
    _ = @trail.remove(0)
  }

  way_left = @way_left()
  if way_left < 0.5 { return none }
  way = (@trail.first() else @pointer) - finger
  velocity = way.normalize_or_zero() * min(22.0 * way_left, fastest_finger)
  moved = finger + velocity * tick
  @grip = :brushing(moved)
  (moved, velocity)
}

// Follows the pointer, and takes the grip along, so that nothing on the way is dragged or brushed.
pub fn Hand.slip(edit self, to: Point) {
  moved = to - @pointer
  @pointer = to
  @trail.clear()
  @grip = match @grip {
    :holding(from, press_x, truck_x) => :holding(from + moved, press_x, truck_x)
    :brushing(_) => :brushing(to)
  }
}

// The finger comes in from one side, so that a tap flicks whatever is under it.
pub fn Grip.flicking(at: Point) -> Grip { :brushing(at - point(26.0, 0.0)) }
