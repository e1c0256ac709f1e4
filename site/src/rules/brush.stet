// A finger in the fringe, which trails a pointer. Pointers report in jumps, and trailing behind
// turns those into a smooth path.
import ./fringe { Fringe }
import ./space { Point, point, tick }

const fastest_finger = 1800.0

// A finger that's this near to a place brushes whatever is there, and needn't go any nearer.
const near_enough = 13.0

// However far behind a finger is, it makes up the way in about this many seconds.
const longest_lag = 0.6

pub type Brush {
  pub readonly finger: Point,
  pointer: Point,
  // The pointer's earlier places that the finger has yet to go through, oldest first.
  trail: List<Point> = [],
  // One that's far behind makes several strides in a step, since longer ones would skip chains.
  strides_a_step: Int = 1,
}

// The finger comes in from one side, so that a tap flicks whatever is under it.
pub fn Brush.new(at: Point) -> Brush { Brush { finger: at - point(26.0, 0.0), pointer: at } }

// Whether it has yet to brush some of what the pointer went through.
pub fn Brush.is_behind(self) -> Bool { @way_left() > near_enough }

// How far the finger is from the pointer, along the trail.
fn Brush.way_left(self) -> F64 {
  var length = 0.0, from = @finger
  for place in @trail {
    length += (place - from).length()
    from = place
  }

  length + (@pointer - from).length()
}

pub fn Brush.move(edit self, to: Point) {
  @trail.push(@pointer)
  @pointer = to
  @strides_a_step = (@way_left() / (fastest_finger * longest_lag)).ceil().to_int_clamped(1)
}

// Jumps to the pointer, and brushes nothing on the way.
pub fn Brush.slip(edit self, to: Point) { self = Brush { finger: to, pointer: to } }

// Moves the finger on by one tick, through the fringe.
pub fn Brush.step(edit self, edit fringe: Fringe) {
  for _ in 0..@strides_a_step { @stride(edit fringe) }
}

fn Brush.stride(edit self, edit fringe: Fringe) {
  while @trail.first() is some(place) and (place - @finger).length() <= near_enough {
    _ = @trail.remove(0)
  }

  way_left = @way_left()
  if way_left < 0.5 { return }
  way = (@trail.first() else @pointer) - @finger
  velocity = way.normalize_or_zero() * min(22.0 * way_left, fastest_finger)
  @finger += velocity * tick
  fringe.brush(@finger, velocity)
}
