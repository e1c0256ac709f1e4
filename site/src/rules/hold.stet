// A hand's hold on the truck, which presses it down and drags it across the road.
import ./space { Point }
import ./truck { Handling }

// A hand that only rests on the truck presses it this far.
const resting_press = 30.0

pub type Hold {
  // It drags the truck from `truck_x`, by how far `pointer` has gone since `from`.
  from: Point,
  pointer: Point,
  truck_x: F64,
  // It presses this far from the middle of the truck.
  press_x: F64,
  // Whether it lets go of the truck as soon as another hand lands there.
  pub readonly gives_way: Bool,
}

pub fn Hold.new(at: Point, truck_x: F64, press_x: F64, gives_way: Bool) -> Hold {
  Hold { from: at, pointer: at, truck_x, press_x, gives_way }
}

pub fn Hold.handling(self) -> Handling {
  moved = @pointer - @from
  Handling {
    press: resting_press + 0.5 * moved.y,
    press_x: @press_x,
    toward: @truck_x + 1.25 * moved.x,
  }
}

pub fn Hold.move(edit self, to: Point) { @pointer = to }

// Follows the pointer without dragging the truck.
pub fn Hold.slip(edit self, to: Point) {
  @from += to - @pointer
  @pointer = to
}

// Forgets what it has dragged so far, and takes hold afresh of a truck that's at `truck_x`.
pub fn Hold.start_over(edit self, truck_x: F64) {
  @from = @pointer
  @truck_x = truck_x
}
