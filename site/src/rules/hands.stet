// The hands that pointers put on the picture. Of those on the truck, the first to come holds it and
// the others wait their turn. The rest brush the fringe.
import ./brush { Brush }
import ./fringe { Fringe }
import ./hold { Hold }
import ./space { Point }
import ./strand { hook_y }
import ./truck { Handling, Truck, half_width }

// Even the quickest tap lasts this many steps, so that it does something.
const shortest_touch = 60

// A hand that its pointer has left can't be moved again. It stays only to finish its tap or swipe.
pub type Owner = pointer(id: Int) | left_by(id: Int)

pub type Grip = holding(Hold) | brushing(Brush)

// Its age is in steps.
pub data Hand { owner: Owner, grip: Grip, age: Int = 0 }

// They're in the order that they came.
pub type Hands { pub readonly all: List<Hand> = [] }
  // No pointer has two hands.
  claim every later, hand in @all {
    every earlier in 0..later {
      hand.owner is :left_by(_) or hand.owner != @all[earlier].owner
    }
  }

pub fn Hands.new() -> Hands { Hands {} }

pub fn Hands.is_empty(self) -> Bool { @all.is_empty() }

// The place of the hand whose turn it is to hold the truck.
fn Hands.holder(self) -> Int? { @all.find_where(hand => hand.grip is :holding(_)) }

pub fn Hands.are_on_truck(self) -> Bool { @holder() is not none }

// What that hand does to the truck.
pub fn Hands.handling(self) -> Handling? {
  if @all[try @holder()].grip is :holding(hold) { hold.handling() } else { none }
}

fn Hands.find(self, id: Int) -> Int? { @all.find_where(hand => hand.owner == :pointer(id)) }

// A hand that lands on the truck takes hold of it, once those that came before have let go.
// Elsewhere it brushes.
pub fn Hands.put(edit self, id: Int, at: Point, truck: Truck, gives_way: Bool) {
  claim @all.last()?.owner == Owner.pointer(id)

  on_truck = truck.body().point_under(at)
  grip: Grip = if on_truck.y >= hook_y or on_truck.x.abs() > half_width {
    :brushing(Brush(at))
  } else {
    :holding(Hold(at, truck.x(), on_truck.x, gives_way))
  }

  @lift(id)
  @all.retain(hand => not hand.makes_way_for(id, grip))
  @all.push(Hand { owner: :pointer(id), grip })
}

// Whether this hand goes at once when a pointer comes down. That cuts short a tap on the truck, and
// the pointer's own last tap in the fringe, but never a swipe.
fn Hand.makes_way_for(self, id: Int, newcomer: Grip) -> Bool {
  match @grip {
    :holding(hold) => @owner is :left_by(_) or (hold.gives_way and newcomer is :holding(_))
    :brushing(_) => @owner == :left_by(id) and not @is_behind()
  }
}

pub fn Hands.move(edit self, id: Int, to: Point) {
  at = @find(id) else return
  match edit @all[at].grip {
    :holding(hold) => hold.move(to)
    :brushing(brush) => brush.move(to)
  }
}

// Moves a hand while time stands still, without leaving a drag to be made up afterward. What it had
// swiped before then is left to be finished.
pub fn Hands.slip(edit self, id: Int, to: Point) {
  at = @find(id) else return
  if @all[at].is_behind() { @all.push(Hand { ..@all[at], owner: :left_by(id) }) }
  match edit @all[at].grip {
    :holding(hold) => hold.slip(to)
    :brushing(brush) => brush.slip(to)
  }
}

pub fn Hands.lift(edit self, id: Int) {
  claim every hand in @all { hand.owner != :pointer(id) }

  if @find(id) is some(at) { @all[at].owner = :left_by(id) }
}

pub fn Hands.lift_all(edit self) {
  for edit hand in @all {
    if hand.owner is :pointer(id) { hand.owner = :left_by(id) }
  }
}

// Moves on by one tick, in which the truck is pulled `toward` there. A hand that's waiting its turn
// keeps taking hold afresh, so that the truck doesn't lurch when its turn comes.
pub fn Hands.step(edit self, toward: F64, edit fringe: Fringe) {
  holder = @holder()
  for at in 0..@all.size {
    @all[at].age += 1
    match edit @all[at].grip {
      :holding(hold) => if holder != at { hold.start_over(toward) }
      :brushing(brush) => brush.step(edit fringe)
    }
  }

  @all.retain(hand => not hand.is_done())
}

fn Hand.is_done(self) -> Bool {
  @owner is :left_by(_) and @age >= shortest_touch and not @is_behind()
}

fn Hand.is_behind(self) -> Bool { @grip is :brushing(brush) and brush.is_behind() }
