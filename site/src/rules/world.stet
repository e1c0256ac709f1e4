// Everything that moves, and the record of its collisions.
import ./collision { Collision, Entry, Party, Record }
import ./design { Design, Hook, middle_hook }
import ./fringe { Fringe }
import ./hands { Hands, Owner }
import ./piece { Pendant }
import ./road { Road }
import ./space { Point, tick }
import ./truck { Handling, Pose, Truck, farthest }

// A hidden tab gets no frames, so a longer gap than this isn't made up.
const longest_frame = 0.05

// The striker meets the piece in hand at this speed, and is at rest again after this many seconds.
const striker_speed = 260.0
pub const striker_seconds = 0.8

// This is enough for even the longest chain to reach a neighbor on the shortest.
const flick_speed = 380.0

pub type World {
  pub readonly truck: Truck = Truck(),
  // This is the pose of the wheels at the last step, so a change of road alone doesn't move them.
  pub readonly axle: Pose = Pose {},
  pub readonly fringe: Fringe,
  pub readonly record: Record = Record(),
  pub readonly road: Road = :bazaar,
  pub readonly hands: Hands = Hands(),
  pub readonly is_driving: Bool = false,
  // This is in seconds, and only passes while something moves.
  pub readonly time: F64 = 0.0,
  // Whether the truck or its fringe has ever moved.
  pub readonly has_stirred: Bool = false,
  // This is the time of the latest strike.
  pub readonly struck_at: F64? = none,
  unspent: F64 = 0.0,
  toward: F64 = 0.0,
}

pub fn World.new(design: Design) -> World { World { fringe: Fringe(design) } }

pub fn World.is_at_rest(self) -> Bool { @is_truck_at_rest() and @since_strike() is none }

// How many seconds ago the striker struck, or none if it's at rest.
pub fn World.since_strike(self) -> F64? {
  seconds = @time - try @struck_at
  if seconds < striker_seconds { seconds } else { none }
}

// Whether the truck and its fringe would stay just as they are.
pub fn World.is_truck_at_rest(self) -> Bool {
  @fringe.is_still
    and @hands.is_empty()
    and not @is_driving
    and @truck.is_settled(@handling(), @road)
}

// Lets time pass, and returns the collisions in it. Each has been added to the record too.
pub fn World.advance(edit self, seconds: F64) -> List<Collision> {
  claim if old @is_at_rest() { result.is_empty() and identical(self, old self) }
  claim @record.handed_over == old @record.handed_over
  claim identical(@record.collisions(), old @record.collisions() + result)

  // Time alone makes no strike, and a striker that's swinging back stirs nothing.
  claim identical(@struck_at, old @struck_at)
  claim if old @is_truck_at_rest() {
    result.is_empty() and identical(self, World { ..old self, time: @time })
  }

  // They're exactly what the fringe's steps reported, in order.
  claim identical(result, Fringe.step.calls.flat_map(call => call.result else []))

  var collisions = List<Collision>()
  if @is_at_rest() { return collisions }
  elapsed = seconds.clamp(0.0, longest_frame)
  if @is_truck_at_rest() {
    @time += elapsed
    return collisions
  }

  @has_stirred = true
  @unspent += elapsed
  while @unspent >= tick {
    @unspent -= tick
    collisions.append(@step())
  }

  @record.add(collisions)
  collisions
}

fn World.step(edit self) -> List<Collision> {
  claim identical(@record, old @record) and identical(@struck_at, old @struck_at)

  // It's the world's own fringe that's moved on, once, with the truck where it now is.
  claim Fringe.step.calls.size == 1
  claim every Fringe.step(fringe, pose, time) returned collisions {
    identical((fringe, pose, time, collisions), (@fringe, @truck.body(), @time, result))
  }

  @time += tick
  if @is_driving { @toward = weave(@time) }
  handling = @handling()
  @toward = handling.toward.clamp(-farthest, farthest)
  @truck.step(handling, @road)
  @axle = @truck.axle(@road)
  if @is_driving or @hands.are_on_truck() { @fringe.handle() }
  @hands.step(@toward, edit @fringe)
  @fringe.step(@truck.body(), @time)
}

// The driver wanders from side to side, hurrying and dawdling, so the ringing swells and thins.
fn weave(time: F64) -> F64 { 310.0 * (0.8 * time + 1.6 * (0.43 * time).sin()).sin() }

// With no hand on it, the truck stays where it was last pulled to.
fn World.handling(self) -> Handling { @hands.handling() else Handling { toward: @toward } }

// Taps a pendant with the striker, and returns the collision, which has been added to the record
// too.
pub fn World.strike(edit self, pendant: Pendant) -> Collision {
  claim result.first.piece == :pendant(pendant) and result.second.piece == :striker
  claim @record.handed_over == old @record.handed_over
  claim identical(@record.collisions(), old @record.collisions() + [result])
  claim identical(self, World { ..old self, record: @record, struck_at: old @time })

  collision = Collision {
    first: Party { hook: middle_hook, piece: :pendant(pendant) },
    second: Party { hook: middle_hook, piece: :striker },
    speed: striker_speed,
    time: @time,
  }

  @record.add([collision])
  @struck_at = @time
  collision
}

pub fn World.hand_over(edit self) -> List<Entry> {
  claim identical(result, old @record.waiting)
  claim @record.waiting.is_empty() and @record.size() == old @record.size()

  @record.hand_over()
}

pub fn World.put_hand(edit self, id: Int, at: Point, gives_way: Bool = false) {
  // No pointer that comes down is ignored.
  claim @hands.all.last()?.owner == Owner.pointer(id)

  @hands.put(id, at, @truck, gives_way)
}

pub fn World.move_hand(edit self, id: Int, to: Point) { @hands.move(id, to) }
pub fn World.slip_hand(edit self, id: Int, to: Point) { @hands.slip(id, to) }
pub fn World.lift_hand(edit self, id: Int) { @hands.lift(id) }
pub fn World.lift_all_hands(edit self) { @hands.lift_all() }

pub fn World.set_driving(edit self, is_driving: Bool) { @is_driving = is_driving }
pub fn World.set_road(edit self, road: Road) { @road = road }
pub fn World.comb_out(edit self) { @fringe.comb_out() }

// Sends a hook's pendant toward the middle. Like a finger, it sets the speed and doesn't add to it.
pub fn World.flick(edit self, hook: Hook) {
  claim identical(self, World { ..old self, fringe: @fringe })
  claim if old @fringe.strands[hook].beads.is_empty() { identical(self, old self) }

  had = @fringe.strands[hook].beads.last()?.velocity.x else return
  @fringe.swing(hook, (if hook <= middle_hook { flick_speed } else { -flick_speed }) - had)
}

// Each strand that's newly hung is let go with a swing, so that it's heard against its neighbors.
pub fn World.rehang(edit self, design: Design) {
  for hook in @fringe.rehang(design) { @fringe.swing(hook, first_swing(hook)) }
}

// How fast a newly hung pendant moves to the right. Neighbors that swung alike would never meet, so
// each hook takes the next of seven uneven speeds, and every third goes against the others, which
// go inward. It isn't left to chance, so that a fringe always rings the same way when it's hung.
fn first_swing(hook: Hook) -> F64 {
  speed = [110.0, 170.0, 146.0, 122.0, 182.0, 158.0, 134.0][hook % 7]
  inward = if hook < middle_hook { speed } else { -speed }
  if hook % 3 == 2 { -inward } else { inward }
}

// Hangs a design with no swing, since nobody here has done anything.
pub fn World.rehang_quietly(edit self, design: Design) {
  claim @fringe.is_hung_with(design) and @is_at_rest() == old @is_at_rest()
  claim identical(self, World { ..old self, fringe: @fringe })

  @fringe.rehang_quietly(design)
}
