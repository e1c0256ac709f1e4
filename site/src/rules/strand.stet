// One chain and its pendant, as a string of beads. Each link is a bead, and the last is the
// pendant.
import ./design { Hanging, Hook, middle_hook }
import ./piece { Pendant, Piece }
import ./space { Point, point, tick }
import ./truck { Pose }

pub const hook_spacing = 36.0
pub const hook_y = 632.0
pub const link_length = 13.0

const link_radius = 4.5
const gravity = 2600.0

// Where a hook is on the level truck.
pub fn hook_place(hook: Hook) -> Point { point(hook_spacing * F64(hook - middle_hook), hook_y) }

// The hook that's nearest to this far from the middle of the truck.
pub fn nearest_hook(x: F64) -> Hook {
  middle_hook + (x / hook_spacing).round().to_int_clamped(-middle_hook, middle_hook)
}

// Half of a pendant's width in the picture. Even the widest hang clear of each other.
pub fn radius_of(pendant: Pendant) -> F64 { 0.285 * pendant.width() }

// How far a pendant's middle is from the end of its chain.
pub fn reach_of(pendant: Pendant) -> F64 {
  3.0 + radius_of(pendant) * if pendant.shape == :leaf { 1.5 } else { 1.1 }
}

// `length` is the most that it can be from the bead above.
pub data Bead {
  piece: Piece,
  radius: F64,
  mass: F64,
  length: F64,
  position: Point = Point.zero(),
  velocity: Point = Point.zero(),
}

// Moves the bead, and gives it the speed that it would have needed to get there in this step.
pub fn Bead.nudge(edit self, by: Point) {
  @position += by
  @velocity += by / tick
}

// A bare hook has a strand with no beads.
pub data Strand { key hook: Hook, hanging: Hanging?, beads: List<Bead> }

pub fn Strand.bare(hook: Hook) -> Strand { Strand { hook, hanging: none, beads: [] } }

// A strand that hangs straight down, at rest.
pub fn Strand.new(hook: Hook, hanging: Hanging, pose: Pose) -> Strand {
  // Handmade chains differ, so each has links of its own width, from 16 to 22 mm.
  piece = Piece.link(u8(16 + hook * 3 % 7))
  var beads =
    List.filled(hanging.links, Bead { piece, radius: link_radius, mass: 0.35, length: link_length })
  pendant = hanging.pendant
  radius = radius_of(pendant)
  beads.push(Bead {
    piece: :pendant(pendant),
    radius,
    mass: radius * radius / 50.0,
    length: reach_of(pendant),
  })

  var position = pose.place(hook_place(hook))
  for edit bead in beads {
    position.y += bead.length
    bead.position = position
  }

  Strand { hook, hanging, beads }
}

pub fn Strand.pendant_bead(self) -> read Bead { @beads[@beads.size - 1] }

// Where across the picture it would hang by itself.
pub fn Strand.straight_x(self, pose: Pose) -> F64 { pose.place(hook_place(@hook)).x }

// Whether any of it is more than 3 units from straight below its hook.
pub fn Strand.is_aside(self, pose: Pose) -> Bool {
  below = @straight_x(pose)
  @beads.any(bead => (bead.position.x - below).abs() > 3.0)
}

// Lets every bead fall freely for one step. It loses speed at the rate of `drag` a second.
pub fn Strand.drift(edit self, drag: F64) {
  // No pendant hangs quite flat, so each slips to its own side as it rises or falls through the
  // air.
  slip = 6.5 * (2.4 * F64(@hook) + 0.7).sin()

  for edit bead in @beads {
    if bead.piece is :pendant(_) { bead.velocity.x += slip * bead.velocity.y * tick }
    bead.velocity.y += gravity * tick
    bead.velocity *= 1.0 - drag * tick
    bead.position += bead.velocity * tick
  }
}

// Pulls in whatever has drifted too far. A chain can go slack, so nothing is ever pushed out.
pub fn Strand.tighten(edit self, pose: Pose) {
  for i in 1..@beads.size {
    pull = excess(@beads[i - 1].position, @beads[i].position, @beads[i].length)
    share = @beads[i].mass / (@beads[i].mass + @beads[i - 1].mass)
    @beads[i - 1].nudge(pull * share)
    @beads[i].nudge(pull * (share - 1.0))
  }

  // One pass along the links leaves a chain stretchy, so each bead is also tied to the hook.
  anchor = pose.place(hook_place(@hook))
  var length = 0.0
  for edit bead in @beads {
    length += bead.length
    bead.nudge(-excess(anchor, bead.position, length))
  }
}

// The part of the way from one point to another that's beyond `length`.
pub fn excess(from: Point, to: Point, length: F64) -> Point {
  distance = (to - from).length()
  if distance <= length { Point.zero() } else { (to - from) * (1.0 - length / distance) }
}
