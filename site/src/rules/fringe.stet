// The whole fringe: its strands swing, collide, and at last hang still.
import ./collision { Collision }
import ./contact {
  Contact, are_reports_of, has_happened, impacts_due, is_motionless, lists_each_touch,
}
import ./forces { push_apart, rebound }
import ./design { Design, Hook, hook_count }
import ./space { Point, tick }
import ./strand { Bead, Strand, hook_place }
import ./tangles { Tangles }
import ./truck { Pose }

// The fringe is still once no bead has moved faster than this for this many steps.
const calm_speed = 3.0
const calm_steps = 120

// However it's knotted, a fringe that's left alone for this many steps is still. That's 15 seconds.
const longest_swing = 3600

pub const finger_radius = 22.0

// In each step, a bead makes up this share of the difference between its speed and a finger's.
const finger_grip = 0.07

pub type Fringe {
  // There's one for each hook, in order.
  pub readonly strands: List<Strand>,
  pub readonly is_still: Bool = false,
  // This is the pose of the truck's body at the last step.
  pub readonly pose: Pose = Pose {},
  pub readonly tangles: Tangles = Tangles(),
  touching: List<Contact> = [],
  calm_for: Int = 0,
  left_alone_for: Int = 0,
}
  claim @strands.size == hook_count
  claim if @is_still { is_motionless(@strands) }
  claim if @is_still and @tangles.count() == 0 {
    every strand in @strands { hangs_straight(strand, @pose) }
  }
  claim @is_still or 0 <= @left_alone_for < longest_swing

// No link or pendant is over 3 units from straight below the hook.
spec fn hangs_straight(strand: Strand, pose: Pose) -> Bool {
  hook = pose.place(hook_place(strand.hook))
  every bead in strand.beads { not ((bead.position.x - hook.x).abs() > 3.0) }
}

pub fn Fringe.new(design: Design) -> Fringe {
  var fringe = Fringe { strands: List.filled_by(hook_count, hook => Strand.bare(hook)) }
  _ = fringe.rehang(design)
  fringe.come_to_rest()
  fringe
}

// Changes the hooks where the design differs, and returns those. The rest swing on undisturbed.
pub fn Fringe.rehang(edit self, design: Design) -> List<Hook> {
  claim every hook in 0..hook_count { @strands[hook].hanging == design.hooks[hook] }
  claim if every hook in 0..hook_count { old @strands[hook].hanging == design.hooks[hook] } {
    result.is_empty() and identical(self, old self)
  }

  // A touch is forgotten only if one of its two strands is taken down.
  claim every hook in result { old @strands[hook].hanging != design.hooks[hook] }
  claim every it: Contact {
    @touching.has(it) == (old @touching.has(it) and not result.any(hook => it.involves(hook)))
  }

  var changed = List<Hook>()
  for hook in 0..hook_count {
    if @strands[hook].hanging == design.hooks[hook] { continue }
    @wake()
    @strands[hook] = if design.hooks[hook] is some(hanging) {
      Strand(hook, hanging, @pose)
    } else {
      Strand.bare(hook)
    }

    @touching.retain(it => not it.involves(hook))
    @tangles.free(hook)
    changed.push(hook)
  }

  changed
}

// Changes those same hooks, and neither starts the fringe nor stops it.
pub fn Fringe.rehang_quietly(edit self, design: Design) {
  claim @is_hung_with(design) and @is_still == old @is_still

  earlier = copy self
  changed = @rehang(design)
  if @is_still { return }
  if earlier.is_still {
    // A chain that was tangled with one that has gone mustn't seem to rest on the new one.
    tangled = earlier.tangles.knots + earlier.tangles.crossings
    for pair in tangled.filter(it => changed.any(hook => it.involves(hook))) {
      invariant @is_hung_with(design) and not @is_still

      @straighten(pair.first.hook)
      @straighten(pair.second.hook)
    }

    @come_to_rest()
  } else {
    // Each new pendant moves on as the one that it replaces did.
    for hook in changed {
      invariant @is_hung_with(design) and not @is_still

      if earlier.strands[hook].beads.last() is some(pendant) { @swing(hook, pendant.velocity.x) }
    }
  }
}

pub spec fn Fringe.is_hung_with(self, design: Design) -> Bool {
  every hook in 0..hook_count { @strands[hook].hanging == design.hooks[hook] }
}

fn Fringe.straighten(edit self, hook: Hook) {
  proved require not @is_still
  claim if is_motionless(old @strands) { is_motionless(@strands) }
  claim every at in 0..hook_count { @strands[at].hanging == old @strands[at].hanging }

  if @strands[hook].hanging is some(hanging) { @strands[hook] = Strand(hook, hanging, @pose) }
  @tangles.free(hook)
}

// Sets a strand swinging, so that its pendant moves sideways at this speed.
pub fn Fringe.swing(edit self, hook: Hook, speed: F64) {
  claim @touching == old @touching

  @wake()
  edit beads = @strands[hook].beads
  for i in 0..beads.size { beads[i].velocity.x += speed * F64(i + 1) / F64(beads.size) }
}

// Drags along the beads that a finger at this place reaches, for one step.
pub fn Fringe.brush(edit self, finger: Point, velocity: Point) {
  claim @touching == old @touching

  // A finger that reaches nothing doesn't wake the fringe.
  claim identical(self, old self) or any strand in old @strands {
    any bead in strand.beads { is_in_reach(bead, finger) }
  }

  if not @strands.any(strand => strand.beads.any(bead => is_in_reach(bead, finger))) { return }
  @wake()
  @handle()
  for edit strand in @strands {
    for edit bead in strand.beads {
      if is_in_reach(bead, finger) { bead.velocity += (velocity - bead.velocity) * finger_grip }
    }
  }
}

fn is_in_reach(bead: Bead, finger: Point) -> Bool {
  (bead.position - finger).length() <= finger_radius + bead.radius
}

pub fn Fringe.comb_out(edit self) {
  claim @touching == old @touching

  if @tangles.count() == 0 { return }
  @wake()
  @tangles = Tangles.combed()
}

// Chains that have been combed can tangle again once they, or the truck, are handled.
pub fn Fringe.handle(edit self) { @tangles.handle() }

// Moves on by one tick, with the truck's body in this pose, and returns the collisions.
pub fn Fringe.step(edit self, pose: Pose, time: F64) -> List<Collision> {
  claim every collision in result { has_happened(collision, old @strands) }

  // No impact is left out or reported twice. A touch is remembered, so it isn't new at the next
  // step.
  claim if not old @is_still or pose != old @pose {
    lists_each_touch(@touching, old @strands)
      and are_reports_of(
        result,
        impacts_due(old @strands, @touching, old @touching),
        old @strands,
        time,
      )
  }

  claim if is_motionless(old @strands) { result.is_empty() }
  claim if old @is_still and pose == old @pose { result.is_empty() and identical(self, old self) }
  claim if pose == old @pose { @is_still or @left_alone_for == old @left_alone_for + 1 }
  claim if pose == old @pose { @pose == pose } else { identical(@pose, pose) }

  if pose != @pose { @wake() }
  if @is_still { return [] }

  contacts = contact.contacts_in(@strands)
  impacts = contact.impacts_among(@strands, contacts, @touching)
  collisions = impacts.map(impact => contact.collision_of(@strands, impact, time))
  @move(pose, contacts, impacts)
  @touching = contacts
  collisions
}

// The rule about settling, over many steps. Nothing calls this, since it's only here to be proved.
pub fn is_still_after_15_seconds(take fringe: Fringe) -> Bool {
  proved require fringe.pose == fringe.pose  // It has no NaN in it.
  claim result and F64(3600) * tick == 15.0

  pose = fringe.pose
  for steps in 0..3600 {
    invariant fringe.pose == pose and (fringe.is_still or fringe.left_alone_for >= steps)

    _ = fringe.step(pose, 0.0)
  }

  fringe.is_still
}

fn Fringe.move(edit self, pose: Pose, contacts: [Contact], impacts: [Contact]) {
  proved require not @is_still
  claim identical(@pose, pose)
  claim @is_still or @left_alone_for == old @left_alone_for + 1

  @pose = pose
  drag = drag_after(@left_alone_for)
  for impact in impacts {
    @tangles.snag(@strands, impact)
    if not @tangles.lets_pass(@strands, impact) { rebound(edit @strands, impact) }
  }

  for edit strand in @strands { strand.drift(drag) }
  for pair in contacts {
    if not @tangles.lets_pass(@strands, pair) { push_apart(edit @strands, pair) }
  }

  @tangles.step(edit @strands)
  for edit strand in @strands { strand.tighten(pose) }

  is_calm = @strands.all(strand => strand.beads.all(bead => bead.velocity.length() < calm_speed))
  @calm_for = if is_calm { @calm_for + 1 } else { 0 }
  if @calm_for >= calm_steps or @left_alone_for + 1 >= longest_swing {
    @come_to_rest()
  } else {
    @left_alone_for += 1
  }
}

// Pendants that have wedged each other could go on creeping, and clinking, for a long time. So once
// the ringing has had five seconds to itself, the drag grows.
fn drag_after(steps: Int) -> F64 { 0.75 + 0.6 * max(F64(steps) * tick - 5.0, 0.0) }

fn Fringe.wake(edit self) {
  @is_still = false
  @calm_for = 0
  @left_alone_for = 0
}

fn Fringe.come_to_rest(edit self) {
  proved require not @is_still
  claim @is_still and identical(@pose, old @pose)
  claim every at in 0..hook_count { @strands[at].hanging == old @strands[at].hanging }

  for edit strand in @strands {
    for edit bead in strand.beads { bead.velocity = Point.zero() }
  }

  // A chain that nothing holds aside is hung straight, since it won't swing there now.
  @tangles.come_to_rest(@strands)
  while @strands.find_where(it => @tangles.leaves_in_air(@strands, it, @pose)) is some(hook) {
    // A straightened chain is at rest too, and has the same pieces.
    invariant is_motionless(@strands) and not @is_still
    invariant every at in 0..hook_count { @strands[at].hanging == old @strands[at].hanging }

    @straighten(hook)
  }

  @is_still = true
}
