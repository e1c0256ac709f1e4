// What two beads on different strands do to each other.
import ./contact { Contact, bead_at, closing_speed, direction }
import ./space { Point, tick }
import ./strand { Strand }

// Pendants part with this share of the speed that they met at.
const bounce = 0.78

// Chains hang at slightly different depths, so they slip past things, and lose this share.
const graze = 0.3

pub fn are_pendants(strands: [Strand], contact: Contact) -> Bool {
  bead_at(strands, contact.first).piece is :pendant(_)
    and bead_at(strands, contact.second).piece is :pendant(_)
}

// Each of a pair's shares of a change between them. The lighter takes more, which keeps momentum.
fn shares(strands: [Strand], contact: Contact) -> (F64, F64) {
  (a, b) = (bead_at(strands, contact.first).mass, bead_at(strands, contact.second).mass)
  (b / (a + b), a / (a + b))
}

pub fn rebound(edit strands: [Strand], impact: Contact) {
  Contact { first, second } = impact
  (a, b) = (bead_at(strands, first), bead_at(strands, second))
  lost = if are_pendants(strands, impact) { 1.0 + bounce } else { graze }
  change = direction(a, b) * (lost * max(closing_speed(a, b), 0.0))
  (first_share, second_share) = shares(strands, impact)
  strands[first.hook].beads[first.bead].velocity -= change * first_share
  strands[second.hook].beads[second.bead].velocity += change * second_share
}

// Pendants that lean on each other are held apart, gently enough that it can't fling them.
pub fn push_apart(edit strands: [Strand], contact: Contact) {
  if not are_pendants(strands, contact) { return }
  (a, b) = (bead_at(strands, contact.first), bead_at(strands, contact.second))
  overlap = a.radius + b.radius - (b.position - a.position).length()
  push = 0.1 * min(overlap, 1.5) + 0.3 * closing_speed(a, b) * tick
  if overlap > 0.0 and push > 0.0 { spread(edit strands, contact, direction(a, b) * push) }
}

// Moves the second of a pair by this much, as seen from the first.
pub fn spread(edit strands: [Strand], pair: Contact, by: Point) {
  (first_share, second_share) = shares(strands, pair)
  strands[pair.first.hook].beads[pair.first.bead].nudge(-by * first_share)
  strands[pair.second.hook].beads[pair.second.bead].nudge(by * second_share)
}
