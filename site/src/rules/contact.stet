// Finds the pieces that touch, and says which of those touches are impacts.
import ./collision { Collision, Party }
import ./space { Point }
import ./strand { Bead, Strand }

// Pieces that meet more slowly than this, in units a second, only lean on each other.
pub const softest_impact = 14.0

// Which bead of which hook's strand.
pub data Spot { hook: Int, bead: Int }

// The first spot is on the hook that's further left.
pub data Contact { first: Spot, second: Spot }

pub fn Contact.involves(self, hook: Int) -> Bool { @first.hook == hook or @second.hook == hook }

pub fn are_touching(a: Bead, b: Bead) -> Bool {
  spec apart = (b.position - a.position).length()
  claim if is_in_range(a) and is_in_range(b) {
    if result { apart < a.radius + b.radius + 0.01 } else { apart > a.radius + b.radius - 0.01 }
  }

  (x, y) = (b.position.x - a.position.x, b.position.y - a.position.y)
  is_near = x * x + y * y < (a.radius + b.radius) * (a.radius + b.radius)

  // The edges never change the answer, but they let a proof pass over whole strands.
  is_near and right_edge(a) >= left_edge(b) and right_edge(b) >= left_edge(a)
}

fn left_edge(bead: Bead) -> F64 { bead.position.x - bead.radius }
fn right_edge(bead: Bead) -> F64 { bead.position.x + bead.radius }

// The picture is about a thousand units across, and the widest pendant's radius is 17.
spec fn is_in_range(bead: Bead) -> Bool {
  bead.position.x.abs() <= 1e4 and bead.position.y.abs() <= 1e4 and 1.0 <= bead.radius <= 100.0
}

// The direction from one bead to another, with a length of 1.
pub fn direction(from: Bead, to: Bead) -> Point {
  (to.position - from.position).normalize_or_zero()
}

// This is negative if they're parting.
pub fn closing_speed(a: Bead, b: Bead) -> F64 { (a.velocity - b.velocity).dot(direction(a, b)) }

pub fn bead_at(strands: [Strand], spot: Spot) -> read Bead { strands[spot.hook].beads[spot.bead] }

pub spec fn is_touch(strands: [Strand], contact: Contact) -> Bool {
  Contact { first, second } = contact
  0 <= first.hook < second.hook < strands.size
    and 0 <= first.bead < strands[first.hook].beads.size
    and 0 <= second.bead < strands[second.hook].beads.size
    and are_touching(bead_at(strands, first), bead_at(strands, second))
}

// The list has every pair of beads that touch, once each, and nothing else.
pub spec fn lists_each_touch(contacts: [Contact], strands: [Strand]) -> Bool {
  has_no_repeats(contacts)
    and (every it in contacts { is_touch(strands, it) })
    and every it: Contact {
      if is_touch(strands, it) { contacts.has(it) }
    }
}

pub fn contacts_in(strands: [Strand]) -> List<Contact> {
  claim lists_each_touch(result, strands)

  spans = strands.map(strand => span_of(strand))
  var contacts = List<Contact>()
  for right in 0..strands.size {
    invariant has_found(strands, contacts, right, 0, 0, 0)

    for left in 0..right {
      invariant has_found(strands, contacts, right, left, 0, 0)

      if spans[left].high < spans[right].low or spans[right].high < spans[left].low { continue }
      for i, a in strands[left].beads {
        invariant has_found(strands, contacts, right, left, i, 0)

        for j, b in strands[right].beads {
          invariant has_found(strands, contacts, right, left, i, j)

          if not are_touching(a, b) { continue }
          contacts.push(Contact {
            first: Spot { hook: left, bead: i },
            second: Spot { hook: right, bead: j },
          })
        }
      }
    }
  }

  contacts
}

spec fn has_no_repeats(contacts: [Contact]) -> Bool {
  every later in 0..contacts.size {
    every earlier in 0..later { contacts[earlier] != contacts[later] }
  }
}

// The search has got as far as bead i on the left hook and bead j on the right one.
spec fn has_found(
  strands: [Strand],
  found: [Contact],
  right: Int,
  left: Int,
  i: Int,
  j: Int,
) -> Bool {
  has_no_repeats(found)
    and (every it in found {
      is_touch(strands, it) and comes_before(it, right, left, i, j)
    })
    and every it: Contact {
      if is_touch(strands, it) and comes_before(it, right, left, i, j) { found.has(it) }
    }
}

spec fn comes_before(contact: Contact, right: Int, left: Int, i: Int, j: Int) -> Bool {
  Contact { first, second } = contact
  if second.hook != right { return second.hook < right }
  if first.hook != left { return first.hook < left }
  if first.bead != i { first.bead < i } else { second.bead < j }
}

// How far a strand reaches to each side. Most pairs of strands are ruled out by this alone.
data Span { low: F64 = F64.infinity(), high: F64 = -F64.infinity() }

fn span_of(strand: Strand) -> Span {
  claim every bead in strand.beads { result.low.is_nan() or result.low <= left_edge(bead) }
  claim every bead in strand.beads { result.high.is_nan() or result.high >= right_edge(bead) }

  var span = Span {}
  for bead in strand.beads {
    span.low = min(span.low, left_edge(bead))
    span.high = max(span.high, right_edge(bead))
  }

  span
}

// An impact is a contact that has just begun, and with some speed. So a touch that lasts for many
// steps is one impact at most.
pub fn impacts_among(strands: [Strand], contacts: [Contact], earlier: [Contact]) -> List<Contact> {
  claim result == impacts_due(strands, contacts, earlier)
  claim every impact in result {
    contacts.has(impact) and not earlier.has(impact) and speed_of(strands, impact) >= softest_impact
  }

  var impacts = List<Contact>()
  for done, it in contacts {
    invariant impacts == impacts_due(strands, contacts[..done], earlier)

    if not earlier.has(it) and speed_of(strands, it) >= softest_impact { impacts.push(it) }
  }

  impacts
}

pub fn speed_of(strands: [Strand], contact: Contact) -> F64 {
  closing_speed(bead_at(strands, contact.first), bead_at(strands, contact.second))
}

// The touches that should be reported.
pub spec fn impacts_due(strands: [Strand], touches: [Contact], earlier: [Contact]) -> [Contact] {
  touches.filter(it => not earlier.has(it) and speed_of(strands, it) >= 14.0)
}

// There's one collision for each impact, with that impact's own pieces and speed.
pub spec fn are_reports_of(
  collisions: [Collision],
  impacts: [Contact],
  strands: [Strand],
  time: F64,
) -> Bool {
  collisions.size == impacts.size and every i, it in impacts {
    is_touch(strands, it) and identical(collisions[i], Collision {
      first: Party { hook: it.first.hook, piece: bead_at(strands, it.first).piece },
      second: Party { hook: it.second.hook, piece: bead_at(strands, it.second).piece },
      speed: speed_of(strands, it),
      time,
    })
  }
}

// The collision names two pieces that hang from different hooks, and that touch and are closing.
pub spec fn has_happened(collision: Collision, strands: [Strand]) -> Bool {
  Collision { first, second, .. } = collision
  0 <= first.hook < second.hook < strands.size and any a in strands[first.hook].beads {
    any b in strands[second.hook].beads {
      a.piece == first.piece
        and b.piece == second.piece
        and are_touching(a, b)
        and closing_speed(a, b) >= softest_impact
    }
  }
}

pub spec fn is_motionless(strands: [Strand]) -> Bool {
  every strand in strands {
    every bead in strand.beads { bead.velocity.x == 0.0 and bead.velocity.y == 0.0 }
  }
}

// Without this, the proof below takes a long search, which a small edit can lose.
proof fn motionless_beads_never_collide(a: Bead, b: Bead) {
  claim if a.velocity.x == 0.0
      and a.velocity.y == 0.0
      and b.velocity.x == 0.0
      and b.velocity.y == 0.0 {
    not (closing_speed(a, b) >= softest_impact)
  }
}

pub fn collision_of(strands: [Strand], impact: Contact, time: F64) -> Collision {
  proved require is_touch(strands, impact) and speed_of(strands, impact) >= softest_impact
  claim has_happened(result, strands)
  claim not is_motionless(strands)

  proof motionless_beads_never_collide(
    bead_at(strands, impact.first),
    bead_at(strands, impact.second),
  )
  Collision {
    first: Party { hook: impact.first.hook, piece: bead_at(strands, impact.first).piece },
    second: Party { hook: impact.second.hook, piece: bead_at(strands, impact.second).piece },
    speed: speed_of(strands, impact),
    time,
  }
}
