// Finds the pieces that touch, and says which of those have struck each other.
import ./collision { Collision, Party }
import ./space { Point }
import ./strand { Bead, Strand }

// Pieces that meet more slowly than this, in units a second, only lean on each other.
pub const softest_strike = 14.0

// Which bead of which hook's strand.
pub data Spot { hook: Int, bead: Int }

// The first spot is on the hook that's further left.
pub data Contact { first: Spot, second: Spot }

pub fn Contact.involves(self, hook: Int) -> Bool { @first.hook == hook or @second.hook == hook }

pub fn are_touching(a: Bead, b: Bead) -> Bool {
  (x, y) = (b.position.x - a.position.x, b.position.y - a.position.y)
  x * x + y * y < (a.radius + b.radius) * (a.radius + b.radius)
}

// The direction from one bead to another, with a length of 1.
pub fn direction(from: Bead, to: Bead) -> Point {
  (to.position - from.position).normalize_or_zero()
}

// This is negative if they're parting.
pub fn closing_speed(a: Bead, b: Bead) -> F64 { (a.velocity - b.velocity).dot(direction(a, b)) }

pub fn bead_at(strands: [Strand], spot: Spot) -> read Bead { strands[spot.hook].beads[spot.bead] }

pub spec fn is_touch(strands: [Strand], contact: Contact) -> Bool {
  Contact { first, second } = contact
  0 <= first.hook < second.hook < strands.size
    and 0 <= first.bead < strands[first.hook].beads.size
    and 0 <= second.bead < strands[second.hook].beads.size
    and are_touching(bead_at(strands, first), bead_at(strands, second))
}

pub fn contacts_in(strands: [Strand]) -> List<Contact> {
  claim every contact in result { is_touch(strands, contact) }

  spans = strands.map(strand => span_of(strand))
  var contacts = List<Contact>()
  for right in 0..strands.size {
    for left in 0..right {
      if spans[left].high < spans[right].low or spans[right].high < spans[left].low { continue }
      for i, a in strands[left].beads {
        for j, b in strands[right].beads {
          if not are_touching(a, b) { continue }
          contacts.push(Contact {
            first: Spot { hook: left, bead: i },
            second: Spot { hook: right, bead: j },
          })
        }
      }
    }
  }

  contacts
}

// How far a strand reaches to each side. Most pairs of strands are ruled out by this alone.
data Span { low: F64 = F64.infinity(), high: F64 = -F64.infinity() }

fn span_of(strand: Strand) -> Span {
  var span = Span {}
  for bead in strand.beads {
    span.low = min(span.low, bead.position.x - bead.radius)
    span.high = max(span.high, bead.position.x + bead.radius)
  }

  span
}

// A strike is a contact that has just begun, and with some speed. So a touch that lasts for many
// steps is one strike at most.
pub fn strikes_among(strands: [Strand], contacts: [Contact], earlier: [Contact]) -> List<Contact> {
  claim every strike in result {
    contacts.has(strike) and not earlier.has(strike) and speed_of(strands, strike) >= softest_strike
  }

  contacts.filter(it => not earlier.has(it) and speed_of(strands, it) >= softest_strike)
}

pub fn speed_of(strands: [Strand], contact: Contact) -> F64 {
  closing_speed(bead_at(strands, contact.first), bead_at(strands, contact.second))
}

// The collision names two pieces that hang from different hooks, and that touch and are closing.
pub spec fn has_happened(collision: Collision, strands: [Strand]) -> Bool {
  Collision { first, second, .. } = collision
  0 <= first.hook < second.hook < strands.size and any a in strands[first.hook].beads {
    any b in strands[second.hook].beads {
      a.piece == first.piece
        and b.piece == second.piece
        and are_touching(a, b)
        and closing_speed(a, b) >= softest_strike
    }
  }
}

pub spec fn is_motionless(strands: [Strand]) -> Bool {
  every strand in strands {
    every bead in strand.beads { bead.velocity.x == 0.0 and bead.velocity.y == 0.0 }
  }
}

pub fn collision_of(strands: [Strand], strike: Contact, time: F64) -> Collision {
  proved require is_touch(strands, strike) and speed_of(strands, strike) >= softest_strike
  claim has_happened(result, strands)
  claim not is_motionless(strands)

  Collision {
    first: Party { hook: strike.first.hook, piece: bead_at(strands, strike.first).piece },
    second: Party { hook: strike.second.hook, piece: bead_at(strands, strike.second).piece },
    speed: speed_of(strands, strike),
    time,
  }
}
