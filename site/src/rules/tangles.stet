// Two chains that whip across each other can catch, or their pendants can end up crossed. They then
// hold each other aside until they're jerked apart or combed out.
import ./contact { Contact, Spot, bead_at, speed_of }
import ./forces { are_pendants, spread }
import ./strand { Strand, excess }
import ./truck { Pose }

// Links catch if they meet at this speed, and are at least this far down their chains.
const catching_speed = 340.0
const highest_link = 2

// Caught links are drawn to within `slack` of each other, by `strongest_pull` a step at most. If
// they're jerked `breaking_gap` further apart in spite of that, they part.
const slack = 3.0
const strongest_pull = 1.6
const breaking_gap = 10.0

// Pendants that rest on each other may be this far apart at any one step.
const resting_gap = 1.0

// Crossed pendants swing back past each other within this many steps.
const shortest_combing = 120

pub type Tangles {
  // Each is a pair of links that have caught.
  pub readonly knots: List<Contact> = [],
  // Each is a pair of pendants that came to rest on each other's wrong sides, and are still there.
  pub readonly crossings: List<Contact> = [],
  // While the chains are settling from a combing, this is how many steps ago it was.
  combed_for: Int? = none,
}

pub fn Tangles.new() -> Tangles { Tangles {} }

// Until combed chains are still, or are handled again, none catch and none stay crossed.
pub fn Tangles.combed() -> Tangles { Tangles { combed_for: 0 } }

pub fn Tangles.handle(edit self) {
  if @combed_for is some(steps) and steps >= shortest_combing { @combed_for = none }
}

// Whether these two pass each other freely, as they would if one were lifted round the other.
pub fn Tangles.lets_pass(self, strands: [Strand], contact: Contact) -> Bool {
  @combed_for is not none and is_crossed(strands, contact)
}

// How many the page says that there are.
pub fn Tangles.count(self) -> Int { @knots.size + @crossings.size }

// Catches the pieces of this impact, if they're able to. A chain can only be in one knot.
pub fn Tangles.snag(edit self, strands: [Strand], impact: Contact) {
  if @combed_for is not none or speed_of(strands, impact) < catching_speed { return }
  for spot in [impact.first, impact.second] {
    if spot.bead < highest_link or bead_at(strands, spot).piece is not :link(_) { return }
    if @knots.any(knot => knot.involves(spot.hook)) { return }
  }

  @knots.push(impact)
}

// Moves on by one tick. A crossing is over once its pendants have swung back past each other.
pub fn Tangles.step(edit self, edit strands: [Strand]) {
  @tighten_knots(edit strands)
  @crossings = @crossings_among(strands, @crossings)
  @combed_for = @combed_for.map(steps => steps + 1)
}

// Draws each knot's links together, unless they've been jerked too far apart, which undoes it.
fn Tangles.tighten_knots(edit self, edit strands: [Strand]) {
  var held = List<Contact>()
  for knot in @knots {
    (first, second) = (bead_at(strands, knot.first), bead_at(strands, knot.second))
    gap = excess(first.position, second.position, slack)
    if gap.length() > breaking_gap { continue }
    spread(edit strands, knot, -gap.normalize_or_zero() * min(gap.length(), strongest_pull))
    held.push(knot)
  }

  @knots = held
}

pub fn Tangles.free(edit self, hook: Int) {
  @knots.retain(knot => not knot.involves(hook))
  @crossings.retain(crossing => not crossing.involves(hook))
}

// Pendants cross all the time as they swing, so they only count as a tangle once they're at rest.
pub fn Tangles.come_to_rest(edit self, strands: [Strand]) {
  @crossings = @crossings_among(strands, resting_pairs(strands))
  @combed_for = none
}

// Two chains that are knotted as well as crossed are one tangle.
fn Tangles.crossings_among(self, strands: [Strand], contacts: [Contact]) -> List<Contact> {
  contacts.filter(
    it => is_crossed(strands, it)
      and not @knots.any(knot => knot.involves(it.first.hook) and knot.involves(it.second.hook))
  )
}

// Whether a chain at rest is out to one side with nothing to keep it there. Only a tangle can do
// that, by a knot in the chain, or by putting another pendant in its way.
pub fn Tangles.leaves_in_air(self, strands: [Strand], strand: Strand, pose: Pose) -> Bool {
  if not strand.is_aside(pose) { return false }
  if @count() == 0 { return true }
  if @knots.any(knot => knot.involves(strand.hook)) { return false }
  x = strand.pendant_bead().position.x
  way_back = strand.straight_x(pose) - x
  not strands.any(
    other => are_resting(strand, other) and (other.pendant_bead().position.x - x) * way_back > 0.0
  )
}

fn is_crossed(strands: [Strand], contact: Contact) -> Bool {
  are_pendants(strands, contact)
    and bead_at(strands, contact.first).position.x > bead_at(strands, contact.second).position.x
}

// Whether two strands' pendants are near enough to be resting on each other.
fn are_resting(one: Strand, other: Strand) -> Bool {
  (some(a), some(b)) = (one.beads.last(), other.beads.last()) else return false
  (b.position - a.position).length() < a.radius + b.radius + resting_gap
}

fn resting_pairs(strands: [Strand]) -> List<Contact> {
  pendants = strands.map(strand => Spot { hook: strand.hook, bead: strand.beads.size - 1 })
  var pairs = List<Contact>()
  for right in 0..strands.size {
    for left in 0..right {
      if not are_resting(strands[left], strands[right]) { continue }
      pairs.push(Contact { first: pendants[left], second: pendants[right] })
    }
  }

  pairs
}
