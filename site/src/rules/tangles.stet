// Two chains that whip across each other can catch. They then hold until they're jerked apart.
import ./contact { Contact, bead_at, speed_of }
import ./forces { spread }
import ./strand { Strand, excess }

// Links catch if they meet at this speed, and are at least this far down their chains.
const catching_speed = 340.0
const highest_link = 2

// Caught links are drawn to within `slack` of each other, by `strongest_pull` a step at most. If
// they're jerked `breaking_gap` further apart in spite of that, they part.
const slack = 3.0
const strongest_pull = 1.6
const breaking_gap = 10.0

// Each is a pair of links that have caught.
pub type Tangles { pub readonly pairs: List<Contact> = [] }

pub fn Tangles.new() -> Tangles { Tangles {} }

// How many the page says that there are.
pub fn Tangles.count(self) -> Int { @pairs.size }

// Catches the pieces of this strike, if they're able to. A chain can only be in one tangle.
pub fn Tangles.snag(edit self, strands: [Strand], strike: Contact) {
  if speed_of(strands, strike) < catching_speed { return }
  for spot in [strike.first, strike.second] {
    if spot.bead < highest_link or bead_at(strands, spot).piece is not :link(_) { return }
    if @pairs.any(pair => pair.involves(spot.hook)) { return }
  }

  @pairs.push(strike)
}

pub fn Tangles.hold(edit self, edit strands: [Strand]) {
  var held = List<Contact>()
  for pair in @pairs {
    (first, second) = (bead_at(strands, pair.first), bead_at(strands, pair.second))
    gap = excess(first.position, second.position, slack)
    if gap.length() > breaking_gap { continue }
    spread(edit strands, pair, -gap.normalize_or_zero() * min(gap.length(), strongest_pull))
    held.push(pair)
  }

  @pairs = held
}

pub fn Tangles.free(edit self, hook: Int) { @pairs.retain(pair => not pair.involves(hook)) }
