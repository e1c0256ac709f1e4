// The record of what has hit what, which the fringe writes and the loudspeaker reads.
import ./piece { Piece }

// One of the two pieces in a collision, and the hook that it hangs from. The striker and the piece
// that it taps hang from none, and are given the middle one, so that both ears hear them alike.
pub data Party { hook: Int, piece: Piece }

// The pieces met at `speed`, in the picture's units a second, at `time` seconds.
pub data Collision { first: Party, second: Party, speed: F64, time: F64 }

// Collisions are numbered from 0, in the order that they're recorded.
pub data Entry { number: Int, collision: Collision }

pub type Record { pub readonly handed_over: Int = 0, pub readonly waiting: List<Entry> = [] }
  // The waiting entries go on from those that were handed over, with no gap and no repeat.
  claim every i, entry in @waiting { entry.number == @handed_over + i }

pub fn Record.new() -> Record { Record {} }

// How many collisions have ever been recorded.
pub fn Record.size(self) -> Int { @handed_over + @waiting.size }

// The collisions that are waiting.
pub spec fn Record.collisions(self) -> [Collision] { @waiting.map(entry => entry.collision) }

pub fn Record.add(edit self, collisions: [Collision]) {
  claim @handed_over == old @handed_over
  claim identical(@collisions(), old @collisions() + collisions)

  first = @size()
  @waiting.append(List.filled_by(collisions.size, i => Entry {
    number: first + i,
    collision: collisions[i],
  }))
}

// Gives every entry that hasn't been handed over yet. No later call gives one of them again.
pub fn Record.hand_over(edit self) -> List<Entry> {
  claim identical(result, old @waiting)
  claim @waiting.is_empty() and @size() == old @size()

  @handed_over += @waiting.size
  replace(edit @waiting, [])
}

test "each collision is handed over once, in order" (batches: List<List<u8>>) {
  var record = Record(), recorded = List<Int>(), handed = List<Entry>()
  for hooks in batches {
    parties = hooks.map(hook => Party { hook, piece: :link(20) })
    record.add(parties.map(it => Collision { first: it, second: it, speed: 100.0, time: 0.0 }))
    recorded.append(hooks.map(hook => Int(hook)))
    handed.append(record.hand_over())
    expect record.hand_over().is_empty()
  }

  expect handed.map(entry => entry.collision.first.hook) == recorded
  expect handed.map(entry => entry.number) == List.filled_by(recorded.size, i => i)
}
