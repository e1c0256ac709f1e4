// The last few seconds of collisions, as the page shows them.
import ./collision { Collision }
import ./piece { Pendant }

pub const seconds_kept = 7.0
const lingering = 1.0
const moment = 0.05

// A pendant that was hit by another, or by the striker. The piece in hand has no hook.
pub data Clink { key id: Int, hook: Int?, pendant: Pendant, speed: F64, time: F64 }

// Collisions with a link in them only swish, so those that come within a moment are counted as one.
pub data Swish { key id: Int, time: F64, count: Int = 1 }

pub type Trace {
  // These are oldest first. Each collision of two pendants adds a clink for both, left then right.
  pub readonly clinks: List<Clink> = [],
  pub readonly swishes: List<Swish> = [],
  // These are the two that met last, however long ago. The second is none if it was the striker.
  pub readonly latest: (Clink, Clink?)? = none,
  // The trace ends at this time, which stops soon after the last collision so that it can be read.
  pub readonly end: F64 = 0.0,
  last_heard: F64 = 0.0,
  next_id: Int = 0,
}

pub fn Trace.new() -> Trace { Trace {} }

pub fn Trace.add(edit self, collisions: [Collision], now: F64) {
  for Collision { first, second, speed, time } in collisions {
    id = @next_id
    @next_id += 2
    if (first.piece, second.piece) is (:pendant(left), :pendant(right)) {
      pair = (
        Clink { id, hook: first.hook, pendant: left, speed, time },
        Clink { id: id + 1, hook: second.hook, pendant: right, speed, time },
      )
      @clinks.extend([pair.0, pair.1])
      @latest = (pair.0, pair.1)
    } else if (first.piece, second.piece) is (:pendant(pendant), :striker) {
      clink = Clink { id, hook: none, pendant, speed, time }
      @clinks.push(clink)
      @latest = (clink, none)
    } else if @swishes.last() is some(last) and time < last.time + moment {
      @swishes[@swishes.size - 1].count += 1
    } else {
      @swishes.push(Swish { id, time })
    }
  }

  if not collisions.is_empty() { @last_heard = now }
  @end = min(now, @last_heard + lingering)
  start = @end - seconds_kept
  @clinks.retain(clink => clink.time > start)
  @swishes.retain(swish => swish.time > start)
}
