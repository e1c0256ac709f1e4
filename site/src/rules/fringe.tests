import ./collision { Party }
import ./design { Hanging }
import ./patterns { Pattern }
import ./piece { Pendant, Piece }
import ./space { point }
import ./truck { Handling, Truck }

// tangles.tests uses these helpers too. They're here because `hold_out` reaches inside a Fringe.
pub const disk = Pendant { shape: :disk, cut: 15 }
pub const bell = Pendant { shape: :bell, cut: 12 }
const leaf = Pendant { shape: :leaf, cut: 3 }

pub fn fringe_of(hung: [(Int, Pendant, Int)]) -> Fringe {
  var design = Design.bare()
  for (hook, pendant, links) in hung { design.hang(hook, Hanging { pendant, links }, false) }
  Fringe(design)
}

pub fn run(edit fringe: Fringe, seconds: Int) -> List<Collision> {
  var collisions = List<Collision>()
  for step in 0..240 * seconds { collisions.append(fringe.step(Pose {}, F64(step) * tick)) }
  collisions
}

// Draws a finger along the whole fringe, from the left, at this height.
pub fn sweep(edit fringe: Fringe, speed: F64, y: F64 = 725.0) -> List<Collision> {
  var collisions = List<Collision>(), x = -440.0
  while x < 440.0 {
    fringe.brush(point(x, y), point(speed, 0.0))
    collisions.append(fringe.step(Pose {}, 0.0))
    x += speed * tick
  }

  collisions
}

// Holds each of these chains out, with its pendant this far to the right of its hook, and lets go.
pub fn hold_out(edit fringe: Fringe, offsets: [(Int, F64)]) {
  fringe.wake()
  for (hook, offset) in offsets {
    edit beads = fringe.strands[hook].beads
    top = beads[0].position - point(0.0, 13.0)
    across = offset / beads.sum(bead => bead.length)
    way = point(across, (1.0 - across * across).sqrt())
    for edit bead in beads { bead.position = top + way * (bead.position.y - top.y) }
  }
}

test "a fringe that has just been hung is still and silent, even when it's woken" {
  var fringe = Fringe(each(Pattern.all).design())
  expect fringe.is_still and run(edit fringe, 1).is_empty()
  fringe.swing(0, 0.0)
  expect not fringe.is_still
  expect run(edit fringe, 1).is_empty() and fringe.is_still
}

test "a swung disk hits the bell beside it once, and the leaf further off is never named" {
  var fringe = fringe_of([(4, disk, 6), (5, bell, 6), (9, leaf, 6)])
  fringe.swing(4, 120.0)
  collisions = run(edit fringe, 12)
  expect collisions.count(it => it.time < 0.3) == 1
  expect collisions.size > 1 and fringe.is_still
  for it in collisions {
    expect it.first.hook == 4 and it.first.piece == Piece.pendant(disk)
    expect it.second.hook == 5 and it.second.piece == Piece.pendant(bell)
  }
}

test "a pendant on a short chain hits its neighbor's links and not its pendant" {
  var fringe = fringe_of([(4, disk, 3), (5, bell, 9)])
  fringe.swing(4, 250.0)
  collisions = run(edit fringe, 3)
  expect collisions.any(it => it.first.piece == Piece.pendant(disk))
  expect collisions.all(it => it.second.piece is :link(_))
}

test "a pendant that slides on past a link hits it only once" {
  var fringe = fringe_of([(4, disk, 3), (5, bell, 9)])
  fringe.swing(4, 400.0)
  var touches = List<Int>(), impacts = 0
  for _ in 0..40 {
    contacts = contact.contacts_in(fringe.strands).filter(it => it.first.bead == 3)
    touches.append(contacts.map(it => it.second.bead))
    impacts += fringe.step(Pose {}, 0.0).count(it => it.first.piece is :pendant(_))
  }

  links_touched = Set.of(touches).size
  expect touches.size > 10 * links_touched and impacts == links_touched > 0
}

test "a strand that swings by itself makes no sound" {
  var fringe = fringe_of([(4, disk, 6)])
  fringe.swing(4, 500.0)
  expect run(edit fringe, 15).is_empty() and fringe.is_still
}

test "hanging one hook again leaves the others swinging" {
  var fringe = fringe_of([(4, disk, 6), (12, bell, 6)])
  fringe.swing(4, 200.0)
  _ = run(edit fringe, 1)
  swinging = fringe.strands[4]
  var design = Design.bare()
  design.hang(4, Hanging { pendant: disk, links: 6 }, false)
  design.hang(20, Hanging { pendant: leaf, links: 3 }, false)
  expect fringe.rehang(design) == [12, 20]
  expect fringe.strands[4] == swinging
  expect fringe.strands[12].beads.is_empty() and fringe.strands[20].beads.size == 4
}

test "a finger rings the fringe from left to right, and does nothing if it passes beneath" {
  var fringe = Fringe(Pattern.garland.design())
  expect sweep(edit fringe, 600.0, y: 830.0).is_empty() and fringe.is_still
  collisions = sweep(edit fringe, 600.0)
  expect collisions[0].first.hook <= 1 and collisions.any(it => it.second.hook == 22)
}

test "in a moving fringe, a piece that's quietly hung moves only as the last one there did" {
  var fringe = fringe_of([(4, disk, 6), (12, bell, 6)]), design = Design.bare()
  fringe.swing(4, 200.0)
  for hook in [4, 12, 20] {
    design.hang(hook, Hanging { pendant: leaf, links: 3 }, false)
  }

  fringe.rehang_quietly(design)
  expect not fringe.is_still
  expect [4, 12, 20].map(hook => fringe.strands[hook].pendant_bead().velocity.x)
    == [200.0, 0.0, 0.0]
}

// The hook and the bead of one piece, and then of another.
type Pair = (Int, Int, Int, Int)

// A plain version of what a step should report, which measures every pair of beads by itself.
fn seen_by_onlooker(strands: [Strand], edit touching: Set<Pair>, time: F64) -> List<Collision> {
  earlier = replace(edit touching, Set<Pair>())
  var collisions = List<Collision>()
  for right in 0..strands.size {
    for left in 0..right {
      for i, a in strands[left].beads {
        for j, b in strands[right].beads {
          (x, y) = (b.position.x - a.position.x, b.position.y - a.position.y)
          apart = (x * x + y * y).sqrt()
          if apart >= a.radius + b.radius { continue }
          touching.add((left, i, right, j))
          speed = ((a.velocity.x - b.velocity.x) * x + (a.velocity.y - b.velocity.y) * y) / apart
          if earlier.has((left, i, right, j)) or speed < 14.0 { continue }
          first = Party { hook: left, piece: a.piece }
          collisions.push(Collision {
            first,
            second: Party { hook: right, piece: b.piece },
            speed,
            time,
          })
        }
      }
    }
  }

  collisions
}

test "flung, driven and brushed, each step reports just what an onlooker sees" {
  set_time_limit(120s)
  var fringe = Fringe(each(Pattern.garland, Pattern.peepal).design()), truck = Truck()
  var touching = Set<Pair>(), busiest = 0, link_on_link = 0

  // Each strand is flung at its neighbor, so that many collide in the same step.
  for hook in 0..hook_count {
    fringe.swing(hook, if hook % 2 == 0 { 1500.0 } else { -1500.0 })
  }

  for step in 0..480 {
    time = F64(step) * tick
    truck.step(Handling { toward: 300.0 }, :track)
    fringe.brush(point(1500.0 * (time - 1.0), 725.0), point(1500.0, 0.0))
    if step == 360 { fringe.comb_out() }

    seen = seen_by_onlooker(fringe.strands, edit touching, time)
    reported = fringe.step(truck.body(), time)
    expect reported.map(it => (it.first, it.second, it.time))
      == seen.map(it => (it.first, it.second, it.time))
    for i, it in seen { expect reported[i].speed.is_near(it.speed, 1e-6) }

    busiest = max(busiest, seen.size)
    link_on_link += seen.count(it => (it.first.piece, it.second.piece) is (:link(_), :link(_)))
  }

  expect busiest > 10 and link_on_link > 100
}
