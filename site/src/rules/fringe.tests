import ./contact { bead_at }
import ./design { Hanging }
import ./patterns { Pattern }
import ./piece { Pendant, Piece }
import ./space { point }

const disk = Pendant { shape: :disk, cut: 15 }
const bell = Pendant { shape: :bell, cut: 12 }
const leaf = Pendant { shape: :leaf, cut: 3 }

fn fringe_of(hung: [(Int, Pendant, Int)]) -> Fringe {
  var design = Design.bare()
  for (hook, pendant, links) in hung { design.hang(hook, Hanging { pendant, links }, false) }
  Fringe(design)
}

fn run(edit fringe: Fringe, seconds: Int) -> List<Collision> {
  var collisions = List<Collision>()
  for step in 0..240 * seconds { collisions.append(fringe.step(Pose {}, F64(step) * tick)) }
  collisions
}

test "a fringe that has just been hung is still and silent, even when it's woken" {
  var fringe = Fringe(each(Pattern.all).design())
  expect fringe.is_still and run(edit fringe, 1).is_empty()
  fringe.swing(0, 0.0)
  expect not fringe.is_still
  expect run(edit fringe, 1).is_empty() and fringe.is_still
}

test "a swung disk strikes the bell beside it once, and the leaf further off is never named" {
  var fringe = fringe_of([(4, disk, 6), (5, bell, 6), (9, leaf, 6)])
  fringe.swing(4, 120.0)
  collisions = run(edit fringe, 12)
  expect collisions.count(it => it.time < 0.3) == 1
  expect collisions.size > 1 and fringe.is_still
  for it in collisions {
    expect it.first.hook == 4 and it.first.piece == Piece.pendant(disk)
    expect it.second.hook == 5 and it.second.piece == Piece.pendant(bell)
  }
}

test "a pendant on a short chain strikes its neighbor's links and not its pendant" {
  var fringe = fringe_of([(4, disk, 3), (5, bell, 9)])
  fringe.swing(4, 250.0)
  collisions = run(edit fringe, 3)
  expect collisions.any(it => it.first.piece == Piece.pendant(disk))
  expect collisions.all(it => it.second.piece is :link(_))
}

test "a pendant that slides on past a link strikes it only once" {
  var fringe = fringe_of([(4, disk, 3), (5, bell, 9)])
  fringe.swing(4, 400.0)
  var touches = List<Int>(), strikes = 0
  for _ in 0..40 {
    contacts = contact.contacts_in(fringe.strands).filter(it => it.first.bead == 3)
    touches.append(contacts.map(it => it.second.bead))
    strikes += fringe.step(Pose {}, 0.0).count(it => it.first.piece is :pendant(_))
  }

  links_touched = Set.of(touches).size
  expect touches.size > 10 * links_touched and strikes == links_touched > 0
}

test "a strand that swings by itself makes no sound" {
  var fringe = fringe_of([(4, disk, 6)])
  fringe.swing(4, 500.0)
  expect run(edit fringe, 15).is_empty() and fringe.is_still
}

test "hanging one hook again leaves the others swinging" {
  var fringe = fringe_of([(4, disk, 6), (12, bell, 6)])
  fringe.swing(4, 200.0)
  _ = run(edit fringe, 1)
  swinging = fringe.strands[4]
  var design = Design.bare()
  design.hang(4, Hanging { pendant: disk, links: 6 }, false)
  design.hang(20, Hanging { pendant: leaf, links: 3 }, false)
  expect fringe.rehang(design) == [12, 20]
  expect fringe.strands[4] == swinging
  expect fringe.strands[12].beads.is_empty() and fringe.strands[20].beads.size == 4
}

// Draws a finger along the whole fringe, from the left, at this height.
fn sweep(edit fringe: Fringe, speed: F64, y: F64 = 725.0) -> List<Collision> {
  var collisions = List<Collision>(), x = -440.0
  while x < 440.0 {
    fringe.brush(point(x, y), point(speed, 0.0))
    collisions.append(fringe.step(Pose {}, 0.0))
    x += speed * tick
  }

  collisions
}

test "a finger rings the fringe from left to right, and does nothing if it passes beneath" {
  var fringe = Fringe(Pattern.garland.design())
  expect sweep(edit fringe, 600.0, y: 830.0).is_empty() and fringe.is_still
  collisions = sweep(edit fringe, 600.0)
  expect collisions[0].first.hook <= 1 and collisions.any(it => it.second.hook == 22)
}

// The widest gap between two links that have caught.
fn widest_tangle(fringe: Fringe) -> F64 {
  gaps = fringe.tangles.pairs.map(
    pair => (
      bead_at(fringe.strands, pair.first).position - bead_at(fringe.strands, pair.second).position
    ).length()
  )
  gaps.max() else 0.0
}

test "a gentle brush tangles nothing, and a rough one leaves tangles until they're combed out" {
  var fringe = Fringe(Pattern.peepal.design())
  _ = sweep(edit fringe, 200.0)
  expect fringe.tangles.pairs.is_empty()
  _ = sweep(edit fringe, 1500.0)
  _ = run(edit fringe, 15)
  expect fringe.is_still and fringe.tangles.pairs.size > 0 and widest_tangle(fringe) < 6.0
  expect run(edit fringe, 2).is_empty()

  fringe.comb_out()
  _ = run(edit fringe, 15)
  expect fringe.is_still and fringe.tangles.pairs.is_empty()
}

test "taking down a tangled strand frees the other" {
  var design = Pattern.peepal.design(), fringe = Fringe(Pattern.peepal.design())
  _ = sweep(edit fringe, 1500.0)
  before = fringe.tangles.pairs
  design.hang(before[0].second.hook, none, false)
  _ = fringe.rehang(design)
  expect fringe.tangles.pairs == before[1..].list()
  _ = run(edit fringe, 1)
}
