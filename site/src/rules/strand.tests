import ./design { most_links }
import ./piece { Shape, largest_cut }

fn leaf_on(links: Int) -> Strand {
  Strand(11, Hanging { pendant: Pendant { shape: :leaf, cut: 0 }, links }, Pose {})
}

// Returns how far the pendant is to the right of the hook after each step.
fn swing(edit strand: Strand, steps: Int) -> List<F64> {
  var offsets = List<F64>()
  for _ in 0..steps {
    strand.drift(0.75)
    strand.tighten(Pose {})
    offsets.push(strand.pendant_bead().position.x)
  }

  offsets
}

test "a new strand hangs straight down from its hook, and stays there" {
  var strand = leaf_on(4)
  expect swing(edit strand, 240).all(x => x.abs() < 0.1)

  // That's four links of 13, and then 3 more and three quarters of the leaf's width of 20.52.
  expect strand.pendant_bead().position.y.is_near(632.0 + 52.0 + 18.39, 0.01)
}

// The tests of sound try links of just these widths.
test "a strand is its pendant under links of 16 to 22 mm" (hook: Hook, hanging: Hanging) {
  pieces = Strand(hook, hanging, Pose {}).beads.map(bead => bead.piece)
  expect pieces.size == hanging.links + 1 and pieces.last() == Piece.pendant(hanging.pendant)
  expect pieces[..hanging.links].all(piece => piece is :link(16..=22))
}

test "a strand swings about as a pendulum of its length would" {
  links = each(3, 9)
  var strand = leaf_on(links)
  length = strand.pendant_bead().position.y - hook_y
  for edit bead in strand.beads { bead.velocity.x = bead.position.y - hook_y }

  half_swing = swing(edit strand, 480).find_where(x => x < 0.0) else 0
  expect 0.85 < F64(half_swing) * tick / (3.1416 * (length / gravity).sqrt()) < 1.02
}

test "a pendant that's flung stays on its chain" (x: i16, y: i16) {
  var strand = leaf_on(most_links)
  length = strand.pendant_bead().position.y - hook_y
  strand.beads[most_links].velocity = point(F64(x), F64(y))
  for _ in 0..60 {
    _ = swing(edit strand, 1)
    expect (strand.pendant_bead().position - hook_place(11)).length() <= length + 1e-6
  }
}

test "the widest pendants hang clear of each other" {
  expect 2.0 * radius_of(Pendant { shape: each(Shape.all), cut: largest_cut }) < hook_spacing - 1.0
}
