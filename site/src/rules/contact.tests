import ./design { Hanging }
import ./piece { Cut, Pendant, Piece, Shape }
import ./space { point }
import ./truck { Pose }

data Scattered { shape: Shape, cut: Cut, places: List<(u8, u8)> }

// Throws each strand's beads about in a small square, where many will touch.
fn scatter(all: [Scattered]) -> List<Strand> {
  List.filled_by(min(all.size, 6), hook => {
    Scattered { shape, cut, places } = all[hook]
    var strand = Strand(hook, Hanging { pendant: Pendant { shape, cut }, links: 3 }, Pose {})
    for i in 0..min(places.size, 4) {
      strand.beads[3 - i].position = point(F64(places[i].0) * 0.31, F64(places[i].1) * 0.17)
    }

    strand
  })
}

test "the contacts are those that measuring every pair finds" (all: List<Scattered>) {
  strands = scatter(all)
  found = contacts_in(strands)
  var expected = 0
  for left, one in strands {
    for right in left + 1..strands.size {
      for i, a in one.beads {
        for j, b in strands[right].beads {
          apart = (a.position.x - b.position.x).hypot(a.position.y - b.position.y)
          if apart >= a.radius + b.radius { continue }
          expected += 1
          expect found.has(Contact {
            first: Spot { hook: left, bead: i },
            second: Spot { hook: right, bead: j },
          })
        }
      }
    }
  }

  expect found.size == expected
}

test "two beads touch if they're nearer than their radii add up to" (x: i8, y: i8, radius: u8) {
  bead = Bead { piece: :link(20), radius: 4.5, mass: 1.0, length: 1.0 }
  other = Bead { ..bead, radius: F64(radius) / 8.0, position: point(F64(x) / 4.0, F64(y) / 4.0) }

  // In eighths of a unit it's all whole numbers, so a pair that only just meets is judged exactly.
  is_nearer = 4 * (Int(x) * x + Int(y) * y) < (36 + Int(radius)).pow(2)
  expect are_touching(bead, other) == is_nearer and are_touching(other, bead) == is_nearer
}

test "a touch is an impact only if it's new, and the pieces are closing fast enough" {
  (leaf, bell) = (Pendant { shape: :leaf, cut: 2 }, Pendant { shape: :bell, cut: 9 })
  var strands: List<Strand> = [
    Strand(0, Hanging { pendant: leaf, links: 3 }, Pose {}),
    Strand(1, Hanging { pendant: bell, links: 4 }, Pose {}),
  ]
  strands[0].beads[3].position = point(0.0, 0.0)
  strands[1].beads[4].position = point(12.0, 16.0)
  contacts = contacts_in(strands)
  expect contacts
    == [Contact { first: Spot { hook: 0, bead: 3 }, second: Spot { hook: 1, bead: 4 } }]

  for speed in [-100.0, 0.0, 23.0] {
    strands[0].beads[3].velocity = point(speed, 0.0)
    expect impacts_among(strands, contacts, []).is_empty()
  }

  // Three fifths of the leaf's speed is toward the bell.
  strands[0].beads[3].velocity = point(24.0, 0.0)
  expect impacts_among(strands, contacts, []) == contacts
  strands[0].beads[3].velocity = point(100.0, 0.0)
  expect impacts_among(strands, contacts, []) == contacts
  expect impacts_among(strands, contacts, contacts).is_empty()
  collision = collision_of(strands, contacts[0], 2.0)
  expect collision.first == Party { hook: 0, piece: Piece.pendant(leaf) }
  expect collision.second == Party { hook: 1, piece: Piece.pendant(bell) }
  expect collision.speed.is_near(60.0, 1e-9)
}
