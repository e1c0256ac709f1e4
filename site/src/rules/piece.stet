// The pieces of metal that a fringe is made of.

pub table Shape | label: Str {
  leaf          | "Leaf"
  disk          | "Disk"
  bell          | "Bell"
}

pub const largest_cut = 18

// Pendants come in stock sizes, counted from the smallest.
pub type Cut = Int where 0 <= it <= largest_cut

pub data Pendant { shape: Shape, cut: Cut }

// The width in millimeters. A tone falls with the square of the width, so 24 steps to double the
// width make each step a semitone.
pub fn Pendant.width(self) -> F64 { 36.0 * (F64(@cut) / 24.0).exp2() }

// Such as "48 mm leaf".
pub fn Pendant.name(self) -> Text { "{@width().to_fixed(0)} mm {@shape.name}" }

// Anything that can be in a collision. A link's width is in millimeters. The striker is a small
// steel bar that taps the piece in hand.
pub type Piece = pendant(Pendant) | link(width: u8) | striker

expect Pendant { shape: :leaf, cut: 0 }.name() == "36 mm leaf"
expect Pendant { shape: :bell, cut: largest_cut }.name() == "61 mm bell"

test "no two stock sizes have the same name" (cut: Cut, other: Cut) {
  is_same = Pendant { shape: :disk, cut }.name() == Pendant { shape: :disk, cut: other }.name()
  expect is_same == (cut == other)
}
