import ./design { Hook }
import ./patterns { Pattern }

test "a design reads back as it was written" (pattern: Pattern, changes: List<(Hook, Hanging?)>) {
  var design = pattern.design()
  for (hook, hanging) in changes { design.hang(hook, hanging, false) }
  expect read(write(design)) == design
}

// People's saved fringes and links depend on this.
test "the code is as its description says" {
  var design = Design.bare()
  design.hang(0, Hanging { pendant: Pendant { shape: :bell, cut: 18 }, links: 8 }, false)
  design.hang(2, Hanging { pendant: Pendant { shape: :leaf, cut: 0 }, links: 3 }, false)
  design.hang(22, Hanging { pendant: Pendant { shape: :disk, cut: 7 }, links: 9 }, false)
  expect write(design) == "bs8---la3{"---".repeat(19)}dh9"
}

test "a damaged code is refused" {
  first = each("", "xs8", "bt8", "bA8", "bs2", "bs:", "b--", "bé", "bs8bs8")
  expect read("{first}{"---".repeat(22)}") is none
}
