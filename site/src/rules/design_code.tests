import ./design { Hook }
import ./patterns { Pattern }

test "a design reads back as it was written" (pattern: Pattern, changes: List<(Hook, Hanging?)>) {
  var design = pattern.design()
  for (hook, hanging) in changes { design.hang(hook, hanging, false) }
  expect read(write(design)) == design
}

// People's saved fringes and links depend on this.
test "the code is as its description says" {
  var design = Design.bare()
  design.hang(0, Hanging { pendant: Pendant { shape: :bell, cut: 18 }, links: 8 }, false)
  design.hang(2, Hanging { pendant: Pendant { shape: :leaf, cut: 0 }, links: 3 }, false)
  design.hang(22, Hanging { pendant: Pendant { shape: :disk, cut: 7 }, links: 9 }, false)
  expect write(design) == "bs8---la3{"---".repeat(19)}dh9"
}

test "a damaged code is refused" {
  first = each("", "xs8", "bt8", "bA8", "bs2", "bs:", "b--", "bé", "bs8bs8")
  expect read("{first}{"---".repeat(22)}") is none
}

test "the ready-made fringes have the pieces that they've always had" {
  expect Pattern.all.map(it => write(it.design())) == [
    "lg5dn6ls7bn7ll7ds6lp5bl5li6dp7ln8bs8ln8dp7li6bl5lp5ds6ll7bn7ls7dn6lg5",
    "lg4li4li5lk5lk6ln6ln7ln7lp8lp8ls9ls9ls9lp8lp8ln7ln7ln6lk6lk5li5li4lg4",
    "bi5bp5bk4bq4bn5bk5bq4bn4bi5bq5bn4bi4bp4bk5bq5bn4bk4bq5bn5bi4bq4bn5bi5",
    "dr9dr9dr9dr9dr8do8do8do8dm7dm7dm7dk7dk6dk6dk6dh6dh5dh5df5df5df4df4df4",
  ]
}
