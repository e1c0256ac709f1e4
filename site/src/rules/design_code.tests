import ./design { Hook }
import ./patterns { Pattern }

test "a design reads back as it was written" (pattern: Pattern, changes: List<(Hook, Hanging?)>) {
  var design = pattern.design().tuned_to(:free)
  for (hook, hanging) in changes { design.hang(hook, hanging, false) }
  for raag in Raag.all {
    expect read(write(design.tuned_to(raag))) == design.tuned_to(raag)
  }
}

// People's saved fringes and links depend on this.
test "the code is as its description says" {
  var design = Design.bare()
  design.hang(0, Hanging { pendant: Pendant { shape: :bell, cut: 18 }, links: 8 }, false)
  design.hang(2, Hanging { pendant: Pendant { shape: :leaf, cut: 0 }, links: 3 }, false)
  design.hang(22, Hanging { pendant: Pendant { shape: :disk, cut: 7 }, links: 9 }, false)
  expect write(design) == "bs8---la3{"---".repeat(19)}dh9"
  expect write(design.tuned_to(:durga)) == "durga.bs8---lb3{"---".repeat(19)}di9"
}

test "a damaged code is refused" {
  first = each("", "xs8", "bt8", "bA8", "bs2", "bs:", "b--", "bé", "bs8bs8")
  expect read("{first}{"---".repeat(22)}") is none
}

test "a code is refused if its raag is unknown, or lacks one of its pendants" {
  bell = "bs8{"---".repeat(22)}"
  expect read("durga.{bell}") is not none
  expect read(each("tilang.", "malkauns.", "yaman.", "free.", "durga", ".", "Durga.", "é") + bell)
    is none
}

test "a code that's cut short is refused, wherever it's cut" {
  code = write(each(Pattern.all).design().tuned_to(each(Raag.all)))
  for size in 0..code.size { expect read(code[..size]) is none }
}

test "the ready-made fringes have the pieces that they've always had" {
  expect Pattern.all.map(it => write(it.design())) == [
    "bhupali.lg5dn6ls7bn7ll7ds6lp5bl5li6dp7ln8bs8ln8dp7li6bl5lp5ds6ll7bn7ls7dn6lg5",
    "durga.lg4li4li5lk5lk6ln6ln7ln7lp8lp8ls9ls9ls9lp8lp8ln7ln7ln6lk6lk5li5li4lg4",
    "tilang.bi5bp5bk4bq4bn5bk5bq4bn4bi5bq5bn4bi4bp4bk5bq5bn4bk4bq5bn5bi4bq4bn5bi5",
    "malkauns.dr9dr9dr9dr9dr8do8do8do8dm7dm7dm7dk7dk6dk6dk6dh6dh5dh5df5df5df4df4df4",
  ]
}
