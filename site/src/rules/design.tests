import ./design_code
import ./patterns { Pattern }
import ./tones { pitch }

fn code_after(code: Str, direction: Direction) -> Text? {
  design = design_code.read(code) else panic("the test's code is damaged")
  design.shifted(direction).map(it => design_code.write(it))
}

const rest_bare = "---".repeat(19)

test "a Free fringe moves by one size, and keeps its shapes, chains and bare hooks" {
  expect code_after("lb3---dj9br5{rest_bare}", :higher) == "la3---di9bq5{rest_bare}"
  expect code_after("lb3---dj9br5{rest_bare}", :lower) == "lc3---dk9bs5{rest_bare}"
}

// These ring at E6, B5 and A6. They rise to F♯6, D6 and B6, and fall to D6, A5 and F♯6.
test "in a raag, each pendant moves to the raag's next note, however far that is" {
  code = "bhupali.ln3---dn9bn5{rest_bare}"
  expect code_after(code, :higher) == "bhupali.ll3---dk9bl5{rest_bare}"
  expect code_after(code, :lower) == "bhupali.lp3---dp9bq5{rest_bare}"
}

test "one pendant with no next size holds back the whole fringe, on whichever hook it is" {
  // The last two aren't the ends of the stock sizes, but their raags have none beyond them.
  (heading, last, direction) = each(
    ("", "la7", Direction.higher),
    ("", "ls7", Direction.lower),
    ("bhupali.", "lb7", Direction.higher),
    ("malkauns.", "lr7", Direction.lower),
  )
  for hook in 0..23 {
    code = "{heading}{"lp7".repeat(hook)}{last}{"lp7".repeat(22 - hook)}"
    expect Direction.all.filter(it => code_after(code, it) is none) == [direction]
  }
}

expect Direction.all.all(it => Design.bare().shifted(it) is none)

test "each step moves every pendant's pitch the same way, and the opposite step takes it back" (
  pattern: Pattern,
  raag: Raag,
  changes: List<(Hook, Hanging?)>,
) {
  var design = pattern.design().tuned_to(raag)
  for (hook, hanging) in changes { design.hang(hook, tuned(raag, hanging), false) }
  for (direction, back) in [(Direction.higher, Direction.lower), (:lower, :higher)] {
    while design.shifted(direction) is some(next) {
      for hook, hanging in design.hooks {
        was = hanging else continue
        now = next.hooks[hook] else panic("a pendant has gone")
        ratio = pitch(now.pendant) / pitch(was.pendant)
        expect if direction == :higher { ratio > 1.05 } else { ratio < 1.0 / 1.05 }
      }

      expect next.shifted(back) == design
      design = next
    }
  }
}
