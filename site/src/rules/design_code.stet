// A design as a short word, for saving it and for putting it in a link.
//
// Each hook has three characters: the shape's initial, the cut as a letter from "a", and the number
// of links. So "bs8" is the largest bell on eight links. A bare hook is "---".
//
// The raag's name and a dot come first, as in "durga.", so that a link that's cut short can't pass
// for a Free fringe. That has no name, like every code from before there were raags.
import ./design { Design, Hanging, Links, hook_count }
import ./piece { Cut, Pendant, Shape }
import ./raag { Raag }

const bare = "---"

pub fn write(design: Design) -> Text {
  parts =
    design.hooks.map(hook => if hook is some(hanging) { write_hanging(hanging) } else { bare })
  heading_of(design.raag) + parts.join("")
}

fn heading_of(raag: Raag) -> Text {
  if raag == :free { "" } else { "{raag.name}." }
}

fn write_hanging(hanging: Hanging) -> Text {
  Pendant { shape, cut } = hanging.pendant
  "{Char(shape.name[0])}{Char(u8('a' + cut))}{hanging.links}"
}

// Gives none for anything that `write` wouldn't have written.
pub fn read(code: Str) -> Design? {
  start = code.size - 3 * hook_count
  if start < 0 { return none }
  raag = try Raag.all.first_where(it => heading_of(it).bytes == code.bytes[..start])
  var hooks = List<Hanging?>()
  for part in code.bytes[start..].chunks(3) {
    hooks.push(if part == bare.bytes { none } else { some(try read_hanging(part)) })
  }

  Design.of(raag, hooks)
}

fn read_hanging(part: [u8]) -> Hanging? {
  shape = try Shape.all.first_where(it => it.name[0] == part[0])
  cut = try Cut.of(Int(part[1]) - 'a')
  Hanging { pendant: Pendant { shape, cut }, links: try Links.of(Int(part[2]) - '0') }
}
