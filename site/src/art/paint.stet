// The enamels that everything is painted in.
import ../rules/notes
import ../rules/piece { Pendant }
import ../rules/tones { pitch }

pub const red: Literal = "#e5232f"
pub const orange: Literal = "#ff7a1a"
pub const yellow: Literal = "#ffc629"
pub const lime: Literal = "#9bd630"
pub const green: Literal = "#0b9a55"
pub const forest: Literal = "#06563c"
pub const sky: Literal = "#23c1dc"
pub const blue: Literal = "#1652c7"
pub const navy: Literal = "#14216b"
pub const violet: Literal = "#9a4be0"
pub const pink: Literal = "#ff4f9e"
pub const white: Literal = "#fff8e7"
pub const ink: Literal = "#1a1024"

const note_colors = [
  blue,
  violet,
  red,
  orange,
  green,
  lime,
  pink,
  violet,
  yellow,
  sky,
  blue,
  orange,
]

// Pendants of the same note have the same enamel.
pub fn enamel_of(pendant: Pendant) -> Literal { note_colors[notes.number(pitch(pendant)) % 12] }
