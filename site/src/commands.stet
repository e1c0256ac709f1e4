// What the keyboard can do.
import widgets/shortcuts { Command }
import ./speaker
import ./yard

pub type Id = press | brush | drive | mute

pub live all: List<Command<Id>> = [
  Command { id: :press, label: "Press the springs", keys: "s" },
  Command { id: :brush, label: "Brush the fringe", keys: "b" },
  Command { id: :drive, label: "Drive over the ruts", keys: "d" },
  Command { id: :mute, label: "Mute", keys: "m" },
]

pub fn run(id: Id) {
  match id {
    :press => yard.press_springs()
    :brush => yard.brush_fringe()
    :drive => yard.toggle_driving()
    :mute => speaker.toggle_mute()
  }
}
