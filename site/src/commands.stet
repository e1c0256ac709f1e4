// What the keyboard can do.
import widgets/shortcuts { Command, Listener }
import ./edits
import ./speaker
import ./workshop
import ./yard

type Id = press | brush | drive | mute | undo | redo | hear | flick

live everywhere: List<Command<Id>> = [
  Command { id: :press, label: "Press the springs", keys: "s" },
  Command { id: :brush, label: "Brush the fringe", keys: "b" },
  Command { id: :drive, label: "Drive over the ruts", keys: "d" },
  Command { id: :mute, label: "Mute", keys: "m" },
  Command { id: :undo, label: "Undo", keys: "mod+z" },
  Command { id: :redo, label: "Redo", keys: "mod+shift+z" },
]

const in_decorate: List<Command<Id>> = [
  Command { id: :hear, label: "Hear it", keys: "h" },
  Command { id: :flick, label: "Flick", keys: "f" },
]

live all = if workshop.is_open { @everywhere + in_decorate } else { @everywhere }

var listener = Listener()

pub fn press(event: KeyEvent) {
  id = @listener.press(event, @all) else return

  // A key that's held down would otherwise turn driving or muting on and off, over and over.
  if event.repeat and id is not (:undo | :redo) { return }

  match id {
    :press => yard.play(:press)
    :brush => yard.play(:brush)
    :drive => yard.play(:drive)
    :mute => speaker.toggle_mute()
    :undo => edits.step(:back)
    :redo => edits.step(:forward)
    :hear => workshop.hear()
    :flick => workshop.flick()
  }
}
