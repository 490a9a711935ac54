// The keyboard shortcuts that work anywhere on the page.
import widgets/shortcuts { Command }
import ./game
import ./history
import ./marking
import ./pen
import ./pencil
import ./supposition { Ending }

pub type Shortcut = hint | switch_tool | pencil | end(Ending) | opposite | undo | redo

pub const all: List<Command<Shortcut>> = [
  Command { id: :hint, label: "Ask for a hint, and then mark it", keys: "h" },
  Command { id: :switch_tool, label: "Switch between Cross and Boat", keys: "t" },
  Command { id: :pencil, label: "Pencil: begin a supposition", keys: "p" },
  Command { id: :end(:drop_it), label: "Drop it: rub out the pencil", keys: "d" },
  Command { id: :end(:ink_it), label: "Ink it, if there's no warning", keys: "i" },
  Command {
    id: :opposite,
    label: "Ink the opposite of one wrong guess, or Pencil the opposite of the last of several",
    keys: "o",
  },
  Command { id: :undo, label: "Undo", keys: "mod+z" },
  Command { id: :redo, label: "Redo", keys: "mod+shift+z" },
]

var listener = shortcuts.Listener()

pub fn press_key(event: KeyEvent) {
  shortcut = @listener.press(event, all) else return
  if event.repeat and shortcut is not :undo | :redo { return }
  pen.lift()
  match shortcut {
    :hint => if game.advice is none { marking.ask_for_hint() } else { marking.take_hint() }
    :switch_tool => pen.choose_tool(pen.other_tool())
    :pencil => pencil.begin_supposition()
    :end(ending) => pencil.end_supposition(ending)
    :opposite if pencil.can_pencil_the_opposite => pencil.pencil_the_opposite()
    :opposite => pencil.end_supposition(:ink_the_opposite)
    :undo => history.step_back()
    :redo => history.step_forward()
  }
}
