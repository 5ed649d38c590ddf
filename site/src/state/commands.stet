// The keyboard shortcuts.
import widgets/shortcuts { Command }
import ../rules/strokes { Tool }
import ./document
import ./painting
import ./pending_typing

pub type Action = undo | redo | pick(Tool) | help

const undo_keys = "mod+z"
const redo_keys = "mod+shift+z"

pub var shows_help = false
var listener = shortcuts.Listener()

pub live available = {
  var all: List<Command<Action>> = [
    Command { id: Action.undo, label: "Undo", keys: undo_keys },
    Command { id: Action.redo, label: "Redo", keys: redo_keys },
    Command { id: Action.pick(:eraser), label: "Erase", keys: "e" },
    Command { id: Action.pick(:mover), label: "Move a window", keys: "m" },
    Command { id: Action.help, label: "How it counts", keys: "?" },
  ]
  for index, program in document.saved.programs {
    if index >= 9 { break }
    all.push(Command {
      id: Action.pick(:brush(program.id)),
      label: "Paint {program.name}",
      keys: "{index + 1}",
    })
  }

  all
}

pub fn press(event: KeyEvent) {
  // A field's own Undo puts back its text, but not what entering that text did to the plan.
  keys = shortcuts.keys_of(event)
  is_for_plan = (keys == undo_keys or keys == redo_keys) and not pending_typing.exists()
  key = KeyEvent { ..event, in_text_field: event.in_text_field and not is_for_plan }
  if @listener.press(key, @available) is some(chosen) { run(chosen) }
}

pub fn run(chosen: Action) {
  match chosen {
    // A stroke that's under way is the latest change, so it's the one that Undo takes back.
    :undo => if painting.stroke is none { document.undo_step() } else { painting.cancel() }
    :redo => document.redo_step()
    :pick(tool) => painting.choose(tool)
    :help => @shows_help = true
  }
}

pub fn close_help() { @shows_help = false }
