// The keyboard's shortcuts, which all work on the tanks' screen.
import widgets/shortcuts { Command }
import ./rules/equipment { Treatment }
import ./screens
import ./session
import ./views/fill
import ./views/tanks

pub type Shortcut = hold(Treatment) | scatter | undo

pub const commands: List<Command<Shortcut>> = Treatment.all.map(treatment => {
  Command {
    id: Shortcut.hold(treatment),
    label: "Pick {treatment.label}",
    keys: "{Int(treatment) + 1}",
  }
})
  + [
    Command { id: Shortcut.scatter, label: "Scatter the treatment", keys: "s" },
    Command { id: Shortcut.undo, label: "Undo a change to the plan", keys: "mod+z" },
  ]

var listener = shortcuts.Listener()

pub fn press(key: KeyEvent) {
  if screens.current != :tanks { return }
  shortcut = @listener.press(key, commands) else return
  match shortcut {
    :hold(treatment) => tanks.hold(treatment)
    :scatter => if tanks.is_planning { fill.scatter(tanks.held) }
    :undo => if tanks.is_planning { session.undo_draft() }
  }
}
