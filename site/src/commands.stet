// What the toolbar and the keyboard's shortcuts do.
import widgets/shortcuts
import ./changes
import ./controls
import ./editor
import ./game
import ./messages
import ./pasture
import ./rules/plan { rope_step }
import ./sharing
import ./sound

pub table Command | label: Str                          | keys: Str {
  go_on           | "Let her graze, skip, or try again" | "g"
  shorten         | "Shorten the rope"                  | "["
  lengthen        | "Lengthen the rope"                 | "]"
  remove          | "Remove what's selected"            | "backspace"
  cancel          | "Cancel a drag or a selection"      | "escape"
  undo            | "Undo"                              | "mod+z"
  redo            | "Redo"                              | "mod+shift+z"
  start_over      | "Start this garden over"            | ""
  peek            | "Show the gardener's plan"          | ""
  share           | "Copy a link to this plan"          | ""
  mute            | "Mute the goat"                     | "m"
  help            | "How to play"                       | "?"
}

pub live available = Command.all.filter(command => match command {
  :go_on | :shorten | :lengthen if controls.is_laying_out => false
  :go_on | :share | :mute | :help => true
  _ if pasture.phase != :planning => false
  :peek => game.level.challenge() is not none
  :remove => controls.has_selection
  :undo => not game.history.earlier.is_empty()
  :redo => not game.history.later.is_empty()
  else => true
})

pub var shows_help = false
var listener = shortcuts.Listener()

pub fn shortcut_for(command: Command) -> shortcuts.Command<Command> {
  shortcuts.Command { id: command, label: command.label, keys: command.keys }
}

pub fn press(key: KeyEvent) {
  command = @listener.press(key, @available.map(shortcut_for)) else return

  // A key that's held down would otherwise flick these back and forth.
  if key.repeat and command is :go_on | :mute { return }
  run(command)
}

pub fn run(command: Command) {
  match command {
    :go_on => pasture.go_on()
    :shorten => editor.set_rope(game.plan.rope - rope_step)
    :lengthen => editor.set_rope(game.plan.rope + rope_step)
    :remove => controls.remove_selected()
    :cancel => controls.end(:moved_on)
    :undo => undo()
    :redo => redo()
    :start_over => start_over()
    :peek => peek()
    :share => sharing.copy_link()
    :mute => sound.toggle()
    :help => @shows_help = true
  }
}

fn undo() {
  controls.end(:moved_on)
  messages.dismiss()
  changes.undo()
}

fn redo() {
  controls.end(:moved_on)
  messages.dismiss()
  changes.redo()
}

fn start_over() {
  controls.end(:moved_on)
  changes.start_over()
}

fn peek() {
  plan = game.level.challenge()?.gardeners_plan else return
  controls.end(:moved_on)
  messages.show_borrowed("This is the gardener's plan.", changes.borrow(plan))
}

pub fn close_help() { @shows_help = false }
