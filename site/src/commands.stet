// What the toolbar and the keyboard's shortcuts do.
import widgets/shortcuts
import ./changes
import ./editor
import ./game
import ./landscaper
import ./messages
import ./pasture
import ./rules/plan { rope_step }
import ./sharing
import ./sound

pub table Command | label: Str                          | keys: Str {
  go_on           | "Let her graze, skip, or try again" | "g"
  shorten         | "Shorten the rope"                  | "["
  lengthen        | "Lengthen the rope"                 | "]"
  remove          | "Remove what's selected"            | "backspace"
  cancel          | "Cancel a drag or a selection"      | "escape"
  undo            | "Undo"                              | "mod+z"
  redo            | "Redo"                              | "mod+shift+z"
  start_over      | "Start this garden over"            | ""
  peek            | "Show the gardener's plan"          | ""
  share           | "Copy a link to this plan"          | ""
  mute            | "Mute the goat"                     | "m"
  help            | "How to play"                       | "?"
}

pub live available = Command.all.filter(command => match command {
  :go_on | :shorten | :lengthen if landscaper.is_at_work => false
  :go_on | :share | :mute | :help => true
  _ if pasture.phase != :planning => false
  :peek => game.level.challenge() is not none
  :remove => editor.has_selection
  :undo => not game.history.earlier.is_empty()
  :redo => not game.history.later.is_empty()
  else => true
})

pub var shows_help = false
var listener = shortcuts.Listener()

pub fn shortcut_for(command: Command) -> shortcuts.Command<Command> {
  shortcuts.Command { id: command, label: command.label, keys: command.keys }
}

pub fn press(key: KeyEvent) {
  command = @listener.press(key, @available.map(shortcut_for)) else return

  // A key that's held down would otherwise flick these back and forth.
  if key.repeat and command is :go_on | :mute { return }
  run(command)
}

pub fn run(command: Command) {
  match command {
    :go_on => pasture.go_on()
    :shorten => editor.set_rope(game.plan.rope - rope_step)
    :lengthen => editor.set_rope(game.plan.rope + rope_step)
    :remove => editor.remove_selected()
    :cancel => editor.let_go()
    :undo => editor.undo()
    :redo => editor.redo()
    :start_over => editor.start_over()
    :peek => peek()
    :share => sharing.copy_link()
    :mute => sound.toggle()
    :help => @shows_help = true
  }
}

fn peek() {
  plan = game.level.challenge()?.gardeners_plan else return
  editor.let_go()
  messages.show_borrowed("This is the gardener's plan.", changes.borrow(plan))
}

pub fn close_help() { @shows_help = false }
