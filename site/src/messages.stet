// The latest message for the player, which hint.stet shows for a few seconds.
import ./game
import ./rules/history { History }

// One that says what Undo will do is true only of the `steps` that the garden had then.
pub data Message { text: Text, is_error: Bool, steps: History? }

var latest: Message? = none

pub live current: Message? = if @latest?.steps is some(steps) and steps != game.history {
  none
} else {
  @latest
}

pub action show(text: Str, is_error: Bool = false, promises_undo: Bool = false) {
  restart if running

  @latest = Message { text, is_error, steps: if promises_undo { game.history } else { none } }
  await sleep(5s)
  dismiss()
}

// `source` is a sentence that says where the plan came from, and `is_step` is whether it made one.
pub fn show_borrowed(source: Str, is_step: Bool) {
  if is_step {
    show("{source} Undo brings yours back.", promises_undo: true)
  } else {
    show("You already have this plan.")
  }
}

pub fn dismiss() { @latest = none }
