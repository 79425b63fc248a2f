// The latest message for the player, which hint.stet shows for a few seconds.

pub data Message { text: Text, is_error: Bool }

pub var current: Message? = none

pub action show(text: Str, is_error: Bool = false) {
  restart if running

  @current = Message { text, is_error }
  await sleep(5s)
  dismiss()
}

pub fn dismiss() { @current = none }
