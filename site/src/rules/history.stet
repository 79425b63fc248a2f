// A garden's current step, with those that Undo and Redo lead to. They're saved together, so that a
// plan is never saved over another without the way back. Each is in the text that step.stet gives.
import json { Json }

const most_steps = 200

// Both lists are oldest first.
pub type History {
  pub readonly earlier: List<Text>,
  pub readonly current: Text,
  pub readonly later: List<Text>,
}

pub History is Json

pub fn History.new(step: Str) -> History { History { earlier: [], current: step, later: [] } }

spec fn in_order(history: History) -> [Text] { history.earlier + [history.current] + history.later }

pub spec fn undone(history: History) -> History {
  var after = history
  after.undo()
  after
}

// An edit that `amends` the last one is undone along with it.
pub fn History.adopt(edit self, step: Str, amends: Bool) {
  claim @current == step and @later.is_empty()

  // The page promises this when it shows a link's plan, or the gardener's.
  claim amends or undone(self).current == old @current

  // A step is only forgotten once there are 200 newer ones.
  spec steps = if amends { old @earlier } else { old @earlier + [old @current] }
  claim @earlier == steps[max(steps.size - 200, 0)..]

  if not amends { @earlier.push(copy @current) }
  @earlier.remove_range(0, max(@earlier.size - most_steps, 0))
  @current = step
  @later.clear()
}

pub fn History.undo(edit self) {
  claim in_order(self) == in_order(old self)
  claim @earlier.size == max(old @earlier.size - 1, 0)

  previous = @earlier.pop() else return
  @later.insert(0, replace(edit @current, previous))
}

pub fn History.redo(edit self) {
  claim in_order(self) == in_order(old self)
  claim @later.size == max(old @later.size - 1, 0)

  if @later.is_empty() { return }
  next = @later.remove(0)
  @earlier.push(replace(edit @current, next))
}
