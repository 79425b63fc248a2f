// A garden's plan, with the steps that Undo and Redo can take from it. They're saved together, so
// that a plan is never saved over another without the way back. Each is in notation.stet's text.
import json { Json }

const most_steps = 200

// Both lists are oldest first.
pub type Drafts {
  pub readonly earlier: List<Text>,
  pub readonly current: Text,
  pub readonly later: List<Text>,
}

pub Drafts is Json

pub fn Drafts.new(plan: Str) -> Drafts { Drafts { earlier: [], current: plan, later: [] } }

spec fn in_order(drafts: Drafts) -> [Text] { drafts.earlier + [drafts.current] + drafts.later }

// An edit that `amends` the last one is undone along with it.
pub fn Drafts.adopt(edit self, plan: Str, amends: Bool) {
  claim @current == plan and @later.is_empty()

  // A step is only forgotten once there are 200 newer ones.
  spec steps = if amends { old @earlier } else { old @earlier + [old @current] }
  claim @earlier == steps[max(steps.size - 200, 0)..]

  if not amends { @earlier.push(copy @current) }
  @earlier.remove_range(0, max(@earlier.size - most_steps, 0))
  @current = plan
  @later.clear()
}

pub fn Drafts.undo(edit self) {
  claim in_order(self) == in_order(old self)
  claim @earlier.size == max(old @earlier.size - 1, 0)

  previous = @earlier.pop() else return
  @later.insert(0, replace(edit @current, previous))
}

pub fn Drafts.redo(edit self) {
  claim in_order(self) == in_order(old self)
  claim @later.size == max(old @later.size - 1, 0)

  if @later.is_empty() { return }
  next = @later.remove(0)
  @earlier.push(replace(edit @current, next))
}

// The page promises this when it shows a link's plan, or the gardener's.
pub proof fn undo_brings_yours_back(yours: Drafts, other: Str) {
  claim after_a_look_at(other, yours).current == yours.current
}

spec fn after_a_look_at(other: Str, yours: Drafts) -> Drafts {
  var drafts = yours
  drafts.adopt(other, false)
  drafts.undo()
  drafts
}
