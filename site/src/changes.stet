// Every change to a garden's history: a new step, Undo or Redo.
import ./game
import ./rules/copying { copy_into }
import ./rules/entry { Entry }
import ./rules/history { History }
import ./rules/homemade { my_garden }
import ./rules/layout { Layout }
import ./rules/plan { Plan }
import ./rules/step { entry_in, write_step }
import ./saves

// An edit that `amends` the last one is undone along with it.
pub fn adopt(next: Plan, amends: Bool = false) { enter(game.entry.edited_to(next), amends) }

pub fn start_over() { enter(Entry { plan: game.level.opening_plan }, false) }

fn enter(next: Entry, amends: Bool) {
  vet(next.plan)
  if next == game.entry { return }
  (shown, text) = (write_step(game.entry, game.level), write_step(next, game.level))

  // If the last edit was another tab's, its plan stays a step to undo.
  revise((edit it) => it.adopt(text, amends and it.current == shown))
}

pub fn lay_out(next: Layout) {
  if game.level.kind is not :mine(_) or next.flaw_under(game.plan) is not none {
    panic("the editor let a bad layout through")
  }

  if game.level.kind == :mine(next) { return }
  step = write_step(game.entry, my_garden(next))
  revise((edit it) => it.adopt(step, false))
}

// What the garden already has is the saved plan, which a tab where the goat was loose may not show.
// Returns false if that's this very plan, and so there's nothing to undo.
pub fn borrow(other: Plan) -> Bool {
  vet(other)
  here = copy game.level
  revise((edit it) => {
    saved = entry_in(it.current, here)
    next = saved.replaced_by(other)
    if next != saved { it.adopt(write_step(next, here), false) }
    next != saved
  })
}

// Returns false if My Garden already has this layout and this plan.
pub fn take_copy(layout: Layout, copied: Entry) -> Bool {
  if game.level.kind is not :mine(_) or layout.flaw_under(copied.plan) is not none {
    panic("a bad copy got through")
  }

  revise((edit it) => copy_into(edit it, layout, copied))
}

fn vet(next: Plan) {
  if game.level.objection_to(next) is not none { panic("the editor let a bad plan through") }
}

pub fn undo() { revise((edit it) => it.undo()) }

pub fn redo() { revise((edit it) => it.redo()) }

fn revise<R: Owned>(change: pure fn(edit History) -> R) -> R {
  answer = saves.change_history(game.level, change)
  game.catch_up()
  answer
}
