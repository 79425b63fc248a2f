// Every change to a garden's history: a new step, Undo or Redo.
import ./game
import ./rules/arrival
import ./rules/entry { Entry }
import ./rules/history { History }
import ./rules/layout { Layout }
import ./rules/levels { Level }
import ./rules/plan { Plan }
import ./rules/step { Step }
import ./saves

// An edit that `amends` the last one is undone along with it.
pub fn adopt(plan: Plan, amends: Bool = false) {
  make_edit(Step(game.level, game.entry.edited_to(plan)), amends: amends)
}

pub fn start_over() {
  make_edit(Step(game.level, Entry { plan: game.level.opening_plan }))
}

pub fn lay_out(layout: Layout) { make_edit(Step { layout, entry: game.entry }) }

// These two return false if the garden has this already, and so there's nothing to undo.
pub fn borrow(plan: Plan) -> Bool { receive(game.level, Step(game.level, Entry.borrowed(plan))) }

pub fn copy_to_my_garden(layout: Layout, entry: Entry) -> Bool {
  receive(saves.my_garden, Step { layout, entry })
}

pub fn undo() { revise(game.level, (edit it) => it.undo()) }

pub fn redo() { revise(game.level, (edit it) => it.redo()) }

// An edit is compared with what's shown, since it was made from that. So one that changes nothing
// can't go over a step of another tab's that this one has yet to hear of.
fn make_edit(next: Step, amends: Bool = false) {
  vet(game.level, next)
  shown = Step(game.level, game.entry)
  if not shown.is_changed_by(next) { return }

  // If the last edit was another tab's, its plan stays a step to undo.
  revise(game.level, (edit it) => it.adopt(next.write(), amends and it.current == shown.write()))
}

// What arrives from elsewhere is compared with what's saved, since that's what Undo would bring
// back.
fn receive(level: Level, next: Step) -> Bool {
  vet(level, next)
  revise(level, (edit it) => arrival.receive(edit it, level, next))
}

fn vet(level: Level, next: Step) {
  if not next.is_allowed_in(level) { panic("a step that breaks the limits got through") }
}

fn revise<R: Owned>(level: Level, change: pure fn(edit History) -> R) -> R {
  answer = saves.change_history(level, change)
  game.catch_up()
  answer
}
