// The garden that this tab is playing, and the plan for it. They're the saved ones, unless another
// tab has changed those and this one has yet to catch up.
import ./rules/levels { Level }
import ./rules/step { entry_in }
import ./saves

pub var level = saves.last_visited()
pub live history = saves.history_of(@level)
live saved_entry = entry_in(@history.current, @level)

pub var entry = @saved_entry
pub live plan = @entry.plan
pub live is_borrowed = @entry.is_borrowed

pub live row = saves.gardens.map(it => if it.id() == @level.id() { @level } else { it })
pub live is_behind = @level != saves.garden_named(@level.id()) or @entry != @saved_entry

// This covers Undo and a change of garden too, where changes.stet has no new step to check.
tested claim @level.objection_to(@plan) is none

pub fn catch_up() {
  @level = saves.garden_named(@level.id())
  @entry = @saved_entry
}

pub fn open(next: Level) {
  if next.id() != @level.id() { saves.keep_visit(next) }
  @level = next
  catch_up()
}
