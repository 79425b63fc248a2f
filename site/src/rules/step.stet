// The text of one step in a garden's history, which is `LAYOUT:borrowed:PLAN`. Only My Garden's
// steps have the layout, and only a borrowed plan has the mark. notation.stet gives the layout and
// the plan.
import ./entry { Entry }
import ./layout { Layout, first_layout }
import ./levels { Level }
import ./notation { a_layout_has_no_colon, parse_layout, parse_plan, write_layout, write_plan }
import ./plan { keeps_limits }

// Only a saved plan can have this before it, and never a link's. Plans that were saved before there
// was borrowing lack it, so they're the player's own.
const borrowed_mark = "borrowed:"

// A step in My Garden starts with its layout, so that the two are saved and undone together.
pub fn write_step(entry: Entry, level: Level) -> Text {
  :mine(layout) = level.kind else return write_entry(entry)
  "{write_layout(layout)}:{write_entry(entry)}"
}

fn write_entry(entry: Entry) -> Text {
  if entry.is_borrowed { borrowed_mark + write_plan(entry.plan) } else { write_plan(entry.plan) }
}

// Text that's damaged gives the layout that My Garden starts with.
pub fn layout_in(step: Str) -> Layout { parse_layout(step.cut(':').0) else first_layout }

pub fn entry_in(step: Str, level: Level) -> Entry {
  parse_entry(if level.kind is :mine(_) { step.cut(':').1 else "" } else { step }, level)
}

// Text that's damaged gives the level's opening plan.
fn parse_entry(text: Str, level: Level) -> Entry {
  claim result == Entry { plan: level.opening_plan }
    or keeps_limits(result.plan, level.garden, level.fence_allowance)

  unmarked = text.strip_prefix(borrowed_mark)
  plan = parse_plan(unmarked else text, level) else return Entry { plan: level.opening_plan }
  Entry { plan, is_borrowed: unmarked is not none }
}

// Saving can't turn a borrowed plan into the player's own, or the other way round, in any garden.
pub proof fn a_step_keeps_its_mark(entry: Entry, level: Level, read_in: Level) {
  require (level.kind is :mine(_)) == (read_in.kind is :mine(_))

  spec back = entry_in(write_step(entry, level), read_in)
  claim back.is_borrowed == entry.is_borrowed or back == Entry { plan: read_in.opening_plan }

  if level.kind is :mine(layout) { a_layout_has_no_colon(layout) }
}
