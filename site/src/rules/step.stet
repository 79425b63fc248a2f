// One step in a garden's history. Its text is `LAYOUT:borrowed:PLAN`, where only My Garden's steps
// have the layout, and only a borrowed plan has the mark. notation.stet gives the other two parts.
import ./entry { Entry }
import ./homemade { my_garden }
import ./layout { Layout, first_layout }
import ./levels { Level }
import ./notation {
  a_layout_has_no_colon, name_of, parse_layout, parse_plan, write_layout, write_plan,
}
import ./plan { keeps_limits }

// A link's plan never has this. Plans that were saved before there was borrowing lack it too, so
// they're the player's own.
const borrowed_mark = "borrowed:"

// In My Garden, the layout is saved and undone along with the plan.
pub data Step { layout: Layout?, entry: Entry }

pub fn Step.new(level: Level, entry: Entry) -> Step {
  Step { layout: if level.kind is :mine(layout) { layout } else { none }, entry }
}

pub fn Step.is_allowed_in(self, level: Level) -> Bool {
  match (level.kind, @layout) {
    (:mine(_), some(layout)) => layout.flaw_under(@entry.plan) is none
    (:mine(_), none) | (_, some(_)) => false
    else => level.objection_to(@entry.plan) is none
  }
}

// A garden takes a new step only if this is so. The order of a layout's things is no change.
pub fn Step.is_changed_by(self, next: Step) -> Bool {
  @entry.replaced_by(next.entry) != @entry or @layout.map(name_of) != next.layout.map(name_of)
}

pub fn Step.write(self) -> Text {
  layout = @layout else return write_entry(@entry)
  "{write_layout(layout)}:{write_entry(@entry)}"
}

fn write_entry(entry: Entry) -> Text {
  if entry.is_borrowed { borrowed_mark + write_plan(entry.plan) } else { write_plan(entry.plan) }
}

// In My Garden, the plan is read in the step's own layout, which may not be the level's.
pub fn Step.parse(text: Str, level: Level) -> Step {
  if level.kind is not :mine(_) { return Step { layout: none, entry: entry_in(text, level) } }
  layout = layout_in(text)
  Step { layout, entry: entry_in(text, my_garden(layout)) }
}

// Text that's damaged gives the layout that My Garden starts with.
pub fn layout_in(text: Str) -> Layout { parse_layout(text.cut(':').0) else first_layout }

pub fn entry_in(text: Str, level: Level) -> Entry {
  parse_entry(if level.kind is :mine(_) { text.cut(':').1 else "" } else { text }, level)
}

// Text that's damaged gives the level's opening plan.
fn parse_entry(text: Str, level: Level) -> Entry {
  claim result == Entry { plan: level.opening_plan }
    or keeps_limits(result.plan, level.garden, level.fence_allowance)

  unmarked = text.strip_prefix(borrowed_mark)
  plan = parse_plan(unmarked else text, level) else return Entry { plan: level.opening_plan }
  Entry { plan, is_borrowed: unmarked is not none }
}

// Saving can't turn a borrowed plan into the player's own, or the other way round, in any garden.
pub proof fn a_step_keeps_its_mark(entry: Entry, level: Level, read_in: Level) {
  require (level.kind is :mine(_)) == (read_in.kind is :mine(_))

  spec back = entry_in(Step(level, entry).write(), read_in)
  claim back.is_borrowed == entry.is_borrowed or back == Entry { plan: read_in.opening_plan }

  if level.kind is :mine(layout) { a_layout_has_no_colon(layout) }
}
