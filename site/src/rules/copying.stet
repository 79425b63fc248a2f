// Copying a friend's layout, and the plan that the player has there, into My Garden's steps.
import ./history { History, undone }
import ./entry { Entry }
import ./homemade { my_garden }
import ./layout { Layout, are_alike, is_sound }
import ./notation { a_name_has_one_layout, name_of }
import ./step { a_step_keeps_its_mark, entry_in, layout_in, write_step }

// A borrowed plan stays borrowed, or a copy would be a way to score with it. Returns false if My
// Garden already has this layout and this plan, unless the copy makes that the player's own.
pub fn copy_into(edit mine: History, layout: Layout, entry: Entry) -> Bool {
  spec had = layout_in(old mine.current)
  spec before = entry_in(old mine.current, my_garden(had))
  spec had_plan = before.plan == entry.plan
  claim if had == layout and had_plan { result == (before.is_borrowed and not entry.is_borrowed) }
  claim if not result { identical(mine, old mine) }
  claim if not result and is_sound(layout) { are_alike(had, layout) and had_plan }
  claim if result { mine.current == write_step(entry, my_garden(layout)) }

  // However the copy goes, a plan of the player's own counts afterward.
  claim if not entry.is_borrowed and my_garden(layout_in(mine.current)) returns level {
    if entry_in(mine.current, level) returns after { not after.is_borrowed }
  }

  // One Undo gives back the old step, and all those before it unless there were already 200.
  claim if result { undone(mine).current == old mine.current }
  claim if result and old mine.earlier.size < 200 { undone(mine).earlier == old mine.earlier }

  saved = layout_in(mine.current)
  there = entry_in(mine.current, my_garden(saved))
  has_plan = there == entry or there == Entry { plan: entry.plan }
  proof if is_sound(layout) { a_name_has_one_layout(saved, layout) }
  if has_plan and name_of(saved) == name_of(layout) { return false }
  mine.adopt(write_step(entry, my_garden(layout)), false)
  proof a_step_keeps_its_mark(entry, my_garden(layout), my_garden(layout_in(mine.current)))
  true
}
